# Notes

## Open questions
None.

## Rules that must always hold
Who may see what:
- A visitor who isn't signed in sees no game.
- Anyone who is signed in and has a game's code can see its waiting room and take a seat, until it starts. From then on only its players can see it. Staff and admins look after accounts, and see no more of a game than anyone else.
- A pasted link gets nobody further than its code would.
- Nobody sees a rival's timers, or how many grains a rival has planted, before the game ends, beyond what they can reason from the totals and the predictions that are shown. Once it has ended, its players see them all.
- Nobody sees a round's totals, or a rival's prediction for it, while anyone can still lock in for that round.

Who may do what:
- Only you can take a seat in your name, and only you or your stand-in can make your move.
- A stand-in only ever moves for someone who is away, and just its moves are marked as a stand-in's.
- Only your own choice or your own two missed clocks make you away, and during the game only you bring yourself back. The host can do neither.
- Nobody hosts more than 500 games that were opened on one day, in UTC. Rematches count, and cancelled games don't.
- Only the host sets a game's length and clock, starts or cancels it, adds a robot or removes someone else.
- Once the host has removed a person from a game, they never have a seat in it again. Nobody else is kept out: someone who left may come back, a robot may be added again, and a rematch starts with nobody removed.
- The host always has a seat, and no person has two.
- Nobody gets a seat under a name that another seat in that game has, and a seat's name never changes. Names are the same if they differ only in capitals, spaces or zero-width spaces. Games from before this rule keep their namesakes.
- A game's rematch is always one that its own players opened.
- A game starts with just the players that its host was shown. If they've changed, the host is asked to look again.
- Once a game has started, its players, its length and its clock never change, and it can't be cancelled.

The game:
- Nobody plants more than three grains in a round, or more than twelve in a game.
- You make one move in a round, before its clock runs out. It can't be changed or taken back.
- Every grain on the tongue pops exactly once, in the round that was chosen for it. No timer runs past the last round.
- A legal move is accepted, and saved just as it was sent.
- A round pops when everyone has locked in or its clock has run out, and only then. Its totals are the true counts, and never change.
- A round's clock runs exactly when someone has locked in for it.
- Everyone who is tied for the closest prediction gets one point, and nobody else does.
- The number in "At least 3 of them pop" is never more than how many of the rivals' fizzing grains really pop in that round. It's only a hint, and changes neither which moves are allowed nor how they score.
- A robot or a stand-in never predicts fewer than its own share plus the rivals' grains that are sure to pop.
- A robot or a stand-in knows only what a person in its seat would.
- Packets, totals, points and secrets follow the same rules, whoever made a move.
- A stand-in never starts a clock, so a game never plays itself out.

## Other rules
- A game has 2 to 8 players, robots included, and lasts 3 to 12 rounds. Two are enough, though the totals then show how many grains your rival planted, and often their timers.
- Grains that stay in the packet never pop, and cost nothing.
- Predictions are shown once their round has popped, so that everyone can check the points.
- A prediction runs from 0 to the most that could pop as far as everyone knows: what's still fizzing, and three more for each player.
- Wherever the tongue says "5 still fizzing from rivals", a line under it says how many of those are sure to pop in the open round, unless that's 0. In the last round it's all of them. Before that it's those that are fizzing, less all that rivals added in the latest round, since the rest must have waited two rounds. It stays the same until the round pops. Robots and others' stand-ins are rivals, and your own stand-in's grains are yours.
- That number goes by the totals, even where a grain has really waited two rounds, since counting it would give away a timer. Say Bo plants a grain in round 1 for the round after, and Cy plants one in round 2 to pop now. The totals are just as if Bo's had popped in round 2, and Cy's were waiting for round 4. So Ann has no line in round 3, though Bo's grain does pop.
- In the move form, the predictions below your own share plus that number are faint, and a person can still choose them. "Your own share" counts only yours.
- The chosen prediction is a filled square with a larger number, among round ones. That's so in every theme and in forced colors, even if it's faint or has lost the focus.
- Too high and too low are equally far off.
- Everyone who is tied for the most points wins the game.
- A round that nobody has locked in for waits for ever. Robots and stand-ins lock in along with the first person.
- A round's clock is 1 minute, 5 minutes or 1 day. It starts at the first lock-in, even if nobody else is looking, and it runs while the server is down. Only those who are looking at the app are told.
- Whoever misses the clock plants nothing and scores nothing in that round, and their earlier grains still pop. Nobody can end a game early, not even its host.
- Any person can step away from a game that's being played, once they've confirmed. It's refused before the start and after the end, and doing it twice changes nothing. It covers that one game, and nobody is away in a finished game or its rematch.
- Whoever misses the clock in two rounds in a row is away once the second pops, and both stay missed. After a miss their board warns them, until they lock in. In a game from before stand-ins, a miss in the latest round counts as the first of two.
- A stand-in plants and predicts as a robot does, from its player's packet. If the clock is running when someone steps away without having moved, it locks in at once, which may pop the round. If the time is already up, that round is missed. A move that's been made stands, whoever made it.
- A stand-in plays to win and never bluffs, so its predictions can hint at its player's timers. "How to play" says so, as does the question before you step away.
- "I'm back" or a legal move of your own brings you back at once, however often you go. Looking doesn't, and nor does a move that's refused. "I'm back" changes nothing if you aren't away.
- Coming back doesn't wipe out a miss. Someone who misses two rounds, comes back and misses the very next is away again. Their board warns them when they come back.
- While you're away, your board has "A stand-in is playing for you" and "I'm back" in place of the move form, or above a round's result. You see your stand-in's move as soon as it's made.
- The scores mark who is "Away". A stand-in's moves are marked for good in a round's result, "Round by round" and "Who planted what", even if it planted nothing.
- A stand-in's points are its player's. The final standings and their record say how many it won, as in "3 points, 1 by stand-in", unless it won none.
- Your list has the games that need your move, then waiting rooms, then those that you're locked in for. Last come those that say "You're away".
- The countdown and the list of games go by the server's clock, which they check every 30 seconds. Both round down, and the list gives seconds in a round's last minute.
- On a phone the countdown has a strip under the top bar, which stays in view. It's there before the clock starts, so nothing moves or gets covered when it does.
- The tables of rounds never scroll sideways. On a phone each round is a block with a cell for each player. A name that doesn't fit is shortened, and keeps its number. In a phone's scores, a line sets that apart from the points.
- From 320 wide up, each row of the People screen shows its name, address, role and any "invited" in full, with its buttons under them. In a game's lists only a long name is shortened, and a small phone leaves out the avatars to make room.
- An account can make 20 calls a second, which keeps codes from being guessed quickly.
- A code's case, spaces and punctuation don't matter, whether it's typed in the form or in a link. But an address that's opened in the browser needn't work with a slash or a stray % in its code.
- "Game code" takes a pasted link too. If the text has "/join/" in it, in any capitals, the code is what follows the first of those, up to any "?" or "#". It's then treated like any typed code.
- The host confirms before removing a person. A robot goes at once. A guest who leaves while the host is confirming is removed all the same.
- Someone who was removed still sees the waiting room. It says "The host removed you from this game.", as do a try to sit and the rematch button that leads there. Once that game has started, they're told what any stranger is.
- A person or a robot who sits under a name that the game has gets a space and the lowest free number from 2, as in "Sam 2", in place of any spaces that the name ended with. The game uses that name everywhere, including the button that joins their rematch. A rematch numbers afresh: its host, then its robots, then whoever joins.
- Robots are marked as robots in the waiting room, the scores and the final standings. A person never is.
- The host can't leave a waiting room, but can cancel the game.
- Any player of a finished game can open its rematch, and hosts it. There's only another if that's cancelled. It has the same name, length, clock and robots, and the other people choose whether to join.
- Games are kept for ever, even waiting rooms that never started, unless their host cancels them.
