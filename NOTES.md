# Notes

## Open questions
None.

## Rules that must always hold
Who may see what:
- A visitor who isn't signed in sees no game. Anyone who is signed in and has a game's code can see its waiting room and take a seat until it starts, and a pasted link gets them no further than its code would. From then on only its players can see it. Staff and admins see no more of a game than anyone else.
- Nobody sees a rival's timers, or how many grains a rival has planted, before the game ends, beyond what they can reason from the totals and the predictions that are shown. Once it has ended, its players see them all.
- Nobody sees a round's totals, or a rival's prediction for it, while anyone can still lock in for that round.

Hosting and seats:
- Nobody hosts more than 500 games that were opened on one day, in UTC. Rematches count, and cancelled games don't.
- Only the host sets a game's length and clock, starts or cancels it, adds a robot or removes someone else.
- Only you can take a seat in your name. The host always has a seat, and no person has two.
- Once the host has removed a person from a game, they never have a seat in it again. Nobody else is kept out: someone who left may come back, a robot may be added again, and a rematch starts with nobody removed.
- Nobody gets a seat under a name that another seat in that game has, and a seat's name never changes. Names are the same if they differ only in capitals, spaces or zero-width spaces. Games from before this rule keep their namesakes.
- A game starts with just the players that its host was shown, or else the host is asked to look again. From then on its players, its length and its clock never change, and it can't be cancelled.
- A game's rematch is always one that its own players opened.

Moves and points:
- Only you or your stand-in can make your move. There's one in a round, before its clock runs out, and it can't be changed or taken back. A legal move is accepted, and saved just as it was sent.
- Nobody plants more than three grains in a round, or more than twelve in a game.
- Every grain on the tongue pops exactly once, in the round that was chosen for it. No timer runs past the last round.
- A round's clock runs exactly when someone has locked in for it. The round pops when everyone has locked in or the clock has run out, and only then. Its totals are the true counts, and never change.
- Everyone who is tied for the closest prediction gets one point, and nobody else does.
- The number in "At least 3 of them pop" is never more than how many of the rivals' fizzing grains really pop in that round. It never limits a person's move, or affects a score.

Robots and stand-ins:
- Only your own choice or your own two missed clocks make you away, and during the game only you bring yourself back. The host can do neither.
- A stand-in only moves for someone who is away, and just its moves are marked as a stand-in's. It never starts a clock, so a game never plays itself out.
- A robot or a stand-in knows only what a person in its seat would, and follows the same rules for packets, totals, points and secrets. It never predicts fewer than its own share plus the rivals' grains that are sure to pop.

## Other rules
Getting into a game:
- **Codes.** Case, spaces and punctuation don't matter, in "Game code" or in a link, though an address that's opened in the browser needn't work with a slash or a stray % in its code. If what's put in "Game code" has "/join/" in it, in any capitals, the code is what follows the first of those, up to any "?" or "#".
- **Names.** A person or a robot who sits under a name that the game has gets a space and the lowest free number from 2, in place of any spaces that the name ended with. The game uses that name everywhere, including the button that joins their rematch. Robots are marked as robots in the waiting room, the scores and the final standings, and a person never is.
- **Removals.** The host confirms before removing a person, who is removed even if they leave meanwhile. A robot goes at once. Someone who was removed still sees the waiting room. It says "The host removed you from this game.", as do a try to sit and the rematch button that leads there. Once that game has started, they're told what any stranger is.
- **Rematches.** Any player of a finished game can open its rematch, and hosts it. There's only another if that's cancelled. It has the same name, length, clock and robots, and the other people choose whether to join. It numbers names afresh: its host, then its robots, then whoever joins.
- The host can't leave a waiting room, but can cancel the game.

Playing:
- Robots count among a game's players. A game lasts 3 to 12 rounds, and nobody can end it early, not even its host. Everyone who is tied for the most points wins it.
- Grains that stay in the packet never pop, and cost nothing.
- **Predictions.** They run from 0 to the most that could pop as far as everyone knows: what's still fizzing, and three more for each player. Too high and too low are equally far off. They're shown once their round has popped.
- **The clock.** It's 1 minute, 5 minutes or 1 day. A round waits for ever for its first person to lock in, and robots and stand-ins lock in along with them. The clock then runs even if nobody else is looking, or the server is down, and only those who are looking at the app are told. Whoever misses it plants nothing and scores nothing in that round, and their earlier grains still pop.
- **What's sure to pop.** Wherever the tongue says "5 still fizzing from rivals", a line under it says how many of those are sure to pop in the open round, unless that's 0. In the last round it's all of them. Before that it's those that are fizzing, less all that rivals added in the latest round, since the rest must have waited two rounds. It goes by the totals alone, so it leaves out a grain that has waited two rounds if the totals don't show that, and it stays the same until the round pops. Robots and others' stand-ins are rivals, and your own stand-in's grains are yours. In the move form, "Your own share" counts only your grains, and the predictions below that share plus this number are faint.

Being away:
- **Going.** Any person can step away from a game that's being played, once they've confirmed. It's refused before the start and after the end, and doing it twice changes nothing. Whoever misses the clock in two rounds in a row is away once the second pops, and both stay missed. After a miss their board warns them, until they lock in. In a game from before stand-ins, a miss in the latest round counts as the first of two. Being away covers that one game, and nobody is away in a finished game or its rematch.
- **A stand-in's moves.** It plants and predicts as a robot does, from its player's packet. If the clock is running when someone steps away without having moved, it locks in at once, which may pop the round. If the time is already up, that round is missed. It never bluffs, so its predictions can hint at its player's timers. "How to play" says so, as does the question before you step away.
- **What's shown.** While you're away, your board has "A stand-in is playing for you" and "I'm back" in place of the move form, or above a round's result, and you see your stand-in's move as soon as it's made. The scores mark who is "Away". A stand-in's moves are marked for good in a round's result, "Round by round" and "Who planted what", even if it planted nothing. Its points are its player's, and the final standings and their record say how many it won, as in "3 points, 1 by stand-in", unless it won none.
- **Coming back.** "I'm back" or a legal move of your own brings you back at once, however often you go. Looking doesn't, and nor does a move that's refused. "I'm back" changes nothing if you aren't away. It doesn't wipe out a miss, so someone who misses two rounds and comes back is warned, and is away again if they miss the very next.

The page:
- Your list has the games that need your move, then waiting rooms, then those that you're locked in for. Last come those that say "You're away".
- The countdown and the list of games go by the server's clock, which they check every 30 seconds. Both round down, and the list gives seconds in a round's last minute.
- On a phone the countdown has a strip under the top bar, which stays in view. It's there before the clock starts, so nothing moves or gets covered when it does.
- The chosen prediction is a filled square with a larger number, among round ones. That's so in every theme and in forced colors, even if it's faint or has lost the focus.
- The tables of rounds never scroll sideways. On a phone each round is a block with a cell for each player.
- In a game's tables and lists only a long name is shortened, and it keeps its number. In a phone's scores a line sets that apart from the points, and a small phone leaves out the lists' avatars to make room.
- From 320 wide up, each row of the People screen shows its name, address, role and any "invited" in full, with its buttons under them.

Limits:
- An account can make 20 calls a second, which keeps codes from being guessed quickly.
- Games are kept for ever, even waiting rooms that never started, unless their host cancels them.
