# Count the Crackle

A prediction game for two to eight friends. Everyone gets twelve grains of popping candy. Each round you put up to three on a shared tongue, secretly timed to pop now, next round or the round after, and predict how many will pop in all. The tongue says how many of your rivals' grains are sure to pop, going by the totals. The closest predictions score, and every timer is shown at the end.

A host shares a code or a link, and can fill seats with robots. A game can be played in one sitting, or with a day for each round. A stand-in plays for anyone who steps away, or misses two rounds in a row. SPEC.md is the brief, and NOTES.md has the rules in full.

## Starting it
It's written in Stet, and needs Node 22.15 or later for the first two of these.

    stet run --watch    # serves it at http://127.0.0.1:8081, with no settings
    stet test           # runs the tests, a few in Chromium, and with --scripts opens the built page
    stet prove          # checks the proofs
    stet accept         # records the saved types, after they change
    stet release        # writes the server, with the page in it, to out/

Create an account, and enter the code that the server prints in place of mailing it. A built server starts with no settings too, but nobody can join it until SMTP is set, if only to `log`. To try a game alone, host one and add some robots.

A name that a game already has gets a number, as in "Sam 2". Names count as the same if they differ only in capitals, spaces or zero-width spaces. Other look-alikes aren't caught, such as a Cyrillic а for a Latin a, and nor are names that look blank. Capitals go by Unicode's usual rules, which don't pair Turkish ı with I, or İ with i. A removal keeps an account out of that game, but not someone who makes another account.

Anyone can join. Staff can invite people and disable them, and admins give roles and can demote or disable each other. The app shows neither any more of a game, but whoever can read the data folder can read every move.

## What's proved
**Of every change that the server saves,** even by code that's added later (src/state.stet):
- Only you or your stand-in can make your move. It's made for the open round, before the deadline, and is never changed or taken back. None of its grains outlasts the game.
- A stand-in only moves for a person who is away, and just its moves are marked as a stand-in's. It never starts a clock.
- Nobody else can send you away. That takes your own action, or two missed rounds in a row. Only you can bring yourself back, and a new game starts with nobody away.
- A round pops only when everyone has moved or its clock has run out, and it doesn't stay open once everyone has moved. Its totals and predictions are the true ones, and never change.
- A round's clock runs exactly when someone has moved in it, gives the full time, and is never moved. Just those who have moved are marked as locked in (src/agreement.stet).
- Only you can take a seat in your name. No person gets a second seat, and the host keeps theirs. Only the host changes a game's length or clock, starts or cancels it, seats a robot or removes someone else. Once a game has started, its players, its length and its clock are fixed.
- A person whom the host removes never has a seat in that game again. Only the host can have someone kept out, and a new game starts with nobody kept out.
- A new seat's name is unlike every other in that game, and a seat's name never changes. Which names count as the same is only tested.
- Nobody goes over the daily limit on hosting games.
- Only a finished game's players can give it a rematch, which is a new game with the same name, length and clock. Even if that's cancelled, the finished game never leads to a stranger's.

**Of the waiting room** (src/lobby.stet):
- A game opens with the name, length and clock that its host chose. Its room lists just those who have a seat, and it only starts with the players that the host was shown.
- Whatever is typed or pasted in "Game code" only finds a game that you could enter by its code. Picking the code out of a link is only tested.
- You can take a seat unless the game has started or is full, or the host has removed you. A removal that's accepted leaves that player with no seat.
- The room shows each seat's name, and marks just the robots as robots.
- You sit under your own name if it's free, and otherwise with the lowest free number. Only the search for that name and number is proved (src/seat_names.stet). That your seat then gets them is tested.

**Of making a move** (src/play.stet):
- It's accepted exactly when you have a seat and it's legal, which includes fitting in your twelve grains. It's saved just as you sent it, and brings you back if you were away. Only robots and stand-ins move along with you, and their moves are legal too.
- A robot or a stand-in is shown only what a person in its seat would see. It chooses once, and its move is saved as it chose it (src/referee.stet).
- A robot or a stand-in never predicts fewer than its own share plus the rivals' grains that are sure to pop. That the move form makes just the lower numbers faint is only tested.
- The number that will really pop is always one that you may predict. Until time is up, anyone who is still to move may pass, even with an empty packet (src/fair_chance.stet).

**Of being away** (src/play.stet):
- Stepping away is accepted exactly when you have a seat in a game that has started and isn't over, and doing it again changes nothing. If the clock is running and has time left, your stand-in locks in, unless you've moved.
- Coming back is accepted whenever you have a seat. It works at once, and changes nothing else.
- When a clock runs out, every person who has now missed two rounds in a row is away (src/referee.stet).

**Of the board that you're sent** (src/true_board.stet):
- Its totals, predictions, points and places, and who has locked in, all follow from the saved moves. Just the players who are tied for the closest prediction get a point, and somebody does if anyone predicted.
- Just a stand-in's moves are marked as such, and the points that it's said to have won are those that its moves won.
- Each player has their seat's name. Just the robots are marked as robots, and just those who are away as away, which is nobody once the game is over.
- Each grain is counted as popping in just the round that it was timed for, and nothing is left fizzing at the end.
- It has all of your own grains, and everyone's once the game is over.
- Its count of the rivals' fizzing grains is the true one. "At least 3 of them pop" never promises more than really do, and stays the same until the round pops.
- In the last round, that line counts all of them. Before that it counts those that have waited two rounds, less one for each grain that rivals timed to pop at once in the round just gone. Counting more would give timers away.

**Of secrets:**
- Until a game ends, your board tells you nothing of your rivals' moves beyond what's public. Nor does the server's reason for refusing your move (src/secrecy.stet).
- During play, all that becomes public is who has locked in, who is away and the deadline. When a round pops, so do its totals, its predictions and which moves were a stand-in's (src/announcements.stet).
- That doesn't prove that a timer can't be worked out from what's public. With few players, the totals can show a rival's whole move. A robot or a stand-in never bluffs, so its prediction can give away its seat's timers, including those that you chose before you went away. The page warns players of that.
- No code can read the saved moves, except to make your board, referee a round or check a save (src/main.stet).
- A board is sent to just its players, and a waiting room to whoever has its code until the game starts, whatever their role. The search for your games finds just those that you have a seat in. What the home screen makes of them is only tested.

The helpers that the code shares with these rules have claims of their own, such as how many grains someone has left, whether they have a seat or have moved, whether time is up, and the most that could pop.

### Where the proofs stop
- They don't cover a call that panics, or that the server turns away because it's busy or full. Such a call saves nothing. The biggest possible round is tested, since too large a count would panic.
- They trust Stet's store, sign-in, clock and random ids. A person means an account, and anyone can make another.
- Many assume that each saved game already agrees with its moves. That's proved for games that this release saved, and checked at start-up for any others.
- They end at the server's reply, and say nothing of how long it takes. Nothing that the page shows or sends is proved. Its one claim is that it reads the device's clock in just one place (site/src/app.stet).

## What's checked at run time
- Each save is checked against the first list above, and against the limits of three grains in a move, twelve in a game and one move in a round, which are on the saved types. A release whose saved games don't agree with their moves won't start.
- Only staff can set someone else's name. That rule is checked on each save, and isn't proved.

## What's only tested
- That a round pops by itself when its clock runs out, that the three clocks last a minute, five minutes and a day, and that the limit is 500 games a day.
- That the random numbers which a robot or a stand-in is given owe nothing to anyone's secrets.
- That no other route gives anything away, and that visitors are refused. Two runs with different secret moves are compared on every route, with a robot, with a stand-in, on the clock, in the last round and after the end (src/access.tests).
- That the waiting room accepts its other calls, that leaving doesn't dodge a removal, what a removed guest is told, who is seated in a rematch and under what name, each person's record, the order of their games and what each says, how well robots play, accounts, and what happens with races, lost replies and crashes. Random games are also compared with a simple model, which checks too that the number sure to pop is as high as the totals allow (src/board.tests).
- Everything on the page (src/scenes/), including which predictions are faint, and the countdown and the list of games on a device whose clock is wrong (site/src/countdown.tests). The countdown's strip, the tables, the scores, stand-ins' marks, the line about what's sure to pop and long names are measured in Chromium, from 320 to 1280 pixels wide (src/scenes/phone.tests). So are the rows of the People screen and the other lists (src/scenes/lists.tests).
- That the chosen prediction stands out, in light, dark and forced colors (test/high_contrast.mjs). That needs `--scripts`, and `chromium` on the PATH.

## Finding your way
- share/ has the candy, the scoring and games' codes, as plain functions.
- src/ is the server. A game's public half is in game.stet and its secret half in tongue.stet. referee.stet carries totals from one to the other, and access.stet says who may see what.
- site/src/ is the page, which starts in app.stet. It uses Stet's look, data tables, dialogs, toasts, avatars and icons. It leaves widgets/relative_time, which goes by the device's clock and doesn't count seconds. The tables of rounds leave the data table's cards for a style of their own, since a card gives each player a line and can't shorten a name before its number.

## Putting it online
Stet's pages are experimental, and `stet doc KNOWN.pages` lists their known bugs.

For a hosting service, run `stet release --verify --target x86_64-linux-gnu` and then `stet deploy docker`, which adds a Dockerfile and out/backup. Ship everything in out/, and give it these settings. `stet doc DEPLOY BACKUPS` has the rest.
- HOST=0.0.0.0 serves other machines, and PORT is 8080 by default. HOSTS lists the names that people call it by, separated by commas, such as notes.example.com or a router's nas.lan or nas.fritz.box. The server refuses any other, apart from an address or a local name such as localhost.
- STET_BEHIND_PROXY=https says that a proxy in front of it handles TLS. With no proxy, as on a local network, set it to `none`. Passwords and cookies then travel unencrypted.
- Games stay in memory for good. Once three quarters of STET_MEMORY, or else of the machine's, is in use, nobody can move until the server is given more.
- DATA is the folder that it saves in, which has to be on a disk that lasts. After the first start, set DATA_THERE=1, so that it won't start empty if that disk is missing. Back it up with `out/backup --from FOLDER --to NEW_FOLDER`, and never with cp.
- ADMIN_EMAIL and ADMIN_PASSWORD add an admin. Use an address that's yours, since its mail can reset the password. If no admin can sign in, a new address adds another.
- SMTP is the mail relay's HOST:PORT, and SMTP_LOGIN is user:password@HOST if it needs a login. MAIL_FROM is the sender's address, and SITE_URL is where a mail's links lead.
