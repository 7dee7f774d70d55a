# Count the Crackle

Count the Crackle is a web app for a prediction game among two to eight friends. Everyone gets twelve grains of popping candy. Each round you put up to three on a shared tongue, secretly timed to pop now, next round or the round after, and you predict how many will pop in all. The closest predictions score, and every timer is shown at the end.

A host shares a code or a link, and can fill seats with robots. A game can take one sitting or a day for each round, and a stand-in plays for anyone who is away. SPEC.md is the brief, and NOTES.md has the other rules.

## Playing a first round
You need Stet, and Node 22.15 or later. Start the server in this folder:

    stet run --watch

1. Open http://127.0.0.1:8081 and press "Create an account". Enter ann@example.com, the name Ann and a password, and press "Join".
2. The server prints a code such as `5hg2-kyy8-cmxk` in place of mailing it. Enter that under "Code", and press "Join" again.
3. Press "Open a game", then "Add a robot", and then "Start the game".
4. Press + beside "Pop now", choose 2 as your prediction, and press "Lock it in".

Fizzbot moves along with you, so the round pops at once. You see how many grains popped, and who got the point.

## Limits
- A name that a game already has gets a number, as in "Sam 2". Names count as the same if they differ only in capitals, spaces or zero-width spaces. Other look-alikes aren't caught, such as a Cyrillic а for a Latin a, and nor are names that look blank. Turkish ı isn't paired with I, or İ with i.
- Anyone can join, so a person who was removed from a game can come back with another account.
- Timers can sometimes be worked out. With two players, the totals show how many grains your rival planted, and often their timers. A robot or a stand-in never bluffs, so its predictions can give away its seat's timers, including those that you chose before you went away.
- Staff can invite and disable people, and admins give roles and can demote or disable each other. The app shows them no more of a game than anyone else, but whoever can read the data folder can read every move.

## What's proved
These hold for every input to the server.
- **Seats.** Only you can take your seat, and only the host can set up, start or cancel a game, or remove someone else. A person who was removed stays out. Once a game has started, its players, length and clock are fixed.
- **Moves.** A player's move is accepted exactly when it's legal, which includes fitting in their twelve grains. It's saved as it was sent, and never changes. Only you or your stand-in can make it.
- **Rounds.** A round pops only when everyone has moved or its clock has run out. Each grain pops in just the round that it was timed for, and just the closest predictions get a point. The totals, points and places on your board are true to the moves, and "At least 3 of them pop" never promises too many.
- **Stand-ins.** Only your own choice or two missed rounds in a row make you away, and only you bring yourself back. A stand-in moves only for someone who is away, and never starts a clock. It's shown only what its player would see, and the same goes for a robot.
- **Secrets.** A board is sent only to its players. Until the game ends, neither your board nor the reason for refusing your move tells you anything of your rivals' moves beyond what's public. That's who has locked in, who is away and the deadline, and then each round's totals, predictions and stand-ins' marks.

The proofs end at the server's reply, and say nothing of how long it takes. They trust Stet's store, sign-in, clock and random ids. They leave out a call that panics or that a busy or full server turns away, which saves nothing. Many assume that each saved game agrees with its moves, which is proved for what this release saves and checked at start-up for the rest. `stet prove --list-claims` lists every claim.

## What's only tested
- Nothing that the page shows or sends is proved. Tests play it against the real server, and measure its layout and contrast in Chromium.
- Tests check that no other route gives a secret away, that visitors are refused, and that the robots' random numbers owe nothing to anyone's secrets.
- They check that a round pops by itself when its time is up, that each clock lasts as long as it says, and that an account can host 500 games a day and no more.
- They also cover which names count as the same and the number that a seat gets, finding the code in a link, rematches' seats, your list of games and your record, how well robots play, accounts, races, lost replies and crashes. Random games are compared with a simple model.

The rule that only staff can set someone else's name isn't proved either, but it's checked on every save.

## Working on it
    stet test --scripts    # runs the tests, some of which need `chromium` on the PATH
    stet prove             # checks the proofs
    stet accept            # records the saved types, after they change

- share/ has the candy, the scoring and games' codes, as plain functions.
- src/ is the server. A game's public half is in game.stet and its secret half in tongue.stet. referee.stet carries totals from one to the other, access.stet says who may see what, and state_rules.stet lists the rules for what's saved.
- site/src/ is the page, which starts in app.stet. It uses Stet's look, data tables, dialogs, toasts, avatars and icons. It leaves widgets/relative_time, which goes by the device's clock and doesn't count seconds. The tables of rounds leave the data table's cards, which give each player a line and can't shorten a name before its number.

## Putting it online
Run `stet release --verify --target x86_64-linux-gnu` and then `stet deploy docker`, which adds a Dockerfile and out/backup. Ship everything in out/, and give it these settings. `stet doc DEPLOY BACKUPS` has the rest. Stet's pages are experimental, and `stet doc KNOWN.pages` lists their known bugs.
- HOST=0.0.0.0 serves other machines, and PORT is 8080 by default. HOSTS lists the names that people call it by, separated by commas, such as crackle.example.com or nas.lan. The server refuses any other, apart from an address or a local name such as localhost.
- STET_BEHIND_PROXY=https says that a proxy in front of it handles TLS. With no proxy, as on a local network, set it to `none`. Passwords and cookies then travel unencrypted.
- SMTP is the mail relay's HOST:PORT, and nobody can join until it's set. SMTP_LOGIN is user:password@HOST if the relay needs a login. MAIL_FROM is the sender's address, and SITE_URL is where a mail's links lead.
- SMTP=log prints each mail instead, but only while no other machine can reach the server. **With HOSTS=nas.lan, SMTP=log lets nobody join,** and they read "This site can't send email yet." So a home network needs a real relay too.
- ADMIN_EMAIL and ADMIN_PASSWORD add an admin. Use an address that's yours, since its mail can reset the password. **An address that has already joined as a player adds no admin,** and stays a player's, so use one that hasn't. If no admin can sign in, a new address adds another.
- DATA is the folder that it saves in, which has to be on a disk that lasts. After the first start, set DATA_THERE=1, so that it won't start empty if that disk is missing. Back it up with `out/backup --from FOLDER --to NEW_FOLDER`, and never with cp.
- Games stay in memory for good. Once three quarters of STET_MEMORY, or else of the machine's, is in use, nobody can move until the server is given more.
