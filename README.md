# Count the Crackle

A prediction game for two to eight friends. Everyone gets twelve grains of popping candy. Each round you put up to three on a shared tongue, secretly timed to pop now, next round or the round after, and predict how many will pop in all. The closest predictions score, and every timer is shown at the end.

A host shares a code or a link, and can fill seats with robots. A game can be played in one sitting, or with a day for each round. SPEC.md is the brief, and NOTES.md has the rules in full.

## Starting it
It's written in Stet, and needs Node 22.15 or later for the first two of these.

    stet run --watch    # serves it at http://127.0.0.1:8081, with no settings
    stet test           # runs the tests, and with --scripts opens the built page in Chromium
    stet prove          # checks the proofs
    stet accept         # records the saved types, after they change
    stet release        # writes the server, with the page in it, to out/

Create an account, and enter the code that the server prints in place of mailing it. A built server starts with no settings too, but nobody can join it until SMTP is set, if only to `log`. To try a game alone, host one and add some robots.

Anyone can join. Staff can invite people and disable them, and admins give roles and can demote or disable each other. The app shows neither any more of a game, but whoever can read the data folder can read every move.

## What's proved
These hold for every mutation and job, and are checked again on each save (`State.rules` in src/state.stet):
- A move is never changed or taken back. It's your own or a robot's, it's for the open round, it's made before the deadline, and none of its grains outlasts the game.
- A round pops only when everyone has moved or its clock has run out, and the clock gives the full time. The round's totals are the true counts, and never change.
- Only you can take a seat in your name. Only the host starts or cancels a game, seats a robot or removes someone else. Once a game has started, its players, its length and its clock are fixed.

These are proved of the functions that decide them:
- Each grain is counted as popping in just the round that it was timed for. Saved totals stay true as the game goes on, and nothing is left fizzing at its end (src/grains_add_up.stet).
- Just the players who are tied for the closest prediction get a point, and somebody does if anyone predicted (share/scoring.stet).
- The referee's check accepts a move exactly when it's legal, which includes fitting in the packet (src/referee.stet).
- Until a game ends, the board that you're sent is the same whatever your rivals' saved moves are, given the totals, the past predictions and who has locked in (src/secrecy.stet). No other query can read the moves (src/main.stet).

## What's only tested
- That a move is saved as it was sent, and that the referee publishes nothing more about it. Two runs with different secret moves are compared on every route (src/access.tests).
- That a round does pop when it's due, and that the board has the right totals, points and places. Random games are compared with a simple model (src/board.tests).
- The one-line helpers that the code shares with the rules above: how many grains someone has left, whether they have a seat or have moved, whether time is up, and the most that could pop.
- That strangers and staff can't see a game, how robots play, rematches, and what happens with races, lost replies and crashes.
- Everything on the page (src/scenes/), apart from the countdown's correction for a device whose clock is wrong, which has no test.

The limits of three grains in a move, twelve in a game and one move in a round are also on the saved types, so they're checked on every save.

## Finding your way
- share/ has the candy and the scoring, as plain functions.
- src/ is the server. A game's public half is in game.stet and its secret half in tongue.stet. referee.stet carries totals from one to the other, and access.stet says who may see what.
- site/src/ is the page, which starts in app.stet. It uses Stet's look, data tables, dialogs, toasts, avatars, icons and relative times. A round's countdown is written by hand, since widgets/relative_time says "in 4 minutes" and doesn't count seconds.

## Putting it online
Stet's pages are experimental, and `stet doc KNOWN.pages` lists their known bugs.

For a hosting service, run `stet release --verify --target x86_64-linux-gnu` and then `stet deploy docker`, which adds a Dockerfile and out/backup. Ship everything in out/, and give it these settings. `stet doc DEPLOY BACKUPS` has the rest.
- HOST=0.0.0.0 serves other machines, and PORT is 8080 by default. HOSTS lists the names that people call it by, separated by commas, such as notes.example.com or a router's nas.lan or nas.fritz.box. The server refuses any other, apart from an address or a local name such as localhost.
- STET_BEHIND_PROXY=https says that a proxy in front of it handles TLS. With no proxy, as on a local network, set it to `none`. Passwords and cookies then travel unencrypted.
- DATA is the folder that it saves in, which has to be on a disk that lasts. After the first start, set DATA_THERE=1, so that it won't start empty if that disk is missing. Back it up with `out/backup --from FOLDER --to NEW_FOLDER`, and never with cp.
- ADMIN_EMAIL and ADMIN_PASSWORD add an admin. Use an address that's yours, since its mail can reset the password. If no admin can sign in, a new address adds another.
- SMTP is the mail relay's HOST:PORT, and SMTP_LOGIN is user:password@HOST if it needs a login. MAIL_FROM is the sender's address, and SITE_URL is where a mail's links lead.
