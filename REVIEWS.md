# Reviews

## 2027-01-09, at 487d435
**No bug found** in the scoring, the clock, who may see what, or the saved data.

### What I tried
- On the built server, 24 random games of up to 8 seats and 12 rounds, with robots and stand-ins. Each round's moves were sent at once and twice over, and the server was killed between some rounds. The totals, points and saved moves matched a separate count. On all 978 boards, the number sure to pop was the lowest that a search of every history with those totals could find.
- A stranger, an admin and a visitor on a game that had started, moves just past each limit, markup in a name and a title, staff inviting or deleting an account that's in use, and guessing codes by calls and by page loads.
- On the page, double presses, two tabs, a hidden tab, an outage of two rounds, a lost reply with a restart, stepping away while a move is on its way, Back through a rematch, a record of 28 games, and random steps. I looked at the fullest board from 320 to 1280 wide.

### For the owner to decide
README.md or NOTES.md names each of these gaps. I saw each one happen, and the worst comes first.
1. **A stand-in's prediction can give away timers that the totals don't.** In round 1 of 12, Bo and Cy each plant three grains, one of them for next round and the other for the round after. Bo steps away, and Ann and Cy pass in round 2. The totals don't say whose grains popped. But Bo's stand-in predicted 5 to 7 when they were his, and 2 to 4 when his were still waiting, in 25 games each way. So Ann can tell the two games apart, and knows whose grains are waiting. A person could have bluffed, and Bo isn't warned, nor asked if the clock sends him away. NOTES.md promises that nobody sees timers "beyond what follows from the totals".
2. **Someone with many accounts can stop every game.** With STET_MEMORY=64MB, 80 new accounts with the longest names and titles filled the server with about 35,000 waiting rooms in half a minute. Ann's move in a game that was under way was then refused with "This site has no room to save that." Nobody but their hosts can clear those rooms.
3. **An outage costs players their round.** Ann locked in on the 1-minute clock, and the server was down for 62 seconds. Bo and Cy had missed the round when it came back, and Ann got the point with a prediction that was 4 off.
4. **One player can take a lead while the others aren't looking.** Nobody is told that a clock has started. Playing alone on the 1-minute clock, Ann won two rounds before the stand-ins came in, which decides a game of three rounds.
5. **Players can have names that look just the same.** The scores showed six players as "Sam", with no numbers. Five had a Cyrillic а or an invisible character: U+00AD, U+180E, U+200E or U+202E.
6. **A removed guest can come straight back with a new account,** under the same name.
7. **With two players, the totals show the rival's move.** After Bo planted two grains for the round after and then passed, Ann was told "At least 2 of them pop in round 3".
8. **"At least 1 of them pops" can be missing for a grain that has waited two rounds,** though the ticket asks for it. This is the open question in NOTES.md, and its example goes as it says.

### Blemishes
- With 26 finished games, choose 50 in "Rows per page". That control disappears, so you can't choose 25 again.
- Someone who missed the round before the last is told "Miss two in a row, and a stand-in plays for you", though a second miss just ends the game.
- A link with a slash in its code, or a stray % after it, gets "There's nothing at this address." NOTES.md says that punctuation doesn't matter, and the other marks that I tried didn't.
- A reload, or a look at your account, clears a move that you haven't locked in.

## 2027-01-09, at 14c0d18
This one looked where the first didn't. It found **two small bugs, both in how the page is drawn,** and none in the game, the accounts or the saved data.

### Bugs
1. **In high-contrast mode, you can't see which prediction you've chosen.** Turn on forced colors, as a Windows contrast theme does, open a move form and click 4. The 4 should stand out, since nothing else on the form gives your prediction, and a move can't be changed. It looks just like every other number, in the light theme and the dark, and "Lock it in" is ready to send it. I saw this with Chromium's emulation of `forced-colors: active`.
2. **On a phone, an admin can hardly read the People screen.** Have Ann Lee join as ann@example.com, invite Bo Diaz, and open /people as an admin at 360 wide. Each row should show whose it is and their role, since its buttons make someone an admin or disable them at one press. The text is squeezed into 23 pixels, so "Ann Lee (ann@example.com)" takes 12 lines of one to three letters. Both roles read "m…", which also hides that Bo is only invited. At 390 wide the text gets 50 pixels.

### What I tried
All of it was on the built server, with Chromium for the page.
- **Accounts:** joining with an address that's invited or taken, staff acting on an admin's invitation, two admins removing each other at once, a reset while signed in, and a list of 1,203 people. With a move half made, I disabled its player, changed their password elsewhere, and signed in as their rival in that tab. I also pressed Back after signing out.
- **Upgrades:** data from 6458af1 and e5c4ef7, with rooms, namesakes, a cancelled rematch and running clocks, and a tab left open throughout. The boards kept every value, and play went on. Going back to the older release was refused.
- **The data folder:** cut short, with a bit flipped, with a file gone, behind a link, and opened by a second server. The server never dropped data without saying so.
- **Mail:** a relay that stalls or refuses some addresses, with a kill meanwhile. The other mail arrived, and moves weren't held up.
- **Size and time:** 300 full games by rematch, whose record matched their boards, the 501st game of a day, 60 clocks that ran out together, and a move that arrived after its deadline.
- **A stranger** asking for a board, and guessing codes, through the route for live updates. They got no board, and the limit on calls held.
- **The page:** the keyboard alone, dark mode, another time zone, eight tabs on plain HTTP, a slow connection, dialogs left open as a game starts, and names in Hebrew, Arabic, emoji and control characters.

I couldn't try the Dockerfile or out/backup, since this toolchain lacks the tool behind `stet deploy docker`. `stet release` passed.

### For the owner to decide
README.md or NOTES.md names these gaps, and the first review doesn't list them. I saw each one happen.
1. **A stand-in can make a prediction that its own board rules out.** In round 1 of 12, Bo and Cy each plant three grains for the round after. Everyone passes in round 2, and Ann steps away. Her board has at least 6 of the rivals' grains sure to pop in round 3. In all of 20 games, her stand-in predicted its own share plus 4 or 5.
2. **Whoever presses "Play again" first can hold up the rematch for good.** Cy opened it and removed Ann, and staff then disabled him. Bo was still offered Cy's rematch, which only Cy can start or cancel. The others have to host a new game and share its code.
3. **A player can have a name that shows as nothing,** such as U+200E alone, and nobody can change a name once they've joined.

### Blemishes
- Pasting the link from "Copy the link" into "Game code" gets "There's no game with that code, or it has started without you.", though the room is open.
- With the script four seconds late, the move form shows but drops the grains and the prediction that you choose meanwhile. It doesn't say so.
- README.md leaves out two things that only the server's log explains. SMTP=log lets nobody join once HOSTS names a machine such as nas.lan. An ADMIN_EMAIL that has already joined as a player adds no admin.
