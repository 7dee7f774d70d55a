# Reviews

## 2027-01-09, at 487d435
**No bug found** in the scoring, the clock, who may see what, or the saved data.

### What I tried
- On the built server, 24 random games of up to 8 seats and 12 rounds, with robots and stand-ins. Each round's moves were sent at once and twice over, and the server was killed between some rounds. The totals, points and saved moves matched a separate count. On all 978 boards, the number sure to pop was the lowest that a search of every history with those totals could find.
- A stranger, an admin and a visitor on a game that had started, moves just past each limit, markup in a name and a title, staff inviting or deleting an account that's in use, and guessing codes by calls and by page loads.
- On the page, double presses, two tabs, a hidden tab, an outage of two rounds, a lost reply with a restart, stepping away while a move is on its way, Back through a rematch, a record of 28 games, and random steps. I looked at the fullest board from 320 to 1280 wide.

### For the owner to decide
README.md or NOTES.md names each of these gaps. I saw each one happen, and the worst comes first.
1. **A stand-in's prediction can give away timers that the totals don't.** In round 1 of 12, Bo and Cy each plant three grains, one of them for next round and the other for the round after. Bo steps away, and Ann and Cy pass in round 2. The totals don't say whose grains popped. But Bo's stand-in predicted 5 to 7 when they were his, and 2 to 4 when his were still waiting, in 25 games each way. So Ann can tell the two games apart, and knows whose grains are waiting. A person could have bluffed, and Bo isn't warned, nor asked if the clock sends him away. NOTES.md promises that nobody sees timers "beyond what follows from the totals".
2. **Someone with many accounts can stop every game.** With STET_MEMORY=64MB, 80 new accounts with the longest names and titles filled the server with about 35,000 waiting rooms in half a minute. Ann's move in a game that was under way was then refused with "This site has no room to save that." Nobody but their hosts can clear those rooms.
3. **An outage costs players their round.** Ann locked in on the 1-minute clock, and the server was down for 62 seconds. Bo and Cy had missed the round when it came back, and Ann got the point with a prediction that was 4 off.
4. **One player can take a lead while the others aren't looking.** Nobody is told that a clock has started. Playing alone on the 1-minute clock, Ann won two rounds before the stand-ins came in, which decides a game of three rounds.
5. **Players can have names that look just the same.** The scores showed six players as "Sam", with no numbers. Five had a Cyrillic а or an invisible character: U+00AD, U+180E, U+200E or U+202E.
6. **A removed guest can come straight back with a new account,** under the same name.
7. **With two players, the totals show the rival's move.** After Bo planted two grains for the round after and then passed, Ann was told "At least 2 of them pop in round 3".
8. **"At least 1 of them pops" can be missing for a grain that has waited two rounds,** though the ticket asks for it. This is the open question in NOTES.md, and its example goes as it says.

### Blemishes
- With 26 finished games, choose 50 in "Rows per page". That control disappears, so you can't choose 25 again.
- Someone who missed the round before the last is told "Miss two in a row, and a stand-in plays for you", though a second miss just ends the game.
- A link with a slash in its code, or a stray % after it, gets "There's nothing at this address." NOTES.md says that punctuation doesn't matter, and the other marks that I tried didn't.
- A reload, or a look at your account, clears a move that you haven't locked in.
