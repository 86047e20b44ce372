# Reviews

## 8 January 2027, at d21ad87
One bug, in what the page shows and prints. I found no wrong sum, lost data, leak or panic.

### Bug: the amounts at the top of a sheet are cut off, in print and on small screens
**Input.** Add a ship at 1,200 an hour in SGD. Record closed hatches at 10:00–11:00, 12:00–13:00 and 14:00–15:00. As its agent, accept all three, and then close the sheet. Print it on A4 from Chromium, in US English, with the default margins.

**The right answer.** "Ship pays at most SGD 3,600.00". SGD is one of the form's currencies, and README.md says that a settled sheet can be printed.

**What it did.** The PDF reads "Ship pays at m" and **"SGD 3"**, beside an agreed charge of SGD 3,600.00. With the first hatch accepted, the second disputed and the third unanswered:
- The PDF has no "Ship pays at most" at all, and nothing shows that it's missing.
- In a window 820 pixels wide, as on a tablet, only "S" and part of "G" are left of that amount. In CAD, most of it is lost too.
- At 360 pixels, as on a small phone, "Hangs on disputes" and "Ship pays at most" lose the end of their cents.

The same sheet in USD fitted at every width that I tried, and so did all three currencies at 390, 1,024 and 1,280 pixels.

### For the owner to decide
README.md, NOTES.md or the ticket allows each of these. I tried them, and each could hurt someone.
1. **A foreman can get round a dispute alone.** Ann disputed a $600 hatch on Aurora's sheet for 2 January. Fay invited a second address, made it the agent of a new Aurora sheet for the 3rd, moved the hatch there, accepted it from that address, and closed the sheet at $600. Ann reads only that it was moved "to another sheet", and can't open that.
2. **A stray space charges a minute twice.** "Queen Mary 2" and the same name with two spaces after "Queen" each got a sheet for one day, and $600 agreed for the same hour. The app also takes "Ocean's" and "Ocean’s" for two ships.
3. **Changing a version forgets it.** A hatch is recorded at 10:00–11:00, and Ann's version is 10:30–11:00. She presses "Change" and alters only the end, to 10:50. The form began with the record's start, so her version became 10:00–10:50, and $500 was agreed, where 10:30–10:50 would be $200.
4. **A move shows its note to the other sheet's agent.** "Aurora's bosun asleep" appeared in the history of an agent who may not see the first sheet. It's kept there even if the foreman then edits the note.
5. **Stoppages that overlap can't be moved to another day of their ship.** With a hatch at 10:00–11:00 and weather at 10:20–10:40 both on the wrong day's sheet, each one's move is refused because of the other. One has to be withdrawn and typed again.
6. **The hour that the clocks repeat is guessed without asking.** In New York on 1 November 2026, a hatch typed as 01:30–02:10 is 100 minutes and $1,000. If it began at the second 01:30, that should be 40 minutes and $400.
7. **Correcting a ship's zone shifts the typed times.** From UTC to Singapore, 10:00–11:00 became 18:00–19:00, while the history still says 10:00–11:00.

### What else I tried
- **Sums:** about 3,850 random calls to the built server, on sets of three sheets, with versions, reports, adoptions and moves. After each, the minutes matched a model of my own that tries every outcome. No refusal changed anything, no foreman raised an agreed charge, and no minute was on two of a ship's sheets.
- **Crashes and races:** six callers moving the same stoppages while the server was killed, five times. Each stoppage was on just one sheet afterwards, and every move had its two lines. Two managers who demoted each other at once always left one.
- **Strangers:** a visitor and another agent got the same refusals for a real sheet and a missing one. A foreman couldn't take over an account or a manager's invitation by inviting its address.
- **Edges:** all 598 zones, loading days from the year 0 to 9999, a 57-year stoppage at the top rate, and odd rates and names. A full sheet with the longest notes and an agent's 500 lines was sent in 20 ms.
- **The page:** double taps, the stopwatch while offline, Back between two sheets with a dialog open, and a change by someone else during an edit, a dispute, a move or a close.

## 8 January 2027, second review, at cf42e22
The code is the same as above, so that bug still stands. I looked where that review didn't, and found one more, which is small. I found no wrong charge, lost data, leak or panic.

### Bug: a stoppage that's withdrawn or moved while running goes on getting longer, even on a closed sheet
**Input.** On Aurora's sheet for 2 January, in UTC, record a broken belt from 15:00 with no end. Move it to Borealis, as in the ticket's case 4, and give it the end 15:20 there. Close Aurora's sheet, and look at it or print it on 8 January.

**The right answer.** Aurora's withdrawn #1 shows no length, or one that stays the same. The ticket says that nothing is running on Aurora, and NOTES.md says that a closed sheet doesn't change.

**What it did.** Under "Lasted", the closed sheet read **"8748 min"** at 16:48, and "8751 min" three minutes later, for a belt that stopped for 20. The agent sees that, and it's on the printout.

A slip on the stopwatch does it too. Tap "Closed hatch", withdraw it at once as the app advises, and close the sheet. It has lasted 0 minutes then, and 10,080 a week later by a scene's clock. In both cases the row says "Withdrawn", and none of it is charged.

### For the owner to decide
README.md or NOTES.md allows each of these. I tried them, and each could hurt someone.
1. **"Accept" can add far more than the "Up to" amount beside it.** Ann disputes #2, no ship's crew at 12:00–12:10, with the version weather at 10:00–12:10. She accepts #1, a hatch at 10:00–12:00, and $0 is agreed. Then she presses "Accept" beside "Up to $100.00 for the ship" on #2. That drops her weather with no warning, **$1,300** is agreed, and the foreman can close the sheet. README.md gives this exception, but the page doesn't.
2. **Shortening an overnight stoppage can make it a day long.** A hatch is recorded from 23:30 on 2 January to 00:30 on the 3rd. Some days later, Ann gives her version, and changes only the end, to 23:45. "End day" still has the 3rd, so her version lasts over 24 hours, and nothing asks if she means that. $600 was agreed where she meant $150, and "at most" became $14,550.
3. **An agent whose invitation has expired still counts as able to answer.** Ten days after Bo was invited and named, his link was refused. His sheet had no warning, and People still had him as invited. So a foreman can wait for an answer that can't come.

### What else I tried
- **Upgrades:** data from the builds at a3b2bff and 546e035, each killed and then opened by this one. The figures, histories and sessions were the same, and moves and reports worked. Going back was refused, and lost nothing. A minute that a3b2bff had let onto two of a ship's sheets stays charged on both, with no warning.
- **The data folder:** a log cut in half, one with a flipped bit, and a second server on the same folder. Each refused to start, and said why.
- **Accounts and mail:** joining with an invited or a taken address, and ADMIN_EMAIL set to an agent's. An invitation made while the relay was down arrived after a kill and a restart.
- **Open tabs:** an agent who is replaced or disabled, and a foreman who is demoted, lost the sheet within seconds. The next person on that browser saw none of it, by signing in or by pressing Back after a sign-out. Nine tabs in one browser all kept up, and a tab caught up after a restart.
- **Forms:** rates typed the American, German, French, Spanish and Italian ways, half-typed times and days, and an agent or zone that was typed and not picked. None saved a wrong value.
- **Size:** 3,000 sheets, with the closed list sent in 54 ms, and sorted and searched on the page. A full sheet drew all its 210 lines, and all 300 of "Minute by minute". An ordinary sheet's tables printed whole on A4, in dark mode too.
- **Not tried:** a backup and its restore, since this machine lacks the tool that `stet deploy` needs.
