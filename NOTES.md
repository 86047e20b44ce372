# Notes

## Open questions
- Should "Take back" ask first too? Taking back a report of weather can raise the agreed charge in one tap, with no amount shown. It isn't an acceptance, so for now it doesn't ask.

## Rules that always hold
Who may do what:
- An agent sees only their own ships, and can't tell what's on anyone else's. So a move's line in the history names the other sheet only to someone who may see that sheet when they read it. Anyone else reads "another sheet".
- No agent is shown another agent's address, in the history or anywhere else.
- Foremen and managers see every ship. Only they add or change a ship, record, edit, move or withdraw a stoppage, and close a sheet.
- Only a ship's own agent accepts or disputes its stoppages, gives a version or a report, or takes a report back. No foreman's or manager's account can.
- Only foremen and managers adopt a version or a report.
- While a sheet has an agent, and either a report or a stoppage, even a withdrawn one, only a manager can change which account is its agent, or set it to nobody.
- Only a manager gives out roles, or reopens a closed sheet.

Who pays:
- Each idle minute is counted once, however many stoppages cover it. No change puts a minute on two of one ship's sheets.
- A minute with any weather in it is free.
- Any other idle minute belongs to the stoppage that began earliest, of those still running. If the ship's and the terminal's began together, it's the terminal's.
- Each ship has an hourly rate for the whole crew, and only the ship's minutes are charged.
- A stoppage with the agent's version turns out wholly as recorded or wholly as in the version, whatever the others do. Any other open stoppage, and each report, may stand or fall.
- A minute is agreed only if it's the ship's however all of those turn out. An accepted closed hatch under disputed rain isn't agreed yet.
- A minute hangs on disputes if it would still be in doubt once every unanswered stoppage was accepted. Any other that's in doubt is shown apart, as awaiting an answer.
- However the stoppages, versions and reports turn out, the ship pays at least the agreed charge, and at most that plus what's shown as open.
- Every amount on a sheet can be read whole, on A4 or Letter and on any screen from 320 pixels wide, with no sideways scrolling.

What can change:
- A version or a report changes nothing that's recorded until the terminal adopts it.
- Adopting one is refused where that edit or recording would be. Otherwise the stoppage awaits the agent's answer.
- A move changes both sheets or neither. It withdraws the stoppage from one, and makes it the next on another open sheet, awaiting an answer, with the same cause, note and instants.
- A moved stoppage counts on just one sheet, and no answer or version moves with it.
- A move is refused where that withdrawal would be, or recording those times on the second sheet once the stoppage had left the first.
- Editing a stoppage cancels its acceptance. Editing or withdrawing one drops its version, with its dispute.
- A dispute stands until the agent changes their answer, or the stoppage is edited or withdrawn.
- Changing any of a ship's details, apart from its berth, cancels every acceptance on its sheet.
- Nobody but the ship's agent can make the agreed charge go up.
- An accepted stoppage of the ship's that loses cover goes back to the agent, even if another of the ship's already makes those minutes agreed. Cover is weather, or a terminal stoppage that began no later. It's judged twice: by the record alone, and with the versions and reports counted as cover too. A stoppage that keeps some for each minute that had it, both ways, stays accepted. A stoppage is no cover for its own version.
- A version with a ship's cause lapses if it or its recorded stoppage loses cover in either way, or if any of the ship's details but its berth changes. The dispute and its reason stand. Other versions and reports stay.
- Only the terminal's changes take cover away in that sense. The agent's own cancel no other answer.
- While a stoppage stays accepted, it never costs the ship more than the "Up to" amount that the agent was shown.
- An acceptance never adds more to the agreed charge than the agent was shown. That's its "Up to" amount, unless it drops a version with weather or a terminal's cause. Then the agent first confirms the agreed charge that will result.
- Nobody accepts, disputes, withdraws, moves, adopts or closes something that has changed since they saw it.
- A stoppage ends after it starts, and neither time is in the future. It can't be answered until it has ended.
- A version or a report has an end, and keeps the rules for a stoppage's times, except that the ship's other sheets are checked only on adoption.
- A sheet closes only when every stoppage is accepted or withdrawn and there's no report, and a closed sheet doesn't change, even in what it shows as time passes.
- A ship has one sheet for a day, apart from twins that an earlier release saved. Those keep their figures, and can be settled and closed.
- No sheet or stoppage is ever deleted, and a withdrawal can't be undone.
- Every change to a sheet is in its history, and the history is never rewritten.

## Other rules
- The cause decides whose a stoppage is. A closed hatch, a backed-up hold, no ship's crew and "Other, on board" are the ship's. A broken belt, a forklift, screening and "Other, ashore" are the terminal's.
- Times are whole minutes by the quay's clock, whose zone is set for each ship. A stoppage includes its first minute, and not the one that it ends at.
- A time that the clocks skip is refused. One that they repeat is the first that fits, except that an edit, or a change to a version, stays on the same side of the change as the saved time. So a new stoppage in the second hour is saved an hour early, unless it's timed by the stopwatch.
- Correcting a ship's time zone or loading day moves no stoppage, since each keeps its instant. So 10:00 that was typed under the wrong zone shows as another hour, and a stoppage may be left more than two days from the new loading day, until the foreman edits it.
- When it's recorded, edited or moved, a stoppage has to start within two days of the loading day. A sheet holds at most 100, counting withdrawn ones.
- A stoppage, an edit or a new name is refused if it would overlap a stoppage on another of that ship's sheets. For this, a running stoppage has no end. The refusal names that sheet's loading day and the stoppage's number and cause, and if it's still running, says to give it its end or withdraw it. Of several, it names the earliest day's lowest number.
- Saved twins count as one ship's sheets. Either can have its other details changed, but a new name or loading day has to be one that has no sheet.
- A running stoppage counts as unanswered up to the present minute, so "at most" grows with it. If the server's clock has been set back, it still counts up to the latest end on its sheet.
- A stoppage that was withdrawn or moved away with no end has "None" under "Lasted". One that had an end keeps its length.
- The stopwatch won't start a cause that's already running, or end a stoppage in the minute that it began. A running stoppage can still be moved to a sheet where its cause is running, as it can be typed there.
- The timeline shows the sheet as recorded, with unanswered and disputed stoppages standing. Each version is under its record, and each report has a lane, marked as the agent's. The table of stoppages has them too.
- "Up to", "Counted" and each party's minutes go by what's recorded. "Minute by minute" also has the minutes that only a version or a report could make the ship's.
- Minutes are priced on their total, and half a cent rounds up.
- "Up to … for the ship" is what a stoppage would cost if the ship had no others, and all the weather and terminal stoppages stood. Any part of a cent in it rounds up.
- A dispute needs a reason. Editing a disputed stoppage sends it back for a new answer, and saving one unchanged does nothing.
- An agent can change an answer until the sheet is closed. A later answer replaces their version or drops it.
- "Accept" is one tap, unless it drops a version with weather or a terminal's cause. Its question names that version, and if the resulting charge is any different by the time that it's confirmed, nothing is accepted and the agent has to press again. "Change" on such a version warns that the minutes it covers may become agreed.
- A version comes with a dispute, and differs from the record in its cause, start or end. Its form begins with the stoppage's version if it has one, and otherwise with the record. It warns that minutes which are the ship's either way become agreed.
- A report is of weather or a terminal's cause, and needs a reason. A sheet holds ten at a time, apart from its 100 stoppages. They belong to the sheet, so an agent who is named later can take them back.
- Adopting a version keeps the stoppage's note. An adopted report becomes the next stoppage, with no note, and its reason stays in the history.
- The history gives the cause and times of a version or a report when it's given, dropped, taken back or adopted, and when it lapses.
- "Move" offers every other open sheet, with the nearest loading days first. If the one that's chosen is closed, full or too far off, the refusal names it.
- A move adds one line to each sheet's history, with the cause, note and times by that sheet's clock, and the other sheet's ship, loading day and stoppage number as they were then. It links to that sheet, which may have been renamed since. The first sheet's line also says what the withdrawal canceled or dropped.
- If a foreman's edit changes an agent that only a manager may change, they're told so, and none of it is saved. The form shows that beforehand.
- A sheet shows its agent's email address beside their name, on screen and in print.
- A ship may have no agent yet. One who is named later sees its whole history, and one who is replaced no longer sees the sheet. An invitation can't be deleted while it's for a ship's agent.
- While an open sheet's agent is disabled or on the staff, the sheet and its row in the list say that they can't answer. The sheet adds that another has to be named, and that it takes a manager where it does. Their answers and the figures stand, and a settled sheet can still be closed. Someone who has only been invited counts as able to answer.
- Both sides can add a remark, even to a closed sheet.
- Once an agent has 500 lines in a sheet's history, they can only answer a stoppage that awaits an answer, accept a disputed one, or take back a report. Staff have no such limit.
