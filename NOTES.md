# Notes

## Open questions
There are none.

## Rules that always hold
Who may do what:
- An agent sees only their own ships, and can't tell what's on anyone else's. No agent is shown another agent's address, in the history or anywhere else.
- Foremen and managers see every ship. Only they add or change a ship, record, edit, move or withdraw a stoppage, adopt a version or a report, and close a sheet.
- Only a ship's own agent accepts or disputes its stoppages, gives a version or a report, or takes a report back. No foreman's or manager's account can.
- While a sheet has an agent, and either a report or a stoppage, even a withdrawn one, only a manager can change which account is its agent, or set it to nobody.
- Only a manager gives out roles, or reopens a closed sheet.

Who pays:
- Each idle minute is counted once. Weather makes it free. Otherwise it belongs to the stoppage that began earliest, of those still running, and a tie falls to the terminal.
- Each ship has an hourly rate for the whole crew, and only the ship's minutes are charged.
- A stoppage with the agent's version turns out wholly as recorded or wholly as in the version, whatever the others do. Any other open stoppage, and each report, may stand or fall. However they turn out, the ship pays at least the agreed charge, and at most that plus what's shown as open.
- A minute is agreed only if it's the ship's however they turn out, so an accepted closed hatch under disputed rain isn't agreed yet. It hangs on disputes if it would still be in doubt once every unanswered stoppage was accepted. Any other minute that's in doubt awaits an answer.
- Nobody but the ship's agent can make the agreed charge go up.
- **"Up to … for the ship"** is what a stoppage would cost if the ship had no others, and all the recorded weather and terminal stoppages stood, with any part of a cent rounded up. A stoppage never costs more than that while it stays accepted. Accepting it takes one tap and adds no more than that to the agreed charge, unless it drops a version with weather or a terminal's cause. Then the agent is first shown that version and the agreed charge that will result, and nothing is accepted if that charge is any different by the time that they confirm it.
- Every amount on a sheet can be read whole, on A4 or Letter and on any screen from 320 pixels wide, with no sideways scrolling.

What can change:
- Nobody accepts, disputes, withdraws, moves, adopts or closes something that has changed since they saw it.
- A stoppage ends after it starts, and neither time is in the future. It can't be answered until it has ended.
- Editing a stoppage cancels its acceptance or its dispute, and editing or withdrawing one drops its version. Otherwise a dispute stands until the agent changes their answer.
- The agent *concedes* a stoppage by accepting it, or by giving a version with a cause of the ship's. When it *goes back* to them, the acceptance is canceled or that version lapses, though its dispute and reason stand. Changing any of a ship's details but its berth sends back all that's conceded.
- **Cover** is weather, or a terminal stoppage that began no later, though a stoppage is no cover for its own version. A conceded stoppage goes back if a change of the terminal's leaves a minute of the ship's, in its record or its version, without the cover that it had. That's judged twice: by the record alone, and with the versions and reports as cover too. It goes back even if another stoppage makes those minutes agreed, and stays if each minute that had cover keeps some, both ways. The agent's own changes cancel no other answer.
- A version or a report has an end, keeps the rules for a stoppage's times, and changes nothing that's recorded until the terminal adopts it. Only then are the ship's other sheets checked. Adopting is refused where that edit or recording would be, and otherwise the stoppage awaits the agent's answer.
- **A move** changes both sheets or neither. It withdraws the stoppage from one, and makes it the next on another open sheet, with the same cause, note and instants, and no answer or version. It's refused where that withdrawal would be, or recording those times on the second sheet once the stoppage had left the first.
- A ship has one sheet for a day, and no change puts a minute on two of its sheets. **Twins** that an earlier release saved count as one ship's sheets, keep their figures, and can be settled and closed. Either can have its other details changed, but a new name or loading day has to be one that has no sheet.
- A sheet closes only when every stoppage is accepted or withdrawn and there's no report. A closed sheet doesn't change, even in what it shows as time passes.
- No sheet or stoppage is ever deleted, and a withdrawal can't be undone.
- Every change to a sheet is in its history, and the history is never rewritten.

## Other rules
Stoppages and times:
- The cause decides whose a stoppage is. A closed hatch, a backed-up hold, no ship's crew and "Other, on board" are the ship's. A broken belt, a forklift, screening and "Other, ashore" are the terminal's.
- Times are whole minutes by the quay's clock, whose zone is set for each ship. A stoppage includes its first minute, and not the one that it ends at.
- A time that the clocks skip is refused. In the hour that they repeat, an edit or a change to a version stays on the same side of the change as the saved time.
- A stoppage keeps its instants when its ship's time zone or loading day is corrected. So 10:00 that was typed under the wrong zone shows as another hour, and a stoppage may be left more than two days from the new loading day, until the foreman edits it.
- When it's recorded, edited or moved, a stoppage has to start within two days of the loading day. A sheet holds at most 100, counting withdrawn ones. Saving one unchanged does nothing.
- A refusal for overlapping another of the ship's sheets names that sheet's loading day, and the stoppage's number and cause. Of several, it names the earliest day's lowest number. A running stoppage has no end for this, and the refusal says to give it its end or withdraw it.
- A running stoppage counts as unanswered up to the present minute, so "at most" grows with it. If the server's clock has been set back, it counts up to the latest end on its sheet. If it's withdrawn or moved away with no end, it has "None" under "Lasted".
- The stopwatch won't start a cause that's already running, or end a stoppage in the minute that it began.
- "Move" offers every other open sheet, with the nearest loading days first. If the one that's chosen is closed, full or too far off, the refusal names it.

Answers, versions and reports:
- A dispute needs a reason. An agent can change an answer until the sheet is closed, and a later answer replaces their version or drops it.
- A version comes with a dispute, and differs from the record in its cause, start or end. Its form begins with the stoppage's version if it has one, and otherwise with the record. It warns that minutes which are the ship's either way become agreed, and that those covered by a version with weather or a terminal's cause may be too, if that's dropped or altered.
- A report is of weather or a terminal's cause, and needs a reason. A sheet holds ten at a time, apart from its 100 stoppages. They belong to the sheet, so an agent who is named later can take them back.
- Adopting a version keeps the stoppage's note. An adopted report becomes the next stoppage, with no note, and its reason stays in the history.

Figures:
- The timeline, "Counted" and each party's minutes go by what's recorded, with unanswered and disputed stoppages standing. "Minute by minute" also has the minutes that only a version or a report could make the ship's.
- On the timeline and in the table of stoppages, each version is under its record, and each report has its own line, marked as the agent's.
- Minutes are priced on their total, and half a cent rounds up.

Agents:
- A ship may have no agent yet. One who is named later sees its whole history, and one who is replaced no longer sees the sheet. An invitation can't be deleted while it's for a ship's agent.
- If a foreman's edit changes an agent that only a manager may change, they're told so, and none of it is saved. The form shows that beforehand.
- A sheet shows its agent's email address beside their name, on screen and in print.
- While an open sheet's agent is disabled or on the staff, the sheet and its row in the list say that they can't answer. The sheet adds that another has to be named, and that it takes a manager where it does. Their answers stand, and a settled sheet can be closed.

The history:
- It gives the cause and times of a version or a report when that's given, dropped, taken back or adopted, and when it lapses. A change's line also names each acceptance that it canceled.
- A move adds one line to each sheet's history, with the cause, note and times by that sheet's clock. For a reader who may see the other sheet, the line links to it, and gives its ship, loading day and stoppage number as they were then. Anyone else reads "another sheet".
- Both sides can add a remark, even to a closed sheet.
- Once an agent has 500 lines in a sheet's history, they can only answer a stoppage that awaits an answer, accept a disputed one, or take back a report. Staff have no such limit.
