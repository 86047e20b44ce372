// A line under the charge that says what the sheet is waiting for, and closes or reopens it.
import calls
import icons { Icon }
import widgets/dialog
import ../../src/closing
import ../../src/statement { Statement }
import ./words { money }

pub view NextStep(sheet: Statement) {
  live choice = calls.deciding_on(sheet.history_mark)

  action close() {
    skip if running

    is_sure = await dialog.confirm(
      "Close the sheet at {money(sheet.charge.agreed.amount, sheet.ship.currency)}?",
      detail: "Do this once loading is over. Only a manager can reopen it.",
      accept: "Close it",
    )
    if is_sure { await Server.closing.close(@choice.seen) }
  }

  <div class="next-step">
    <Icon name={if sheet.is_closed { icons.lock } else { icons.info }}/>
    <p>{advice(sheet)}</p>
    if sheet.allowed.has(:keep) and sheet.is_settled {
      <button class="small no-print" on.click={close()}>"Close the sheet"</button>
    }
    if sheet.allowed.has(:reopen) {
      <button class="small no-print" on.click={await Server.closing.reopen(@choice.seen)}>
        "Reopen the sheet"
      </button>
    }
  </div>
}

fn advice(sheet: Statement) -> Text {
  if sheet.is_closed { return "This sheet is closed, and its charge is final." }
  if sheet.ship.agent_id is none {
    return "Nobody can answer for this ship yet. Name its agent in the ship's details."
  }

  if sheet.is_settled {
    return "Nothing is open. The terminal closes the sheet once loading is over."
  }

  waiting = sheet.rows.count(row => row.status == :waiting and not row.is_running)
  if waiting > 0 {
    whose = if sheet.allowed.has(:answer) { "your" } else { "the agent's" }
    return "{waiting.with_noun("stoppage awaits", "stoppages await")} {whose} answer."
  }

  if not sheet.reports.is_empty() {
    "A report keeps the sheet open until the foreman adopts it, or the agent takes it back."
  } else if sheet.rows.any(row => row.version is not none) {
    "A dispute lasts until the foreman adopts the agent's version, edits or withdraws the stoppage, or the agent accepts it."
  } else if sheet.rows.any(row => row.status is :disputed(_)) {
    "A dispute lasts until the foreman edits or withdraws the stoppage, or the agent accepts it."
  } else {
    "A running stoppage can be answered once it has ended."
  }
}
