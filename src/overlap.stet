// Tells a foreman what's in the way, when a change would put a minute on two of a ship's sheets.
import calls
import server/backend { User }
import ../share/minutes { last_minute }
import ./access
import ./sheet { Sheet }
import ./sheet_rules
import ./ship { Ship }
import ./state { State }
import ./stoppage { Stoppage }

// Call this before saving a new stoppage, new times or a new name. `State.rules` would refuse the
// same changes, but can't say why. Of several, it names the earliest day's lowest number.
pub fn check(db: State, user: User, id: Str, was: Sheet, changed: Sheet) {
  added = sheet_rules.added_periods(was, changed)
  if added.is_empty() { return }

  for (other_id, other) in access.sheets_of_ship(db, user, changed.ship) {
    if other_id == id { continue }
    for stoppage in other.stoppages {
      span = stoppage.span(last_minute)
      if added.any(period => span.overlaps(period)) {
        fail calls.invalid(refusal(other.ship, stoppage))
      }
    }
  }
}

fn refusal(other: Ship, stoppage: Stoppage) -> Text {
  advice = if stoppage.is_running() {
    "It's still running, and has to be given its end or withdrawn first."
  } else {
    "Keep them on one sheet, so that each minute is counted once."
  }

  "That overlaps {stoppage.title()} on {other.sheet_title()}. {advice}"
}
