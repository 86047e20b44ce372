// Starting and ending a stoppage as it happens, by the server's clock.
import calls { Seen }
import server/backend { Tx, User }
import ../share/causes { Cause }
import ./access
import ./decision { Shown }
import ./history
import ./overlap
import ./quay_clock { current_minute, QuayClock }
import ./state { State }
import ./stoppage { Facts }

export mutation start(user: User, edit db: State, edit tx: Tx, id: Text, cause: Cause) {
  saved = access.sheet(db, user, id, :keep)
  (clock, now) = (QuayClock(saved.ship), current_minute(tx.now))
  if not clock.is_near_loading_day(clock.local(now).date) {
    fail calls.invalid("Today is more than two days from this ship's loading day.")
  }

  // Two foremen who see the same belt stop will both reach for the button.
  if saved.stoppages.first_where(it => it.is_running() and it.facts.cause == cause) is some(same) {
    fail calls.invalid("{same.title()} is already running.")
  }

  var sheet = copy saved
  number = sheet.record(Facts { cause, start: now, end: none, note: "" })
  overlap.check(db, user, id, saved, sheet)
  history.save(edit db, tx, id, saved, sheet, "started #{number} {cause.label}.")
}

export mutation end(user: User, edit db: State, edit tx: Tx, seen: Seen<Shown>) {
  (id, now) = (seen.value.id, current_minute(tx.now))
  saved = access.sheet(db, user, id, :keep)
  ended = decision.confirm(seen, saved)
  if not ended.is_running() { fail calls.invalid("{ended.title()} has already ended.") }
  if now <= ended.facts.start {
    fail calls.invalid("It began less than a minute ago. If that was a slip, withdraw it.")
  }

  var sheet = copy saved
  sheet.correct(ended.number, Facts { ..ended.facts, end: now })
  history.save(edit db, tx, id, saved, sheet, "ended {ended.title()}.")
}
