// What a foreman does to a sheet's stoppages.
import server/backend { Tx, User }
import ./access
import ./entry { Entry }
import ./history
import ./quay_clock { current_minute, QuayClock }
import ./state { State }
import ./stoppage { Facts }

export mutation record(user: User, edit db: State, edit tx: Tx, id: Text, entry: Entry) {
  var sheet = access.sheet(db, user, id, :keep)
  clock = QuayClock(sheet.ship)
  facts = entry.facts(clock, current_minute(tx.now))
  number = sheet.record(facts)
  history.save(edit db, tx, id, sheet, "recorded #{number}: {describe(facts, clock)}.")
}

fn describe(facts: Facts, clock: QuayClock) -> Text {
  words: Text = "{facts.cause.label}, {clock.range(facts.start, facts.end)}"
  if facts.note.is_blank() { words } else { "{words}, “{facts.note}”" }
}
