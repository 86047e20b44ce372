// Moving a stoppage that was recorded on the wrong sheet.
import calls { CallError, Seen }
import server/backend { Tx, User }
import ./access
import ./decision { Shown }
import ./entry
import ./history
import ./overlap
import ./quay_clock { current_minute, QuayClock }
import ./sheet { Sheet }
import ./state { State, Trace }
import ./stoppage { Stoppage }

export mutation move(user: User, edit db: State, edit tx: Tx, seen: Seen<Shown>, to_id: Text) {
  from_id = seen.value.id
  source = access.sheet(db, user, from_id, :keep)
  moved = decision.confirm(seen, source)
  if to_id == from_id {
    fail calls.invalid("It's already on that sheet. Choose another.")
  }

  target = access.sheet(db, user, to_id, :read)
  var left = copy source, joined = copy target

  // The foreman is looking at the first sheet, and would take "this sheet" to mean that one.
  number = {
    _ = access.sheet(db, user, to_id, :keep)
    entry.check_times(moved.facts, QuayClock(target.ship), current_minute(tx.now))
    left.move(moved.number, edit joined)
  } catch CallError(refusal) {
    fail CallError {
      ..refusal,
      message: "It can't go to {target.ship.sheet_title()}. {refusal.message}",
    }
  }

  to_place: Text = "{target.ship.sheet_title()}, where it's #{number}"
  from_place: Text = "{source.ship.sheet_title()}, where it was #{moved.number}"
  onward = Trace { sheet_id: to_id, description: departure(moved, source, left, to_place) }
  back = Trace { sheet_id: from_id, description: arrival(moved, target, from_place) }

  // It leaves first, so that it isn't in its own way on another day of the same ship.
  history.save(edit db, tx, from_id, left, departure(moved, source, left, unnamed), onward)
  overlap.check(db, user, to_id, target, joined)
  history.save(edit db, tx, to_id, joined, arrival(moved, target, unnamed), back)
}

// What an agent reads, if the other sheet isn't theirs.
const unnamed = "another sheet"

fn departure(moved: Stoppage, before: Sheet, after: Sheet, place: Str) -> Text {
  words = moved.facts.in_words(QuayClock(before.ship))
  effects = history.dropped_version(moved, before.ship) + history.cancellations(before, after)
  "moved #{moved.number} ({words}) to {place}.{effects}"
}

fn arrival(moved: Stoppage, before: Sheet, place: Str) -> Text {
  words = moved.facts.in_words(QuayClock(before.ship))
  "moved #{before.stoppages.size + 1} ({words}) here from {place}."
}
