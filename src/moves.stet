// Moving a stoppage that was recorded on the wrong sheet.
import calls { CallError, Seen }
import server/backend { Tx, User }
import ./access
import ./decision { Shown }
import ./entry
import ./history
import ./overlap
import ./quay_clock { current_minute, QuayClock }
import ./sheet { Sheet }
import ./state { State, Trace }
import ./stoppage { Stoppage }

// It's one change to the store, so a refusal or a crash leaves both sheets as they were.
export mutation move(user: User, edit db: State, edit tx: Tx, seen: Seen<Shown>, to_id: Text) {
  spec shown = seen.value.stoppage
  claim if succeeds {
    seen.value.became(Stoppage { ..shown, status: :withdrawn, version: none }, old db, db)
  }

  claim if succeeds {
    (old db).saved_sheet(to_id) is some(was)
      and not was.is_closed
      and db.saved_sheet(to_id) is some(changed)
      and changed == Sheet { ..was, stoppages: changed.stoppages }
      and changed.stoppages
        == was.stoppages + [
          Stoppage {
            number: changed.stoppages.size,
            facts: shown.facts,
            status: :waiting,
            version: none,
          },
        ]
  }

  // No third sheet gets it, or changes at all.
  claim if succeeds {
    every id: Text {
      id == seen.value.id or id == to_id or identical(db.saved_sheet(id), (old db).saved_sheet(id))
    }
  }

  claim if succeeds {
    has_one_line_to(to_id, old db, db, seen.value.id)
      and has_one_line_to(seen.value.id, old db, db, to_id)
  }

  from_id = seen.value.id
  source = access.sheet(db, user, from_id, :keep)
  moved = decision.confirm(seen, source)
  if to_id == from_id {
    fail calls.invalid("It's already on that sheet. Choose another.")
  }

  target = access.sheet(db, user, to_id, :read)
  target_clock = QuayClock(target.ship)
  var left = copy source, joined = copy target

  // These refusals name the target, since the foreman would take "this sheet" to mean the source.
  number = {
    access.check(user, target, :keep)
    entry.check_times(moved.facts, target_clock, current_minute(tx.now))
    left.move(moved.number, edit joined)
  } catch CallError(refusal) {
    fail CallError {
      ..refusal,
      message: "It can't go to {target.ship.sheet_title()}. {refusal.message}",
    }
  }

  departure: Text = "moved #{moved.number} ({moved.facts.in_words(QuayClock(source.ship))}) to"
  arrival: Text = "moved #{number} ({moved.facts.in_words(target_clock)}) here from"
  onward = Trace {
    sheet_id: to_id,
    description: "{departure} {target.ship.sheet_title()}, where it's #{number}.",
  }

  back = Trace {
    sheet_id: from_id,
    description: "{arrival} {source.ship.sheet_title()}, where it was #{moved.number}.",
  }

  // It leaves first, so that it isn't in its own way on another day of the same ship. An agent who
  // may not see the other sheet reads "another sheet" in place of the trace.
  history.save(edit db, tx, from_id, source, left, "{departure} another sheet.", onward)
  overlap.check(db, user, to_id, target, joined)
  history.save(edit db, tx, to_id, target, joined, "{arrival} another sheet.", back)
}

// Whether the history of the sheet `id` has just one new line, and that leads to `other_id`.
spec fn has_one_line_to(other_id: Str, before: State, after: State, id: Str) -> Bool {
  length = before.events.count_under(id)
  after.events.count_under(id) == length + 1
    and after.saved_event(id, length)?.trace?.sheet_id == other_id
}
