// What a foreman does to a sheet's stoppages.
import calls { Edit, Seen }
import server/backend { Tx, User }
import ./access
import ./decision { Shown }
import ./entry { Entry }
import ./history
import ./overlap
import ./quay_clock { current_minute, QuayClock }
import ./state { State }
import ./stoppage { Stoppage }

export mutation record(user: User, edit db: State, edit tx: Tx, id: Text, entry: Entry) {
  saved = access.sheet(db, user, id, :keep)
  clock = QuayClock(saved.ship)
  facts = entry.facts(clock, current_minute(tx.now))
  var sheet = copy saved
  number = sheet.record(facts)
  overlap.check(db, user, id, saved, sheet)
  history.save(edit db, tx, id, saved, sheet, "recorded #{number}: {facts.in_words(clock)}.")
}

export mutation correct(
  user: User,
  edit db: State,
  edit tx: Tx,
  id: Text,
  number: Int,
  change: Edit<Entry>,
) -> Entry {
  saved = access.sheet(db, user, id, :keep)
  (clock, now) = (QuayClock(saved.ship), current_minute(tx.now))
  was = saved.stoppage(number).facts
  facts = change.over(Entry(was, clock)).facts(clock, now, was)
  if facts != was {
    var sheet = copy saved
    sheet.correct(number, facts)
    overlap.check(db, user, id, saved, sheet)
    description: Text = "changed #{number} from {was.in_words(clock)} to {facts.in_words(clock)}."
    history.save(edit db, tx, id, saved, sheet, description)
  }

  Entry(facts, clock)
}

export mutation withdraw(user: User, edit db: State, edit tx: Tx, seen: Seen<Shown>) {
  claim if succeeds {
    seen.value.became(
      Stoppage { ..seen.value.stoppage, status: :withdrawn, version: none },
      old db,
      db,
    )
  }

  id = seen.value.id
  saved = access.sheet(db, user, id, :keep)
  withdrawn = decision.confirm(seen, saved)
  var sheet = copy saved
  sheet.withdraw(withdrawn.number)
  history.save(edit db, tx, id, saved, sheet, "withdrew {withdrawn.title()}.")
}
