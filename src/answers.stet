// What an agent does to their ship's stoppages. They can change an answer until the sheet is
// closed.
import calls { Seen }
import server/backend { Tx, User }
import ./access
import ./charge
import ./decision { Shown }
import ./entry { Entry }
import ./history
import ./quay_clock { current_minute, QuayClock }
import ./sheet { Sheet }
import ./ship { Money }
import ./state { State }
import ./stoppage { Reason, Status, Stoppage }

export mutation accept(user: User, edit db: State, edit tx: Tx, seen: Seen<Shown>) {
  claim if succeeds {
    seen.value.became(
      Stoppage { ..seen.value.stoppage, status: :accepted, version: none },
      old db,
      db,
    )
  }

  // It never adds more to the agreed charge than the agent was shown.
  claim if succeeds {
    (old db).saved_sheet(seen.value.id) is some(before)
      and db.saved_sheet(seen.value.id) is some(after)
      and agreed(after, tx.now).units <= agreed(before, tx.now).units + seen.value.at_stake.units
  }

  id = seen.value.id
  var sheet = access.sheet(db, user, id, :answer)
  saved = decision.confirm(seen, sheet)
  spec was = sheet
  sheet.answer(saved.number, :accepted)
  proof decision.up_to_is_true(
    id,
    was,
    sheet,
    seen.value.stoppage.number - 1,
    current_minute(tx.now),
  )
  history.save(
    edit db,
    tx,
    id,
    sheet,
    "accepted {saved.title()}.{history.dropped_version(saved, sheet.ship)}",
  )
}

fn agreed(sheet: Sheet, now: Moment) -> Money {
  charge.of(sheet.forks(current_minute(now)), sheet.ship.rate).agreed.amount
}

export mutation dispute(
  user: User,
  edit db: State,
  edit tx: Tx,
  seen: Seen<Shown>,
  reason: Reason,
  version: Entry? = none,
) {
  spec shown = seen.value.stoppage
  claim if succeeds {
    db.saved_sheet(seen.value.id)?.stoppages.get(shown.number - 1) is some(now)
      and seen.value.became(now, old db, db)
      and (now.number, now.facts, now.status)
        == (shown.number, shown.facts, Status.disputed(reason))
      and now.version?.cause == version?.cause
  }

  id = seen.value.id
  var sheet = access.sheet(db, user, id, :answer)
  saved = decision.confirm(seen, sheet)
  clock = QuayClock(sheet.ship)
  begun_with = saved.version?.facts("") else saved.facts
  given = version.map(it => it.testimony(clock, current_minute(tx.now), begun_with))
  sheet.answer(saved.number, :disputed(reason), given)
  addition = given.map(it => ", and gave their version ({it.in_words(clock)})") else ""
  dropped = if given == saved.version { "" } else { history.dropped_version(saved, sheet.ship) }
  history.save(edit db, tx, id, sheet, "disputed {saved.title()}{addition}: “{reason}”{dropped}")
}
