// What an agent does to their ship's stoppages. They can change an answer until the sheet is
// closed.
import calls { Seen }
import server/backend { Now, Tx, User }
import ../share/minutes { Minute }
import ./access
import ./charge
import ./decision { Shown }
import ./entry { Entry }
import ./history
import ./quay_clock { current_minute, QuayClock }
import ./sheet { Sheet }
import ./ship { Money }
import ./state { State }
import ./stoppage { Reason, Status, Stoppage }

// `confirmed` is the agreed charge that the agent was told would result. It's needed to drop a
// version that may cover other stoppages, since the "Up to" amount leaves those out.
export mutation accept(
  user: User,
  edit db: State,
  edit tx: Tx,
  seen: Seen<Shown>,
  confirmed: Money? = none,
) {
  claim if succeeds {
    seen.value.became(
      Stoppage { ..seen.value.stoppage, status: :accepted, version: none },
      old db,
      db,
    )
  }

  // It never adds more to the agreed charge than the agent was shown.
  spec minute = current_minute((old tx).now)
  claim if succeeds {
    (old db).saved_sheet(seen.value.id) is some(before)
      and db.saved_sheet(seen.value.id) is some(after)
      and if agreed(before, minute) returns earlier and agreed(after, minute) returns later {
        if confirmed is some(amount) {
          later == amount
        } else {
          later.units <= earlier.units + seen.value.at_stake.units
        }
      }
  }

  (id, now) = (seen.value.id, current_minute(tx.now))
  saved = access.sheet(db, user, id, :answer)
  accepted = decision.confirm(seen, saved)
  var sheet = copy saved
  sheet.answer(accepted.number, :accepted)
  is_as_shown = match confirmed {
    some(amount) => amount == agreed(sheet, now)
    none => not accepted.has_covering_version()  // They were shown only its "Up to" amount.
  }

  if not is_as_shown {
    fail calls.invalid(
      "Nothing was accepted, since the agreed charge wouldn't be what you were shown. Press Accept again to see it."
    )
  }

  proof decision.up_to_is_true(id, saved, sheet, accepted.number - 1, now)
  history.save(edit db, tx, id, saved, sheet, "accepted {accepted.title()}.")
}

// This isn't sent with the sheet, which would then have to be priced again for each version.
export query agreed_if_accepted(user: User, db: State, now: Now, id: Text, number: Int) -> Money {
  var sheet = access.sheet(db, user, id, :answer)
  sheet.answer(number, :accepted)
  agreed(sheet, current_minute(now))
}

fn agreed(sheet: Sheet, now: Minute) -> Money {
  charge.of(sheet.forks(now), sheet.ship.rate).agreed.amount
}

export mutation dispute(
  user: User,
  edit db: State,
  edit tx: Tx,
  seen: Seen<Shown>,
  reason: Reason,
  version: Entry? = none,
) {
  spec shown = seen.value.stoppage
  claim if succeeds {
    db.saved_sheet(seen.value.id)?.stoppages.get(shown.number - 1) is some(changed)
      and seen.value.became(changed, old db, db)
      and (changed.number, changed.facts, changed.status)
        == (shown.number, shown.facts, Status.disputed(reason))
      and changed.version?.cause == version?.cause
  }

  id = seen.value.id
  saved = access.sheet(db, user, id, :answer)
  disputed = decision.confirm(seen, saved)
  clock = QuayClock(saved.ship)
  begun_with = disputed.version?.facts("") else disputed.facts
  given = version.map(it => it.testimony(clock, current_minute(tx.now), begun_with))
  var sheet = copy saved
  sheet.answer(disputed.number, :disputed(reason), given)
  addition = given.map(it => ", and gave their version ({it.in_words(clock)})") else ""
  history.save(edit db, tx, id, saved, sheet, "disputed {disputed.title()}{addition}: “{reason}”")
}
