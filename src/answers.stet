// What an agent does to their ship's stoppages. They can change an answer until the sheet is
// closed.
import calls { Seen }
import server/backend { Tx, User }
import ./access
import ./decision { Shown }
import ./history
import ./state { State }
import ./stoppage { Reason, Stoppage }

export mutation accept(user: User, edit db: State, edit tx: Tx, seen: Seen<Shown>) {
  claim if succeeds {
    seen.value.became(
      Stoppage { ..seen.value.stoppage, status: :accepted, version: none },
      old db,
      db,
    )
  }

  id = seen.value.id
  var sheet = access.sheet(db, user, id, :answer)
  saved = decision.confirm(seen, sheet)
  sheet.answer(saved.number, :accepted)
  history.save(edit db, tx, id, sheet, "accepted {saved.title()}.")
}

export mutation dispute(
  user: User,
  edit db: State,
  edit tx: Tx,
  seen: Seen<Shown>,
  reason: Reason,
) {
  claim if succeeds {
    seen.value.became(
      Stoppage { ..seen.value.stoppage, status: :disputed(reason), version: none },
      old db,
      db,
    )
  }

  id = seen.value.id
  var sheet = access.sheet(db, user, id, :answer)
  saved = decision.confirm(seen, sheet)
  sheet.answer(saved.number, :disputed(reason))
  history.save(edit db, tx, id, sheet, "disputed {saved.title()}: “{reason}”")
}
