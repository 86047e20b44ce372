// What an agent does about a stoppage that the foreman left out.
import calls
import server/backend { Tx, User }
import ./access
import ./entry { Entry }
import ./history
import ./quay_clock { current_minute, QuayClock }
import ./report { Report }
import ./sheet { is_removed, Sheet }
import ./state { State }
import ./stoppage { Reason }

// This doesn't look at the ship's other sheets, which the agent may not be allowed to see.
export mutation give(
  user: User,
  edit db: State,
  edit tx: Tx,
  id: Text,
  entry: Entry,
  reason: Reason,
) {
  claim if succeeds {
    (old db).saved_sheet(id) is some(was)
      and db.saved_sheet(id)?.reports.last() is some(given)
      and db.saved_sheet(id) == Sheet { ..was, reports: was.reports + [given] }
      and (given.testimony.cause, given.reason) == (entry.cause, reason)
  }

  saved = access.sheet(db, user, id, :answer)
  if entry.cause.party == :ship {
    fail calls.invalid(
      "A report has to be of weather, or of one of the terminal's causes.",
      field: "cause",
    )
  }

  clock = QuayClock(saved.ship)
  testimony = entry.testimony(clock, current_minute(tx.now))
  var sheet = copy saved
  sheet.add_report(Report { id: db.events.count_under(id), testimony, reason })
  description: Text = "reported a missing stoppage ({testimony.in_words(clock)}): “{reason}”"
  history.save(edit db, tx, id, saved, sheet, description)
}

// A report never changes, so its id says all that the agent saw.
export mutation take_back(user: User, edit db: State, edit tx: Tx, id: Text, report_id: Int) {
  claim if succeeds {
    (old db).saved_sheet(id) is some(was)
      and db.saved_sheet(id) is some(changed)
      and changed == Sheet { ..was, reports: changed.reports }
      and any gone in was.reports {
        gone.id == report_id and is_removed(was.reports, changed.reports, gone)
      }
  }

  saved = access.sheet(db, user, id, :answer)
  var sheet = copy saved
  words = sheet.remove_report(report_id).testimony.in_words(QuayClock(sheet.ship))
  history.save(edit db, tx, id, saved, sheet, "took back the report ({words}).")
}
