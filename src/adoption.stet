// How a foreman makes the agent's version or report part of the record. It then awaits the agent's
// answer, as any edited or new stoppage does.
import calls { Seen }
import server/backend { Tx, User }
import ./access
import ./entry
import ./history
import ./overlap
import ./quay_clock { current_minute, QuayClock }
import ./sheet { is_removed }
import ./state { State }
import ./stoppage { Stoppage }

// A stoppage with the agent's version, as a foreman saw it. Adopting agrees no charge, so what
// happens to the rest of the sheet meanwhile doesn't matter.
pub data Contested { id: Text, stoppage: Stoppage }

export mutation adopt_version(user: User, edit db: State, edit tx: Tx, seen: Seen<Contested>) {
  spec shown = seen.value.stoppage
  claim if succeeds {
    (old db).saved_sheet(seen.value.id)?.stoppages.get(shown.number - 1) == shown
      and shown.version is some(version)
      and db.saved_sheet(seen.value.id)?.stoppages.get(shown.number - 1) == Stoppage {
        number: shown.number,
        facts: version.facts(shown.facts.note),
        status: :waiting,
        version: none,
      }
  }

  id = seen.value.id
  saved = access.sheet(db, user, id, :keep)
  was = saved.stoppage(seen.value.stoppage.number)
  seen.check_unchanged(Contested { id, stoppage: was })
  version = was.version else fail calls.invalid("The agent has no version of {was.title()}.")
  clock = QuayClock(saved.ship)
  facts = version.facts(was.facts.note)
  entry.check_times(facts, clock, current_minute(tx.now))
  var sheet = copy saved
  sheet.correct(seen.value.stoppage.number, facts)
  overlap.check(db, user, id, saved, sheet)
  recorded = was.facts.cause_and_times(clock)
  description: Text = "adopted the agent's version of #{was.number} ({version.in_words(clock)}), in place of {recorded}."
  history.save(edit db, tx, id, saved, sheet, description, adopted: was.number)
}

// A report never changes, so its id says all that the foreman saw.
export mutation adopt_report(user: User, edit db: State, edit tx: Tx, id: Text, report_id: Int) {
  claim if succeeds {
    (old db).saved_sheet(id) is some(was)
      and db.saved_sheet(id) is some(changed)
      and any gone in was.reports {
        gone.id == report_id
          and is_removed(was.reports, changed.reports, gone)
          and changed.stoppages
            == was.stoppages + [
              Stoppage {
                number: changed.stoppages.size,
                facts: gone.testimony.facts(""),
                status: :waiting,
              },
            ]
      }
  }

  saved = access.sheet(db, user, id, :keep)
  clock = QuayClock(saved.ship)
  var sheet = copy saved
  testimony = sheet.adopt_report(report_id)
  entry.check_times(testimony.facts(""), clock, current_minute(tx.now))
  overlap.check(db, user, id, saved, sheet)
  description: Text =
    "adopted the agent's report ({testimony.in_words(clock)}) as #{sheet.stoppages.size}."
  history.save(edit db, tx, id, saved, sheet, description)
}
