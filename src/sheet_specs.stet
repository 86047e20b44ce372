// The words that the claims in sheet.stet are written in. Nothing here runs.
part of sheet

// Whether these are just its stoppages, each with its version, and its reports.
pub spec fn Sheet.has_forks(self, forks: [Fork], present: Minute) -> Bool {
  (every it in @stoppages { forks.has(it.fork(present)) })
    and (every it in @reports { forks.has(it.fork()) })
    and every found in forks {
      (any it in @stoppages { found == it.fork(present) })
        or any it in @reports { found == it.fork() }
    }
}

// Whether it has this stoppage, and that hasn't been withdrawn.
pub spec fn Sheet.has_live(self, number: Int) -> Bool {
  1 <= number <= @stoppages.size and @stoppages[number - 1].status != :withdrawn
}

spec fn keeps_all_but_stoppages(before: Sheet, after: Sheet) -> Bool {
  identical(after.ship, before.ship)
    and after.is_closed == before.is_closed
    and identical(after.reports, before.reports)
    and after.stoppages.size == before.stoppages.size
}

// Whether a stoppage with these facts has been added as the next, and awaits an answer.
spec fn is_added(before: Sheet, after: Sheet, facts: Facts) -> Bool {
  identical(
    after.stoppages,
    before.stoppages + [Stoppage { number: after.stoppages.size, facts, status: :waiting }],
  )
}

// Whether a stoppage is on the sheet and has ended, and any version of it differs from its record.
spec fn can_be_answered(sheet: Sheet, number: Int, version: Testimony?) -> Bool {
  sheet.has_live(number)
    and sheet.stoppages[number - 1].facts.end is not none
    and not repeats(version, sheet.stoppages[number - 1].facts)
}

spec fn repeats(version: Testimony?, facts: Facts) -> Bool {
  version is some(it)
    and it.cause == facts.cause
    and it.start == facts.start
    and it.end == facts.end
}

// Whether `changed` has taken the place of the stoppage with its number, those that it uncovers
// have been sent back, and nothing else is different.
spec fn is_replaced(before: Sheet, after: Sheet, changed: Stoppage) -> Bool {
  1 <= changed.number <= before.stoppages.size
    and keeps_all_but_stoppages(before, after)
    and every i, was in before.stoppages {
      if i == changed.number - 1 {
        after.stoppages[i] == changed
      } else if was.is_conceded() and is_uncovered(before, was, changed) {
        after.stoppages[i] == was.sent_back()
      } else {
        after.stoppages[i] == was
      }
    }
}

// Whether `changed` would take cover from a stoppage or its version.
spec fn is_uncovered(before: Sheet, stoppage: Stoppage, changed: Stoppage) -> Bool {
  edited = Sheet { ..before, stoppages: before.stoppages.with_item_at(changed.number - 1, changed) }
  cover.is_lost(Cover(before), Cover(edited), stoppage)
}

// Whether `gone` has left the list, and all the others are still there.
pub spec fn is_removed(before: [Report], after: [Report], gone: Report) -> Bool {
  before.has(gone)
    and after.size == before.size - 1
    and (every it in after { before.has(it) })
    and (every it in before { it == gone or after.has(it) })
}
