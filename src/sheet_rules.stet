// Comparisons of a sheet before and after a change, for `State.rules`.
import ../share/minutes { last_minute, Minute, Period }
import ./charge
import ./cover { Cover }
import ./sheet { Sheet }
import ./ship { Ship }
import ./stake
import ./stoppage { Stoppage }

// Tests each stoppage beside what it was before, which is none for a new one.
fn all_stoppages(before: Sheet, after: Sheet, test: fn(Stoppage?, Stoppage) -> Bool) -> Bool {
  claim result == every i, stoppage in after.stoppages { test(before.stoppages.get(i), stoppage) }

  for i, stoppage in after.stoppages {
    if not test(before.stoppages.get(i), stoppage) { return false }
  }

  true
}

// A version is part of an answer, and the reports are the agent's too.
pub fn changes_only_answers(before: Sheet, after: Sheet) -> Bool {
  after.ship == before.ship
    and after.is_closed == before.is_closed
    and after.stoppages.size == before.stoppages.size
    and all_stoppages(
      before,
      after,
      (was, changed) => was?.facts == changed.facts
        and (was?.status == :withdrawn) == (changed.status == :withdrawn),
    )
}

pub fn gives_no_answer(before: Sheet, after: Sheet) -> Bool {
  all_stoppages(
    before,
    after,
    (was, changed) => (not changed.status.is_answer() or was?.status == changed.status)
      and (changed.version is none or was?.version == changed.version),
  )
}

pub fn gives_no_report(before: Sheet, after: Sheet) -> Bool {
  after.reports.size <= before.reports.size and after.reports.all(it => before.reports.has(it))
}

// Whether each report is still there, or has become the next stoppage.
pub fn keeps_reports(before: Sheet, after: Sheet) -> Bool {
  next = after.stoppages.get(before.stoppages.size)
  before.reports.all(it => after.reports.has(it) or next?.facts == it.testimony.facts(""))
}

pub fn keeps_agent(before: Sheet, after: Sheet) -> Bool {
  before.ship.agent_id is none
    or (before.stoppages.is_empty() and before.reports.is_empty())
    or after.ship.agent_id == before.ship.agent_id
}

pub fn edits_cancel_acceptance(before: Sheet, after: Sheet) -> Bool {
  all_stoppages(
    before,
    after,
    (was, changed) => changed.status != :accepted or was?.facts == changed.facts,
  )
}

pub fn edits_drop_versions(before: Sheet, after: Sheet) -> Bool {
  all_stoppages(
    before,
    after,
    (was, changed) => changed.version is none or was?.facts == changed.facts,
  )
}

// A version stays too, unless it has a cause of the ship's and a reason to lapse.
pub fn keeps_disputes(before: Sheet, after: Sheet) -> Bool {
  (old_cover, new_cover) = (Cover(before), Cover(after))
  all_stoppages(before, after, (was, changed) => {
    was?.status is not some(:disputed(_))
      or was == changed
      or was?.facts != changed.facts
      or changed.status == :withdrawn
      or (was is some(it)
        and changed == it.sent_back()
        and (has_new_terms(before, after) or cover.is_lost(old_cover, new_cover, it)))
  })
}

pub fn keeps_withdrawals(before: Sheet, after: Sheet) -> Bool {
  all_stoppages(before, after, (was, changed) => was?.status != :withdrawn or was == changed)
}

// This names the one detail that's harmless, so that any that's added later counts as a term.
fn has_new_terms(before: Sheet, after: Sheet) -> Bool {
  after.ship != Ship { ..before.ship, berth: after.ship.berth }
}

pub fn new_terms_cancel_concessions(before: Sheet, after: Sheet) -> Bool {
  not has_new_terms(before, after) or after.stoppages.all(it => not it.is_conceded())
}

pub fn has_no_future_times(before: Sheet, after: Sheet, now: Minute) -> Bool {
  after.reports.all(it => it.testimony.end <= now or before.reports.has(it))
    and all_stoppages(
      before,
      after,
      (was, changed) => (was?.facts == changed.facts
          or (changed.facts.end else changed.facts.start) <= now)
        and (was?.version == changed.version or (changed.version?.end else 0) <= now),
    )
}

pub fn uncovers_no_acceptance(before: Sheet, after: Sheet) -> Bool {
  claim result == every own in after.spans(last_minute) {
    own.answer != :accepted
      or not stake.grows(before.spans(last_minute), after.spans(last_minute), own)
  }

  (earlier, later) = (before.spans(last_minute), after.spans(last_minute))
  not later.any(own => own.answer == :accepted and stake.loses_cover(earlier, later, own))
}

pub fn uncovers_no_concession(before: Sheet, after: Sheet) -> Bool {
  (old_cover, new_cover) = (Cover(before), Cover(after))
  not after.stoppages.any(it => it.is_conceded() and cover.is_lost(old_cover, new_cover, it))
}

// Any minute would do, since the clock makes no difference to what's agreed.
pub fn agrees_no_more(before: Sheet, after: Sheet) -> Bool {
  charge.of(after.forks(last_minute), after.ship.rate).agreed.amount
    <= charge.of(before.forks(last_minute), before.ship.rate).agreed.amount
}

// The times of the stoppages that are new to this ship, or have grown or moved.
pub fn added_periods(before: Sheet, after: Sheet) -> List<Period> {
  is_same_ship = before.ship.name_key() == after.ship.name_key()
  earlier = before.spans(last_minute)
  after.spans(last_minute).filter_map(span => {
    was_there = earlier.any(it => it.start <= span.start and span.end <= it.end)
    if is_same_ship and was_there { none } else { Period { from: span.start, to: span.end } }
  })
}
