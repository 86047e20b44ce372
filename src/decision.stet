// A stoppage as someone saw it when they chose to accept, dispute, withdraw, move or end it.
import calls { Seen }
import time
import ../share/minutes { last_minute, Minute }
import ./charge
import ./cover
import ./division { Span }
import ./sheet { Sheet }
import ./ship { Currency, HourlyRate, Money, Ship }
import ./stake
import ./state { State }
import ./stoppage { Stoppage }

// The terms and the stake are here so that nobody who is looking at $80 for one ship agrees to
// $800, or to a charge for another.
pub data Shown {
  id: Text,
  stoppage: Stoppage,
  name: Text,
  day: time.Date,
  zone: Text,
  rate: HourlyRate,
  currency: Currency,
  at_stake: Money,
}

pub fn Shown.new(id: Str, sheet: Sheet, stoppage: Stoppage) -> Shown {
  Ship { name, day, zone, rate, currency, .. } = sheet.ship
  Shown { id, stoppage, name, day, zone, rate, currency, at_stake: at_stake(sheet, stoppage) }
}

// What one of the ship's stoppages would cost it, if it had no others.
fn at_stake(sheet: Sheet, stoppage: Stoppage) -> Money {
  end = stoppage.facts.end else return 0
  stake.of(sheet.spans(end), stoppage.span(end), sheet.ship.rate)
}

// The amount beside a stoppage is its stake whatever the clock says. No answer to it adds more than
// that to the agreed charge, unless it drops a version that was cover for other stoppages.
pub proof fn up_to_is_true(id: Str, before: Sheet, after: Sheet, at: Int, now: Minute) {
  require 0 <= at < before.stoppages.size and before.stoppages[at].status != :withdrawn

  spec stoppage = before.stoppages[at]
  spec rate = before.ship.rate
  spec up_to = Shown(id, before, stoppage).at_stake

  require stoppage.facts.end is not none
  require after.stoppages.size == before.stoppages.size

  spec answered = after.stoppages[at]

  require answered.status.is_answer()
    and answered.number == stoppage.number
    and answered.facts == stoppage.facts
  require after == Sheet { ..before, stoppages: after.stoppages }
  require after.stoppages == before.stoppages.with_item_at(at, answered)

  claim up_to == stake.of(before.spans(now), stoppage.span(now), rate)
  claim if (stoppage.version?.cause.party else :ship) == :ship {
    charge.of(after.forks(now), rate).agreed.amount.units
      <= charge.of(before.forks(now), rate).agreed.amount.units + up_to.units
  }

  ended = stoppage.facts.end else return
  prove every minute: Int {
    stake.is_at_stake(before.spans(now), stoppage.span(now), minute)
      == stake.is_at_stake(before.spans(ended), stoppage.span(ended), minute)
  }

  if (stoppage.version?.cause.party else :ship) != :ship { return }
  prove after.present(now) == before.present(now)
  prove every minute in 0..last_minute {
    if charge.standing(after.forks(now), minute) == :agreed {
      charge.standing(before.forks(now), minute) == :agreed
        or stake.is_at_stake(before.spans(now), stoppage.span(now), minute)
    }
  } by {
    cover.agreed_minutes_are_settled(before, now, minute)
    cover.agreed_minutes_are_settled(after, now, minute)
    prove every own: Span {
      if cover.is_bare(after, before.present(now), own, minute) {
        cover.is_bare(before, before.present(now), own, minute)
      }
    }
  }

  stake.adds_no_more(
    before.forks(now),
    after.forks(now),
    before.spans(ended),
    stoppage.span(ended),
    rate,
  )
}

// Whether what someone saw is what they'd be shown of the saved sheet.
pub spec fn Shown.is_current(self, saved: Sheet) -> Bool {
  number = @stoppage.number
  saved.has_live(number)
    and Shown(@id, saved, saved.stoppages[number - 1]) returns _
    and self == Shown(@id, saved, saved.stoppages[number - 1])
}

// A decision that's on its way is out of date once any of the ship's details changes, apart from
// the berth. A new agent is left to src/access.stet, which refuses the old one.
pub proof fn is_for_one_set_of_terms(shown: Shown, seen: Sheet, saved: Sheet) {
  require shown.is_current(seen) and shown.is_current(saved)
  claim saved.ship == Ship { ..seen.ship, berth: saved.ship.berth, agent_id: saved.ship.agent_id }
}

// Whether a decision was made on what was saved, and has left its stoppage as `decided`.
pub spec fn Shown.became(self, decided: Stoppage, before: State, after: State) -> Bool {
  before.saved_sheet(@id) is some(was)
    and @is_current(was)
    and after.saved_sheet(@id) is some(changed)
    and changed.stoppages.get(@stoppage.number - 1) == decided
}

// Returns the saved stoppage, and refuses if it isn't as it was seen.
pub fn confirm(seen: Seen<Shown>, sheet: Sheet) -> Stoppage {
  claim if succeeds {
    seen.value.is_current(sheet) and result == seen.value.stoppage
  }

  saved = sheet.stoppage(seen.value.stoppage.number)
  seen.check_unchanged(Shown(seen.value.id, sheet, saved))
  saved
}
