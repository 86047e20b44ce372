// How much of the ship's charge is agreed, and how much is still open.
//
// An open stoppage may yet stand or fall. Counting only the accepted ones would be wrong, since
// disputed rain may still make an accepted closed hatch free. So a minute is agreed only if it's
// the ship's in the outcome that's best for the ship.
part charge_lemmas

import ../share/minutes { last_minute, Period }
import ./division { Answer, belongs_to, count_minutes, payer, Span }
import ./ship { HourlyRate, Money }

pub type Standing = agreed | disputed | waiting | not_charged

// The ship's open stoppages fall, and all the others stand.
pub fn best_case(spans: [Span]) -> List<Span> {
  spans.filter(span => span.answer == :accepted or span.party != :ship)
}

// The ship's open stoppages stand, and all the others fall.
fn worst_case(spans: [Span]) -> List<Span> {
  spans.filter(span => span.answer == :accepted or span.party == :ship)
}

// Whether the disputes would decide this minute if every unanswered stoppage were accepted.
fn turns_on_disputes(spans: [Span], minute: Int) -> Bool {
  ship_wins = spans.filter(span => span.answer != :disputed or span.party != :ship)
  ship_loses = spans.filter(span => span.answer != :disputed or span.party == :ship)
  payer(ship_wins, minute) != :ship and payer(ship_loses, minute) == :ship
}

pub fn standing(spans: [Span], minute: Int) -> Standing {
  claim (result == :agreed) == belongs_to(best_case(spans), minute, :ship)
  claim (result != :not_charged) == belongs_to(worst_case(spans), minute, :ship)
  claim if result == :agreed {
    any span in spans { span.answer == :accepted }
  }

  claim if result == :disputed {
    any span in spans { span.answer == :disputed }
  }

  claim if result == :waiting {
    any span in spans { span.answer == :waiting }
  }

  if payer(best_case(spans), minute) == :ship { return :agreed }
  if payer(worst_case(spans), minute) != :ship { return :not_charged }
  if turns_on_disputes(spans, minute) { :disputed } else { :waiting }
}

// Whether the stoppages can stand or fall so that the ship pays for a minute, or so that it
// doesn't. Only those whose answer is in `open` may fall.
spec fn can_turn_out(spans: [Span], open: [Answer], minute: Int, ship_pays: Bool) -> Bool {
  opaque

  any outcome: List<Span> {
    is_outcome(spans, open, outcome) and belongs_to(outcome, minute, :ship) == ship_pays
  }
}

spec fn is_outcome(spans: [Span], open: [Answer], outcome: [Span]) -> Bool {
  (every span in outcome { spans.has(span) })
    and (every span in spans { open.has(span.answer) or outcome.has(span) })
}

// What each standing means, in terms of every outcome, and not just the four that `standing` tries.
pub proof fn standing_follows_the_outcomes(spans: [Span], minute: Int) {
  spec may_pay = can_turn_out(spans, [:disputed, :waiting], minute, true)
  spec may_be_spared = can_turn_out(spans, [:disputed, :waiting], minute, false)

  // It would still be in doubt once every unanswered stoppage was accepted.
  spec hangs_on_disputes = can_turn_out(spans, [:disputed], minute, true)
    and can_turn_out(spans, [:disputed], minute, false)

  claim (standing(spans, minute) == :agreed) == not may_be_spared
  claim (standing(spans, minute) == :not_charged) == not may_pay
  claim (standing(spans, minute) == :disputed) == hangs_on_disputes
  claim (standing(spans, minute) == :waiting)
    == (may_pay and may_be_spared and not hangs_on_disputes)

  extremes_decide(spans, [:disputed, :waiting], best_case(spans), worst_case(spans), minute)
  extremes_decide(
    spans,
    [:disputed],
    spans.filter(span => span.answer != :disputed or span.party != :ship),
    spans.filter(span => span.answer != :disputed or span.party == :ship),
    minute,
  )
}

fn minutes_that_are(spans: [Span], wanted: Standing) -> Int {
  claim result == count_minutes(minute => standing(spans, minute) == wanted)

  periods = division.cut(spans)
  prove every period in periods {
    every minute in period.from..period.to {
      standing(spans, minute) == standing(spans, period.from)
    }
  } by {
    stands_alike(spans, period)
  }

  proof division.periods_add_up(
    periods,
    last_minute,
    minute => standing(spans, minute) == wanted,
    period => if standing(spans, period.from) == wanted { period.length() } else { 0 },
  )
  periods.sum(period => if standing(spans, period.from) == wanted { period.length() } else { 0 })
}

// Half a cent rounds up.
pub fn price(minutes: Int, rate: HourlyRate) -> Money {
  require 0 <= minutes <= last_minute
  claim -30 < result.units * 60 - minutes * rate.units <= 30

  Money.units((minutes * rate.units + 30) / 60)
}

pub data Part { minutes: Int, amount: Money }
pub data Charge { agreed: Part, disputed: Part, waiting: Part, at_most: Part }

pub fn of(spans: [Span], rate: HourlyRate) -> Charge {
  claim result.agreed.minutes
    == count_minutes(minute => belongs_to(best_case(spans), minute, :ship))
  claim result.at_most.minutes
    == count_minutes(minute => belongs_to(worst_case(spans), minute, :ship))
  claim result.agreed.minutes == count_minutes(minute => standing(spans, minute) == :agreed)
  claim result.disputed.minutes == count_minutes(minute => standing(spans, minute) == :disputed)
  claim result.waiting.minutes == count_minutes(minute => standing(spans, minute) == :waiting)
  claim result.agreed.amount == price(result.agreed.minutes, rate)
  claim result.agreed.amount + result.disputed.amount
    == price(result.agreed.minutes + result.disputed.minutes, rate)
  claim result.at_most.amount == price(result.at_most.minutes, rate)
  claim result.agreed.minutes + result.disputed.minutes + result.waiting.minutes
    == result.at_most.minutes
  claim result.agreed.amount + result.disputed.amount + result.waiting.amount
    == result.at_most.amount
  claim if (every span in spans { span.answer != :accepted }) { result.agreed.amount == 0 }
  claim if (every span in spans { span.answer != :disputed }) { result.disputed.amount == 0 }
  claim if (every span in spans { span.answer != :waiting }) { result.waiting.amount == 0 }

  // Making the parts add up never moves an open amount by a whole cent.
  claim -60 < result.disputed.amount.units * 60 - result.disputed.minutes * rate.units < 60
  claim -60 < result.waiting.amount.units * 60 - result.waiting.minutes * rate.units < 60

  agreed = minutes_that_are(spans, :agreed)
  disputed = minutes_that_are(spans, :disputed)
  waiting = minutes_that_are(spans, :waiting)
  Charge {
    agreed: priced(agreed, 0, rate),
    disputed: priced(disputed, agreed, rate),
    waiting: priced(waiting, agreed + disputed, rate),
    at_most: priced(agreed + disputed + waiting, 0, rate),
  }
}

// Rounding the running total, and not each part, makes the parts add up to the cent.
fn priced(minutes: Int, earlier_minutes: Int, rate: HourlyRate) -> Part {
  Part { minutes, amount: price(earlier_minutes + minutes, rate) - price(earlier_minutes, rate) }
}

// However the open stoppages stand or fall, neither side is surprised by the bill.
pub proof fn every_outcome_is_in_range(spans: [Span], outcome: [Span], rate: HourlyRate) {
  require every span in outcome { spans.has(span) }
  require every span in spans { span.answer != :accepted or outcome.has(span) }
  claim of(spans, rate).agreed.amount
    <= price(division.shares(outcome).ship, rate)
    <= of(spans, rate).at_most.amount

  division.counts_no_more(
    last_minute,
    minute => belongs_to(best_case(spans), minute, :ship),
    minute => belongs_to(outcome, minute, :ship),
  )
  division.counts_no_more(
    last_minute,
    minute => belongs_to(outcome, minute, :ship),
    minute => belongs_to(worst_case(spans), minute, :ship),
  )
}

pub spec fn agrees_nothing_new(before: [Span], after: [Span]) -> Bool {
  every minute in 0..last_minute {
    if standing(after, minute) == :agreed { standing(before, minute) == :agreed }
  }
}
