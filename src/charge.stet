// How much of the ship's charge is agreed, and how much is still open.
//
// An open stoppage may yet fall, or turn out as in the agent's version. Counting only the accepted
// ones would be wrong, since disputed rain may still make an accepted closed hatch free. So a
// minute is agreed only if it's the ship's in the outcome that's best for the ship in that minute.
part charge_lemmas

import ../share/minutes { last_minute, Period }
import ./division { Answer, belongs_to, count_minutes, Span }
import ./fork { Fork }
import ./ship { HourlyRate, Money }

pub type Standing = agreed | disputed | waiting | not_charged

// Whether the hardest pull onto the ship's bill beats the hardest pull off it.
fn ship_pays(forks: [Fork], pull: fn(Fork) -> Int) -> Bool {
  claim result == any own in forks {
    every it in forks { pull(own) + pull(it) > 0 }
  }

  var onto = 0, off = 0
  for at, next in forks {
    invariant off <= 0 <= onto and every i in 0..at { off <= pull(forks[i]) <= onto }
    invariant onto == 0 or any it in forks { pull(it) == onto }
    invariant off == 0 or any it in forks { pull(it) == off }

    strength = pull(next)
    onto = max(onto, strength)
    off = min(off, strength)
  }

  onto + off > 0
}

// Whether the disputes would decide this minute if every unanswered stoppage were accepted.
fn turns_on_disputes(forks: [Fork], minute: Int) -> Bool {
  not ship_pays(forks, it => it.once_answered().least_pull(minute))
    and ship_pays(forks, it => it.once_answered().most_pull(minute))
}

pub fn standing(forks: [Fork], minute: Int) -> Standing {
  claim (result == :agreed) == any own in forks {
    every it in forks { own.least_pull(minute) + it.least_pull(minute) > 0 }
  }

  claim if result == :agreed {
    any it in forks { it.is_conceded() }
  }

  claim if result == :disputed {
    any it in forks { it.span.answer == :disputed }
  }

  claim if result == :waiting {
    any it in forks { it.span.answer == :waiting }
  }

  if ship_pays(forks, it => it.least_pull(minute)) { return :agreed }
  if not ship_pays(forks, it => it.most_pull(minute)) { return :not_charged }
  if turns_on_disputes(forks, minute) { :disputed } else { :waiting }
}

// Whether the stoppages and reports can turn out so that the ship pays for a minute, or so that it
// doesn't. Only those whose answer is in `open` are in doubt.
spec fn can_turn_out(forks: [Fork], open: [Answer], minute: Int, is_charged: Bool) -> Bool {
  opaque

  any outcome: List<Span> {
    is_outcome(forks, open, outcome) and belongs_to(outcome, minute, :ship) == is_charged
  }
}

// Each has turned out wholly one way, whatever the others have done.
pub spec fn is_outcome(forks: [Fork], open: [Answer], outcome: [Span]) -> Bool {
  outcome.size == forks.size and every i, it in forks { it.can_be(open, outcome[i]) }
}

// What each standing means, in terms of every outcome, and not just the four that `standing` tries.
pub proof fn standing_follows_the_outcomes(forks: [Fork], minute: Int) {
  spec may_pay = can_turn_out(forks, [:disputed, :waiting], minute, true)
  spec may_be_spared = can_turn_out(forks, [:disputed, :waiting], minute, false)

  // It would still be in doubt once every unanswered stoppage was accepted.
  spec hangs_on_disputes = can_turn_out(forks, [:disputed], minute, true)
    and can_turn_out(forks, [:disputed], minute, false)

  claim (standing(forks, minute) == :agreed) == not may_be_spared
  claim (standing(forks, minute) == :not_charged) == not may_pay
  claim (standing(forks, minute) == :disputed) == hangs_on_disputes
  claim (standing(forks, minute) == :waiting)
    == (may_pay and may_be_spared and not hangs_on_disputes)

  extremes_decide(forks, [:disputed, :waiting], minute, it => it)
  extremes_decide(forks, [:disputed], minute, it => it.once_answered())
  prove turns_on_disputes(forks, minute) == hangs_on_disputes
  prove if hangs_on_disputes { may_pay and may_be_spared } by {
    prove every it in forks {
      it.least_pull(minute) <= it.once_answered().least_pull(minute)
        and it.once_answered().most_pull(minute) <= it.most_pull(minute)
    }
  }
}

fn minutes_that_are(forks: [Fork], periods: [Period], wanted: Standing) -> Int {
  proved require division.are_end_to_end(periods, last_minute)
  proved require every period in periods { fork.is_unbroken(forks, period) }
  claim result == count_minutes(minute => standing(forks, minute) == wanted)

  prove every period in periods {
    every minute in period.from..period.to {
      standing(forks, minute) == standing(forks, period.from)
    }
  } by {
    stands_alike(forks, period)
  }

  proof division.periods_add_up(
    periods,
    last_minute,
    minute => standing(forks, minute) == wanted,
    period => if standing(forks, period.from) == wanted { period.length() } else { 0 },
  )
  periods.sum(period => if standing(forks, period.from) == wanted { period.length() } else { 0 })
}

// Half a cent rounds up.
pub fn price(minutes: Int, rate: HourlyRate) -> Money {
  require 0 <= minutes <= last_minute
  claim -30 < result.units * 60 - minutes * rate.units <= 30

  Money.units((minutes * rate.units + 30) / 60)
}

pub data Part { minutes: Int, amount: Money }
pub data Charge { agreed: Part, disputed: Part, waiting: Part, at_most: Part }

pub fn of(forks: [Fork], rate: HourlyRate) -> Charge {
  claim result.at_most.minutes == count_minutes(minute => standing(forks, minute) != :not_charged)
  claim result.agreed.minutes == count_minutes(minute => standing(forks, minute) == :agreed)
  claim result.disputed.minutes == count_minutes(minute => standing(forks, minute) == :disputed)
  claim result.waiting.minutes == count_minutes(minute => standing(forks, minute) == :waiting)
  claim result.agreed.amount == price(result.agreed.minutes, rate)
  claim result.agreed.amount + result.disputed.amount
    == price(result.agreed.minutes + result.disputed.minutes, rate)
  claim result.at_most.amount == price(result.at_most.minutes, rate)
  claim result.agreed.minutes + result.disputed.minutes + result.waiting.minutes
    == result.at_most.minutes
  claim result.agreed.amount + result.disputed.amount + result.waiting.amount
    == result.at_most.amount
  claim if (every it in forks { not it.is_conceded() }) { result.agreed.amount == 0 }
  claim if (every it in forks { it.span.answer != :disputed }) { result.disputed.amount == 0 }
  claim if (every it in forks { it.span.answer != :waiting }) { result.waiting.amount == 0 }

  // Making the parts add up never moves an open amount by a whole cent.
  claim -60 < result.disputed.amount.units * 60 - result.disputed.minutes * rate.units < 60
  claim -60 < result.waiting.amount.units * 60 - result.waiting.minutes * rate.units < 60

  periods = fork.cut(forks)
  agreed = minutes_that_are(forks, periods, :agreed)
  disputed = minutes_that_are(forks, periods, :disputed)
  waiting = minutes_that_are(forks, periods, :waiting)
  Charge {
    agreed: priced(agreed, 0, rate),
    disputed: priced(disputed, agreed, rate),
    waiting: priced(waiting, agreed + disputed, rate),
    at_most: priced(agreed + disputed + waiting, 0, rate),
  }
}

// Rounding the running total, and not each part, makes the parts add up to the cent.
fn priced(minutes: Int, earlier_minutes: Int, rate: HourlyRate) -> Part {
  Part { minutes, amount: price(earlier_minutes + minutes, rate) - price(earlier_minutes, rate) }
}

// However the stoppages, versions and reports turn out, neither side is surprised by the bill.
pub proof fn every_outcome_is_in_range(forks: [Fork], outcome: [Span], rate: HourlyRate) {
  require is_outcome(forks, [:disputed, :waiting], outcome)
  claim of(forks, rate).agreed.amount
    <= price(division.shares(outcome).ship, rate)
    <= of(forks, rate).at_most.amount

  prove every minute in 0..last_minute {
    if belongs_to(outcome, minute, :ship) {
      standing(forks, minute) != :not_charged
    } else {
      standing(forks, minute) != :agreed
    }
  } by {
    standing_follows_the_outcomes(forks, minute)
  }

  division.counts_no_more(
    last_minute,
    minute => standing(forks, minute) == :agreed,
    minute => belongs_to(outcome, minute, :ship),
  )
  division.counts_no_more(
    last_minute,
    minute => belongs_to(outcome, minute, :ship),
    minute => standing(forks, minute) != :not_charged,
  )
}

pub spec fn agrees_nothing_new(before: [Fork], after: [Fork]) -> Bool {
  every minute in 0..last_minute {
    if standing(after, minute) == :agreed { standing(before, minute) == :agreed }
  }
}
