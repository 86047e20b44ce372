// What one stoppage can cost the ship, which is what its agent decides by.
import ../share/minutes { last_minute }
import ./charge
import ./division { count_minutes, Span }
import ./ship { HourlyRate, Money }

// Whether `own` would make a minute the ship's, if the ship had no other stoppages.
pub spec fn is_at_stake(spans: [Span], own: Span, minute: Int) -> Bool {
  own.party == :ship and own.start <= minute < own.end and every span in spans {
    if span.start <= minute < span.end {
      span.party == :ship or (span.party == :terminal and own.start < span.start)
    }
  }
}

// Any part of a cent rounds up. The charge is rounded on its total, so it can grow by that cent.
pub fn of(spans: [Span], own: Span, rate: HourlyRate) -> Money {
  spec minutes = count_minutes(minute => is_at_stake(spans, own, minute))
  claim 0 <= result.units * 60 - minutes * rate.units < 60

  var alone = spans.filter(it => it.party != :ship)
  alone.push(own)
  prove every minute in 0..last_minute {
    division.belongs_to(alone, minute, :ship) == is_at_stake(spans, own, minute)
  }

  Money.units((division.minutes_of(alone, :ship) * rate.units).ceil_div(60))
}

// Whether `own` has a minute at stake after a change that it didn't have before.
pub spec fn grows(before: [Span], after: [Span], own: Span) -> Bool {
  any minute in 0..last_minute {
    is_at_stake(after, own, minute) and not is_at_stake(before, own, minute)
  }
}

// The accepted stoppages that have lost some of their cover, from weather or from the terminal.
pub fn uncovered(before: List<Span>, after: List<Span>) -> List<Span> {
  claim every own in result { after.has(own) }
  claim every own in after {
    result.has(own) == (own.answer == :accepted and grows(before, after, own))
  }

  periods = division.cut(before + after)
  prove every period in periods {
    division.is_unbroken(before, period.from, period.to)
      and division.is_unbroken(after, period.from, period.to)
  }

  prove every own in after {
    grows(before, after, own) == any period in periods {
      is_at_stake(after, own, period.from) and not is_at_stake(before, own, period.from)
    }
  }

  after.filter(
    own => own.answer == :accepted
      and periods.any(
        period => is_exposed(after, own, period.from) and not is_exposed(before, own, period.from)
      )
  )
}

fn is_exposed(spans: [Span], own: Span, minute: Int) -> Bool {
  claim result == is_at_stake(spans, own, minute)

  own.party == :ship
    and own.covers(minute)
    and not spans.any(it => it.party != :ship and it.covers(minute) and it.outranks(own))
}

// Whether every acceptance is an old one, with no minute at stake that it didn't have before.
spec fn risks_nothing_new(before: [Span], after: [Span]) -> Bool {
  every own in after {
    if own.answer == :accepted { before.has(own) and not grows(before, after, own) }
  }
}

pub proof fn no_new_risk_is_no_new_charge(before: [Span], after: [Span]) {
  require risks_nothing_new(before, after)
  claim charge.agrees_nothing_new(before, after)

  prove every minute in 0..last_minute {
    if charge.standing(after, minute) == :agreed { charge.standing(before, minute) == :agreed }
  } by {
    agreed_minutes_were_at_stake(before, minute)
    agreed_minutes_were_at_stake(after, minute)
  }
}

proof fn agreed_minutes_were_at_stake(spans: [Span], minute: Int) {
  claim (charge.standing(spans, minute) == :agreed)
    == any own in spans { own.answer == :accepted and is_at_stake(spans, own, minute) }
}

// Accepting a stoppage never adds more than its stake to the agreed charge.
pub proof fn accepting_adds_no_more(before: [Span], after: [Span], at: Int, rate: HourlyRate) {
  require 0 <= at < before.size
  require after == before.with_item_at(at, Span { ..before[at], answer: :accepted })
  claim charge.of(after, rate).agreed.amount.units
    <= charge.of(before, rate).agreed.amount.units + of(before, before[at], rate).units

  prove every minute in 0..last_minute {
    if charge.standing(after, minute) == :agreed {
      charge.standing(before, minute) == :agreed or is_at_stake(before, before[at], minute)
    }
  } by {
    agreed_minutes_were_at_stake(before, minute)
    agreed_minutes_were_at_stake(after, minute)
  }

  prove charge.of(after, rate).agreed.minutes
    <= charge.of(before, rate).agreed.minutes
      + count_minutes(minute => is_at_stake(before, before[at], minute))
}

// Neither an answer nor a new stoppage puts more minutes at stake.
pub proof fn same_cover_adds_no_stake(before: [Span], after: [Span]) {
  require after.size >= before.size
  require every i, span in before { after[i] == Span { ..span, answer: after[i].answer } }
  claim every own: Span {
    every minute: Int {
      is_at_stake(before, own, minute) or not is_at_stake(after, own, minute)
    }
  }
}
