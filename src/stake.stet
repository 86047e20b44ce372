// What one stoppage can cost the ship, which is what its agent decides by.
import ../share/minutes { last_minute }
import ./charge
import ./division { count_minutes, Span }
import ./ship { HourlyRate, Money }

// Whether `own` would make a minute the ship's, if the ship had no other stoppages.
pub spec fn is_at_stake(spans: [Span], own: Span, minute: Int) -> Bool {
  own.party == :ship and own.start <= minute < own.end and every span in spans {
    if span.start <= minute < span.end {
      span.party == :ship or (span.party == :terminal and own.start < span.start)
    }
  }
}

// Any part of a cent rounds up. The charge is rounded on its total, so it can grow by that cent.
pub fn of(spans: [Span], own: Span, rate: HourlyRate) -> Money {
  spec minutes = count_minutes(minute => is_at_stake(spans, own, minute))
  claim 0 <= result.units * 60 - minutes * rate.units < 60

  var alone = spans.filter(it => it.party != :ship)
  alone.push(own)
  prove every minute in 0..last_minute {
    division.belongs_to(alone, minute, :ship) == is_at_stake(spans, own, minute)
  }

  Money.units((division.minutes_of(alone, :ship) * rate.units).ceil_div(60))
}

pub proof fn agreed_minutes_were_at_stake(spans: [Span], minute: Int) {
  claim (charge.standing(spans, minute) == :agreed)
    == any own in spans { own.answer == :accepted and is_at_stake(spans, own, minute) }
}

// Accepting a stoppage never adds more than its stake to the agreed charge.
pub proof fn accepting_adds_no_more(before: [Span], after: [Span], at: Int, rate: HourlyRate) {
  require 0 <= at < before.size
  require after == before.with_item_at(at, Span { ..before[at], answer: :accepted })
  claim charge.of(after, rate).agreed.amount.units
    <= charge.of(before, rate).agreed.amount.units + of(before, before[at], rate).units

  prove every minute in 0..last_minute {
    if charge.standing(after, minute) == :agreed {
      charge.standing(before, minute) == :agreed or is_at_stake(before, before[at], minute)
    }
  } by {
    agreed_minutes_were_at_stake(before, minute)
    agreed_minutes_were_at_stake(after, minute)
  }

  prove charge.of(after, rate).agreed.minutes
    <= charge.of(before, rate).agreed.minutes
      + count_minutes(minute => is_at_stake(before, before[at], minute))
}
