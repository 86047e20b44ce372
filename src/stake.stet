// What one stoppage can cost the ship, which is what its agent decides by.
part stake_lemmas

import ../share/minutes { last_minute }
import ./charge
import ./division { count_minutes, Span }
import ./fork { Fork }
import ./ship { HourlyRate, Money }

// Whether `own` would make a minute the ship's, if the ship had no other stoppages.
pub spec fn is_at_stake(spans: [Span], own: Span, minute: Int) -> Bool {
  own.party == :ship and own.start <= minute < own.end and every span in spans {
    if span.start <= minute < span.end {
      span.party == :ship or (span.party == :terminal and own.start < span.start)
    }
  }
}

// Any part of a cent rounds up. The charge is rounded on its total, so it can grow by that cent.
pub fn of(spans: [Span], own: Span, rate: HourlyRate) -> Money {
  spec minutes = count_minutes(minute => is_at_stake(spans, own, minute))
  claim 0 <= result.units * 60 - minutes * rate.units < 60

  var alone = spans.filter(it => it.party != :ship)
  alone.push(own)
  prove every minute in 0..last_minute {
    division.belongs_to(alone, minute, :ship) == is_at_stake(spans, own, minute)
  }

  Money.units((division.minutes_of(alone, :ship) * rate.units).ceil_div(60))
}

// Whether `own` has a minute at stake after a change that it didn't have before.
pub spec fn grows(before: [Span], after: [Span], own: Span) -> Bool {
  any minute in 0..last_minute {
    is_at_stake(after, own, minute) and not is_at_stake(before, own, minute)
  }
}

// Whether `own` has lost some of its cover, from weather or from the terminal. If it has, that
// shows where it begins, where some old cover began, or where some that's left ends.
pub fn loses_cover(before: [Span], after: [Span], own: Span) -> Bool {
  claim result == grows(before, after, own)

  own.party == :ship
    and (is_newly_exposed(before, after, own, own.start)
      or before.any(it => it.party != :ship and is_newly_exposed(before, after, own, it.start))
      or after.any(it => it.party != :ship and is_newly_exposed(before, after, own, it.end)))
}

fn is_newly_exposed(before: [Span], after: [Span], own: Span, minute: Int) -> Bool {
  is_exposed(after, own, minute) and not is_exposed(before, own, minute)
}

fn is_exposed(spans: [Span], own: Span, minute: Int) -> Bool {
  claim result == is_at_stake(spans, own, minute)

  own.party == :ship
    and own.covers(minute)
    and not spans.any(it => it.party != :ship and it.covers(minute) and it.outranks(own))
}
