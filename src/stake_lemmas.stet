// How stakes bear on the agreed charge. Nothing here runs.
part of stake

// Whether every acceptance is an old one, with no minute at stake that it didn't have before.
spec fn risks_nothing_new(before: [Span], after: [Span]) -> Bool {
  every own in after {
    if own.answer == :accepted { before.has(own) and not grows(before, after, own) }
  }
}

pub proof fn no_new_risk_is_no_new_charge(before: [Span], after: [Span]) {
  require risks_nothing_new(before, after)
  claim charge.agrees_nothing_new(before, after)

  prove every minute in 0..last_minute {
    if charge.standing(after, minute) == :agreed { charge.standing(before, minute) == :agreed }
  } by {
    agreed_minutes_were_at_stake(before, minute)
  }
}

proof fn agreed_minutes_were_at_stake(spans: [Span], minute: Int) {
  claim (charge.standing(spans, minute) == :agreed)
    == any own in spans { own.answer == :accepted and is_at_stake(spans, own, minute) }
}

// Accepting a stoppage never adds more than its stake to the agreed charge.
pub proof fn accepting_adds_no_more(before: [Span], after: [Span], at: Int, rate: HourlyRate) {
  require 0 <= at < before.size
  require after == before.with_item_at(at, Span { ..before[at], answer: :accepted })
  claim charge.of(after, rate).agreed.amount.units
    <= charge.of(before, rate).agreed.amount.units + of(before, before[at], rate).units

  prove every minute in 0..last_minute {
    if charge.standing(after, minute) == :agreed {
      charge.standing(before, minute) == :agreed or is_at_stake(before, before[at], minute)
    }
  } by {
    agreed_minutes_were_at_stake(before, minute)
    agreed_minutes_were_at_stake(after, minute)
  }

  prove charge.of(after, rate).agreed.minutes
    <= charge.of(before, rate).agreed.minutes
      + count_minutes(minute => is_at_stake(before, before[at], minute))
}

// Neither an answer nor a new stoppage puts more minutes at stake.
pub proof fn same_cover_adds_no_stake(before: [Span], after: [Span]) {
  require after.size >= before.size
  require every i, span in before { after[i] == Span { ..span, answer: after[i].answer } }
  claim every own: Span {
    every minute: Int {
      is_at_stake(before, own, minute) or not is_at_stake(after, own, minute)
    }
  }
}
