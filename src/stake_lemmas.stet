// How stakes bear on the agreed charge. Nothing here runs.
part of stake

// Whether all that's conceded was so before, with no minute at stake that it didn't have then.
pub spec fn risks_nothing_new(before: [Fork], after: [Fork]) -> Bool {
  every own in after {
    if own.is_conceded() and own.span.party == :ship {
      before.has(own)
        and not grows(readings(before), readings(after), own.span)
        and not grows(readings(before), readings(after), own.otherwise())
    }
  }
}

pub proof fn no_new_risk_is_no_new_charge(before: [Fork], after: [Fork], rate: HourlyRate) {
  require risks_nothing_new(before, after)
  claim charge.agrees_nothing_new(before, after)
  claim charge.of(after, rate).agreed.amount <= charge.of(before, rate).agreed.amount

  prove every minute in 0..last_minute {
    if charge.standing(after, minute) == :agreed { charge.standing(before, minute) == :agreed }
  } by {
    agreed_minutes_were_at_stake(before, minute)
    agreed_minutes_were_at_stake(after, minute)
  }

  charge.costs_no_more(before, after, rate)
}

proof fn agreed_minutes_were_at_stake(forks: [Fork], minute: Int) {
  claim (charge.standing(forks, minute) == :agreed) == any own in forks {
    is_at_stake(readings(forks), own.span, minute)
      and is_at_stake(readings(forks), own.otherwise(), minute)
  }
}

// An answer never adds more than its stoppage's stake to the agreed charge, unless it drops a
// version that was cover. `recorded` is some of what's said, and the stake goes by that.
pub proof fn answering_adds_no_more(
  before: [Fork],
  after: [Fork],
  recorded: [Span],
  at: Int,
  rate: HourlyRate,
) {
  require 0 <= at < before.size and after.size == before.size
  require every i, it in before { i == at or after[i] == it }
  require after[at].span == Span { ..before[at].span, answer: after[at].span.answer }
  require (before[at].version?.party else :ship) == :ship
  require every span in recorded {
    any it in before { it.span == span }
  }

  claim charge.of(after, rate).agreed.amount.units
    <= charge.of(before, rate).agreed.amount.units + of(recorded, before[at].span, rate).units

  prove every minute in 0..last_minute {
    if charge.standing(after, minute) == :agreed {
      charge.standing(before, minute) == :agreed or is_at_stake(recorded, before[at].span, minute)
    }
  } by {
    agreed_minutes_were_at_stake(before, minute)
    agreed_minutes_were_at_stake(after, minute)
  }

  prove charge.of(after, rate).agreed.minutes
    <= charge.of(before, rate).agreed.minutes
      + count_minutes(minute => is_at_stake(recorded, before[at].span, minute))
}

// Neither an answer nor a new stoppage puts more minutes at stake.
pub proof fn same_cover_adds_no_stake(before: [Span], after: [Span]) {
  require after.size >= before.size
  require every i, span in before { after[i] == Span { ..span, answer: after[i].answer } }
  claim every own: Span {
    every minute: Int {
      is_at_stake(before, own, minute) or not is_at_stake(after, own, minute)
    }
  }
}
