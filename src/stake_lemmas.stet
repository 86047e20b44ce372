// How stakes bear on the agreed charge. Nothing here runs.
part of stake

// Minutes that were all at stake add no more than the stake to the agreed charge.
pub proof fn adds_no_more(
  before: [Fork],
  after: [Fork],
  recorded: [Span],
  own: Span,
  rate: HourlyRate,
) {
  require every minute in 0..last_minute {
    if charge.standing(after, minute) == :agreed {
      charge.standing(before, minute) == :agreed or is_at_stake(recorded, own, minute)
    }
  }

  claim charge.of(after, rate).agreed.amount.units
    <= charge.of(before, rate).agreed.amount.units + of(recorded, own, rate).units

  prove charge.of(after, rate).agreed.minutes
    <= charge.of(before, rate).agreed.minutes
      + count_minutes(minute => is_at_stake(recorded, own, minute))
}
