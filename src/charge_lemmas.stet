// Lemmas that other proofs use. Nothing here runs.
part of charge

// If any outcome spares the ship, its best one does, and if any makes it pay, its worst one does.
proof fn extremes_decide(spans: [Span], open: [Answer], best: [Span], worst: [Span], minute: Int) {
  require is_outcome(spans, open, best) and is_outcome(spans, open, worst)
  require every span in spans {
    if open.has(span.answer) {
      best.has(span) == (span.party != :ship) and worst.has(span) == (span.party == :ship)
    }
  }

  require best.size <= spans.size and worst.size <= spans.size

  claim can_turn_out(spans, open, minute, false) == not belongs_to(best, minute, :ship)
  claim can_turn_out(spans, open, minute, true) == belongs_to(worst, minute, :ship)
}

pub proof fn stands_alike(spans: [Span], period: Period) {
  require division.is_unbroken(spans, period.from, period.to)
  claim every minute in period.from..period.to {
    standing(spans, minute) == standing(spans, period.from)
  }
}

pub proof fn costs_no_more(before: [Span], after: [Span], rate: HourlyRate) {
  require agrees_nothing_new(before, after)
  claim of(after, rate).agreed.amount <= of(before, rate).agreed.amount

  division.counts_no_more(
    last_minute,
    minute => standing(after, minute) == :agreed,
    minute => standing(before, minute) == :agreed,
  )
}

// Nothing becomes agreed unless one of the ship's is accepted, or something else stops covering it.
pub proof fn same_cover_costs_no_more(before: [Span], after: [Span], rate: HourlyRate) {
  require after.size >= before.size
  require every i, span in after {
    if span.party == :ship and span.answer == :accepted { before.get(i) == span }
  }

  require every i, span in before {
    after[i].party == span.party and after[i].start == span.start and after[i].end >= span.end
  }

  claim of(after, rate).agreed.amount <= of(before, rate).agreed.amount

  prove every i, span in before { span.party == :ship or best_case(after).has(after[i]) }
  prove every span in best_case(after) { span.party != :ship or best_case(before).has(span) }

  costs_no_more(before, after, rate)
}

pub proof fn only_what_covers_it_matters(all: [Span], fewer: [Span], minute: Int) {
  require every span in fewer { all.has(span) }
  require every span in all { fewer.has(span) or not span.covers(minute) }
  claim standing(all, minute) == standing(fewer, minute)

  filters_alike(all, fewer, minute, span => span.answer == :accepted or span.party != :ship)
  filters_alike(all, fewer, minute, span => span.answer == :accepted or span.party == :ship)
  filters_alike(all, fewer, minute, span => span.answer != :disputed or span.party != :ship)
  filters_alike(all, fewer, minute, span => span.answer != :disputed or span.party == :ship)
}

proof fn filters_alike(all: [Span], fewer: [Span], minute: Int, stands: fn(Span) -> Bool) {
  require every span in fewer { all.has(span) }
  require every span in all { fewer.has(span) or not span.covers(minute) }
  claim belongs_to(all.filter(stands), minute, :ship)
    == belongs_to(fewer.filter(stands), minute, :ship)

  prove every span in fewer.filter(stands) { all.filter(stands).has(span) }
  prove every span in all.filter(stands) {
    fewer.filter(stands).has(span) or not span.covers(minute)
  }
}

pub proof fn nothing_open_leaves_one_bill(spans: [Span], rate: HourlyRate) {
  require every span in spans { span.answer == :accepted or span.end <= span.start }
  claim of(spans, rate).at_most.amount == of(spans, rate).agreed.amount
  claim of(spans, rate).agreed.amount == price(division.shares(spans).ship, rate)

  every_outcome_is_in_range(spans, spans, rate)
  division.counts_no_more(
    last_minute,
    minute => belongs_to(worst_case(spans), minute, :ship),
    minute => belongs_to(best_case(spans), minute, :ship),
  )
}
