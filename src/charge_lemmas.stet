// Lemmas that other proofs use. Nothing here runs.
part of charge

// If any outcome spares the ship, its best one does, and if any makes it pay, its worst one does.
proof fn extremes_decide(forks: [Fork], tried: [Fork], open: [Answer], minute: Int) {
  require tried.size == forks.size
  require every i, it in forks {
    tried[i] == if open.has(it.span.answer) { it } else { it.once_answered() }
  }

  require open.has(:disputed) and not open.has(:accepted)

  claim can_turn_out(forks, open, minute, false)
    == not belongs_to(best_case(tried, minute), minute, :ship)
  claim can_turn_out(forks, open, minute, true)
    == belongs_to(worst_case(tried, minute), minute, :ship)
}

pub proof fn stands_alike(forks: [Fork], period: Period) {
  require fork.is_unbroken(forks, period)
  claim every minute in period.from..period.to {
    standing(forks, minute) == standing(forks, period.from)
  }
}

pub proof fn costs_no_more(before: [Fork], after: [Fork], rate: HourlyRate) {
  require agrees_nothing_new(before, after)
  claim of(after, rate).agreed.amount <= of(before, rate).agreed.amount

  division.counts_no_more(
    last_minute,
    minute => standing(after, minute) == :agreed,
    minute => standing(before, minute) == :agreed,
  )
}

pub proof fn only_what_covers_it_matters(all: [Fork], fewer: [Fork], minute: Int) {
  require every it in fewer { all.has(it) }
  require every it in all {
    fewer.has(it) or (not it.span.covers(minute) and it.version is none)
  }

  claim standing(all, minute) == standing(fewer, minute)
}

pub proof fn nothing_open_leaves_one_bill(forks: [Fork], spans: [Span], rate: HourlyRate) {
  require forks.size == spans.size and every i, span in spans { forks[i] == Fork { span } }
  require every span in spans { span.answer == :accepted or span.end <= span.start }
  claim of(forks, rate).at_most.amount == of(forks, rate).agreed.amount
  claim of(forks, rate).agreed.amount == price(division.shares(spans).ship, rate)

  every_outcome_is_in_range(forks, spans, rate)
  division.counts_no_more(
    last_minute,
    minute => standing(forks, minute) != :not_charged,
    minute => standing(forks, minute) == :agreed,
  )
}
