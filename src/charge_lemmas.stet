// Lemmas that other proofs use. Nothing here runs.
part of charge

// The pulls decide a minute just as the brief's rule does.
proof fn pulls_follow_the_rule(spans: [Span], minute: Int) {
  claim belongs_to(spans, minute, :ship) == any own in spans {
    every it in spans { fork.pull(own, minute) + fork.pull(it, minute) > 0 }
  }
}

// If any outcome spares the ship, its best one does, and if any makes it pay, its worst one does.
proof fn extremes_decide(forks: [Fork], open: [Answer], minute: Int, tried: fn(Fork) -> Fork) {
  require open.has(:disputed) and not open.has(:accepted)
  require every it in forks {
    tried(it) == if open.has(it.span.answer) { it } else { it.once_answered() }
  }

  claim can_turn_out(forks, open, minute, false) == not any own in forks {
    every it in forks {
      tried(own).least_pull(minute) + tried(it).least_pull(minute) > 0
    }
  }

  claim can_turn_out(forks, open, minute, true) == any own in forks {
    every it in forks {
      tried(own).most_pull(minute) + tried(it).most_pull(minute) > 0
    }
  }

  spec best = forks.map(it => way(tried(it), minute, tried(it).least_pull(minute), it.span))
  spec worst = forks.map(it => way(tried(it), minute, tried(it).most_pull(minute), it.span))
  prove is_outcome(forks, open, best)
  prove is_outcome(forks, open, worst)
  prove every i, it in forks { fork.pull(best[i], minute) == tried(it).least_pull(minute) }
  prove every i, it in forks { fork.pull(worst[i], minute) == tried(it).most_pull(minute) }
  pulls_follow_the_rule(best, minute)
  pulls_follow_the_rule(worst, minute)
  is_possible(forks, open, best, minute)
  is_possible(forks, open, worst, minute)
  prove every outcome: List<Span> {
    if is_outcome(forks, open, outcome) {
      (belongs_to(outcome, minute, :ship) or not belongs_to(best, minute, :ship))
        and (belongs_to(worst, minute, :ship) or not belongs_to(outcome, minute, :ship))
    }
  } by {
    prove every i, it in forks {
      tried(it).least_pull(minute) <= fork.pull(outcome[i], minute) <= tried(it).most_pull(minute)
    }

    harder_pulls_cost_more(best, outcome, minute)
    harder_pulls_cost_more(outcome, worst, minute)
  }
}

// The way that has this pull.
spec fn way(tried: Fork, minute: Int, pull: Int, stated: Span) -> Span {
  if fork.pull(stated, minute) == pull { stated } else { tried.otherwise() }
}

proof fn is_possible(forks: [Fork], open: [Answer], outcome: [Span], minute: Int) {
  require is_outcome(forks, open, outcome)
  claim can_turn_out(forks, open, minute, belongs_to(outcome, minute, :ship))
}

proof fn harder_pulls_cost_more(less: [Span], more: [Span], minute: Int) {
  require less.size == more.size
  require every i, it in less { fork.pull(it, minute) <= fork.pull(more[i], minute) }
  claim belongs_to(more, minute, :ship) or not belongs_to(less, minute, :ship)

  pulls_follow_the_rule(less, minute)
  pulls_follow_the_rule(more, minute)
}

pub proof fn stands_alike(forks: [Fork], period: Period) {
  require fork.is_unbroken(forks, period)
  claim every minute in period.from..period.to {
    standing(forks, minute) == standing(forks, period.from)
  } by {
    prove every it in forks {
      fork.pull(it.span, minute) == fork.pull(it.span, period.from)
        and fork.pull(it.otherwise(), minute) == fork.pull(it.otherwise(), period.from)
    }
  }
}

pub proof fn costs_no_more(before: [Fork], after: [Fork], rate: HourlyRate) {
  require agrees_nothing_new(before, after)
  claim of(after, rate).agreed.amount <= of(before, rate).agreed.amount

  division.counts_no_more(
    last_minute,
    minute => standing(after, minute) == :agreed,
    minute => standing(before, minute) == :agreed,
  )
}

pub proof fn only_what_covers_it_matters(all: [Fork], fewer: [Fork], minute: Int) {
  require every it in fewer { all.has(it) }
  require every it in all {
    fewer.has(it) or (not it.span.covers(minute) and it.version is none)
  }

  claim standing(all, minute) == standing(fewer, minute)

  pays_alike(all, fewer, it => it.least_pull(minute))
  pays_alike(all, fewer, it => it.most_pull(minute))
  pays_alike(all, fewer, it => it.once_answered().least_pull(minute))
  pays_alike(all, fewer, it => it.once_answered().most_pull(minute))
}

proof fn pays_alike(all: [Fork], fewer: [Fork], pull: fn(Fork) -> Int) {
  require every it in fewer { all.has(it) }
  require every it in all { fewer.has(it) or pull(it) == 0 }
  claim ship_pays(all, pull) == ship_pays(fewer, pull)
}

pub proof fn nothing_open_leaves_one_bill(forks: [Fork], spans: [Span], rate: HourlyRate) {
  require forks.size == spans.size and every i, span in spans { forks[i] == Fork { span } }
  require every span in spans { span.answer == :accepted or span.end <= span.start }
  claim of(forks, rate).at_most.amount == of(forks, rate).agreed.amount
  claim of(forks, rate).agreed.amount == price(division.shares(spans).ship, rate)

  every_outcome_is_in_range(forks, spans, rate)
  division.counts_no_more(
    last_minute,
    minute => standing(forks, minute) != :not_charged,
    minute => standing(forks, minute) == :agreed,
  )
}
