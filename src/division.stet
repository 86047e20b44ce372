// Divides the idle minutes among the ship, the terminal and nobody.
import ../share/causes { Party }
import ../share/minutes { last_minute, Minute, Period }

pub type Answer = waiting | accepted | disputed

// All that the sums need to know of a stoppage, a version or a report. A version has its stoppage's
// number, and a report has none.
pub data Span { number: Int?, start: Minute, end: Minute, party: Party, answer: Answer }

pub fn Span.covers(self, minute: Int) -> Bool { @start <= minute < @end }

pub fn Span.overlaps(self, period: Period) -> Bool {
  max(@start, period.from) < min(@end, period.to)
}

// Whether this takes a minute that both cover from `other`.
pub fn Span.outranks(self, other: Span) -> Bool {
  if (@party == :nobody) != (other.party == :nobody) { return @party == :nobody }
  if @start != other.start { return @start < other.start }
  @party == :terminal and other.party == :ship
}

// The stoppage that a minute belongs to, or none if the crew was working.
pub fn holder(spans: [Span], minute: Int) -> Span? {
  claim if result is some(found) {
    spans.has(found)
      and found.covers(minute)
      and every span in spans { not (span.covers(minute) and span.outranks(found)) }
  } else {
    every span in spans { not span.covers(minute) }
  }

  claim if result is some(found) {
    belongs_to(spans, minute, found.party) and every span in spans {
      if span.party == found.party and span.start <= minute < span.end { found.start <= span.start }
    }
  }

  claim if result is some(found) { is_first_of_its_rank(spans, minute, found) }

  var best: Span? = none
  for span in spans {
    if not span.covers(minute) { continue }
    if best is some(rival) and not span.outranks(rival) { continue }
    best = span
  }

  best
}

// Of two that rank alike, the one that was recorded first takes the minute.
spec fn is_first_of_its_rank(spans: [Span], minute: Int, found: Span) -> Bool {
  any i, span in spans {
    span == found and every j in 0..i { found.outranks(spans[j]) or not spans[j].covers(minute) }
  }
}

// The brief's rule for one minute, written without any of the code that it checks.
pub spec fn belongs_to(spans: [Span], minute: Int, party: Party) -> Bool {
  is_idle = any s in spans { s.start <= minute < s.end }
  is_free = any s in spans { s.start <= minute < s.end and s.party == :nobody }
  ship_was_first = any s in spans {
    s.start <= minute < s.end and s.party == :ship and every t in spans {
      if t.start <= minute < t.end and t.party == :terminal { s.start < t.start }
    }
  }

  match party {
    :nobody => is_free
    :ship => not is_free and ship_was_first
    :terminal => is_idle and not is_free and not ship_was_first
  }
}

pub fn payer(spans: [Span], minute: Int) -> Party? {
  claim every party: Party { (result == party) == belongs_to(spans, minute, party) }

  holder(spans, minute)?.party
}

// Whether nothing starts or ends inside a period, so that all its minutes are alike.
pub spec fn is_unbroken(spans: [Span], from: Int, to: Int) -> Bool {
  every span in spans { not (from < span.start < to) and not (from < span.end < to) }
}

pub proof fn is_held_alike(spans: [Span], period: Period) {
  require is_unbroken(spans, period.from, period.to)
  claim every minute in period.from..period.to {
    holder(spans, minute) == holder(spans, period.from)
  }
}

fn next_change(spans: [Span], after: Minute) -> Minute {
  require after < last_minute
  claim after < result and is_unbroken(spans, after, result)

  var next: Minute = last_minute
  for span in spans {
    if after < span.start < next { next = span.start }
    if after < span.end < next { next = span.end }
  }

  next
}

// Whether the periods run from minute 0 to `end`, with no gap and no overlap.
pub spec fn are_end_to_end(periods: [Period], end: Int) -> Bool {
  (periods.last()?.to else 0) == end and every i, period in periods {
    period.from < period.to and period.from == (if i == 0 { 0 } else { periods[i - 1].to })
  }
}

// Cuts all of time wherever a stoppage starts or ends.
pub fn cut(spans: [Span]) -> List<Period> {
  claim are_end_to_end(result, last_minute)
  claim every minute in 0..last_minute {
    any period in result { period.from <= minute < period.to }
  }

  claim every period in result { is_unbroken(spans, period.from, period.to) }

  var periods = List<Period>(), from: Minute = 0
  while from < last_minute {
    // The periods so far cover every minute before `from`, once each.
    invariant are_end_to_end(periods, from)

    to = next_change(spans, from)
    periods.push(Period { from, to })
    from = to
  }

  periods
}

// How many minutes, of all that there are, pass a test.
pub spec fn count_minutes(test: fn(Int) -> Bool) -> Int { range_list(0, last_minute).count(test) }

pub proof fn counts_no_more(end: Int, narrow: fn(Int) -> Bool, wide: fn(Int) -> Bool) {
  require every minute in 0..end { wide(minute) or not narrow(minute) }
  claim range_list(0, end).count(narrow) <= range_list(0, end).count(wide)

  if end > 0 { counts_no_more(end - 1, narrow, wide) }
}

// Adding up whole periods gives the same answer as counting their minutes one at a time.
pub proof fn periods_add_up(
  periods: [Period],
  end: Int,
  test: fn(Int) -> Bool,
  amount: fn(Period) -> Int,
) {
  require are_end_to_end(periods, end)
  require every period in periods {
    every minute in period.from..period.to { test(minute) == test(period.from) }
  }

  require every period in periods {
    amount(period) == (if test(period.from) { period.length() } else { 0 })
  }

  claim periods.sum(amount) == range_list(0, end).count(test)

  last = periods.last() else return
  periods_add_up(periods[..periods.size - 1], last.from, test, amount)
  range_list_join(0, last.from, end)
}

pub fn minutes_of(spans: [Span], party: Party) -> Int {
  claim result == count_minutes(minute => belongs_to(spans, minute, party))

  periods = cut(spans)
  proof periods_add_up(
    periods,
    last_minute,
    minute => belongs_to(spans, minute, party),
    period => if payer(spans, period.from) == party { period.length() } else { 0 },
  )
  periods.sum(period => if payer(spans, period.from) == party { period.length() } else { 0 })
}

pub data Shares { ship: Int, terminal: Int, nobody: Int }

pub fn shares(spans: [Span]) -> Shares {
  claim result.ship == count_minutes(minute => belongs_to(spans, minute, :ship))
  claim result.terminal == count_minutes(minute => belongs_to(spans, minute, :terminal))
  claim result.nobody == count_minutes(minute => belongs_to(spans, minute, :nobody))

  // No idle minute is counted twice or left out, and no working minute is counted.
  claim result.ship + result.terminal + result.nobody
    == count_minutes(minute => any span in spans { span.start <= minute < span.end })

  Shares {
    ship: minutes_of(spans, :ship),
    terminal: minutes_of(spans, :terminal),
    nobody: minutes_of(spans, :nobody),
  }
}
