// The two ways in which one stoppage or report can turn out.
import ../share/minutes { last_minute, Period }
import ./division { Answer, Span }

// `span` is the stoppage as it's recorded, or the report. `version` is the agent's, if any.
pub data Fork { span: Span, version: Span? = none }
  where version is none or span.answer == :disputed

pub fn Fork.is_report(self) -> Bool { @span.number is none }

// Whether it can turn out as `turned`, if only those whose answer is in `open` are in doubt. One
// that has fallen covers no minutes.
pub spec fn Fork.can_be(self, open: [Answer], turned: Span) -> Bool {
  turned == @span
    or (open.has(@span.answer)
      and if @version is some(version) { turned == version } else { turned.end <= turned.start })
}

// How it turns out, if not as `span`.
pub fn Fork.otherwise(self) -> Span {
  if @span.answer == :accepted { return @span }
  @version else Span { ..@span, end: @span.start }
}

// Whether the agent has granted it, by accepting it or by giving it a cause of the ship's.
pub spec fn Fork.is_conceded(self) -> Bool { @span.answer == :accepted or @version?.party == :ship }

// What it would be if the agent accepted all that awaits an answer.
pub fn Fork.once_answered(self) -> Fork {
  if @span.answer == :waiting { Fork { span: Span { ..@span, answer: :accepted } } } else { self }
}

// The pull of whichever of its two ways does more to spare the ship this minute.
pub fn Fork.least_pull(self, minute: Int) -> Int {
  min(pull(@span, minute), pull(@otherwise(), minute))
}

pub fn Fork.most_pull(self, minute: Int) -> Int {
  max(pull(@span, minute), pull(@otherwise(), minute))
}

// How hard a span pulls a minute onto the ship's bill, or off it if that's below 0. An earlier
// start pulls harder, and nothing pulls harder than weather.
pub fn pull(span: Span, minute: Int) -> Int {
  if not span.covers(minute) { return 0 }

  match span.party {
    :ship => last_minute - span.start
    :terminal => span.start - last_minute
    :nobody => -last_minute
  }
}

// All that either side says happened.
pub fn all_spans(forks: [Fork]) -> List<Span> {
  claim every span in result {
    any fork in forks { fork.span == span or fork.version == span }
  }

  claim every fork in forks {
    result.has(fork.span) and if fork.version is some(version) { result.has(version) }
  }

  forks.map(it => it.span) + forks.filter_map(it => it.version)
}

// Cuts all of time wherever any of them may start or end.
pub fn cut(forks: [Fork]) -> List<Period> {
  claim division.are_end_to_end(result, last_minute)
  claim every period in result { is_unbroken(forks, period) }

  division.cut(all_spans(forks))
}

pub spec fn is_unbroken(forks: [Fork], period: Period) -> Bool {
  every fork in forks {
    is_whole(fork.span, period) and is_whole(fork.otherwise(), period)
  }
}

spec fn is_whole(span: Span, period: Period) -> Bool {
  not (period.from < span.start < period.to) and not (period.from < span.end < period.to)
}
