// One stoppage, as it's saved.
import ../share/causes { Cause }
import ../share/minutes { Minute, Period }
import ./division { Answer, Span }
import ./fork { Fork }
import ./quay_clock { QuayClock }

pub type Note = Text where it.char_count() <= 300, "Keep the note to 300 characters."

pub type Reason = Text
  where not it.is_blank() and it.char_count() <= 300, "Say what's wrong, in up to 300 characters."

// What the foreman says happened. There's no `end` while the crew is still stopped.
pub data Facts { cause: Cause, start: Minute, end: Minute?, note: Note }
  where (end else start + 1) > start

// A running stoppage counts up to `now`.
pub fn Facts.period(self, now: Minute) -> Period {
  Period { from: @start, to: @end else max(@start, now) }
}

pub fn Facts.cause_and_times(self, clock: QuayClock) -> Text {
  @cause.with_times(clock.range(@start, @end))
}

pub fn Facts.in_words(self, clock: QuayClock) -> Text {
  words = @cause_and_times(clock)
  if @note.is_blank() { words } else { "{words}, “{@note}”" }
}

// What the agent says happened, in a version of a stoppage or in a report of a missing one.
pub data Testimony { cause: Cause, start: Minute, end: Minute } where start < end

pub fn Testimony.facts(self, note: Note) -> Facts {
  Facts { cause: @cause, start: @start, end: @end, note }
}

pub fn Testimony.period(self) -> Period { Period { from: @start, to: @end } }

pub fn Testimony.in_words(self, clock: QuayClock) -> Text {
  @cause.with_times(clock.range(@start, @end))
}

pub fn Testimony.span(self, number: Int?) -> Span {
  claim result.start == @start and result.end == @end and result.party == @cause.party

  Span { number, start: @start, end: @end, party: @cause.party, answer: :disputed }
}

// A withdrawn stoppage stays on the sheet, and counts for nothing.
pub type Status = waiting | accepted | disputed(Reason) | withdrawn

pub fn Status.is_answer(self) -> Bool { self is :accepted | :disputed(_) }

// `version` is the agent's. It comes with a dispute, and differs from the facts.
pub data Stoppage {
  number: Int,
  facts: Facts,
  status: Status = :waiting,
  version: Testimony? = none,
}
  where (facts.end is not none or status is :waiting | :withdrawn)
    and (version is none or status is :disputed(_))
    and (version?.cause != facts.cause
      or version?.start != facts.start
      or version?.end != facts.end)

// Whether the agent has granted it, by accepting it or by giving it a cause of the ship's.
pub fn Stoppage.is_conceded(self) -> Bool { @status == :accepted or @version?.cause.party == :ship }

// Whether its version may be sparing the ship other stoppages' minutes. An answer that drops such a
// version can agree more than the "Up to" amount, so the agent is warned first.
pub fn Stoppage.has_covering_version(self) -> Bool {
  @version is some(version) and version.cause.party != :ship
}

// What's left of it once what the agent conceded is canceled. A dispute stands.
pub fn Stoppage.sent_back(self) -> Stoppage {
  claim not result.is_conceded() and result.number == @number and result.facts == @facts
  claim result.status == if @status == :accepted { :waiting } else { @status }
  claim result.version == if @version?.cause.party == :ship { none } else { @version }

  if @status == :accepted { return Stoppage { ..self, status: :waiting } }
  if @is_conceded() { Stoppage { ..self, version: none } } else { self }
}

pub fn Stoppage.is_running(self) -> Bool { @facts.end is none and @status != :withdrawn }

// Gives none if it was withdrawn before it had an end.
pub fn Stoppage.period(self, now: Minute) -> Period? {
  if @facts.end is none and @status == :withdrawn { none } else { @facts.period(now) }
}

pub fn Stoppage.title(self) -> Text { "#{@number} {@facts.cause.label}" }

// Whether it has kept the crew idle in a minute. A running one has, up to `now`.
pub spec fn Stoppage.stops_work(self, minute: Int, now: Minute) -> Bool {
  @status != :withdrawn and @facts.start <= minute < (@facts.end else now)
}

// Whether a span tells the sums the truth about this stoppage.
pub spec fn Stoppage.is_told_by(self, span: Span, now: Minute) -> Bool {
  span.number == @number
    and span.start == @facts.start
    and span.party == @facts.cause.party
    and (span.answer == :accepted) == (@status is :accepted)
    and (span.answer == :disputed) == (@status is :disputed(_))
    and every minute: Int {
      (span.start <= minute < span.end) == @stops_work(minute, now)
    }
}

// A withdrawn stoppage covers no minutes.
pub fn Stoppage.span(self, now: Minute) -> Span {
  claim @is_told_by(result, now)

  Period { from, to } = @facts.period(now)
  answer: Answer = match @status {
    :accepted => :accepted
    :disputed(_) => :disputed
    :waiting | :withdrawn => :waiting
  }

  Span {
    number: @number,
    start: from,
    end: if @status is :withdrawn { from } else { to },
    party: @facts.cause.party,
    answer,
  }
}

pub fn Stoppage.fork(self, now: Minute) -> Fork {
  Fork { span: @span(now), version: @version.map(it => it.span(@number)) }
}
