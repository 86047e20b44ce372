// One stoppage, as it's saved.
import ../share/causes { Cause }
import ../share/minutes { Minute, Period }
import ./division { Answer, Span }

pub type Note = Text where it.char_count() <= 300, "Keep the note to 300 characters."

pub type Reason = Text
  where not it.is_blank() and it.char_count() <= 300, "Say what's wrong, in up to 300 characters."

// What the foreman says happened. There's no `end` while the crew is still stopped.
pub data Facts { cause: Cause, start: Minute, end: Minute?, note: Note }
  where (end else start + 1) > start

// A running stoppage counts up to `now`.
pub fn Facts.period(self, now: Minute) -> Period {
  Period { from: @start, to: @end else max(@start, now) }
}

// A withdrawn stoppage stays on the sheet, and counts for nothing.
pub type Status = waiting | accepted | disputed(Reason) | withdrawn

pub fn Status.is_answer(self) -> Bool { self is :accepted | :disputed(_) }

pub data Stoppage { number: Int, facts: Facts, status: Status = :waiting }
  where facts.end is not none or status is :waiting | :withdrawn

pub fn Stoppage.is_running(self) -> Bool { @facts.end is none and @status != :withdrawn }

pub fn Stoppage.title(self) -> Text { "#{@number} {@facts.cause.label}" }

// Whether it has kept the crew idle in a minute. A running one has, up to `now`.
pub spec fn Stoppage.stops_work(self, minute: Int, now: Minute) -> Bool {
  @status != :withdrawn and @facts.start <= minute < (@facts.end else now)
}

// Whether a span tells the sums the truth about this stoppage.
pub spec fn Stoppage.is_told_by(self, span: Span, now: Minute) -> Bool {
  span.number == @number
    and span.start == @facts.start
    and span.party == @facts.cause.party
    and (span.answer == :accepted) == (@status is :accepted)
    and (span.answer == :disputed) == (@status is :disputed(_))
    and every minute: Int {
      (span.start <= minute < span.end) == @stops_work(minute, now)
    }
}

// A withdrawn stoppage covers no minutes.
pub fn Stoppage.span(self, now: Minute) -> Span {
  claim @is_told_by(result, now)

  Period { from, to } = @facts.period(now)
  answer: Answer = match @status {
    :accepted => :accepted
    :disputed(_) => :disputed
    :waiting | :withdrawn => :waiting
  }

  Span {
    number: @number,
    start: from,
    end: if @status is :withdrawn { from } else { to },
    party: @facts.cause.party,
    answer,
  }
}
