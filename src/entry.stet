// A stoppage as the foreman or the agent writes it down, by the quay's clock.
import calls
import time { Date, TimeOfDay }
import zone { LocalTime }
import ../share/causes { Cause }
import ../share/minutes { Minute }
import ./quay_clock { QuayClock }
import ./stoppage { Facts, Note, Testimony }

// `end_day` is only for a stoppage that ran past midnight.
pub data Entry {
  cause: Cause,
  day: Date,
  start: TimeOfDay,
  end: TimeOfDay?,
  end_day: Date? = none,
  note: Note = "",
}

pub fn Entry.new(facts: Facts, clock: QuayClock) -> Entry {
  claim result.cause == facts.cause and (result.end is none) == (facts.end is none)

  start = clock.local(facts.start)
  end = facts.end.map(minute => clock.local(minute))
  Entry {
    cause: facts.cause,
    day: start.date,
    start: start.time,
    end: end?.time,
    end_day: if end?.date == start.date { none } else { end?.date },
    note: facts.note,
  }
}

// Refuses times that can't be right. `saved` is what's being edited, if anything.
pub fn Entry.facts(self, clock: QuayClock, now: Minute, saved: Facts? = none) -> Facts {
  claim if succeeds {
    result.cause == @cause and (result.end else result.start) <= now
  }

  if not clock.is_near_loading_day(@day) { fail calls.invalid(too_far, field: "day") }

  starts = possible_minutes(clock, LocalTime { date: @day, time: @start }, "start")
  start = choose(clock, starts.filter(it => it <= now), saved?.start)
    else fail calls.invalid(not_yet(clock, now), field: "start")
  end_time = @end else return Facts { cause: @cause, start, end: none, note: @note }

  ends = possible_minutes(clock, LocalTime { date: @end_day else @day, time: end_time }, "end")
  if ends.all(it => it <= start) {
    fail calls.invalid("The end has to be after the start.", field: "end")
  }

  end = choose(clock, ends.filter(it => start < it <= now), saved?.end)
    else fail calls.invalid(not_yet(clock, now), field: "end")
  Facts { cause: @cause, start, end, note: @note }
}

// The agent gives a reason in place of a note. `saved` is what their form began with, if anything.
pub fn Entry.testimony(self, clock: QuayClock, now: Minute, saved: Facts? = none) -> Testimony {
  claim if succeeds { result.cause == @cause and result.end <= now }

  facts = @facts(clock, now, saved)
  end = facts.end else fail calls.invalid("Enter the time that it ended.", field: "end")
  Testimony { cause: facts.cause, start: facts.start, end }
}

// Adopting and moving keep a stoppage's instants, and test them as `Entry.facts` would. They may
// have been given under another loading day or zone, or before the server's clock was set back.
pub fn check_times(facts: Facts, clock: QuayClock, now: Minute) {
  claim succeeds
    == (clock.is_near_loading_day(clock.local(facts.start).date)
      and (facts.end else facts.start) <= now)

  if not clock.is_near_loading_day(clock.local(facts.start).date) { fail calls.invalid(too_far) }
  if (facts.end else facts.start) > now { fail calls.invalid(not_yet(clock, now)) }
}

const too_far = "That's more than two days from this ship's loading day."

fn possible_minutes(clock: QuayClock, written: LocalTime, field: Str) -> List<Minute> {
  found = clock.minutes_showing(written)
  if found.is_empty() {
    fail calls.invalid("The quay's clock skipped that time.", field: field)
  }

  found
}

// When the clocks go back, a time comes twice. An edit stays on the side of that change that the
// saved time is on, and any other time is the first.
fn choose(clock: QuayClock, candidates: [Minute], saved: Minute?) -> Minute? {
  claim if result is some(chosen) { candidates.has(chosen) }

  if saved is some(minute)
      and candidates.first_where(it => clock.offset(it) == clock.offset(minute)) is some(found) {
    return found
  }

  candidates.first()
}

fn not_yet(clock: QuayClock, now: Minute) -> Text {
  "That's still to come. It's {clock.label(now)} on the quay."
}
