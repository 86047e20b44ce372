import ./quay { entry_on, sample_ship }
import ./quay_clock { minute_of }
import ./ship { Ship }

const end_of_2027: Minute = 30_504_960

fn london(day: Str) -> (QuayClock, Date) {
  date = Date.parse(day) else panic("not a date")
  (QuayClock(Ship { ..sample_ship(), day: date, zone: "Europe/London" }), date)
}

// Reads two times in London, at the end of 2027.
fn in_london(day: Str, start: Str, end: Str, saved: Facts? = none) -> Facts {
  (clock, date) = london(day)
  entry_on(date, :weather, start, end).facts(clock, end_of_2027, saved)
}

fn length(facts: Facts) -> Int? { facts.end.map(end => end - facts.start) }

test "a stoppage counts the minutes that really passed when the clocks change" {
  expect length(in_london("2027-03-28", "00:50", "02:10")) == 20
  expect length(in_london("2027-10-31", "00:50", "02:10")) == 140
  expect length(in_london("2027-10-31", "01:50", "01:10")) == 20
  expect in_london("2027-03-28", "01:30", "02:10") fails e and e.message.contains("skipped")
}

test "saving a stoppage in the repeated hour doesn't move it" {
  first = in_london("2027-10-31", "01:10", "01:30")
  second = Facts { ..first, start: first.start + 60, end: first.start + 80 }
  expect in_london("2027-10-31", "01:10", "01:30", second) == second
}

test "moving a time by two minutes in the repeated hour doesn't move it by an hour" {
  first = in_london("2027-10-31", "01:10", "01:30")
  second = Facts { ..first, start: first.start + 60, end: first.start + 80 }
  saved = each(first, second)
  expect length(in_london("2027-10-31", "01:12", "01:30", saved)) == 18
  expect in_london("2027-10-31", "01:12", "01:30", saved).start == saved.start + 2
}

test "seconds are dropped, so a stoppage within one minute is refused" {
  expect in_london("2027-06-01", "10:00:10", "10:00:50") fails e
    and e.message.contains("after the start")
}

// Minutes from a change of the clocks, which comes at 01:00 UTC.
type Near = Int where -150 <= it <= 150

fn on_the_side_of(saved: Minute, change: Minute, distance: Near) -> Minute {
  if saved < change { change - 1 - distance.abs() } else { change + distance.abs() }
}

test "an edit is saved as it was meant, if neither time is moved across a change of the clocks" (
  was: (Near, Near),
  edited: (Near, Near),
) {
  (day, moment) =
    each(("2027-03-28", "2027-03-28T01:00:00Z"), ("2027-10-31", "2027-10-31T01:00:00Z"))
  change = minute_of(time.parse(moment) else never) else never
  (clock, _) = london(day)
  saved = Facts {
    cause: :weather,
    start: change + min(was.0, was.1),
    end: change + max(was.0, was.1) + 1,
    note: "",
  }

  start = on_the_side_of(saved.start, change, edited.0)
  end = on_the_side_of(saved.end else never, change, edited.1)
  if start >= end { return }

  meant = Facts { ..saved, start, end }
  expect Entry(meant, clock).facts(clock, end_of_2027, saved) == meant
}
