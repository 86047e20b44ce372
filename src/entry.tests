import ./quay { clock_time }
import ./ship { Ship }

// Reads two times in London, at the end of 2027.
fn in_london(day: Str, start: Str, end: Str, saved: Facts? = none) -> Facts {
  date = Date.parse(day) else panic("not a date")
  ship = Ship {
    name: "Aurora",
    berth: "",
    day: date,
    zone: "Europe/London",
    agent_id: none,
    rate: 1,
    currency: :gbp,
  }

  written = Entry { cause: :weather, day: date, start: clock_time(start), end: clock_time(end) }
  written.facts(QuayClock(ship), 30_504_960, saved)
}

fn length(facts: Facts) -> Int? { facts.end.map(end => end - facts.start) }

test "a stoppage counts the minutes that really passed when the clocks change" {
  expect length(in_london("2027-03-28", "00:50", "02:10")) == 20
  expect length(in_london("2027-10-31", "00:50", "02:10")) == 140
  expect length(in_london("2027-10-31", "01:50", "01:10")) == 20
  expect in_london("2027-03-28", "01:30", "02:10") fails e and e.message.contains("skipped")
}

test "saving a stoppage in the repeated hour doesn't move it" {
  first = in_london("2027-10-31", "01:10", "01:30")
  second = Facts { ..first, start: first.start + 60, end: first.start + 80 }
  expect in_london("2027-10-31", "01:10", "01:30", second) == second
}

test "moving a time by two minutes in the repeated hour doesn't move it by an hour" {
  first = in_london("2027-10-31", "01:10", "01:30")
  second = Facts { ..first, start: first.start + 60, end: first.start + 80 }
  saved = each(first, second)
  expect length(in_london("2027-10-31", "01:12", "01:30", saved)) == 18
  expect in_london("2027-10-31", "01:12", "01:30", saved).start == saved.start + 2
}

test "seconds are dropped, so a stoppage within one minute is refused" {
  expect in_london("2027-06-01", "10:00:10", "10:00:50") fails e
    and e.message.contains("after the start")
}
