// The clock on the quay. The server reads and writes every time by it, so a foreman on the pier and
// an agent abroad see the same sheet.
import time
import tzdata
import zone { LocalTime, Zone }
import ../share/minutes { Minute }
import ./ship { Ship }

pub fn minute_of(moment: Moment) -> Minute? { Minute.of(moment.ms().floor_div(60_000)) }

pub fn current_minute(now: Moment) -> Minute {
  claim 0 <= now.ms() - result * 60_000 < 60_000

  minute_of(now) else panic("the server's clock is wrong")
}

fn moment_of(minute: Minute) -> Moment { Moment.from_ms(minute * 60_000) }

pub type QuayClock { zone: Zone, loading_day: time.Date }

pub fn QuayClock.new(ship: Ship) -> QuayClock {
  QuayClock {
    zone: tzdata.load(ship.zone) else panic("only known zones are saved"),
    loading_day: ship.day,
  }
}

pub fn QuayClock.local(self, minute: Minute) -> LocalTime { @zone.to_local(moment_of(minute)) }

// How many seconds the clock is ahead of UTC.
pub fn QuayClock.offset(self, minute: Minute) -> Int { @zone.offset_at(moment_of(minute)).seconds }

// The minutes at which the clock shows this, earliest first. A change of the clocks makes that none
// or two.
pub fn QuayClock.minutes_showing(self, shown: LocalTime) -> List<Minute> {
  moments: List<Moment> = match @zone.to_moment(shown) {
    :unique(moment) => [moment]
    :ambiguous(first, second) => [first, second]
    :skipped(_, _) => []
  }

  moments.filter_map(minute_of)
}

// A stoppage that starts further off than this has the wrong date, or is on the wrong sheet.
pub fn QuayClock.is_near_loading_day(self, day: time.Date) -> Bool {
  time.days_between(@loading_day, day).abs() <= 2
}

// Gives "09:40" on the loading day, and "2 Mar 00:15" on any other.
pub fn QuayClock.label(self, minute: Minute) -> Text { @label_from(@loading_day, minute) }

fn QuayClock.label_from(self, known_day: time.Date, minute: Minute) -> Text {
  pattern = if @local(minute).date == known_day { "%H:%M" } else { "%-d %b %H:%M" }
  @zone.format(pattern, moment_of(minute))
}

// Gives "09:40–10:05", or "since 09:40" if there's no end yet.
pub fn QuayClock.range(self, start: Minute, end: Minute?) -> Text {
  last = end else return "since {@label(start)}"
  "{@label(start)}–{@label_from(@local(start).date, last)}"
}
