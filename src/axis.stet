// The stretch of time that a timeline shows, and the round times that are marked along it.
import ../share/minutes { Minute, Period }
import ./quay_clock { QuayClock }

pub data Tick { key minute: Int, label: Text }
pub data Axis { from: Int, to: Int, ticks: List<Tick> } where from < to

const minutes_a_day = 1440
const round_steps = [5, 10, 15, 30, 60, 120, 180, 360, 720]
const most_steps = 9

// Returns none if there's nothing to show.
pub fn around(periods: [Period], clock: QuayClock) -> Axis? {
  first = try periods.map(it => it.from).min()
  last = try periods.map(it => it.to).max()
  step = round_steps.first_where(it => it * most_steps >= last - first)
    else ((last - first).ceil_div(most_steps * minutes_a_day) * minutes_a_day)

  from = first - clock.local(first).time.ms_since_midnight() / 60_000 % step
  steps = max(1, (last - from).ceil_div(step))
  var ticks = List<Tick>()
  for i in 0..=steps {
    minute = Minute.of(from + i * step) else continue
    ticks.push(Tick { minute, label: clock.label(minute) })
  }

  Axis { from, to: from + steps * step, ticks }
}
