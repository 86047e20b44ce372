// The lines of a sheet's table of stoppages.
import fields
import ../share/minutes { Minute, Period }
import ./decision { Shown }
import ./division { Span }
import ./entry { Entry }
import ./quay_clock { QuayClock }
import ./sheet { Sheet }
import ./stoppage { Status }

// `counted` is how many of its minutes belong to it, and not to another that overlaps it.
pub data StoppageRow {
  key number: Int,
  shown: Shown,
  entry: Entry,
  status: Status,
  is_running: Bool,
  period: Period,
  times: Text,
  lasted: Int,
  counted: Int,
}

pub StoppageRow is fields.Fields

pub fn of(id: Str, sheet: Sheet, clock: QuayClock, now: Minute) -> List<StoppageRow> {
  counted = minutes_by_number(sheet.spans(now))
  sheet.stoppages.map(it => StoppageRow {
    number: it.number,
    shown: Shown(id, sheet, it),
    entry: Entry(it.facts, clock),
    status: it.status,
    is_running: it.is_running(),
    period: it.facts.period(now),
    times: clock.range(it.facts.start, it.facts.end),
    lasted: it.facts.period(now).length(),
    counted: counted.get(it.number) else 0,
  })
}

fn minutes_by_number(spans: [Span]) -> Map<Int, Int> {
  var counted = Map<Int, Int>()
  for period in division.cut(spans) {
    holder = division.holder(spans, period.from) else continue
    counted.get_or_insert(holder.number, 0) += period.length()
  }

  counted
}
