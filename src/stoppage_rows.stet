// The lines of a sheet's table of stoppages.
import fields
import ../share/causes { Party }
import ../share/minutes { last_minute, Minute, Period }
import ./decision { Shown }
import ./division { belongs_to, count_minutes, Span }
import ./entry { Entry }
import ./quay_clock { QuayClock }
import ./sheet { settled_charge_is_final, Sheet }
import ./stoppage { Facts, Status }
import ./testimony_rows { TestimonyRow }

// `counted` is how many of its minutes belong to it, and not to another that overlaps it. One
// that was withdrawn with no end has no `period`.
pub data StoppageRow {
  key number: Int,
  shown: Shown,
  entry: Entry,
  status: Status,
  is_running: Bool,
  period: Period?,
  times: Text,
  counted: Int,
  version: TestimonyRow?,
  has_covering_version: Bool,
}

pub StoppageRow is fields.Fields

spec fn minutes_held(spans: [Span], number: Int) -> Int {
  count_minutes(minute => division.holder(spans, minute)?.number == number)
}

pub fn of(id: Str, sheet: Sheet, clock: QuayClock, now: Minute) -> List<StoppageRow> {
  claim result.size == sheet.stoppages.size
  claim every i, row in result {
    saved = sheet.stoppages[i]
    row.number == saved.number
      and row.status == saved.status
      and row.entry.cause == saved.facts.cause
      and row.shown == Shown(id, sheet, saved)
      and row.counted == minutes_held(sheet.spans(now), saved.number)
  }

  claim every i, row in result {
    Facts { start, end, .. } = sheet.stoppages[i].facts
    if end is some(ended) {
      row.period == Period { from: start, to: ended }
    } else {
      (row.period is none) == (row.status == :withdrawn)
    }
  }

  // Each party's rows add up to its share.
  claim every party: Party {
    if sheet.is_numbered() {
      result.sum(row => if row.entry.cause.party == party { row.counted } else { 0 })
        == count_minutes(minute => belongs_to(sheet.spans(now), minute, party))
    }
  } by {
    if sheet.is_numbered() { rows_add_up(sheet.spans(now), result, party) }
  }

  (counted, present) = (minutes_by_number(sheet.spans(now)), sheet.present(now))
  sheet.stoppages.map(it => StoppageRow {
    number: it.number,
    shown: Shown(id, sheet, it),
    entry: Entry(it.facts, clock),
    status: it.status,
    is_running: it.is_running(),
    period: it.period(present),
    times: clock.range(it.facts.start, it.facts.end),
    counted: counted.get(it.number) else 0,
    version: it.version.map(version => TestimonyRow(version, clock)),
    has_covering_version: it.has_covering_version(),
  })
}

pub proof fn stand_still(id: Str, sheet: Sheet, clock: QuayClock, now: Minute, later: Minute) {
  require sheet.is_settled()
  claim of(id, sheet, clock, now) == of(id, sheet, clock, later)

  settled_charge_is_final(sheet, now, later)
  prove every it in sheet.stoppages {
    it.period(sheet.present(now)) == it.period(sheet.present(later))
  }
}

fn minutes_by_number(spans: [Span]) -> Map<Int, Int> {
  claim every number: Int { (result.get(number) else 0) == minutes_held(spans, number) } by {
    periods_held_add_up(spans, division.cut(spans), number)
  }

  periods = division.cut(spans)
  var counted = Map<Int, Int>()
  for at, period in periods {
    invariant every number: Int {
      (counted.get(number) else 0) == periods[..at].sum(it => length_held(spans, it, number))
    }

    holders_number = division.holder(spans, period.from)?.number else continue
    counted.get_or_insert(holders_number, 0) += period.length()
  }

  counted
}

spec fn length_held(spans: [Span], period: Period, number: Int) -> Int {
  if division.holder(spans, period.from)?.number == number { period.length() } else { 0 }
}

proof fn periods_held_add_up(spans: [Span], periods: [Period], number: Int) {
  require division.are_end_to_end(periods, last_minute)
  require every period in periods { division.is_unbroken(spans, period.from, period.to) }
  claim periods.sum(it => length_held(spans, it, number)) == minutes_held(spans, number)

  division.periods_add_up(
    periods,
    last_minute,
    minute => division.holder(spans, minute)?.number == number,
    it => length_held(spans, it, number),
  )
}

// The first rows hold just the minutes that belong to the first stoppages.
proof fn rows_add_up(spans: [Span], rows: [StoppageRow], party: Party) {
  require rows.size <= spans.size and every i, span in spans { span.number == i + 1 }
  require every i, row in rows {
    row.entry.cause.party == spans[i].party and row.counted == minutes_held(spans, i + 1)
  }

  claim rows.sum(row => if row.entry.cause.party == party { row.counted } else { 0 })
    == count_minutes(
      minute => division.holder(spans, minute) is some(it)
        and it.party == party
        and it.number is some(number)
        and number <= rows.size
    )

  if rows.size > 0 { rows_add_up(spans, rows[..rows.size - 1], party) }
}
