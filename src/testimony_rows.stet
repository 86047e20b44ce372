// What's shown of the agent's versions and reports.
import ../share/causes { Cause }
import ../share/minutes { Period }
import ./entry { Entry }
import ./quay_clock { QuayClock }
import ./report { Report }
import ./stoppage { Testimony }

pub data TestimonyRow { cause: Cause, period: Period, times: Text, entry: Entry }

pub fn TestimonyRow.new(testimony: Testimony, clock: QuayClock) -> TestimonyRow {
  TestimonyRow {
    cause: testimony.cause,
    period: testimony.period(),
    times: clock.range(testimony.start, testimony.end),
    entry: Entry(testimony.facts(""), clock),
  }
}

pub data ReportRow { key id: Int, testimony: TestimonyRow, reason: Text }

pub fn of_reports(reports: [Report], clock: QuayClock) -> List<ReportRow> {
  reports.map(it => ReportRow {
    id: it.id,
    testimony: TestimonyRow(it.testimony, clock),
    reason: it.reason,
  })
}
