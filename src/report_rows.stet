// What's shown of the agent's reports.
import ./quay_clock { QuayClock }
import ./report { Report }
import ./stoppage_rows { Said }

pub data ReportRow { key id: Int, says: Said, reason: Text }

pub fn of(reports: [Report], clock: QuayClock) -> List<ReportRow> {
  reports.map(it => ReportRow { id: it.id, says: Said(it.says, clock), reason: it.reason })
}
