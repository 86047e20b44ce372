// The agent's buttons for one stoppage or report.
import calls
import icons { Icon }
import ../../src/answers
import ../../src/report_rows { ReportRow }
import ../../src/reports
import ../../src/stoppage_rows { StoppageRow }
import ./agent_forms { DisputeDialog }

pub view AnswerButtons(row: StoppageRow) {
  live number = row.number
  live status = row.status
  live choice = calls.deciding_on(row.shown)
  var is_disputing = false

  if @status is not :accepted {
    <button
      class="small"
      aria-label="Accept #{@number}"
      on.click={await Server.answers.accept(@choice.seen)}
    >
      <Icon name={icons.check}/>"Accept"
    </button>
  }
  if @status is :disputed(_) {
    <button
      class="small ghost"
      aria-label="Change the dispute of #{@number}"
      on.click={@is_disputing = true}
    >
      <Icon name={icons.pencil}/>"Change"
    </button>
  } else {
    <button
      class="small"
      class.ghost={@status is :accepted}
      aria-label="Dispute #{@number}"
      on.click={@is_disputing = true}
    >
      <Icon name={icons.flag}/>"Dispute"
    </button>
  }
  if @is_disputing {
    <DisputeDialog row={row} on.close={@is_disputing = false}/>
  }
}

pub view TakeBackButton(id: Text, report: ReportRow) {
  <button
    class="small"
    aria-label="Take back the report of {report.says.cause.label}, {report.says.times}"
    on.click={await Server.reports.take_back(id, report.id)}
  >
    <Icon name={icons.undo_2}/>"Take back"
  </button>
}
