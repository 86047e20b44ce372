// The agent's buttons for one stoppage or report.
import calls
import icons { Icon }
import widgets/dialog
import ../../src/answers
import ../../src/reports
import ../../src/stoppage_rows { StoppageRow }
import ../../src/testimony_rows { ReportRow, TestimonyRow }
import ./agent_forms { DisputeDialog }
import ./words { cause_and_times, money }

pub view AnswerButtons(row: StoppageRow) {
  live number = row.number
  live status = row.status
  live choice = calls.deciding_on(row.shown)
  var is_disputing = false

  fn ask_and_accept(version: TestimonyRow) {
    agreed = await Server.answers.agreed_if_accepted(row.shown.id, @number)
    is_sure = await dialog.confirm(
      "Accept #{@number} {row.entry.cause.label}?",
      detail: "That drops your version: {cause_and_times(version)}."
        + " The agreed charge will be {money(agreed, row.shown.currency)}.",
      accept: "Accept it",
    )
    if is_sure { await Server.answers.accept(@choice.seen, agreed) }
  }

  if @status is not :accepted {
    <button
      class="small"
      aria-label="Accept #{@number}"
      on.click={
        if row.has_covering_version and row.version is some(version) {
          await ask_and_accept(version)
        } else {
          await Server.answers.accept(@choice.seen)
        }
      }
    >
      <Icon name={icons.check}/>"Accept"
    </button>
  }
  if @status is :disputed(_) {
    <button
      class="small ghost"
      aria-label="Change the dispute of #{@number}"
      on.click={@is_disputing = true}
    >
      <Icon name={icons.pencil}/>"Change"
    </button>
  } else {
    <button
      class="small"
      class.ghost={@status is :accepted}
      aria-label="Dispute #{@number}"
      on.click={@is_disputing = true}
    >
      <Icon name={icons.flag}/>"Dispute"
    </button>
  }
  if @is_disputing {
    <DisputeDialog row={row} on.close={@is_disputing = false}/>
  }
}

pub view TakeBackButton(id: Text, report: ReportRow) {
  <button
    class="small"
    aria-label="Take back the report of {cause_and_times(report.testimony)}"
    on.click={await Server.reports.take_back(id, report.id)}
  >
    <Icon name={icons.undo_2}/>"Take back"
  </button>
}
