// The foreman's buttons for one stoppage, version or report.
import calls
import icons { Icon }
import widgets/dialog
import ../../src/adoption { Contested }
import ../../src/moves
import ../../src/stoppage_rows { StoppageRow }
import ../../src/stoppages
import ../../src/testimony_rows { ReportRow }
import ./move_form { MoveDialog }
import ./stoppage_forms { EditDialog }
import ./words { cause_and_times }

pub view ForemanButtons(row: StoppageRow) {
  live choice = calls.deciding_on(row.shown)
  var is_editing = false
  var is_moving = false

  action withdraw() {
    skip if running

    is_sure = await dialog.confirm(
      "Withdraw #{row.number} {row.entry.cause.label}?",
      detail: "It stays on the sheet, struck out, and counts for nothing. This can't be undone.",
      accept: "Withdraw it",
      is_destructive: true,
    )
    if is_sure { await Server.stoppages.withdraw(@choice.seen) }
  }

  <button class="small ghost" aria-label="Edit #{row.number}" on.click={@is_editing = true}>
    <Icon name={icons.pencil}/>"Edit"
  </button>
  <button class="small ghost" aria-label="Move #{row.number}" on.click={@is_moving = true}>
    <Icon name={icons.arrow_right_left}/>"Move"
  </button>
  <button class="small ghost" aria-label="Withdraw #{row.number}" on.click={withdraw()}>
    <Icon name={icons.undo_2}/>"Withdraw"
  </button>
  if @is_editing { <EditDialog row={row} on.close={@is_editing = false}/> }
  if @is_moving {
    <MoveDialog
      row={row}
      on.move={await Server.moves.move(@choice.seen, value)}
      on.close={@is_moving = false}
    />
  }
}

pub view AdoptVersionButton(row: StoppageRow) {
  live choice = calls.deciding_on(Contested { id: row.shown.id, stoppage: row.shown.stoppage })

  <button
    class="small"
    aria-label="Adopt the version of #{row.number}"
    on.click={await Server.adoption.adopt_version(@choice.seen)}
  >
    <Icon name={icons.check}/>"Adopt"
  </button>
}

pub view AdoptReportButton(id: Text, report: ReportRow) {
  <button
    class="small"
    aria-label="Adopt the report of {cause_and_times(report.testimony)}"
    on.click={await Server.adoption.adopt_report(id, report.id)}
  >
    <Icon name={icons.check}/>"Adopt"
  </button>
}
