// The table of a sheet's stoppages.
import extra/data_table { column, Query }
import ../../src/statement { Statement }
import ../../src/stoppage_rows { StoppageRow }
import ./answer_buttons { AnswerButtons }
import ./foreman_buttons { ForemanButtons }
import ./words { money }

pub view StoppageTable(sheet: Statement) {
  var query = Query { page_size: 100 }  // A full sheet fits on one page.
  live columns = [
    column("entry.cause", "Stoppage", sortable: false, cell_class: "wrap"),
    column("times", "When", sortable: false),
    column("lasted", "Lasted", sortable: false),
    column("share", "Counted", has_data: false),
    column("status", "Agent's answer", sortable: false, cell_class: "wrap"),
    data_table.actions_column("Actions", width: 216),
  ]
  live table = data_table.table(
    sheet.rows.sorted_by(row => row.period.from),
    row => "{row.number}",
    @columns,
    @query,
    on.query: @query = value,
  )

  <data_table.Table table={@table} label="Stoppages" empty="Nothing has held up this ship.">
    view cell(row, field) {
      match field {
        "entry.cause" => <Title row={row}/>
        "times" => <span class="times">{row.times}</span>
        "lasted" => <span class="lasted">"{row.lasted} min"</span>
        "share" => <Counted row={row}/>
        "status" => <Answer row={row}/>
        else => <Buttons sheet={sheet} row={row}/>
      }
    }
  </data_table.Table>
}

view Title(row: StoppageRow) {
  <div class="cell">
    <b class="cause" class.struck={row.status is :withdrawn}>
      "#{row.number} {row.entry.cause.label}"
    </b>
    if not row.entry.note.is_blank() { <small class="muted">{row.entry.note}</small> }
  </div>
}

view Counted(row: StoppageRow) {
  party = row.entry.cause.party

  if row.counted == 0 {
    <span class="counted muted">"None"</span>
  } else {
    <span class="counted keyed party-{party.name}">"{row.counted} min, {party.name}"</span>
  }
}

view Answer(row: StoppageRow) {
  <div class="cell answer">
    match row.status {
      :waiting if row.is_running => <span class="badge warning">"Still running"</span>
      :waiting => <span class="badge">"Awaiting answer"</span>
      :accepted => <span class="badge success">"Accepted"</span>
      :withdrawn => <span class="badge">"Withdrawn"</span>
      :disputed(reason) => {
        <span class="badge danger">"Disputed"</span>
        <small>"“{reason}”"</small>
      }
    }
    if row.status is :waiting | :disputed(_) and row.shown.at_stake > 0 {
      <small class="stake muted">
        "Up to {money(row.shown.at_stake, row.shown.currency)} for the ship"
      </small>
    }
  </div>
}

view Buttons(sheet: Statement, row: StoppageRow) {
  if row.status is :withdrawn { return }
  <div class="buttons no-print">
    if sheet.allowed.has(:keep) { <ForemanButtons row={row}/> }
    if sheet.allowed.has(:answer) and not row.is_running {
      <AnswerButtons shown={row.shown} times={row.times}/>
    }
  </div>
}
