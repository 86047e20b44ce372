// The table of a sheet's stoppages, with the agent's versions and reports.
import fields
import extra/data_table { column, Query }
import ../../src/statement { Statement }
import ../../src/stoppage_rows { StoppageRow }
import ../../src/testimony_rows { ReportRow, TestimonyRow }
import ./answer_buttons { AnswerButtons, TakeBackButton }
import ./foreman_buttons { AdoptReportButton, AdoptVersionButton, ForemanButtons }
import ./words { money }

// A version has a line of its own, under its stoppage's.
type Kind = recorded(StoppageRow) | version(StoppageRow, TestimonyRow) | report(ReportRow)

// The lines are in order of `start`. A version's is its stoppage's, to keep the two together.
data Line { id: Text, start: Int, kind: Kind }

Line is fields.Fields

fn lines_of(sheet: Statement) -> List<Line> {
  var lines = List<Line>()
  for row in sheet.rows {
    start = row.shown.stoppage.facts.start
    lines.push(Line { id: "{row.number}", start, kind: :recorded(row) })
    if row.version is some(version) {
      lines.push(Line { id: "version-{row.number}", start, kind: :version(row, version) })
    }
  }

  for report in sheet.reports {
    start = report.testimony.period.from
    lines.push(Line { id: "report-{report.id}", start, kind: :report(report) })
  }

  lines.sorted_by(it => it.start)
}

pub view StoppageTable(sheet: Statement) {
  var query = Query { page_size: 210 }  // A full sheet fits on one page.
  live columns = [
    column("title", "Stoppage", cell_class: "wrap", has_data: false),
    column("times", "When", has_data: false),
    column("lasted", "Lasted", has_data: false),
    column("share", "Counted", has_data: false),
    column("status", "Agent's answer", cell_class: "wrap", has_data: false),
    data_table.actions_column("Actions", width: 288),
  ]
  live table =
    data_table.table(lines_of(sheet), line => line.id, @columns, @query, on.query: @query = value)

  <data_table.Table table={@table} label="Stoppages" empty="Nothing has held up this ship.">
    view cell(line, field) {
      match line.kind {
        :recorded(row) => <RecordedCell sheet={sheet} row={row} field={field}/>
        :version(row, version) => <VersionCell
          sheet={sheet}
          row={row}
          version={version}
          field={field}
        />
        :report(report) => <ReportCell sheet={sheet} report={report} field={field}/>
      }
    }
  </data_table.Table>
}

view RecordedCell(sheet: Statement, row: StoppageRow, field: Str) {
  match field {
    "title" => <Title row={row}/>
    "times" => <span class="times">{row.times}</span>
    "lasted" => <Lasted minutes={row.period?.length()}/>
    "share" => <Counted row={row}/>
    "status" => <Answer row={row}/>
    else => <Buttons sheet={sheet} row={row}/>
  }
}

view VersionCell(sheet: Statement, row: StoppageRow, version: TestimonyRow, field: Str) {
  match field {
    "title" => <TestimonyTitle label="Agent's version of #{row.number}" testimony={version}/>
    "times" | "lasted" | "share" => <TestimonyFigure testimony={version} field={field}/>
    "status" => <div class="cell"><span class="badge danger">"Agent's version"</span></div>
    else => <div class="buttons no-print">
      if sheet.allowed.has(:keep) { <AdoptVersionButton row={row}/> }
    </div>
  }
}

view ReportCell(sheet: Statement, report: ReportRow, field: Str) {
  match field {
    "title" => <TestimonyTitle label="Agent's report" testimony={report.testimony}/>
    "times" | "lasted" | "share" => <TestimonyFigure testimony={report.testimony} field={field}/>
    "status" => <div class="cell">
      <span class="badge danger">"Reported missing"</span>
      <small>"“{report.reason}”"</small>
    </div>
    else => <div class="buttons no-print">
      if sheet.allowed.has(:keep) { <AdoptReportButton id={sheet.id} report={report}/> }
      if sheet.allowed.has(:answer) { <TakeBackButton id={sheet.id} report={report}/> }
    </div>
  }
}

view TestimonyTitle(label: Str, testimony: TestimonyRow) {
  <div class="cell agents">
    <small class="muted">{label}</small><span>{testimony.cause.label}</span>
  </div>
}

view TestimonyFigure(testimony: TestimonyRow, field: Str) {
  match field {
    "times" => <i class="testimony-times">{testimony.times}</i>
    "lasted" => <i>"{testimony.period.length()} min"</i>
    else => <span class="muted">"Not recorded"</span>
  }
}

view Title(row: StoppageRow) {
  <div class="cell">
    <b class="cause" class.struck={row.status is :withdrawn}>
      "#{row.number} {row.entry.cause.label}"
    </b>
    if not row.entry.note.is_blank() { <small class="muted">{row.entry.note}</small> }
  </div>
}

view Lasted(minutes: Int?) {
  if minutes is some(length) {
    <span class="lasted">"{length} min"</span>
  } else {
    <span class="lasted muted">"None"</span>
  }
}

view Counted(row: StoppageRow) {
  party = row.entry.cause.party

  if row.counted == 0 {
    <span class="counted muted">"None"</span>
  } else {
    <span class="counted keyed party-{party.name}">"{row.counted} min, {party.name}"</span>
  }
}

view Answer(row: StoppageRow) {
  <div class="cell answer">
    match row.status {
      :waiting if row.is_running => <span class="badge warning">"Still running"</span>
      :waiting => <span class="badge">"Awaiting answer"</span>
      :accepted => <span class="badge success">"Accepted"</span>
      :withdrawn => <span class="badge">"Withdrawn"</span>
      :disputed(reason) => {
        <span class="badge danger">"Disputed"</span>
        <small>"“{reason}”"</small>
      }
    }
    if row.status is :waiting | :disputed(_) and row.shown.at_stake > 0 {
      <small class="stake muted">
        "Up to {money(row.shown.at_stake, row.shown.currency)} for the ship"
      </small>
    }
  </div>
}

view Buttons(sheet: Statement, row: StoppageRow) {
  if row.status is :withdrawn { return }
  <div class="buttons no-print">
    if sheet.allowed.has(:keep) { <ForemanButtons row={row}/> }
    if sheet.allowed.has(:answer) and not row.is_running {
      <AnswerButtons row={row}/>
    }
  </div>
}
