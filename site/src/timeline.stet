// The timeline has a lane for each stoppage, version and report, and a last one that shows whom
// each minute falls to.
import ../../share/causes { Party }
import ../../share/minutes { Period }
import ../../src/axis { Axis }
import ../../src/division { Shares }
import ../../src/slices { IdleSlice }
import ../../src/statement { Statement }
import ../../src/stoppage_rows { StoppageRow }
import ../../src/testimony_rows { TestimonyRow }
import ./words { cause_and_times }

pub view Timeline(sheet: Statement, axis: Axis) {
  live lanes = sheet.rows
    .filter(row => row.status != :withdrawn)
    .sorted_by(row => row.shown.stoppage.facts.start)

  <section class="card timeline">
    <header>
      <h2>"Who held up the ship"</h2>
      <Totals shares={sheet.shares}/>
    </header>
    <div class="chart" role="img" aria-label="A timeline of the stoppages in the tables below">
      <Ticks axis={axis}/>
      for row in @lanes {
        <StoppageLane
          row={row}
          counted={sheet.slices.filter(it => it.number == row.number)}
          axis={axis}
        />
        if row.version is some(version) {
          <TestimonyLane label="Agent's version of #{row.number}" testimony={version} axis={axis}/>
        }
      }
      for report in sheet.reports.sorted_by(it => it.testimony.period.from) {
        <TestimonyLane label="Agent's report" testimony={report.testimony} axis={axis}/>
      }
      <VerdictLane slices={sheet.slices} axis={axis}/>
    </div>
    <ul class="legend">
      <li class="keyed">"Counted"</li>
      <li class="keyed pale">"Counted under another stoppage"</li>
      <li class="keyed striped">"The ship's charge depends on an open stoppage"</li>
      if not sheet.reports.is_empty() or sheet.rows.any(row => row.version is not none) {
        <li class="keyed testimony">"The agent's word, and not recorded"</li>
      }
    </ul>
  </section>
}

view Totals(shares: Shares) {
  <ul class="totals">
    <li><b>"{shares.ship + shares.terminal + shares.nobody} min"</b>" idle, as recorded"</li>
    <Total party={:ship} minutes={shares.ship}/>
    <Total party={:terminal} minutes={shares.terminal}/>
    <Total party={:nobody} minutes={shares.nobody}/>
  </ul>
}

view Total(party: Party, minutes: Int) {
  <li class="keyed party-{party.name}">"{party.label} "<b>"{minutes} min"</b></li>
}

view Ticks(axis: Axis) {
  <div class="ticks">
    for tick in axis.ticks {
      <div class="tick" style.left="{percent(axis, tick.minute - axis.from)}%">
        <span>{tick.label}</span>
      </div>
    }
  </div>
}

view StoppageLane(row: StoppageRow, counted: List<IdleSlice>, axis: Axis) {
  <div class="lane party-{row.entry.cause.party.name}">
    <div class="name"><span class="muted">"#{row.number} "</span>{row.entry.cause.label}</div>
    <div class="track">
      if row.period is some(period) {
        <Bar
          period={period}
          axis={axis}
          class="whole pale"
          class.running={row.is_running}
          data-tip={row.entry.cause.with_times(row.times)}
        />
      }
      for slice in counted key slice.period.from {
        <Bar period={slice.period} axis={axis} class="held"/>
      }
    </div>
  </div>
}

view TestimonyLane(label: Str, testimony: TestimonyRow, axis: Axis) {
  <div class="lane agents party-{testimony.cause.party.name}">
    <div class="name"><small class="muted">"{label}: "</small>{testimony.cause.label}</div>
    <div class="track">
      <Bar
        period={testimony.period}
        axis={axis}
        class="testimony"
        data-tip="{label}: {cause_and_times(testimony)}"
      />
    </div>
  </div>
}

view VerdictLane(slices: List<IdleSlice>, axis: Axis) {
  <div class="lane verdict">
    <div class="name">"Falls to"</div>
    <div class="track">
      for slice in slices key slice.period.from {
        <Bar
          period={slice.period}
          axis={axis}
          class="party-{(slice.party else Party.ship).name}"
          class.testimony={slice.party is none}
          class.striped={slice.standing is :disputed | :waiting}
          data-tip="{slice.party?.label else "Not recorded"}, {slice.times}. {slice.reason}"
        />
      }
    </div>
  </div>
}

view Bar(period: Period, axis: Axis, ...div) {
  <div
    class="bar"
    style.left="{percent(axis, period.from - axis.from)}%"
    style.width="{percent(axis, period.length())}%"
    ...
  ></div>
}

fn percent(axis: Axis, minutes: Int) -> F64 { F64(minutes) * 100.0 / F64(axis.to - axis.from) }
