// Large buttons for the pier. One tap starts a stoppage, and another ends it.
import calls
import icons { Icon }
import ../../share/causes { Cause }
import ../../src/statement { Statement }
import ../../src/stoppage_rows { StoppageRow }
import ../../src/stopwatch
import ./words

pub view StopwatchPad(sheet: Statement) {
  live running = sheet.rows.filter(row => row.is_running)

  if not sheet.can_start_stopwatch and @running.is_empty() { return }
  <div class="pad no-print" role="group" aria-label="Stopwatch">
    <p role="status">
      if @running.is_empty() {
        <b>"Crew stopped? "</b><span class="muted">"Tap the cause to start the clock."</span>
      } else {
        <b>"The crew is stopped. "</b><span class="muted">"Tap a running cause to end it."</span>
      }
    </p>
    <div class="tiles">
      for cause in Cause.all {
        if @running.first_where(row => row.entry.cause == cause) is some(row) {
          <RunningTile key={row.number} row={row}/>
        } else {
          <IdleTile id={sheet.id} cause={cause}/>
        }
      }
    </div>
  </div>
}

view IdleTile(id: Text, cause: Cause) {
  <button
    class="plain tile party-{cause.party.name}"
    aria-label="Start {cause.label}"
    on.click={await Server.stopwatch.start(id, cause)}
  >
    <CauseIcon cause={cause}/>
    <b>{cause.label}</b>
    <small>{words.whose(cause.party)}</small>
  </button>
}

view RunningTile(row: StoppageRow) {
  live cause = row.entry.cause
  live choice = calls.deciding_on(row.shown)

  <button
    class="plain tile lit party-{@cause.party.name}"
    aria-label="End {@cause.label}"
    on.click={await Server.stopwatch.end(@choice.seen)}
  >
    <Icon name={icons.circle_stop}/>
    <b>{@cause.label}</b>
    if row.period is some(period) { <small>"{period.length()} min so far"</small> }
  </button>
}

view CauseIcon(cause: Cause) {
  icon = match cause {
    :weather => icons.cloud_lightning
    :closed_hatch => icons.door_closed
    :hold_backed_up => icons.luggage
    :no_ship_crew => icons.user_x
    :other_ship => icons.ship
    :broken_belt => icons.wrench
    :forklift_down => icons.forklift
    :screening_delay => icons.scan_line
    :other_terminal => icons.warehouse
  }

  <Icon name={icon}/>
}
