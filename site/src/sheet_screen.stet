// One ship's sheet. Both sides get the same screen, and only its buttons differ.
import icons { Icon }
import locale
import ../../src/agent { Agent }
import ../../src/history
import ../../src/statement { Statement }
import ./agent_forms { ReportDialog }
import ./charge_panel { ChargePanel }
import ./history_list { History }
import ./layout { Shell }
import ./next_step { NextStep }
import ./ship_forms { EditShipDialog }
import ./slice_table { SliceTable }
import ./stoppage_forms { RecordDialog }
import ./stoppage_table { StoppageTable }
import ./stopwatch_pad { StopwatchPad }
import ./timeline { Timeline }
import ./words { money }

view SheetScreen(id: Text) at "/ships/{id}" in Shell {
  live sheet = await Server.statement.get(id)
  live agent = await Server.agent.get(id)
  live lines = await Server.history.lines(id)

  <title>"{@sheet.ship.name}, {locale.date(@sheet.ship.day)}"</title>
  <main class="flow">
    <Heading sheet={@sheet} agent={@agent}/>
    if @agent?.is_out_of_reach == true { <AgentWarning takes_a_manager={@sheet.is_agent_fixed}/> }
    <ChargePanel charge={@sheet.charge} currency={@sheet.ship.currency}/>
    <NextStep sheet={@sheet}/>
    if @sheet.allowed.has(:keep) { <StopwatchPad sheet={@sheet}/> }
    if @sheet.axis is some(axis) { <Timeline sheet={@sheet} axis={axis}/> }
    <Stoppages sheet={@sheet}/>
    <div class="columns two-to-one">
      <SliceTable slices={@sheet.slices}/>
      <History id={id} lines={@lines}/>
    </div>
  </main>
}

view Heading(sheet: Statement, agent: Agent?) {
  var is_editing = false

  <header>
    <hgroup>
      <h1>{sheet.ship.name}</h1>
      <p class="particulars">
        <span><Icon name={icons.calendar}/>{locale.date(sheet.ship.day)}</span>
        if not sheet.ship.berth.is_blank() {
          <span><Icon name={icons.map_pin}/>{sheet.ship.berth}</span>
        }
        <span><Icon name={icons.user}/>{agent_in_words(agent)}</span>
        <span>
          <Icon name={icons.banknote}/>"{money(sheet.ship.rate, sheet.ship.currency)} per idle hour"
        </span>
        if sheet.ship.zone is some(zone) {
          <span><Icon name={icons.clock}/>"{zone.replace("_", " ")} time"</span>
        }
      </p>
    </hgroup>
    <div class="row no-print">
      <button class="ghost" on.click={Window.print()}><Icon name={icons.printer}/>"Print"</button>
      if sheet.allowed.has(:keep) {
        <button class="ghost" on.click={@is_editing = true}>
          <Icon name={icons.pencil}/>"Ship's details"
        </button>
      }
    </div>
  </header>
  if @is_editing {
    <EditShipDialog
      id={sheet.id}
      details={sheet.ship}
      may_name_agent={sheet.allowed.has(:name_agent)}
      on.close={@is_editing = false}
    />
  }
}

fn agent_in_words(agent: Agent?) -> Text {
  Agent { name, email, .. } = agent else return "No agent yet"
  if email is some(address) { "{name} ({address})" } else { name }
}

view AgentWarning(takes_a_manager: Bool) {
  ending = if takes_a_manager { ", and that takes a manager." } else { "." }

  <div class="alert warning" role="status">
    "This ship's agent can't answer. Another has to be named{ending}"
  </div>
}

view Stoppages(sheet: Statement) {
  var is_recording = false
  var is_reporting = false

  <section class="stoppages">
    <header>
      <h2>"Stoppages"</h2>
      if sheet.allowed.has(:keep) {
        <button class="primary no-print" on.click={@is_recording = true}>
          <Icon name={icons.plus}/>"Record a stoppage"
        </button>
      }
      if sheet.allowed.has(:answer) {
        <button class="no-print" on.click={@is_reporting = true}>
          <Icon name={icons.plus}/>"Report a missing stoppage"
        </button>
      }
    </header>
    <StoppageTable sheet={sheet}/>
  </section>
  if @is_recording {
    <RecordDialog id={sheet.id} day={sheet.ship.day} on.close={@is_recording = false}/>
  }
  if @is_reporting {
    <ReportDialog id={sheet.id} day={sheet.ship.day} on.close={@is_reporting = false}/>
  }
}
