// The first screen lists the ships that this person may see.
import icons { Icon }
import locale
import extra/data_table { column, DataTable }
import widgets/tabs
import ../../src/account
import ../../src/agent
import ../../src/overview { Outstanding, ShipRow }
import ../../src/ship { Currency, Money }
import ./layout { Shell }
import ./ship_forms { NewShipDialog }
import ./words { money }

table Shelf | label: Str {
  open      | "Open"
  closed    | "Closed"
}

view ShipsScreen(edit sheets: Shelf = :open) at "/" in Shell {
  live me = await Server.account.me()
  live ships = await Server.overview.open_ships()
  live stranded = Server.agent.stranded_sheets()
  live empty = if @me.is_staff {
    "Add a ship to start its stoppage sheet."
  } else {
    "When the terminal names you as a ship's agent, it's listed here."
  }

  var is_adding = false

  <title>"Ships"</title>
  <main class="flow">
    <header>
      <hgroup>
        <h1>
          if @me.is_staff { "Ships" } else { "Your ships" }
        </h1>
        <p>"What each owes for the baggage crew's idle time."</p>
      </hgroup>
      if @me.is_staff {
        <button class="primary" on.click={@is_adding = true}>
          <Icon name={icons.plus}/>"Add a ship"
        </button>
      }
    </header>
    <tabs.Tabs
      id="sheets"
      aria-label="Sheets"
      items={Shelf.all}
      selected={@sheets}
      on.select={@sheets = value}
    >
      view label(shelf) { {shelf.label} }
    </tabs.Tabs>
    <tabs.Panel id="sheets">
      match @sheets {
        :open => <ShipTable ships={@ships} empty={@empty} stranded={@stranded else []}/>
        :closed => <ClosedShips/>
      }
    </tabs.Panel>
  </main>
  if @is_adding { <NewShipDialog on.close={@is_adding = false}/> }
}

view ClosedShips() {
  live ships = Server.overview.closed_ships()

  <ShipTable ships={@ships} empty="No sheet has been closed yet."/>
}

// `stranded` has the ids of those whose agent can't answer.
view ShipTable(ships: List<ShipRow>?, empty: Str, stranded: List<Text> = []) {
  live columns = [
    column("name", "Ship", cell_class: "wrap", also_shows: ["berth"]),
    column("day", "Loading day"),
    column("agent", "Agent", cell_class: "wrap"),
    column("state", "Stoppages", has_data: false),
    column("agreed", "Agreed"),
    column("disputed", "On disputes"),
    column("waiting", "Unanswered"),
  ]
  live table = data_table.table(ships, ship => ship.id, @columns, default_sort: "-day")

  <DataTable table={@table} label="Ships" empty={empty}>
    view cell(ship, field) {
      match field {
        "name" => <ShipLink ship={ship}/>
        "day" => "{locale.date(ship.day)}"
        "agent" => <AgentName name={ship.agent} is_out_of_reach={stranded.has(ship.id)}/>
        "state" => <Badges counts={ship.outstanding}/>
        "agreed" => <b>{money(ship.agreed, ship.currency)}</b>
        "disputed" => <OpenAmount amount={ship.disputed} currency={ship.currency}/>
        "waiting" => <OpenAmount amount={ship.waiting} currency={ship.currency}/>
        else => "{@table.cell_text(ship, field)}"
      }
    }
  </DataTable>
}

view ShipLink(ship: ShipRow) {
  <a class="row-link" href="/ships/{ship.id}"><b>{ship.name}</b></a>
  <div><small class="muted">{ship.berth}</small></div>
}

view AgentName(name: Str, is_out_of_reach: Bool) {
  {name}
  if is_out_of_reach {
    <div><span class="badge danger">"Agent can't answer"</span></div>
  }
}

view OpenAmount(amount: Money, currency: Currency) {
  <span class.muted={amount == 0}>{money(amount, currency)}</span>
}

view Badges(counts: Outstanding) {
  <div class="badges">
    if counts.running > 0 { <span class="badge warning">"Stopped now"</span> }
    if counts.disputed > 0 {
      <span class="badge danger">"{counts.disputed} disputed"</span>
    }
    if counts.reported > 0 {
      <span class="badge danger">"{counts.reported} reported"</span>
    }
    if counts.waiting > 0 { <span class="badge">"{counts.waiting} to answer"</span> }
    if counts == Outstanding {} { <span class="badge success">"Nothing open"</span> }
  </div>
}
