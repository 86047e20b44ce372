// The first screen lists the ships that this person may see.
import icons { Icon }
import extra/data_table { DataTable }
import ./layout { Shell }
import ./ship_forms { NewShipDialog }
import ../../src/overview
import ../../src/account

view ShipsScreen() at "/" in Shell {
  live me = await Server.account.me()
  live ships = await Server.overview.open_ships()
  live columns = [data_table.column("name", "Ship"), data_table.column("day", "Loading day")]
  live table = data_table.table(@ships, ship => ship.id, @columns)
  var is_adding = false

  <title>"Ships"</title>
  <main class="flow">
    <header>
      <h1>"Ships"</h1>
      if @me.is_staff {
        <button class="primary" on.click={@is_adding = true}>
          <Icon name={icons.plus}/>"Add a ship"
        </button>
      }
    </header>
    if @is_adding { <NewShipDialog on.close={@is_adding = false}/> }
    <DataTable
      table={@table}
      label="Ships"
      empty="When the terminal names you as a ship's agent, it's listed here."
    >
      view cell(ship, field) {
        match field {
          "name" => <a class="row-link" href="/ships/{ship.id}">{ship.name}</a>
          else => "{@table.cell_text(ship, field)}"
        }
      }
    </DataTable>
  </main>
}
