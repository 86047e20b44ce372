// The first screen lists the ships that this person may see.
import extra/data_table { DataTable }
import ./layout { Shell }
import ../../src/overview

view ShipsScreen() at "/" in Shell {
  live ships = await Server.overview.open_ships()
  live columns = [data_table.column("name", "Ship"), data_table.column("day", "Loading day")]
  live table = data_table.table(@ships, ship => ship.id, @columns)

  <title>"Ships"</title>
  <main class="flow">
    <h1>"Ships"</h1>
    <DataTable
      table={@table}
      label="Ships"
      empty="When the terminal names you as a ship's agent, it's listed here."
    />
  </main>
}
