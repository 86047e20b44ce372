// The list of ships.
import fields
import time
import server/backend { User }
import ./access
import ./state { State }

pub data ShipRow { id: Text, name: Text, berth: Text, day: time.Date }
pub ShipRow is fields.Fields

export query open_ships(user: User, db: State) -> List<ShipRow> {
  access.sheets(db, user).map(((id, sheet)) => ShipRow {
    id,
    name: sheet.ship.name,
    berth: sheet.ship.berth,
    day: sheet.ship.day,
  })
}
