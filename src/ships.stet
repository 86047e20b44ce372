// Adding a ship, and changing its details.
import calls
import time
import tzdata
import unicode
import server/backend { Staff, Tx }
import server/private_rows { Private }
import ./roles
import ./sheet { Sheet }
import ./ship { Berth, Currency, HourlyRate, Ship, ShipName }
import ./state { State }

// A ship as its form has it.
pub data Details {
  name: ShipName,
  berth: Berth,
  day: time.Date,
  zone: Text?,
  agent_id: Text?,
  rate: HourlyRate,
  currency: Currency = :usd,
}

fn Details.ship(self) -> Ship {
  zone = @zone else ""
  if tzdata.load(zone) is none {
    fail calls.invalid("Choose the quay's time zone.", field: "zone")
  }

  Ship {
    name: @name,
    berth: @berth,
    day: @day,
    zone,
    agent_id: @agent_id,
    rate: @rate,
    currency: @currency,
  }
}

export query time_zones(_: Staff) -> List<Text> { tzdata.names() }

// Returns the id of the ship's new sheet.
export mutation add(_: Staff, edit db: State, edit tx: Tx, details: Details) -> Text {
  (id, added) = (tx.new_id(), details.ship())
  check_agent(tx, added.agent_id)
  check_not_listed(db, id, added)
  db.sheets.insert(id, Private(added.agent_id else "", Sheet { ship: added }))
  id
}

fn check_agent(tx: Tx, agent_id: Text?) {
  id = agent_id else return
  if tx.members.get(id) is some(member)
      and not roles.is_staff(member.role)
      and not member.disabled {
    return
  }

  fail calls.invalid("That person isn't one of the agents now. Choose another.", field: "agent_id")
}

// With two sheets for one call, the same minute could be charged on both.
fn check_not_listed(db: State, id: Str, wanted: Ship) {
  (other_id, _) =
    db.sheets.find(it => it.call, (wanted.day, unicode.name_key(wanted.name))) else return
  if other_id != id {
    fail calls.invalid("That ship already has a sheet for that day.", field: "name")
  }
}
