// Adding a ship, and changing its details.
import calls { Edit }
import time
import tzdata
import server/backend { Staff, Tx, User }
import ./access
import ./account
import ./agent
import ./history
import ./overlap
import ./sheet { Sheet }
import ./ship { Berth, Currency, HourlyRate, Ship, ShipName }
import ./state { State }

// A ship as its form has it.
pub data Details {
  name: ShipName,
  berth: Berth,
  day: time.Date,
  zone: Text?,
  agent_id: Text?,
  rate: HourlyRate,
  currency: Currency = :usd,
}

pub fn Details.new(saved: Ship) -> Details {
  Ship { name, berth, day, zone, agent_id, rate, currency } = saved
  Details { name, berth, day, zone, agent_id, rate, currency }
}

fn Details.ship(self) -> Ship {
  zone = @zone else ""
  if tzdata.load(zone) is none {
    fail calls.invalid("Choose the quay's time zone.", field: "zone")
  }

  Ship {
    name: @name,
    berth: @berth,
    day: @day,
    zone,
    agent_id: @agent_id,
    rate: @rate,
    currency: @currency,
  }
}

export query time_zones(_: Staff) -> List<Text> { tzdata.names() }

// Returns the id of the ship's new sheet.
export mutation add(_: Staff, edit db: State, edit tx: Tx, details: Details) -> Text {
  (id, added) = (tx.new_id(), details.ship())
  if db.sheets.has(id) { panic("a new id is never in use") }
  check_agent(tx, added.agent_id)
  check_not_listed(db, id, added)
  blank = Sheet { ship: added }
  history.save(edit db, tx, id, blank, blank, "opened the sheet.")
  id
}

export mutation update(
  user: User,
  edit db: State,
  edit tx: Tx,
  id: Text,
  change: Edit<Details>,
) -> Details {
  saved = access.sheet(db, user, id, :keep)
  edited = change.over(Details(saved.ship)).ship()
  if edited != saved.ship {
    if edited.agent_id != saved.ship.agent_id {
      _ = access.sheet(db, user, id, :name_agent)
      check_agent(tx, edited.agent_id)
    }

    // Twins that an earlier release saved can still have their other details changed.
    if not edited.has_exact_name_and_day_of(saved.ship) { check_not_listed(db, id, edited) }
    var sheet = copy saved
    sheet.set_ship(edited)
    overlap.check(db, user, id, saved, sheet)
    description = describe_change(db, saved.ship, edited)
    history.save(edit db, tx, id, saved, sheet, description)
  }

  Details(edited)
}

fn describe_change(db: State, was: Ship, changed: Ship) -> Text {
  (before, after) = (in_words(db, was), in_words(db, changed))
  var changes = List<Text>()
  for i, (label, old_value) in before {
    new_value = after[i].1
    if new_value != old_value {
      changes.push("the {label} from {old_value} to {new_value}")
    } else if label == "agent" and changed.agent_id != was.agent_id {
      // Anyone can join under any name.
      changes.push("the agent from {old_value} to {new_value} (a different account)")
    }
  }

  "changed {changes.join(", and ")}."
}

fn in_words(db: State, saved: Ship) -> List<(Text, Text)> {
  [
    ("name", "“{saved.name}”"),
    ("berth", "“{saved.berth}”"),
    ("loading day", "{saved.day}"),
    ("time zone", saved.zone),
    ("agent", saved.agent_id.map(id => account.name_of(db, id)) else "nobody"),
    ("hourly rate", "{saved.rate} {saved.currency.name.upper_ascii()}"),
  ]
}

fn check_agent(tx: Tx, agent_id: Text?) {
  id = agent_id else return
  if agent.can_answer(tx.members, id) { return }
  fail calls.invalid("That person isn't one of the agents now. Choose another.", field: "agent_id")
}

fn check_not_listed(db: State, id: Str, wanted: Ship) {
  listed = db.sheets.all_with_key(it => it.call, (wanted.name_key(), wanted.day)).keys()
  if listed.any(other_id => other_id != id) {
    fail calls.invalid("That ship already has a sheet for that day.", field: "name")
  }
}
