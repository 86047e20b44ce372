import test_tabs { css }
import server/scenarios { wait }
import ./main { play }
import ./overview
import ./people { invited }
import ./quay { aurora, march, Quay }

with scenarios

test "a foreman adds a ship, and only its own agent has it listed" with test_tabs {
  play(() => {
    ((ann, _), (bo, _)) = (invited("ann"), invited("bo"))
    tab = invited("fay", :foreman).0.open_tab("/")
    tab.click("Add a ship")
    tab.type("Ship's name", "Aurora")
    tab.type("Ship's agent", "ann (ann@example.com)")
    tab.type("Rate per idle hour", "-5")
    tab.click("Add the ship")
    expect tab.is_visible("Enter a rate from 0 to 1,000,000.")
    tab.type("Rate per idle hour", "600")
    tab.click("Add the ship")

    agents_tab = ann.open_tab("/")
    expect agents_tab.has_text(css("tbody"), "Aurora") and not agents_tab.is_visible("Add a ship")
    expect bo.send(Server.overview.open_ships()).is_empty()
  })
}

test "a ship needs a real zone and a real agent, and an agent can't add one" {
  play(() => {
    Quay { foreman, agent, agent_id, .. } = Quay()
    next = Details { ..aurora(agent_id), day: march(8) }
    expect agent.send(Server.ships.add(next)) fails e and e.kind is :forbidden
    expect foreman.send(Server.ships.add(Details { ..next, zone: "Atlantis" })) fails e
      and e.message == "Choose the quay's time zone."
    for wrong in [invited("flo", :foreman).1, "nobody", ""] {
      expect foreman.send(Server.ships.add(Details { ..next, agent_id: wrong })) fails e
        and e.message.contains("isn't one of the agents")
    }

    _ = foreman.send(Server.ships.add(Details { ..next, agent_id: none }))
  })
}

test "a ship that's given to another agent leaves the first one's screen" with test_tabs {
  play(() => {
    (quay, (bo, _)) = (Quay(), invited("bo"))
    (pier, office) = (quay.foremans_tab(), quay.agents_tab())
    expect office.texts(css(".particulars span")) == [
      "Mar 1, 2027",
      "Berth 2",
      "ann (ann@example.com)",
      "$600.00 per idle hour",
      "Asia/Singapore time",
    ]
    pier.click("Ship's details")
    pier.type("Ship's agent", "bo (bo@example.com)")
    pier.click("Save")
    expect pier.is_visible("fay changed the agent from ann to bo.")
    wait(5s)
    expect office.is_visible("That ship isn't on your list.")
    expect quay.agent.send(Server.overview.open_ships()).is_empty()
    expect bo.send(Server.overview.open_ships()).size == 1
  })
}

test "an agent can't change their ship's rate" with test_tabs {
  play(() => {
    quay = Quay()
    expect quay.agent.send(quay.update(it => { it.rate = 0 })) fails e and e.kind is :forbidden
    expect not quay.agents_tab().is_visible("Ship's details")
  })
}

test "a corrected zone shows a stoppage at another hour, and sends it back to the agent" {
  play(() => {
    quay = Quay.in_january()
    quay.record_hatch()
    quay.accept(1)
    _ = quay.foreman.send(quay.update(it => { it.zone = "Asia/Singapore" }))
    expect quay.sheet().rows[0].times == "18:00–19:00" and quay.figures() == [0, 0, 600, 600]
  })
}

test "the history shows a change of agent, even to one with the same name" {
  play(() => {
    quay = Quay()
    foreman = copy quay.foreman
    foreman.send(Server.people.invite("ann", "fay-at-home@example.com", :agent))
    namesake = foreman.send(Server.people.list()).first_where(it => it.is_invited)?.id
    _ = foreman.send(quay.update(it => {
      it.agent_id = namesake
      it.berth = "Berth 3"
    }))

    expect quay.last_line()
      == "changed the berth from “Berth 2” to “Berth 3”, and the agent from ann to ann (a different account)."
  })
}

// Each detail has few values, so that two drawn ships share some.
data DrawnShip {
  name: Bool,
  berth: Bool,
  day: Bool,
  zone: Bool,
  agent: Bool?,
  rate: Bool,
  currency: Bool,
}

fn DrawnShip.ship(self) -> Ship {
  Ship {
    name: "MS {@name}",
    berth: "{@berth}",
    day: march(1 + Int(@day)),
    zone: if @zone { "UTC" } else { "Asia/Tokyo" },
    agent_id: @agent.map(id => Text("{id}")),
    rate: if @rate { 600 } else { 700 },
    currency: if @currency { :usd } else { :cad },
  }
}

test "the history names just the details that changed, whatever the agents are called" (
  was: DrawnShip,
  changed: DrawnShip,
) {
  if was == changed { return }  // That saves nothing, and has no line.
  var db = State {}
  name = each("ann", "nobody")
  for id in ["true", "false"] { db.names.put(id, name) }
  line = describe_change(db, was.ship(), changed.ship())
  expect ["name", "berth", "loading day", "time zone", "agent", "hourly rate"].map(
    it => line.contains("the {it}")
  )
    == [
      was.name != changed.name,
      was.berth != changed.berth,
      was.day != changed.day,
      was.zone != changed.zone,
      was.agent != changed.agent,
      was.rate != changed.rate or was.currency != changed.currency,
    ]
}
