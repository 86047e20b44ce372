import test_tabs { css }
import server/scenarios { wait }
import ./account { joined, signed_in }
import ./main { play }
import ./people { invited }
import ./quay { march, Quay }
import ./ships { Details }

with scenarios

test "an agent disputes a stoppage and then accepts it, as the foreman watches" with test_tabs {
  play(() => {
    quay = Quay()
    quay.record_hatch()
    quay.record(:weather, "10:40", "11:30")
    (pier, office) = (quay.foremans_tab(), quay.agents_tab())
    expect office.texts(css(".stake")) == ["Up to $400.00 for the ship"]
    expect not pier.is_visible("Accept #1") and not pier.is_visible("Dispute #1")

    office.click("Dispute #1")
    office.type("What's wrong with it?", " ")
    office.click("Send the dispute")
    expect office.is_visible("Say what's wrong, in up to 300 characters.")
    office.type("What's wrong with it?", "It was open")
    office.click("Send the dispute")
    wait(5s)
    expect pier.texts(css(".answer .badge")) == ["Disputed", "Awaiting answer"]
      and pier.is_visible("“It was open”")

    office.click("Accept #1")
    wait(5s)
    expect pier.texts(css(".answer .badge")) == ["Accepted", "Awaiting answer"]
    expect pier.is_visible("ann accepted #1 Closed hatch.")
  })
}

test "nobody but the ship's agent can answer" {
  play(() => {
    quay = Quay()
    quay.record_hatch()
    answer = each(Server.answers.accept(quay.seen(1)), Server.answers.dispute(quay.seen(1), "No"))
    for staff in [copy quay.foreman, signed_in("admin")] {
      expect staff.send(answer) fails e and e.message.contains("Only the ship's agent")
    }

    expect joined("mal").send(answer) fails e and e.kind is :not_found
    signed_in("admin").send(Server.people.set_role(quay.agent_id, :foreman))
    expect quay.agent.send(answer) fails e and e.kind is :forbidden
  })
}

test "a running stoppage can't be answered" with test_tabs {
  play(() => {
    quay = Quay()
    quay.record(:closed_hatch, "16:30", "")
    expect quay.accept(1) fails e and e.message.contains("still running")
    expect not quay.agents_tab().is_visible("Accept #1")
  })
}

test "new terms cancel acceptances but not disputes, and a new berth cancels neither" {
  play(() => {
    quay = Quay()
    quay.record_hatch()
    quay.record(:closed_hatch, "12:00", "13:00")
    quay.accept(1)
    quay.dispute(2)
    moved = quay.foreman.send(quay.update(it => { it.berth = "Berth 5" }))
    expect quay.statuses() == [:accepted, :disputed("Not so")]

    changed = each(
      Details { ..moved, rate: 601 },
      Details { ..moved, currency: :eur },
      Details { ..moved, zone: "Asia/Tokyo" },
      Details { ..moved, agent_id: invited("bo").1 },
    )
    editor = signed_in(if changed.agent_id == moved.agent_id { "fay" } else { "admin" })
    _ = editor.send(quay.update(it => { it = changed }))
    expect quay.statuses() == [:waiting, :disputed("Not so")]
    expect quay.last_line().ends_with("That canceled the acceptance of #1 Closed hatch.")
  })
}

test "an acceptance doesn't follow its sheet to another ship or another day" {
  play(() => {
    quay = Quay()
    quay.record_hatch()
    quay.record(:closed_hatch, "12:00", "13:00")
    quay.accept(1)
    late = Server.answers.accept(quay.seen(2))
    _ = quay.foreman.send(
      each(quay.update(it => { it.name = "Iona" }), quay.update(it => { it.day = march(2) }))
    )
    expect quay.statuses() == [:waiting, :waiting] and quay.sheet().charge.agreed.amount == 0
    expect quay.agent.send(late) fails e and e.code == "changed_elsewhere"
  })
}

test "an agent who is looking at one rate doesn't accept another" with test_tabs {
  play(() => {
    quay = Quay()
    quay.record_hatch()
    (seen, tab) = (quay.seen(1), quay.agents_tab())
    tab.hide()
    _ = quay.foreman.send(quay.update(it => { it.rate = 6000 }))
    expect quay.agent.send(Server.answers.accept(seen)) fails e and e.code == "changed_elsewhere"

    tab.show()
    tab.click("Accept #1")
    expect tab.screen().contains("has changed since") and quay.statuses() == [:waiting]
    tab.click("Accept #1")
    expect quay.statuses() == [:accepted]
  })
}

test "half a cent shows as up to a cent, and two such stoppages cost one" with test_tabs {
  play(() => {
    quay = Quay.in_january()
    _ = quay.foreman.send(quay.update(it => { it.rate = 0.30 }))
    quay.record(:closed_hatch, "10:00", "10:01")
    quay.record(:closed_hatch, "11:00", "11:01")
    expect quay.agents_tab().texts(css(".stake"))
      == ["Up to $0.01 for the ship", "Up to $0.01 for the ship"]
    for number in [1, 2] {
      quay.accept(number)
      expect quay.figures() == [0.01, 0, 0, 0.01]
    }
  })
}
