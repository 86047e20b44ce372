// Who may change a sheet's agent.
import test_tabs { css }
import server/scenarios { wait }
import ./account { signed_in }
import ./answers
import ./history
import ./main { play }
import ./overview
import ./people { invited }
import ./quay { Quay }
import ./statement
import ./stoppages

with scenarios

const takes_a_manager =
  "This sheet has a stoppage or a report, so it takes a manager to change its agent."

test "a foreman can't take a disputed sheet from its agent, and can still change its berth" {
  play(() => {
    (quay, (bo, bo_id)) = (Quay.in_january(), invited("bo"))
    Quay { foreman, agent, id, .. } = quay
    quay.record_hatch()
    quay.dispute(1)
    (before, lines) = (quay.sheet(), quay.lines_for(agent))
    with_berth = quay.update(it => {
      it.agent_id = bo_id
      it.berth = "Berth 5"
    })

    for call in [quay.handover(bo_id), quay.handover(none), with_berth] {
      expect foreman.send(call) fails e and e.kind is :forbidden and e.message == takes_a_manager
    }

    expect quay.sheet() == before and quay.lines_for(agent) == lines
    owed = agent.send(Server.statement.get(id)).charge
    expect owed.agreed.amount == 0 and owed.disputed.amount == 600
    expect bo.send(Server.statement.get(id)) fails e and e.kind is :not_found

    _ = foreman.send(quay.update(it => { it.berth = "Berth 5" }))
    expect quay.sheet().ship.berth == "Berth 5"
  })
}

test "a manager's new agent answers afresh, and sees their own address and no other"
    with test_tabs {
  play(() => {
    (quay, (bo, bo_id)) = (Quay.in_january(), invited("bo"))
    Quay { agent, id, .. } = quay
    quay.record_hatch()
    quay.accept(1)
    _ = signed_in("admin").send(quay.handover(bo_id))

    tab = bo.open_tab("/ships/{id}")
    expect tab.texts(css(".amount")) == ["$0.00", "$0.00", "$600.00", "$600.00"]
    expect tab.is_visible("bo (bo@example.com)")
    tab.set_printing(true)
    expect tab.is_visible("bo (bo@example.com)") and not tab.is_visible("Print")
    sent = [
      bo.post_call(Server.statement.get(id)),
      bo.post_call(Server.history.lines(id)),
      bo.post_call(Server.overview.open_ships()),
      bo.post_call(Server.overview.closed_ships()),
      bo.post_call(Server.account.me()),
    ]
    expect sent.all(it => it.status() == 200 and not it.contains("ann@"))

    expect agent.send(Server.statement.get(id)) fails e and e.kind is :not_found
    expect agent.send(Server.overview.open_ships()).is_empty()
  })
}

test "a foreman chooses the agent until there's one and a stoppage, even a withdrawn one" {
  play(() => {
    (quay, (_, bo_id)) = (Quay.in_january(), invited("bo"))
    Quay { foreman, agent_id, .. } = quay
    expect foreman.send(quay.handover(bo_id)).agent_id == bo_id
    expect foreman.send(quay.handover(none)).agent_id is none
    quay.record_hatch()
    _ = foreman.send(quay.handover(agent_id))
    quay.withdraw(1)
    expect foreman.send(quay.handover(bo_id)) fails e and e.message == takes_a_manager
    expect quay.sheet().ship.agent_id == agent_id
  })
}

test "a report keeps a foreman from changing the agent, until the last one is taken back" {
  play(() => {
    (quay, (_, bo_id)) = (Quay.in_january(), invited("bo"))
    Quay { foreman, agent, .. } = quay
    other: Text? = each(bo_id, none)
    for _ in 0..2 { agent.send(quay.report(:weather, "10:00", "10:30")) }
    for _ in 0..2 {
      expect foreman.send(quay.handover(other)) fails e
        and e.kind is :forbidden
        and e.message == takes_a_manager
      agent.send(quay.taking_back())
    }

    expect foreman.send(quay.handover(other)).agent_id == other
  })
}

test "a manager can change the agent of a sheet with a report" {
  play(() => {
    (quay, (_, bo_id)) = (Quay.in_january(), invited("bo"))
    other: Text? = each(bo_id, none)
    quay.agent.send(quay.report(:weather, "10:00", "10:30"))
    _ = signed_in("admin").send(quay.handover(other))
    expect quay.sheet().ship.agent_id == other and quay.sheet().reports.size == 1
  })
}

test "the form and the warning tell a foreman that a report fixes the agent" with test_tabs {
  play(() => {
    quay = Quay.in_january()
    quay.agent.send(quay.report(:weather, "10:00", "10:30"))
    quay.foreman.send(Server.people.set_disabled(quay.agent_id, true))
    tab = quay.foremans_tab()
    expect tab.has_text(css("main"), "Another has to be named, and that takes a manager.")
    tab.click("Ship's details")
    expect tab.is_disabled("Ship's agent")
    expect tab.is_visible(
      "Only a manager can change the agent while there's a stoppage or a report."
    )
  })
}

test "a change of agent is refused if a stoppage was recorded while the form was open"
    with test_tabs {
  play(() => {
    (quay, (flo, _), _) = (Quay.in_january(), invited("flo", :foreman), invited("bo"))
    tab = quay.foremans_tab()
    tab.click("Ship's details")
    tab.type("Ship's agent", "bo (bo@example.com)")
    tab.type("Berth", "Berth 5")
    flo.send(quay.recording(:closed_hatch, "10:00", "11:00"))
    wait(5s)
    tab.click("Save")
    expect tab.is_visible(takes_a_manager)
    expect quay.sheet().ship.agent_id == quay.agent_id and quay.sheet().ship.berth == "Berth 2"

    // She can put the agent back, and keep the rest of what she typed.
    tab.type("Ship's agent", "ann (ann@example.com)")
    tab.click("Save")
    expect quay.sheet().ship.agent_id == quay.agent_id and quay.sheet().ship.berth == "Berth 5"
  })
}

test "the form shows a foreman when the agent isn't theirs to change" with test_tabs {
  play(() => {
    quay = Quay.in_january()
    (has_agent, has_stoppage, is_manager) =
      (each(true, false), each(true, false), each(true, false))
    if not has_agent { _ = quay.foreman.send(quay.handover(none)) }
    if has_stoppage { quay.record_hatch() }
    tab = signed_in(if is_manager { "admin" } else { "fay" }).open_tab("/ships/{quay.id}")
    tab.click("Ship's details")
    is_locked = has_agent and has_stoppage and not is_manager
    expect tab.is_disabled("Ship's agent") == is_locked
    expect tab.has_text(css("dialog"), "Only a manager can change the agent") == is_locked

    tab.type("Berth", "Berth 5")
    tab.click("Save")
    expect quay.sheet().ship.berth == "Berth 5"
    expect (quay.sheet().ship.agent_id == quay.agent_id) == has_agent
  })
}

type Trick = name_self | name_nobody | withdraw | record | edit_hatch | change_rate | accept | close

// This says what must never happen, and not how that's prevented. A scene gets few runs, so each
// is long.
test "whatever a foreman does with a second address, the agent keeps the sheet and agrees nothing" (
  tricks: [Trick; 30],
) {
  set_time_limit(3m)
  play(() => {
    (quay, (second, second_id)) = (Quay(), invited("fay-at-home"))
    Quay { foreman, agent, id, .. } = quay
    quay.record_hatch()
    for trick in tricks {
      last = quay.sheet().rows.size
      _ = match trick {
        :name_self => foreman.post_call(quay.handover(second_id))
        :name_nobody => foreman.post_call(quay.handover(none))
        :withdraw => foreman.post_call(Server.stoppages.withdraw(quay.seen(last)))
        :record => foreman.post_call(quay.recording(:closed_hatch, "10:00", "11:00"))
        :edit_hatch =>
          foreman.post_call(quay.correction(last, quay.entry(:closed_hatch, "09:00", "11:00")))
        :change_rate => foreman.post_call(quay.update(it => { it.rate += 1 }))
        :accept => second.post_call(Server.answers.accept(quay.seen(last)))
        :close => foreman.post_call(quay.closing())
      }

      expect agent.send(Server.statement.get(id)).charge.agreed.amount == 0
    }
  })
}
