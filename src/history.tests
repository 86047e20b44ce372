import test_tabs { css, open_blank_tab }
import server/scenarios { wait }
import ./account { joined, sign_in_by_form, signed_in }
import ./main { play }
import ./people { invited }
import ./quay { Quay }
import ./scenes { two_ships, with_longer_rain }
import ./stoppages
import ./stopwatch
import ./answers

with scenarios

test "both sides read a remark by the quay's clock, wherever they are" with test_tabs {
  set_time_limit(2m)
  play(() => {
    quay = Quay()
    (pier, office) = (quay.foremans_tab(), open_blank_tab("abroad"))
    office.set_time_zone("America/New_York")
    office.visit("/ships/{quay.id}")
    sign_in_by_form(office, "ann", "a-password")
    wait(10m)
    office.type("Remark", "It rained at noon")
    office.click("Post")
    wait(5s)
    for tab in [pier, office] {
      expect tab.texts(css(".history li p"))
        == ["ann wrote: “It rained at noon”", "fay opened the sheet."]
      expect tab.texts(css(".history time")) == ["17:10", "17:00"]
    }
  })
}

test "a long history shows its newest lines until the rest are asked for" with test_tabs {
  play(() => {
    quay = Quay()
    for number in 1..=11 { quay.agent.send(Server.history.remark(quay.id, "{number}")) }
    tab = quay.agents_tab()
    expect tab.count(css(".history li")) == 8
      and tab.texts(css(".history li p"))[0] == "ann wrote: “11”"
    tab.click("Show all 12 entries")
    expect tab.count(css(".history li")) == 12
  })
}

test "another agent can't read the history or add to it" {
  play(() => {
    (quay, stranger) = (Quay(), joined("mal"))
    expect quay.lines_for(stranger) fails e and e.kind is :not_found
    expect stranger.send(Server.history.remark(quay.id, "Hello")) fails e and e.kind is :not_found
  })
}

test "an agent who is named later reads who made each kind of change" {
  play(() => {
    (quay, (bo, bo_id)) = (Quay(), invited("bo"))
    Quay { foreman, agent, id, .. } = quay
    foreman.send(Server.stopwatch.start(id, :closed_hatch))
    wait(2m)
    foreman.send(Server.stopwatch.end(quay.seen(1)))
    quay.dispute(1)
    _ = foreman.send(quay.correction(1, quay.entry(:no_ship_crew, "16:50", "17:01")))
    quay.record(:weather, "16:55", "")
    quay.withdraw(2)
    quay.accept(1)
    quay.close()
    signed_in("admin").send(quay.reopening())
    _ = signed_in("admin").send(quay.update(it => {
      it.agent_id = bo_id
      it.rate = 700
    }))

    expect quay.lines_for(agent) fails e and e.kind is :not_found
    expect quay.lines_for(bo).reversed().map(it => "{it.person} {it.description}") == [
      "fay opened the sheet.",
      "fay started #1 Closed hatch.",
      "fay ended #1 Closed hatch.",
      "ann disputed #1 Closed hatch: “Not so”",
      "fay changed #1 from Closed hatch, 17:00–17:02 to No ship's crew, 16:50–17:01.",
      "fay recorded #2: Weather, since 16:55.",
      "fay withdrew #2 Weather.",
      "ann accepted #1 No ship's crew.",
      "fay closed the sheet at 110.00 USD.",
      "Terminal manager reopened the sheet.",
      "Terminal manager changed the agent from ann to bo, and the hourly rate from 600.00 USD to"
        + " 700.00 USD. That canceled the acceptance of #1 No ship's crew.",
    ]
  })
}

test "a line ends with the version that it dropped, the acceptances and then the lapses" {
  play(() => {
    (quay, borealis) = two_ships()
    quay.record_hatch()
    quay.accept(1)
    quay.record(:no_ship_crew, "12:00", "13:00")
    quay.agent.send(quay.version(2, :no_ship_crew, "12:10", "13:00"))
    quay.record(:weather, "10:30", "12:30")
    quay.agent.send(quay.version(3, :weather, "10:30", "12:40"))
    expect quay.figures() == [500, 100, 0, 600]

    fay = copy quay.foreman
    (call, beginning) = each(
      (fay.new_call(Server.stoppages.withdraw(quay.seen(3))), "withdrew #3 Weather."),
      (
        fay.new_call(quay.moving(3, borealis)),
        "moved #3 (Weather, 10:30–12:30) to Borealis's sheet for 2 January 2027, where it's #1.",
      ),
      (
        fay.new_call(quay.correction(3, quay.entry(:weather, "11:10", "11:20"))),
        "changed #3 from Weather, 10:30–12:30 to Weather, 11:10–11:20.",
      ),
    )
    expect call.send().status() == 200 and quay.figures() == [0, 600, 600, 1200]
    expect quay.last_line()
      == "{beginning} That dropped the agent's version (Weather, 10:30–12:40)."
        + " That canceled the acceptance of #1 Closed hatch."
        + " The agent's version of #2 (No ship's crew, 12:10–13:00) lapsed."
  })
}

test "the agent's line says that a version was dropped just when they alter it or leave it out" {
  play(() => {
    quay = Quay.in_january()
    quay.record_hatch()
    quay.agent.send(quay.version(1, :closed_hatch, "10:30", "11:00"))
    same = quay.entry(:closed_hatch, "10:30", "11:00")
    quay.agent.send(Server.answers.dispute(quay.seen(1), "See our log", same))
    expect quay.last_line()
      == "disputed #1 Closed hatch, and gave their version (Closed hatch, 10:30–11:00): “See our log”"

    shorter = quay.entry(:closed_hatch, "10:30", "10:50")
    quay.agent.send(Server.answers.dispute(quay.seen(1), "See our log", shorter))
    expect quay.last_line()
      == "disputed #1 Closed hatch, and gave their version (Closed hatch, 10:30–10:50): “See our log”"
        + " That dropped the agent's version (Closed hatch, 10:30–11:00)."

    // This leaves the stoppage just as a lapse would.
    quay.agent.send(Server.answers.dispute(quay.seen(1), "See our log"))
    expect quay.last_line()
      == "disputed #1 Closed hatch: “See our log”"
        + " That dropped the agent's version (Closed hatch, 10:30–10:50)."
  })
}

test "an edit to the version's own times drops it, though adopting it doesn't" {
  play(() => {
    quay = with_longer_rain()
    is_edit = each(true, false)
    if is_edit {
      _ = quay.foreman.send(quay.correction(2, quay.entry(:weather, "10:20", "10:50")))
    } else {
      quay.foreman.send(quay.adopting_version(2))
    }

    expect quay.last_line().contains("dropped") == is_edit
  })
}

test "a move's line has the same ending for an agent who isn't told the other sheet" {
  play(() => {
    quay = with_longer_rain()
    iona = quay.beside(it => {
      it.name = "Iona"
      it.agent_id = none
    })

    quay.foreman.send(quay.moving(2, iona))
    expect quay.lines_for(quay.agent)[0].description
      == "moved #2 (Weather, 10:20–10:30) to another sheet."
        + " That dropped the agent's version (Weather, 10:20–10:50)."
        + " That canceled the acceptance of #1 Closed hatch."
  })
}

test "an agent can't fill a sheet's history, and can still settle the sheet after trying" {
  set_time_limit(3m)
  play(() => {
    quay = Quay()
    Quay { foreman, agent, id, .. } = quay
    quay.record_hatch()
    quay.record(:weather, "10:30", "11:00")
    quay.accept(1)
    (remark, again) = (Server.history.remark(id, "Hello"), Server.answers.accept(quay.seen(1)))
    for _ in 0..499 { agent.send(remark) }
    for call in [remark, again, Server.answers.dispute(quay.seen(1), "No")] {
      expect agent.send(call) fails e and e.message.contains("500 lines")
    }

    foreman.send(remark)
    quay.dispute(2)
    quay.accept(2)
    quay.close()
  })
}
