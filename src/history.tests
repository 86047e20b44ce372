import test_tabs { css, open_blank_tab }
import server/scenarios { wait }
import ./account { joined, sign_in_by_form, signed_in }
import ./main { play }
import ./people { invited }
import ./quay { Quay }
import ./stopwatch
import ./answers

with scenarios

test "both sides read a remark by the quay's clock, wherever they are" with test_tabs {
  set_time_limit(2m)
  play(() => {
    quay = Quay()
    (pier, office) = (quay.foremans_tab(), open_blank_tab("abroad"))
    office.set_time_zone("America/New_York")
    office.visit("/ships/{quay.id}")
    sign_in_by_form(office, "ann", "a-password")
    wait(10m)
    office.type("Remark", "It rained at noon")
    office.click("Post")
    wait(5s)
    for tab in [pier, office] {
      expect tab.texts(css(".history li p"))
        == ["ann wrote: “It rained at noon”", "fay opened the sheet."]
      expect tab.texts(css(".history time")) == ["17:10", "17:00"]
    }
  })
}

test "a long history shows its newest lines until the rest are asked for" with test_tabs {
  play(() => {
    quay = Quay()
    for number in 1..=11 { quay.agent.send(Server.history.remark(quay.id, "{number}")) }
    tab = quay.agents_tab()
    expect tab.count(css(".history li")) == 8
      and tab.texts(css(".history li p"))[0] == "ann wrote: “11”"
    tab.click("Show all 12 entries")
    expect tab.count(css(".history li")) == 12
  })
}

test "another agent can't read the history or add to it" {
  play(() => {
    (quay, stranger) = (Quay(), joined("mal"))
    expect quay.lines_for(stranger) fails e and e.kind is :not_found
    expect stranger.send(Server.history.remark(quay.id, "Hello")) fails e and e.kind is :not_found
  })
}

test "an agent who is named later reads who made each kind of change" {
  play(() => {
    (quay, (bo, bo_id)) = (Quay(), invited("bo"))
    Quay { foreman, agent, id, .. } = quay
    foreman.send(Server.stopwatch.start(id, :closed_hatch))
    wait(2m)
    foreman.send(Server.stopwatch.end(quay.seen(1)))
    quay.dispute(1)
    _ = foreman.send(quay.correction(1, quay.entry(:no_ship_crew, "16:50", "17:01")))
    quay.record(:weather, "16:55", "")
    quay.withdraw(2)
    quay.accept(1)
    quay.close()
    signed_in("admin").send(quay.reopening())
    _ = signed_in("admin").send(quay.update(it => {
      it.agent_id = bo_id
      it.rate = 700
    }))

    expect quay.lines_for(agent) fails e and e.kind is :not_found
    expect quay.lines_for(bo).reversed().map(it => "{it.person} {it.description}") == [
      "fay opened the sheet.",
      "fay started #1 Closed hatch.",
      "fay ended #1 Closed hatch.",
      "ann disputed #1 Closed hatch: “Not so”",
      "fay changed #1 from Closed hatch, 17:00–17:02 to No ship's crew, 16:50–17:01.",
      "fay recorded #2: Weather, since 16:55.",
      "fay withdrew #2 Weather.",
      "ann accepted #1 No ship's crew.",
      "fay closed the sheet at 110.00 USD.",
      "Terminal manager reopened the sheet.",
      "Terminal manager changed the agent from ann to bo, and the hourly rate from 600.00 USD to"
        + " 700.00 USD. That canceled the acceptance of #1 No ship's crew.",
    ]
  })
}

test "an agent can't fill a sheet's history, and can still settle the sheet after trying" {
  set_time_limit(3m)
  play(() => {
    quay = Quay()
    Quay { foreman, agent, id, .. } = quay
    quay.record_hatch()
    quay.record(:weather, "10:30", "11:00")
    quay.accept(1)
    (remark, again) = (Server.history.remark(id, "Hello"), Server.answers.accept(quay.seen(1)))
    for _ in 0..499 { agent.send(remark) }
    for call in [remark, again, Server.answers.dispute(quay.seen(1), "No")] {
      expect agent.send(call) fails e and e.message.contains("500 lines")
    }

    foreman.send(remark)
    quay.dispute(2)
    quay.accept(2)
    quay.close()
  })
}
