import json
import test_tabs { css }
import server/scenarios { wait }
import ./account { signed_in }
import ./main { play }
import ./people { invited }
import ./quay { january, march, Quay }
import ./scenes { with_missing_rain }

with scenarios

test "a report keeps a sheet open until the agent takes it back" with test_tabs {
  play(() => {
    quay = with_missing_rain()
    expect quay.last_line() == "reported a missing stoppage (Weather, 10:15–10:45): “We saw it”"
    expect quay.sheet().shares.ship == 60 and quay.sheet().rows.map(it => it.counted) == [60]
    expect quay.foreman.open_tab("/").texts(css(".badges")) == ["1 reported"]
    expect quay.close() fails e and e.message.contains("Every report")

    taking_back = quay.taking_back()
    expect quay.foreman.send(taking_back) fails e and e.kind is :forbidden
    expect signed_in("admin").send(taking_back) fails e and e.kind is :forbidden
    expect invited("bo").0.send(taking_back) fails e and e.kind is :not_found

    quay.agent.send(taking_back)
    expect quay.figures() == [600, 0, 0, 600] and quay.statuses() == [:accepted]
    expect quay.last_line() == "took back the report (Weather, 10:15–10:45)."
    expect quay.agent.send(taking_back) fails e and e.message.contains("has been taken back")
    quay.close()
    expect quay.agent.send(quay.report(:weather, "10:15", "10:45")) fails e
      and e.message.contains("closed")
  })
}

test "a report that can't be right, or isn't the agent's, leaves no trace" {
  play(() => {
    (quay, (bo, _)) = (Quay.in_january(), invited("bo"))
    quay.record_hatch()
    (before, rain) = (quay.sheet(), quay.entry(:weather, "10:15", "10:45"))
    for (entry, why) in [
      (Entry { ..rain, cause: :closed_hatch }, "has to be of weather"),
      (Entry { ..rain, end: none }, "time that it ended"),
      (Entry { ..rain, end_day: march(2) }, "still to come"),
      (Entry { ..rain, day: january(5) }, "two days"),
    ] {
      expect quay.agent.send(Server.reports.give(quay.id, copy entry, "We saw it")) fails e
        and e.message.contains(why)
    }

    written =
      json.fill_raw(`{"cause": "weather", "day": ?, "start": "10:15", "end": "10:45"}`, rain.day)
    no_reason = json.fill(`{"id": ?, "entry": ?, "reason": " "}`, quay.id, written)
    expect quay.agent.post("/_calls/reports/give", no_reason).contains("Say what's wrong")
    valid = quay.report(:weather, "10:15", "10:45")
    expect quay.foreman.send(valid) fails e and e.kind is :forbidden
    expect bo.send(valid) fails e and e.kind is :not_found
    expect quay.sheet() == before
  })
}

test "a sheet holds ten reports at a time" {
  play(() => {
    quay = Quay.in_january()
    rain = quay.report(:weather, "10:15", "10:45")
    for _ in 0..10 { quay.agent.send(rain) }
    before = quay.sheet()
    expect quay.agent.send(rain) fails e and e.message.contains("10 reports")
    expect quay.sheet() == before

    quay.agent.send(quay.taking_back(3))
    quay.agent.send(rain)
    expect quay.sheet().reports.size == 10 and not quay.sheet().reports.has(before.reports[3])
  })
}

test "a report outlasts the terminal's changes, and a later agent can take it back" {
  play(() => {
    (quay, (bo, bo_id)) = (with_missing_rain(), invited("bo"))
    _ = signed_in("admin").send(quay.handover(bo_id))
    quay.withdraw(1)
    expect quay.agent.send(quay.taking_back()) fails e and e.kind is :not_found
    bo.send(quay.taking_back())
    expect quay.sheet().is_settled
  })
}

test "past 500 lines, an agent can take a report back, but can't give one or change a version" {
  set_time_limit(3m)
  play(() => {
    quay = with_missing_rain()
    quay.agent.send(quay.version(1, :closed_hatch, "10:05", "11:00"))
    remark = Server.history.remark(quay.id, "Hello")
    for _ in 0..497 { quay.agent.send(remark) }
    for call in [
      quay.report(:weather, "10:00", "10:10"),
      quay.version(1, :weather, "10:00", "11:00"),
    ] {
      expect quay.agent.send(call) fails e and e.message.contains("500 lines")
    }

    quay.agent.send(quay.taking_back())
    quay.accept(1)
    quay.close()
  })
}

test "a sheet with nothing but a report shows it" with test_tabs {
  play(() => {
    quay = Quay.in_january()
    quay.agent.send(quay.report(:weather, "10:40", "10:45"))
    tab = quay.foremans_tab()
    expect tab.texts(css(".lane .name")) == ["Agent's report: Weather", "Falls to"]
    expect tab.texts(css(".testimony-times")) == ["10:40–10:45"]
      and not tab.is_visible("Close the sheet")
  })
}

test "the agent reports rain from a form, and it's taken back or adopted with one tap"
    with test_tabs {
  play(() => {
    quay = Quay.in_january()
    quay.record_hatch()
    quay.accept(1)
    (pier, office) = (quay.foremans_tab(), quay.agents_tab())
    expect not pier.is_visible("Report a missing stoppage")
    office.click("Report a missing stoppage")
    expect office.count(css("option", text: "Closed hatch")) == 0
    office.type("What stopped the work", "Weather")
    office.type("Start", "10:15")
    office.type("End", "10:45")
    office.type("Why should it be on the sheet?", "It poured")
    office.click("Send the report")
    wait(5s)
    expect pier.texts(css(".amount")) == ["$300.00", "$300.00", "$0.00", "$600.00"]

    report = "the report of Weather, 10:15–10:45"
    expect not pier.is_visible("Take back {report}") and not office.is_visible("Adopt {report}")
    if each(true, false) {
      office.click("Take back {report}")
      expect office.texts(css(".amount")) == ["$600.00", "$0.00", "$0.00", "$600.00"]
    } else {
      pier.click("Adopt {report}")
      expect pier.texts(css(".cause")) == ["#1 Closed hatch", "#2 Weather"]
      expect pier.texts(css(".amount")) == ["$300.00", "$0.00", "$300.00", "$600.00"]
    }
  })
}
