import tasks
import test_tabs { css }
import server/scenarios { move_clock, wait }
import ./main { play }
import ./quay { Quay }

with scenarios

test "a foreman times two overlapping stoppages with four taps" with test_tabs {
  play(() => {
    tab = Quay().foremans_tab()
    tab.click("Start Closed hatch")
    tab.click("End Closed hatch")
    expect tab.screen().contains("It began less than a minute ago.")
    wait(2m)
    tab.click("Start Broken belt")
    wait(1m)
    expect tab.texts(css(".lit")) == ["Closed hatch 3 min so far", "Broken belt 1 min so far"]
    tab.click("End Closed hatch")
    wait(1m)
    tab.click("End Broken belt")
    expect tab.texts(css(".times")) == ["17:00–17:03", "17:02–17:04"]
    expect tab.texts(css(".counted")) == ["3 min, ship", "1 min, terminal"]
  })
}

test "days later, a forgotten stoppage can be ended once, and no new one started" {
  play(() => {
    quay = Quay()
    quay.foreman.send(Server.stopwatch.start(quay.id, :weather))
    wait(72h)
    quay.foreman.send(Server.stopwatch.end(quay.seen(1)))
    expect quay.sheet().shares.nobody == 72 * 60
    expect quay.foreman.send(Server.stopwatch.end(quay.seen(1))) fails e
      and e.message == "#1 Weather has already ended."
    expect quay.foreman.send(Server.stopwatch.start(quay.id, :weather)) fails e
      and e.message.contains("more than two days")
  })
}

// The agent accepts a hatch that's free, since it's still raining. The clock then loses 30 minutes.
fn after_the_clock_is_set_back() -> Quay {
  quay = Quay()
  quay.record(:weather, "16:00", "")
  quay.record(:closed_hatch, "16:10", "17:00")
  quay.accept(2)
  move_clock(-30m)
  quay
}

test "a clock that's set back doesn't take away the cover of running rain" {
  play(() => {
    sheet = after_the_clock_is_set_back().sheet()
    expect sheet.charge.agreed.amount == 0
    expect (sheet.rows[0].period?.length(), sheet.rows[0].counted) == (60, 60)
  })
}

test "rain that's ended by a clock that was set back sends back the hatch that it uncovers" {
  play(() => {
    quay = after_the_clock_is_set_back()
    quay.foreman.send(Server.stopwatch.end(quay.seen(1)))
    expect quay.statuses() == [:waiting, :waiting] and quay.sheet().charge.agreed.amount == 0
    expect quay.lines_for(quay.agent)[0].description
      == "ended #1 Weather. That canceled the acceptance of #2 Closed hatch."
  })
}

test "an agent has no stopwatch" with test_tabs {
  play(() => {
    quay = Quay()
    quay.record(:closed_hatch, "16:00", "")
    expect quay.agents_tab().count(css(".pad")) == 0
    call = each(Server.stopwatch.start(quay.id, :weather), Server.stopwatch.end(quay.seen(1)))
    expect quay.agent.send(call) fails e and e.kind is :forbidden
  })
}
