import tasks
import test_tabs { css }
import server/scenarios { wait }
import ./main { play }
import ./quay { Quay }

with scenarios

test "a foreman times two overlapping stoppages with four taps" with test_tabs {
  play(() => {
    tab = Quay().foremans_tab()
    tab.click("Start Closed hatch")
    tab.click("End Closed hatch")
    expect tab.screen().contains("It began less than a minute ago.")
    wait(2m)
    tab.click("Start Broken belt")
    wait(1m)
    expect tab.texts(css(".lit")) == ["Closed hatch 3 min so far", "Broken belt 1 min so far"]
    tab.click("End Closed hatch")
    wait(1m)
    tab.click("End Broken belt")
    expect tab.texts(css(".times")) == ["17:00–17:03", "17:02–17:04"]
    expect tab.texts(css(".counted")) == ["3 min, ship", "1 min, terminal"]
  })
}

test "days later, a forgotten stoppage can be ended once, and no new one started" {
  play(() => {
    quay = Quay()
    quay.foreman.send(Server.stopwatch.start(quay.id, :weather))
    wait(72h)
    quay.foreman.send(Server.stopwatch.end(quay.seen(1)))
    expect quay.sheet().shares.nobody == 72 * 60
    expect quay.foreman.send(Server.stopwatch.end(quay.seen(1))) fails e
      and e.message == "#1 Weather has already ended."
    expect quay.foreman.send(Server.stopwatch.start(quay.id, :weather)) fails e
      and e.message.contains("more than two days")
  })
}

test "an agent has no stopwatch" with test_tabs {
  play(() => {
    quay = Quay()
    quay.record(:closed_hatch, "16:00", "")
    expect quay.agents_tab().count(css(".pad")) == 0
    call = each(Server.stopwatch.start(quay.id, :weather), Server.stopwatch.end(quay.seen(1)))
    expect quay.agent.send(call) fails e and e.kind is :forbidden
  })
}
