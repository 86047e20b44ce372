// Accepting a stoppage whose version spares the ship other stoppages' minutes.
import test_tabs
import server/scenarios { wait }
import ../share/causes { Cause }
import ./account { joined }
import ./answers
import ./main { play }
import ./quay { Quay }
import ./ship { Money }

with scenarios

// #2 is worth $100, but Ann's version of it is weather over all of #1 too.
pub fn with_weather_over_a_hatch() -> Quay {
  quay = Quay.in_january()
  quay.record(:closed_hatch, "10:00", "12:00")
  quay.record(:no_ship_crew, "12:00", "12:10")
  quay.agent.send(quay.version(2, :weather, "10:00", "12:10"))
  quay
}

fn question(amount: Str) -> Text {
  "That drops your version: Weather, 10:00–12:10. The agreed charge will be {amount}."
}

const warning = "If you drop or alter this version, the minutes that it covers may become agreed."

test "Accept asks before it drops the agent's weather, and they can cancel" with test_tabs {
  play(() => {
    quay = with_weather_over_a_hatch()
    quay.accept(1)
    expect quay.figures() == [0, 1300, 0, 1300]
    (sheet, lines, tab) = (quay.sheet(), quay.lines(), quay.agents_tab())
    tab.click("Accept #2")
    expect quay.figures() == [0, 1300, 0, 1300] and tab.is_visible(question("$1,300.00"))
    tab.click("Cancel")
    expect quay.sheet() == sheet and quay.lines() == lines

    tab.click("Accept #2")
    tab.click("Accept it")
    expect quay.figures() == [1300, 0, 0, 1300]
  })
}

test "the question has the charge that will result, and not all that the version covers"
    with test_tabs {
  play(() => {
    quay = with_weather_over_a_hatch()
    tab = quay.agents_tab()
    tab.click("Accept #2")
    expect tab.is_visible(question("$100.00"))
    tab.click("Accept it")
    expect quay.figures() == [100, 0, 1200, 1300]
  })
}

test "a charge that grows while the question is open isn't agreed until it has been shown"
    with test_tabs {
  play(() => {
    quay = with_weather_over_a_hatch()
    tab = quay.agents_tab()
    tab.click("Accept #2")
    quay.agents_tab().click("Accept #1")
    wait(each(0s, 5s))
    expect tab.is_visible(question("$100.00"))
    tab.click("Accept it")
    expect tab.screen().contains("Nothing was accepted") and quay.figures() == [0, 1300, 0, 1300]

    tab.click("Accept #2")
    expect tab.is_visible(question("$1,300.00"))
    tab.click("Accept it")
    expect quay.figures() == [1300, 0, 0, 1300]
  })
}

test "Change warns, and Accept asks, just when the version's cause isn't the ship's"
    with test_tabs {
  play(() => {
    cause: Cause = each(:weather, :broken_belt, :no_ship_crew)
    asks = cause != :no_ship_crew
    quay = with_weather_over_a_hatch()
    quay.accept(1)
    quay.agent.send(quay.version(2, cause, "12:05", "12:10"))
    tab = quay.agents_tab()
    tab.click("Change the dispute of #2")
    expect tab.is_visible(warning) == asks
    tab.click("Give my version of it")
    expect tab.is_visible(warning) == asks
    tab.click("Cancel")

    tab.click("Accept #2")
    expect tab.is_visible("Accept it") == asks and (quay.statuses()[1] == :accepted) != asks
  })
}

test "a call that would drop the weather is refused unless it has the very charge that results" {
  play(() => {
    quay = with_weather_over_a_hatch()
    quay.accept(1)
    before = quay.sheet()
    confirmed: Money? = each(none, 100, 1299.99, 1300.01)
    expect quay.agent.send(Server.answers.accept(quay.seen(2), confirmed)) fails e
      and e.message.contains("Nothing was accepted")
    expect quay.sheet() == before
  })
}

test "only the ship's agent is told what accepting would agree" {
  play(() => {
    quay = with_weather_over_a_hatch()
    asking = Server.answers.agreed_if_accepted(quay.id, 2)
    expect quay.agent.send(asking) == 100
    expect quay.foreman.send(asking) fails e and e.kind is :forbidden
    expect joined("mal").send(asking) fails e and e.kind is :not_found
  })
}
