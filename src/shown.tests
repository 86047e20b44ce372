// What both sides are shown of versions and reports.
import test_tabs { css }
import server/scenarios
import ./main { play }
import ./quay { Quay }
import ./slices { drawn }

with scenarios

// The version moves the hatch half an hour later, and the reports are of rain in the middle of it
// and of a belt after it.
pub fn contested() -> Quay {
  quay = Quay.in_january()
  quay.record_hatch()
  quay.agent.send(quay.version(1, :closed_hatch, "10:30", "11:30"))
  quay.agent.send(quay.report(:broken_belt, "11:40", "12:00"))
  quay.agent.send(quay.report(:weather, "10:40", "10:45"))
  quay
}

test "both sides see each version under its record, each report, and all that's charged"
    with test_tabs {
  play(() => {
    quay = contested()
    tab = if each(true, false) { quay.foremans_tab() } else { quay.agents_tab() }
    expect tab.texts(css(".amount")) == ["$250.00", "$650.00", "$0.00", "$900.00"]
    expect tab.texts(css(".totals b")) == ["60 min", "60 min", "0 min", "0 min"]
    expect tab.texts(css(".stoppages tbody tr > :not(:last-child)"))
        .chunks(5)
        .map(it => it.join(" | "))
      == [
        "#1 Closed hatch | 10:00–11:00 | 60 min | 60 min, ship | Disputed “Not so” Up to $600.00 for the ship",
        "Agent's version of #1 Closed hatch | 10:30–11:30 | 60 min | Not recorded | Agent's version",
        "Agent's report Weather | 10:40–10:45 | 5 min | Not recorded | Reported missing “We saw it”",
        "Agent's report Broken belt | 11:40–12:00 | 20 min | Not recorded | Reported missing “We saw it”",
      ]
    expect tab.texts(css(".slices tbody tr")) == [
      "10:00–10:30 30 Ship Only #1 was running. See the agent's version of #1. On a dispute",
      "10:30–10:40 10 Ship Only #1 was running. Agreed",
      "10:40–10:45 5 Ship Only #1 was running. See the agent's version of #1."
        + " The agent reports a missing stoppage. On a dispute",
      "10:45–11:00 15 Ship Only #1 was running. Agreed",
      "11:00–11:30 30 Not recorded Nothing is recorded. See the agent's version of #1. On a dispute",
    ]
    expect tab.screen().contains("A report keeps the sheet open")
  })
}

test "the timeline draws each version and report between its own times" with test_tabs {
  set_time_limit(2m)
  play(() => {
    tab = contested().agents_tab()
    expect tab.texts(css(".lane .name")) == [
      "#1 Closed hatch", "Agent's version of #1: Closed hatch", "Agent's report: Weather",
      "Agent's report: Broken belt", "Falls to",
    ]
    expect drawn(tab, ".whole") == [(0, 60)]
    expect drawn(tab, ".agents .bar") == [(30, 90), (40, 45), (100, 120)]
    expect drawn(tab, ".verdict .striped") == [(0, 30), (40, 45), (60, 90)]
    expect drawn(tab, ".verdict .said") == [(60, 90)]
  })
}

test "a sheet with nothing but a report shows it" with test_tabs {
  play(() => {
    quay = Quay.in_january()
    quay.agent.send(quay.report(:weather, "10:40", "10:45"))
    tab = quay.foremans_tab()
    expect tab.texts(css(".lane .name")) == ["Agent's report: Weather", "Falls to"]
    expect tab.texts(css(".said-times")) == ["10:40–10:45"]
      and not tab.is_visible("Close the sheet")
  })
}
