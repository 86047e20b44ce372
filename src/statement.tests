import test_tabs { css }
import server/scenarios { wait }
import ./main { play }
import ./quay { Quay }
import ./scenes { after_a_bad_day, contested }

with scenarios

test "both sides see the same charge, and it follows the agent's answers" with test_tabs {
  play(() => {
    quay = after_a_bad_day()
    (pier, office) = (quay.foremans_tab(), quay.agents_tab())
    expect pier.texts(css(".charge > div")) == [
      "Agreed charge $250.00 25 min",
      "Hangs on disputes $150.00 15 min",
      "Awaits an answer $200.00 20 min",
      "Ship pays at most $600.00 60 min",
    ]
    expect office.texts(css(".charge > div")) == pier.texts(css(".charge > div"))

    office.click("Accept #3")
    office.click("Accept #4")
    wait(5s)
    for tab in [pier, office] {
      expect tab.texts(css(".amount")) == ["$450.00", "$0.00", "$0.00", "$450.00"]
    }
  })
}

test "a running stoppage keeps adding to what's unanswered" with test_tabs {
  play(() => {
    quay = Quay()
    tab = quay.agents_tab()
    expect tab.texts(css(".amount")) == ["$0.00", "$0.00", "$0.00", "$0.00"]
    quay.record(:closed_hatch, "16:50", "")
    wait(3m)
    expect tab.texts(css(".amount")) == ["$0.00", "$0.00", "$130.00", "$130.00"]
    expect tab.texts(css(".times, .lasted")) == ["since 16:50", "13 min"]
  })
}

test "both sides see each version under its record, each report, and all that's charged"
    with test_tabs {
  play(() => {
    quay = contested()
    tab = if each(true, false) { quay.foremans_tab() } else { quay.agents_tab() }
    expect tab.texts(css(".amount")) == ["$250.00", "$650.00", "$0.00", "$900.00"]
    expect tab.texts(css(".totals b")) == ["60 min", "60 min", "0 min", "0 min"]
    expect tab.texts(css(".stoppages tbody tr > :not(:last-child)"))
        .chunks(5)
        .map(it => it.join(" | "))
      == [
        "#1 Closed hatch | 10:00–11:00 | 60 min | 60 min, ship | Disputed “Not so” Up to $600.00 for the ship",
        "Agent's version of #1 Closed hatch | 10:30–11:30 | 60 min | Not recorded | Agent's version",
        "Agent's report Weather | 10:40–10:45 | 5 min | Not recorded | Reported missing “We saw it”",
        "Agent's report Broken belt | 11:40–12:00 | 20 min | Not recorded | Reported missing “We saw it”",
      ]
    expect tab.texts(css(".slices tbody tr")) == [
      "10:00–10:30 30 Ship Only #1 was running. See the agent's version of #1. On a dispute",
      "10:30–10:40 10 Ship Only #1 was running. Agreed",
      "10:40–10:45 5 Ship Only #1 was running. See the agent's version of #1."
        + " The agent reports a missing stoppage. On a dispute",
      "10:45–11:00 15 Ship Only #1 was running. Agreed",
      "11:00–11:30 30 Not recorded Nothing is recorded. See the agent's version of #1. On a dispute",
    ]
    expect tab.screen().contains("A report keeps the sheet open")
  })
}

test "a phone and a printout have the versions and reports too" with test_tabs {
  set_time_limit(2m)
  play(() => {
    tab = contested().foremans_tab()
    if each(true, false) { tab.resize(390, 800) } else { tab.set_printing(true) }
    expect tab.is_visible(css(".agents .name", text: "Agent's version of #1: Closed hatch"))
    expect tab.bounding_boxes(css(".agents .bar")).count(it => it.width > 0.0) == 3
    for words in [
      "Agent's version of #1",
      "10:30–11:30",
      "Agent's report",
      "10:40–10:45",
      "“We saw it”",
    ] {
      expect tab.is_visible(words)
    }
  })
}
