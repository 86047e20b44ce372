// Versions and reports on the page.
import test_tabs { css }
import server/scenarios { wait }
import ./main { play }
import ./quay { Quay }
import ./slices { drawn }

with scenarios

// The version moves the hatch half an hour later, and the reports are of rain in the middle of it
// and of a belt after it.
pub fn contested() -> Quay {
  quay = Quay.in_january()
  quay.record_hatch()
  quay.agent.send(quay.version(1, :closed_hatch, "10:30", "11:30"))
  quay.agent.send(quay.report(:broken_belt, "11:40", "12:00"))
  quay.agent.send(quay.report(:weather, "10:40", "10:45"))
  quay
}

test "both sides see each version under its record, each report, and all that's charged"
    with test_tabs {
  play(() => {
    quay = contested()
    tab = if each(true, false) { quay.foremans_tab() } else { quay.agents_tab() }
    expect tab.texts(css(".amount")) == ["$250.00", "$650.00", "$0.00", "$900.00"]
    expect tab.texts(css(".totals b")) == ["60 min", "60 min", "0 min", "0 min"]
    expect tab.texts(css(".stoppages tbody tr > :not(:last-child)"))
        .chunks(5)
        .map(it => it.join(" | "))
      == [
        "#1 Closed hatch | 10:00–11:00 | 60 min | 60 min, ship | Disputed “Not so” Up to $600.00 for the ship",
        "Agent's version of #1 Closed hatch | 10:30–11:30 | 60 min | Not recorded | Agent's version",
        "Agent's report Weather | 10:40–10:45 | 5 min | Not recorded | Reported missing “We saw it”",
        "Agent's report Broken belt | 11:40–12:00 | 20 min | Not recorded | Reported missing “We saw it”",
      ]
    expect tab.texts(css(".slices tbody tr")) == [
      "10:00–10:30 30 Ship Only #1 was running. See the agent's version of #1. On a dispute",
      "10:30–10:40 10 Ship Only #1 was running. Agreed",
      "10:40–10:45 5 Ship Only #1 was running. See the agent's version of #1."
        + " The agent reports a missing stoppage. On a dispute",
      "10:45–11:00 15 Ship Only #1 was running. Agreed",
      "11:00–11:30 30 Not recorded Nothing is recorded. See the agent's version of #1. On a dispute",
    ]
    expect tab.screen().contains("A report keeps the sheet open")
  })
}

test "the timeline draws each version and report between its own times" with test_tabs {
  set_time_limit(2m)
  play(() => {
    tab = contested().agents_tab()
    expect tab.texts(css(".lane .name")) == [
      "#1 Closed hatch", "Agent's version of #1: Closed hatch", "Agent's report: Weather",
      "Agent's report: Broken belt", "Falls to",
    ]
    expect drawn(tab, ".whole") == [(0, 60)]
    expect drawn(tab, ".agents .bar") == [(30, 90), (40, 45), (100, 120)]
    expect drawn(tab, ".verdict .striped") == [(0, 30), (40, 45), (60, 90)]
    expect drawn(tab, ".verdict .said") == [(60, 90)]
  })
}

test "a sheet with nothing but a report shows it" with test_tabs {
  play(() => {
    quay = Quay.in_january()
    quay.agent.send(quay.report(:weather, "10:40", "10:45"))
    tab = quay.foremans_tab()
    expect tab.texts(css(".lane .name")) == ["Agent's report: Weather", "Falls to"]
    expect tab.texts(css(".said-times")) == ["10:40–10:45"]
      and not tab.is_visible("Close the sheet")
  })
}

test "the agent gives a version from a form that begins with the record, and it's adopted"
    with test_tabs {
  play(() => {
    quay = Quay.in_january()
    quay.record(:closed_hatch, "10:00", "11:30")
    (pier, office) = (quay.foremans_tab(), quay.agents_tab())
    office.click("Dispute #1")
    office.type("What's wrong with it?", "It was open until five past")
    office.click("Give my version of it")
    expect ["What stopped the work", "Start", "End"].map(it => office.value(it))
      == ["closed_hatch", "10:00", "11:30"]
    expect office.screen().contains("Minutes that are the ship's either way")
    office.click("Send the dispute")
    expect office.screen().contains("same as the record")

    office.type("Start", "12:05")
    office.click("Send the dispute")
    expect office.screen().contains("The end has to be after the start.")

    office.type("Start", "10:05")
    office.click("Send the dispute")
    wait(5s)
    expect pier.texts(css(".amount")) == ["$850.00", "$50.00", "$0.00", "$900.00"]
    expect not office.is_visible("Adopt the version of #1")

    pier.click("Adopt the version of #1")
    wait(5s)
    expect office.texts(css(".times, .said-times")) == ["10:05–11:30"]
    expect office.texts(css(".amount")) == ["$0.00", "$0.00", "$850.00", "$850.00"]
  })
}

test "the agent replaces their version, which stops a foreman's next tap, and then drops it"
    with test_tabs {
  play(() => {
    quay = Quay.in_january()
    quay.record_hatch()
    quay.agent.send(quay.version(1, :closed_hatch, "10:30", "11:30"))
    (pier, office) = (quay.foremans_tab(), quay.agents_tab())
    office.click("Change the dispute of #1")
    expect office.is_visible("This replaces your version: Closed hatch, 10:30–11:30.")
    expect office.value("Start") == "10:30" and office.value("What's wrong with it?") == "Not so"
    office.type("What stopped the work", "Broken belt")
    office.click("Send the dispute")
    wait(5s)
    pier.click("Adopt the version of #1")
    expect pier.screen().contains("has changed since") and quay.figures() == [0, 600, 0, 600]

    // Times that have been put away again don't stop a plain dispute.
    office.click("Change the dispute of #1")
    office.type("Start", "")
    office.click("Give my version of it")
    expect office.is_visible("This drops your version: Broken belt, 10:30–11:30.")
    office.click("Send the dispute")
    expect quay.sheet().rows[0].version is none and quay.statuses() == [:disputed("Not so")]
  })
}

test "the agent reports rain from a form, and it's taken back or adopted with one tap"
    with test_tabs {
  play(() => {
    quay = Quay.in_january()
    quay.record_hatch()
    quay.accept(1)
    (pier, office) = (quay.foremans_tab(), quay.agents_tab())
    expect not pier.is_visible("Report a missing stoppage")
    office.click("Report a missing stoppage")
    expect office.count(css("option", text: "Closed hatch")) == 0
    office.type("What stopped the work", "Weather")
    office.type("Start", "10:15")
    office.type("End", "10:45")
    office.type("Why should it be on the sheet?", "It poured")
    office.click("Send the report")
    wait(5s)
    expect pier.texts(css(".amount")) == ["$300.00", "$300.00", "$0.00", "$600.00"]

    report = "the report of Weather, 10:15–10:45"
    expect not pier.is_visible("Take back {report}") and not office.is_visible("Adopt {report}")
    if each(true, false) {
      office.click("Take back {report}")
      expect office.texts(css(".amount")) == ["$600.00", "$0.00", "$0.00", "$600.00"]
    } else {
      pier.click("Adopt {report}")
      expect pier.texts(css(".cause")) == ["#1 Closed hatch", "#2 Weather"]
      expect pier.texts(css(".amount")) == ["$300.00", "$0.00", "$300.00", "$600.00"]
    }
  })
}

test "a phone and a printout have the versions and reports too" with test_tabs {
  set_time_limit(2m)
  play(() => {
    tab = contested().foremans_tab()
    if each(true, false) { tab.resize(390, 800) } else { tab.set_printing(true) }
    expect tab.is_visible(css(".agents .name", text: "Agent's version of #1: Closed hatch"))
    expect tab.bounding_boxes(css(".agents .bar")).count(it => it.width > 0.0) == 3
    for words in [
      "Agent's version of #1",
      "10:30–11:30",
      "Agent's report",
      "10:40–10:45",
      "“We saw it”",
    ] {
      expect tab.is_visible(words)
    }
  })
}
