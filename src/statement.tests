import test_tabs { css }
import server/scenarios { wait }
import ./main { play }
import ./quay { Quay }

with scenarios

test "both sides see the same charge, and it follows the agent's answers" with test_tabs {
  play(() => {
    quay = Quay.after_a_bad_day()
    (pier, office) = (quay.foremans_tab(), quay.agents_tab())
    expect pier.texts(css(".charge > div")) == [
      "Agreed charge $250.00 25 min",
      "Hangs on disputes $150.00 15 min",
      "Awaits an answer $200.00 20 min",
      "Ship pays at most $600.00 60 min",
    ]
    expect office.texts(css(".charge > div")) == pier.texts(css(".charge > div"))

    office.click("Accept #3")
    office.click("Accept #4")
    wait(5s)
    for tab in [pier, office] {
      expect tab.texts(css(".amount")) == ["$450.00", "$0.00", "$0.00", "$450.00"]
    }
  })
}

test "a running stoppage keeps adding to what's unanswered" with test_tabs {
  play(() => {
    quay = Quay()
    tab = quay.agents_tab()
    expect tab.texts(css(".amount")) == ["$0.00", "$0.00", "$0.00", "$0.00"]
    quay.record(:closed_hatch, "16:50", "")
    wait(3m)
    expect tab.texts(css(".amount")) == ["$0.00", "$0.00", "$130.00", "$130.00"]
    expect tab.texts(css(".times, .lasted")) == ["since 16:50", "13 min"]
  })
}
