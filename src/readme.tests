// The example in README.md, step by step. If this has to change, so does that.
import test_tabs { BrowserTab, css, open_tab }
import server/scenarios { checkpoint, wait }
import ./account { mailed_code, sign_in_by_form }
import ./main { play }

fn record(tab: BrowserTab, cause: Str, start: Str, end: Str) {
  tab.click("Record a stoppage")
  tab.type("What stopped the work", cause)
  tab.type("Start", start)
  tab.type("End", end)
  tab.click("Record")
}

fn close(tab: BrowserTab) {
  tab.click("Close the sheet")
  tab.click("Close it")
}

fn amounts(tab: BrowserTab) -> Text {
  wait(5s)
  tab.texts(css(".amount")).join(" ")
}

test "the README's example gives the figures that it shows" with scenarios, test_tabs {
  set_time_limit(2m)
  play(() => {
    (manager, since) = (open_tab("/"), checkpoint())
    sign_in_by_form(manager, "admin", "a-password")
    manager.click("People")
    manager.type("Their name", "Ann")
    manager.type("Their email", "ann@example.com")
    manager.click("Invite")

    ann = open_tab("/reset#{mailed_code("ann", since)}", browser: "private")
    ann.type("Password", "another-password")
    ann.click("Set password")
    ann.click("Sign in with it")
    sign_in_by_form(ann, "ann", "another-password")

    manager.click("Ships")
    manager.click("Add a ship")
    manager.type("Ship's name", "Aurora")
    manager.type("Loading day", "2027-01-02")
    manager.type("Ship's agent", "Ann (ann@example.com)")
    manager.type("Rate per idle hour", "600")
    manager.click("Add the ship")
    record(manager, "Closed hatch", "10:00", "11:00")
    record(manager, "Weather", "10:20", "10:40")
    record(manager, "Broken belt", "10:50", "11:30")
    expect manager.texts(css(".totals b")) == ["90 min", "40 min", "30 min", "20 min"]
    expect amounts(manager) == "$0.00 $0.00 $600.00 $600.00"

    ann.click("Aurora")
    for number in [2, 3] { ann.click("Accept #{number}") }
    expect amounts(manager) == "$0.00 $0.00 $400.00 $400.00"

    ann.click("Dispute #1")
    ann.type("What's wrong with it?", "It was open until ten past")
    ann.click("Give my version of it")
    ann.type("Start", "10:10")
    ann.click("Send the dispute")
    expect amounts(manager) == "$300.00 $100.00 $0.00 $400.00"

    manager.click("Adopt the version of #1")
    expect amounts(ann) == "$0.00 $0.00 $300.00 $300.00"

    ann.click("Accept #1")
    expect ann.screen().contains("has changed since")
    ann.click("Accept #1")
    expect amounts(manager) == "$300.00 $0.00 $0.00 $300.00"

    close(manager)
    expect manager.screen().contains("has changed since")
    close(manager)
    expect amounts(ann) == "$300.00 $0.00 $0.00 $300.00"
    expect ann.is_visible("Terminal manager closed the sheet at 300.00 USD.")
  })
}
