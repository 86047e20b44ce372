import test_tabs { css }
import time
import server/scenarios { wait }
import ./account { joined, signed_in }
import ./main { play }
import ./quay { aurora, entry_on, january, march, Quay }
import ./ships { Details }
import ./stopwatch
import ./statement

with scenarios

test "a foreman records a stoppage, and is told which time is wrong" with test_tabs {
  play(() => {
    tab = Quay().foremans_tab()
    expect tab.is_visible("Nothing has held up this ship.")
    tab.click("Record a stoppage")
    tab.type("What stopped the work", "Closed hatch")
    tab.type("Start", "10:30")
    tab.type("End", "10:15")
    tab.click("Record")
    expect tab.is_visible("The end has to be after the start.")
    tab.type("End", "17:01")
    tab.click("Record")
    expect tab.is_visible("That's still to come. It's 17:00 on the quay.")
    tab.type("End", "11:15")
    tab.click("Record")
    expect tab.texts(css(".cause, .times, .lasted, .answer"))
      == ["#1 Closed hatch", "10:30–11:15", "45 min", "Awaiting answer Up to $450.00 for the ship"]
    expect tab.is_visible("fay recorded #1: Closed hatch, 10:30–11:15.")
  })
}

test "a stoppage can run past midnight, but can't be in another week" with test_tabs {
  play(() => {
    quay = Quay()
    eve = march(1).plus_days(-1) else never
    overnight = Entry { ..entry_on(eve, :weather, "23:40", "00:25"), end_day: march(1) }
    quay.record_entry(overnight)
    expect quay.agents_tab().texts(css(".times, .lasted")) == ["28 Feb 23:40–1 Mar 00:25", "45 min"]

    long_ago = Entry { ..overnight, day: march(1).plus_days(-3) else never }
    expect quay.record_entry(long_ago) fails e and e.message.contains("more than two days")
  })
}

test "an overnight stoppage that's shortened keeps its end day until that's cleared"
    with test_tabs {
  play(() => {
    quay = Quay.in_january()
    quay.record_entry(Entry { ..quay.entry(:closed_hatch, "23:30", "00:30"), end_day: january(3) })
    tab = quay.foremans_tab()
    tab.click("Edit #1")
    tab.type("End", "23:45")
    tab.click("Save")
    expect tab.texts(css(".lasted")) == ["1455 min"] and quay.figures() == [0, 0, 14_550, 14_550]

    tab.click("Edit #1")
    tab.type("End day, if later", "")
    tab.click("Save")
    expect tab.texts(css(".lasted")) == ["15 min"] and quay.figures() == [0, 0, 150, 150]
  })
}

test "a typed time in the hour that the clocks repeat is the first that fits" {
  play(() => {
    quay = Quay(day: time.Date.of(2026, 11, 1) else panic("not a date"), zone: "America/New_York")
    quay.record(:closed_hatch, "01:30", "02:10")
    expect quay.sheet().rows[0].period?.length() == 100 and quay.figures() == [0, 0, 1000, 1000]
  })
}

test "a stoppage may start two days either side of the loading day, and not three" {
  play(() => {
    foreman = signed_in("admin")
    days = each(-3, -2, 2, 3)
    loading_day = march(1).plus_days(days) else never
    id = foreman.send(Server.ships.add(Details { ..aurora(none), day: loading_day }))
    replies = [
      foreman.post_call(
        Server.stoppages.record(id, entry_on(march(1), :weather, "10:00", "11:00"))
      ),
      foreman.post_call(Server.stopwatch.start(id, :closed_hatch)),
    ]
    expect replies.all(it => it.contains("more than two days") == (days.abs() == 3))
    expect foreman.send(Server.statement.get(id)).rows.size == if days.abs() == 3 { 0 } else { 2 }
  })
}

test "no agent can record a stoppage" with test_tabs {
  play(() => {
    quay = Quay()
    rain = quay.recording(:weather, "08:00", "16:00")
    expect quay.agent.send(rain) fails e and e.message == "Only the terminal's foremen can do that."
    expect joined("mal").send(rain) fails e and e.kind is :not_found
    expect not quay.agents_tab().is_visible("Record a stoppage")
  })
}

test "editing a stoppage cancels its acceptance, and saving it unchanged doesn't" with test_tabs {
  play(() => {
    quay = Quay()
    quay.record_hatch()
    quay.accept(1)
    tab = quay.foremans_tab()
    tab.click("Edit #1")
    expect tab.is_visible("The agent has accepted this. Any change cancels that.")
    tab.click("Save")
    expect quay.statuses() == [:accepted]

    tab.click("Edit #1")
    (field, text) =
      each(("End", "10:59"), ("Note", "Aft door"), ("What stopped the work", "Weather"))
    tab.type(field, text)
    tab.click("Save")
    expect tab.texts(css(".answer .badge")) == ["Awaiting answer"]
    expect tab.has_text(css(".history"), "That canceled the acceptance of #1")
  })
}

test "withdrawing the rain sends the hatch that it covered back to the agent" with test_tabs {
  play(() => {
    quay = Quay()
    quay.record_hatch()
    quay.record(:weather, "10:20", "11:00")
    quay.accept(1)
    tab = quay.foremans_tab()
    tab.click("Withdraw #2")
    tab.click("Withdraw it")
    expect tab.texts(css(".answer .badge")) == ["Awaiting answer", "Withdrawn"]
    expect tab.texts(css(".counted")) == ["60 min, ship", "None"]
    expect tab.is_visible(
      "fay withdrew #2 Weather. That canceled the acceptance of #1 Closed hatch."
    )
  })
}

test "an acceptance that an edit overtakes is refused" with test_tabs {
  play(() => {
    quay = Quay()
    quay.record(:closed_hatch, "10:00", "10:10")
    tab = quay.agents_tab()
    tab.set_network(:late_request(2s))
    tab.click("Accept #1")
    _ = quay.foreman.send(quay.correction(1, quay.entry(:closed_hatch, "10:00", "16:00")))
    wait(10s)
    expect tab.screen().contains("changed since") and quay.statuses() == [:waiting]
  })
}

test "one foreman's edit doesn't undo another's" {
  play(() => {
    quay = Quay()
    quay.record(:closed_hatch, "10:00", "10:10")
    late = quay.correction(1, quay.entry(:closed_hatch, "10:00", "10:30"))
    _ = signed_in("admin").send(quay.correction(1, quay.entry(:closed_hatch, "10:00", "10:20")))
    expect quay.foreman.send(late) fails e and e.code == "changed_elsewhere"
    expect quay.sheet().rows[0].period?.length() == 20
  })
}

test "an agent can't edit or withdraw a stoppage" with test_tabs {
  play(() => {
    quay = Quay()
    quay.record_hatch()
    expect quay.agent.send(quay.correction(1, quay.entry(:weather, "10:00", "11:00"))) fails e
      and e.kind is :forbidden
    expect quay.agent.send(Server.stoppages.withdraw(quay.seen(1))) fails e and e.kind is :forbidden
    tab = quay.agents_tab()
    expect not tab.is_visible("Edit #1") and not tab.is_visible("Withdraw #1")
  })
}
