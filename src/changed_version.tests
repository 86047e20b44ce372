// What the agent's "Change" begins with, and what it saves.
import test_tabs { BrowserTab }
import time
import server/scenarios { wait }
import ./answers
import ./entry { Entry }
import ./main { play }
import ./quay { january, Quay }

with scenarios

fn form_in(tab: BrowserTab) -> List<Text> {
  ["What stopped the work", "Day", "Start", "End day, if later", "End"].map(it => tab.value(it))
}

test "changing only the reason keeps the version, and changing only the end keeps its start"
    with test_tabs {
  play(() => {
    quay = Quay.in_january()
    quay.record_hatch()
    quay.agent.send(quay.version(1, :closed_hatch, "10:30", "11:00"))
    tab = quay.agents_tab()
    tab.click("Change the dispute of #1")
    expect form_in(tab) == ["closed_hatch", "2027-01-02", "10:30", "", "11:00"]
    tab.type("What's wrong with it?", "It was open until half past")
    tab.click("Send the dispute")
    expect quay.statuses() == [:disputed("It was open until half past")]
    expect quay.sheet().rows[0].version?.times == "10:30–11:00"
    expect quay.figures() == [300, 300, 0, 600]

    tab.click("Change the dispute of #1")
    tab.type("End", "10:50")
    tab.click("Send the dispute")
    expect quay.sheet().rows[0].version?.times == "10:30–10:50"
    expect quay.figures() == [200, 400, 0, 600]
  })
}

test "the form has a version's cause and both its days, and the record's once that's dropped"
    with test_tabs {
  play(() => {
    quay = Quay.in_january()
    quay.foreman.send(quay.recording(:closed_hatch, "23:00", "23:50"))
    overnight = Entry { ..quay.entry(:broken_belt, "23:10", "00:20"), end_day: january(3) }
    quay.agent.send(Server.answers.dispute(quay.seen(1), "Not so", overnight))
    tab = quay.agents_tab()
    tab.click("Change the dispute of #1")
    expect form_in(tab) == ["broken_belt", "2027-01-02", "23:10", "2027-01-03", "00:20"]
    tab.click("Cancel")

    _ = quay.foreman.send(quay.correction(1, quay.entry(:closed_hatch, "23:00", "23:40")))
    wait(5s)
    tab.click("Dispute #1")
    tab.click("Give my version of it")
    expect form_in(tab) == ["closed_hatch", "2027-01-02", "23:00", "", "23:40"]
  })
}

test "a version's end stays in the hour that the clocks repeat when only its start is changed"
    with test_tabs {
  play(() => {
    quay = Quay(day: time.Date.of(2026, 10, 25) else never, zone: "Europe/London")
    quay.foreman.send(quay.recording(:closed_hatch, "00:30", "00:50"))
    quay.agent.send(quay.version(1, :closed_hatch, "01:50", "01:10"))
    tab = quay.agents_tab()
    tab.click("Change the dispute of #1")
    tab.type("Start", "01:05")
    tab.click("Send the dispute")
    expect quay.sheet().rows[0].version?.period.length() == 65
  })
}
