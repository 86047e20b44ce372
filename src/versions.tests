// The agent's own version of a stoppage. Adopting one is in adoption.tests, and the cover that it
// gives or loses is in sheet.tests.
import test_tabs { BrowserTab, css }
import time
import server/scenarios { wait }
import ../share/causes { Cause }
import ./account { joined, signed_in }
import ./answers
import ./entry { Entry }
import ./main { play }
import ./people { invited }
import ./quay { clock_time, january, march, Quay }
import ./scenes { with_longer_rain, with_weather_over_a_hatch }
import ./ship { Money }

with scenarios

// Giving a version, and how one is dropped or lapses.

test "the agent gives a version from a form that begins with the record, and it's adopted"
    with test_tabs {
  play(() => {
    quay = Quay.in_january()
    quay.record(:closed_hatch, "10:00", "11:30")
    (pier, office) = (quay.foremans_tab(), quay.agents_tab())
    office.click("Dispute #1")
    office.type("What's wrong with it?", "It was open until five past")
    office.click("Give my version of it")
    expect ["What stopped the work", "Start", "End"].map(it => office.value(it))
      == ["closed_hatch", "10:00", "11:30"]
    expect office.screen().contains("Minutes that are the ship's either way")
    office.click("Send the dispute")
    expect office.screen().contains("same as the record")

    office.type("Start", "12:05")
    office.click("Send the dispute")
    expect office.screen().contains("The end has to be after the start.")

    office.type("Start", "10:05")
    office.click("Send the dispute")
    wait(5s)
    expect pier.texts(css(".amount")) == ["$850.00", "$50.00", "$0.00", "$900.00"]
    expect not office.is_visible("Adopt the version of #1")

    pier.click("Adopt the version of #1")
    wait(5s)
    expect office.texts(css(".times, .testimony-times")) == ["10:05–11:30"]
    expect office.texts(css(".amount")) == ["$0.00", "$0.00", "$850.00", "$850.00"]
  })
}

fn has_version(quay: Quay, number: Int) -> Bool {
  quay.seen(number).value.stoppage.version is not none
}

test "a version that would be a tie goes when the agent accepts, and cancels nothing" {
  play(() => {
    quay = Quay.in_january()
    quay.record_hatch()
    quay.accept(1)
    quay.record(:broken_belt, "10:10", "11:30")
    quay.agent.send(quay.version(2, :broken_belt, "10:00", "11:30"))
    expect quay.figures() == [0, 600, 0, 600]
    expect quay.last_line()
      == "disputed #2 Broken belt, and gave their version (Broken belt, 10:00–11:30): “Not so”"

    quay.accept_once_asked(2)
    expect not has_version(quay, 2) and quay.statuses() == [:accepted, :accepted]
    expect quay.figures() == [600, 0, 0, 600]
    expect quay.last_line()
      == "accepted #2 Broken belt. That dropped the agent's version (Broken belt, 10:00–11:30)."
  })
}

test "an edit drops a version, and sends back the hatch that it covered" {
  play(() => {
    quay = with_longer_rain()
    _ = quay.foreman.send(quay.correction(2, quay.entry(:weather, "10:20", "10:30")))
    expect has_version(quay, 2)

    _ = quay.foreman.send(quay.correction(2, quay.entry(:weather, "10:20", "10:40")))
    expect not has_version(quay, 2) and quay.statuses() == [:waiting, :waiting]
    expect quay.figures() == [0, 0, 600, 600]
    expect quay.last_line().ends_with(
      "That dropped the agent's version (Weather, 10:20–10:50)."
        + " That canceled the acceptance of #1 Closed hatch."
    )
  })
}

test "a withdrawal drops a version, and so does a dispute that has none" {
  play(() => {
    quay = with_longer_rain()
    if each(true, false) {
      quay.withdraw(2)
      expect quay.figures() == [0, 0, 600, 600]
    } else {
      quay.dispute(2)
      expect quay.figures() == [500, 100, 0, 600]
    }

    expect not has_version(quay, 2)
    expect quay.last_line().contains("That dropped the agent's version (Weather, 10:20–10:50).")
  })
}

test "a version of the ship's lapses with its cover or the rate, and not with the berth" {
  play(() => {
    quay = Quay.in_january()
    quay.record(:closed_hatch, "10:00", "11:30")
    quay.record(:weather, "10:20", "10:40")
    quay.accept(2)
    quay.agent.send(quay.version(1, :closed_hatch, "10:05", "11:30"))
    expect quay.figures() == [650, 50, 0, 700]

    lapse = "The agent's version of #1 (Closed hatch, 10:05–11:30) lapsed."
    quay.withdraw(2)
    expect quay.last_line() == "withdrew #2 Weather. {lapse}"
    expect quay.statuses()[0] == :disputed("Not so") and quay.figures() == [0, 900, 0, 900]

    quay.agent.send(quay.version(1, :closed_hatch, "10:05", "11:30"))
    _ = quay.foreman.send(quay.update(it => { it.berth = "Berth 5" }))
    expect quay.figures() == [850, 50, 0, 900]

    _ = quay.foreman.send(quay.update(it => { it.rate = 1200 }))
    expect quay.last_line().ends_with(lapse) and quay.figures() == [0, 1800, 0, 1800]
  })
}

test "a version that can't be right, or isn't the agent's, leaves no trace" {
  play(() => {
    (quay, (bo, _)) = (Quay.in_january(), invited("bo"))
    quay.record_hatch()
    before = quay.sheet()
    hatch = before.rows[0].entry
    for (entry, why) in [
      (copy hatch, "same as the record"),
      (Entry { ..hatch, note: "A note is no difference" }, "same as the record"),
      (Entry { ..hatch, end: none }, "time that it ended"),
      (Entry { ..hatch, end: hatch.start }, "after the start"),
      (Entry { ..hatch, end_day: march(2) }, "still to come"),
      (Entry { ..hatch, day: january(5) }, "two days"),
    ] {
      expect quay.agent.send(Server.answers.dispute(quay.seen(1), "No", copy entry)) fails e
        and e.message.contains(why)
    }

    valid = quay.version(1, :closed_hatch, "10:05", "11:00")
    expect quay.foreman.send(valid) fails e and e.kind is :forbidden
    expect signed_in("admin").send(valid) fails e and e.kind is :forbidden
    expect bo.send(valid) fails e and e.kind is :not_found
    expect quay.sheet() == before

    quay.accept(1)
    quay.close()
    expect quay.agent.send(quay.version(1, :closed_hatch, "10:05", "11:00")) fails e
      and e.message.contains("closed")
  })
}

// Changing a version.

test "the agent replaces their version, which stops a foreman's next tap, and then drops it"
    with test_tabs {
  play(() => {
    quay = Quay.in_january()
    quay.record_hatch()
    quay.agent.send(quay.version(1, :closed_hatch, "10:30", "11:30"))
    (pier, office) = (quay.foremans_tab(), quay.agents_tab())
    office.click("Change the dispute of #1")
    expect office.is_visible("This replaces your version: Closed hatch, 10:30–11:30.")
    expect office.value("Start") == "10:30" and office.value("What's wrong with it?") == "Not so"
    office.type("What stopped the work", "Broken belt")
    office.click("Send the dispute")
    wait(5s)
    pier.click("Adopt the version of #1")
    expect pier.screen().contains("has changed since") and quay.figures() == [0, 600, 0, 600]

    // Times that have been put away again don't stop a plain dispute.
    office.click("Change the dispute of #1")
    office.type("Start", "")
    office.click("Give my version of it")
    expect office.is_visible("This drops your version: Broken belt, 10:30–11:30.")
    office.click("Send the dispute")
    expect quay.sheet().rows[0].version is none and quay.statuses() == [:disputed("Not so")]
  })
}

fn form_in(tab: BrowserTab) -> List<Text> {
  ["What stopped the work", "Day", "Start", "End day, if later", "End"].map(it => tab.value(it))
}

test "changing only the reason keeps the version, and changing only the end keeps its start"
    with test_tabs {
  play(() => {
    quay = Quay.in_january()
    quay.record_hatch()
    quay.agent.send(quay.version(1, :closed_hatch, "10:30", "11:00"))
    tab = quay.agents_tab()
    tab.click("Change the dispute of #1")
    expect form_in(tab) == ["closed_hatch", "2027-01-02", "10:30", "", "11:00"]
    tab.type("What's wrong with it?", "It was open until half past")
    tab.click("Send the dispute")
    expect quay.statuses() == [:disputed("It was open until half past")]
    expect quay.sheet().rows[0].version?.times == "10:30–11:00"
    expect quay.figures() == [300, 300, 0, 600]

    tab.click("Change the dispute of #1")
    tab.type("End", "10:50")
    tab.click("Send the dispute")
    expect quay.sheet().rows[0].version?.times == "10:30–10:50"
    expect quay.figures() == [200, 400, 0, 600]
  })
}

test "the form has a version's cause and both its days, and the record's once that's dropped"
    with test_tabs {
  play(() => {
    quay = Quay.in_january()
    quay.record(:closed_hatch, "23:00", "23:50")
    overnight = Entry { ..quay.entry(:broken_belt, "23:10", "00:20"), end_day: january(3) }
    quay.agent.send(Server.answers.dispute(quay.seen(1), "Not so", overnight))
    tab = quay.agents_tab()
    tab.click("Change the dispute of #1")
    expect form_in(tab) == ["broken_belt", "2027-01-02", "23:10", "2027-01-03", "00:20"]
    tab.click("Cancel")

    _ = quay.foreman.send(quay.correction(1, quay.entry(:closed_hatch, "23:00", "23:40")))
    wait(5s)
    tab.click("Dispute #1")
    tab.click("Give my version of it")
    expect form_in(tab) == ["closed_hatch", "2027-01-02", "23:00", "", "23:40"]
  })
}

fn october(day: Int) -> time.Date { time.Date.of(2026, 10, day) else panic("not in October") }

// On this quay, 01:00–02:00 comes twice on the loading day.
fn as_clocks_go_back() -> Quay { Quay(day: october(25), zone: "Europe/London") }

test "a version's end stays in the hour that the clocks repeat when only its start is changed"
    with test_tabs {
  play(() => {
    quay = as_clocks_go_back()
    quay.record(:closed_hatch, "00:30", "00:50")
    quay.agent.send(quay.version(1, :closed_hatch, "01:50", "01:10"))
    tab = quay.agents_tab()
    tab.click("Change the dispute of #1")
    tab.type("Start", "01:05")
    tab.click("Send the dispute")
    expect quay.sheet().rows[0].version?.period.length() == 65
  })
}

// Half hours by the quay's clock, from 23:10 on the day before to 02:40.
type Slot = Int where 0 <= it <= 7
data Drawn { cause: Cause, start: Slot, end: Slot }

fn day_of(slot: Int) -> time.Date {
  october(if slot < 2 { 24 } else { 25 })
}

fn time_of(slot: Int, shift: Int = 0) -> Text {
  "{((23 + slot / 2) % 24).zero_pad(2)}:{(10 + slot % 2 * 30 + shift).zero_pad(2)}"
}

fn Drawn.slots(self) -> (Int, Int) { (min(@start, @end), max(@start, @end)) }

fn Drawn.entry(self, extra_minutes: Int) -> Entry {
  (from, to) = @slots()
  Entry {
    cause: @cause,
    day: day_of(from),
    start: clock_time(time_of(from)),
    end: clock_time(time_of(to, shift: extra_minutes)),
    end_day: day_of(to),
  }
}

type Alteration = reason | cause(Cause) | start | end

test "whatever the record and the version are, Change alters just what the agent altered" (
  record: Drawn,
  version: Drawn,
  alterations: [Alteration; 3],
) with test_tabs {
  set_time_limit(3m)
  play(() => {
    quay = as_clocks_go_back()
    quay.record_entry(record.entry(extra_minutes: 1))

    // The version ends a minute later than any record, so it's never refused as the same.
    quay.agent.send(Server.answers.dispute(quay.seen(1), "No", version.entry(extra_minutes: 2)))

    (first, last) = version.slots()
    tab = quay.agents_tab()
    var meant = quay.seen(1).value.stoppage.version else never
    var earlier = 0, later = 2
    for i, alteration in alterations {
      tab.click("Change the dispute of #1")
      match alteration {
        :reason => tab.type("What's wrong with it?", "Reason {i}")
        :cause(cause) => {
          tab.type("What stopped the work", cause.label)
          meant.cause = cause
        }
        :start => {
          earlier += 1
          tab.type("Start", time_of(first, shift: -earlier))
          meant.start -= 1
        }
        :end => {
          later += 1
          tab.type("End", time_of(last, shift: later))
          meant.end += 1
        }
      }

      tab.click("Send the dispute")
      expect quay.seen(1).value.stoppage.version == meant and not tab.is_visible("Your dispute")
    }
  })
}

// Accepting a stoppage whose version spares the ship other stoppages' minutes.

fn question(amount: Str) -> Text {
  "That drops your version: Weather, 10:00–12:10. The agreed charge will be {amount}."
}

const warning = "If you drop or alter this version, the minutes that it covers may become agreed."

test "Accept asks before it drops the agent's weather, and they can cancel" with test_tabs {
  play(() => {
    quay = with_weather_over_a_hatch()
    quay.accept(1)
    expect quay.figures() == [0, 1300, 0, 1300]
    (sheet, lines, tab) = (quay.sheet(), quay.lines(), quay.agents_tab())
    tab.click("Accept #2")
    expect quay.figures() == [0, 1300, 0, 1300] and tab.is_visible(question("$1,300.00"))
    tab.click("Cancel")
    expect quay.sheet() == sheet and quay.lines() == lines

    tab.click("Accept #2")
    tab.click("Accept it")
    expect quay.figures() == [1300, 0, 0, 1300]
  })
}

test "the question has the charge that will result, and not all that the version covers"
    with test_tabs {
  play(() => {
    quay = with_weather_over_a_hatch()
    tab = quay.agents_tab()
    tab.click("Accept #2")
    expect tab.is_visible(question("$100.00"))
    tab.click("Accept it")
    expect quay.figures() == [100, 0, 1200, 1300]
  })
}

test "a charge that grows while the question is open isn't agreed until it has been shown"
    with test_tabs {
  play(() => {
    quay = with_weather_over_a_hatch()
    tab = quay.agents_tab()
    tab.click("Accept #2")
    quay.agents_tab().click("Accept #1")
    wait(each(0s, 5s))
    expect tab.is_visible(question("$100.00"))
    tab.click("Accept it")
    expect tab.screen().contains("Nothing was accepted") and quay.figures() == [0, 1300, 0, 1300]

    tab.click("Accept #2")
    expect tab.is_visible(question("$1,300.00"))
    tab.click("Accept it")
    expect quay.figures() == [1300, 0, 0, 1300]
  })
}

test "Change warns, and Accept asks, just when the version's cause isn't the ship's"
    with test_tabs {
  play(() => {
    cause: Cause = each(:weather, :broken_belt, :no_ship_crew)
    asks = cause != :no_ship_crew
    quay = with_weather_over_a_hatch()
    quay.accept(1)
    quay.agent.send(quay.version(2, cause, "12:05", "12:10"))
    tab = quay.agents_tab()
    tab.click("Change the dispute of #2")
    expect tab.is_visible(warning) == asks
    tab.click("Give my version of it")
    expect tab.is_visible(warning) == asks
    tab.click("Cancel")

    tab.click("Accept #2")
    expect tab.is_visible("Accept it") == asks and (quay.statuses()[1] == :accepted) != asks
  })
}

test "a call that would drop the weather is refused unless it has the very charge that results" {
  play(() => {
    quay = with_weather_over_a_hatch()
    quay.accept(1)
    before = quay.sheet()
    confirmed: Money? = each(none, 100, 1299.99, 1300.01)
    expect quay.agent.send(Server.answers.accept(quay.seen(2), confirmed)) fails e
      and e.message.contains("Nothing was accepted")
    expect quay.sheet() == before
  })
}

test "only the ship's agent is told what accepting would agree" {
  play(() => {
    quay = with_weather_over_a_hatch()
    asking = Server.answers.agreed_if_accepted(quay.id, 2)
    expect quay.agent.send(asking) == 100
    expect quay.foreman.send(asking) fails e and e.kind is :forbidden
    expect joined("mal").send(asking) fails e and e.kind is :not_found
  })
}
