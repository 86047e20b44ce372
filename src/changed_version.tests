// What the agent's "Change" begins with, and what it saves.
import test_tabs { BrowserTab }
import time
import server/scenarios { wait }
import ../share/causes { Cause }
import ./answers
import ./entry { Entry }
import ./main { play }
import ./quay { clock_time, january, Quay }

with scenarios

fn form_in(tab: BrowserTab) -> List<Text> {
  ["What stopped the work", "Day", "Start", "End day, if later", "End"].map(it => tab.value(it))
}

test "changing only the reason keeps the version, and changing only the end keeps its start"
    with test_tabs {
  play(() => {
    quay = Quay.in_january()
    quay.record_hatch()
    quay.agent.send(quay.version(1, :closed_hatch, "10:30", "11:00"))
    tab = quay.agents_tab()
    tab.click("Change the dispute of #1")
    expect form_in(tab) == ["closed_hatch", "2027-01-02", "10:30", "", "11:00"]
    tab.type("What's wrong with it?", "It was open until half past")
    tab.click("Send the dispute")
    expect quay.statuses() == [:disputed("It was open until half past")]
    expect quay.sheet().rows[0].version?.times == "10:30–11:00"
    expect quay.figures() == [300, 300, 0, 600]

    tab.click("Change the dispute of #1")
    tab.type("End", "10:50")
    tab.click("Send the dispute")
    expect quay.sheet().rows[0].version?.times == "10:30–10:50"
    expect quay.figures() == [200, 400, 0, 600]
  })
}

test "the form has a version's cause and both its days, and the record's once that's dropped"
    with test_tabs {
  play(() => {
    quay = Quay.in_january()
    quay.record(:closed_hatch, "23:00", "23:50")
    overnight = Entry { ..quay.entry(:broken_belt, "23:10", "00:20"), end_day: january(3) }
    quay.agent.send(Server.answers.dispute(quay.seen(1), "Not so", overnight))
    tab = quay.agents_tab()
    tab.click("Change the dispute of #1")
    expect form_in(tab) == ["broken_belt", "2027-01-02", "23:10", "2027-01-03", "00:20"]
    tab.click("Cancel")

    _ = quay.foreman.send(quay.correction(1, quay.entry(:closed_hatch, "23:00", "23:40")))
    wait(5s)
    tab.click("Dispute #1")
    tab.click("Give my version of it")
    expect form_in(tab) == ["closed_hatch", "2027-01-02", "23:00", "", "23:40"]
  })
}

fn october(day: Int) -> time.Date { time.Date.of(2026, 10, day) else panic("not in October") }

// On this quay, 01:00–02:00 comes twice on the loading day.
fn as_clocks_go_back() -> Quay { Quay(day: october(25), zone: "Europe/London") }

test "a version's end stays in the hour that the clocks repeat when only its start is changed"
    with test_tabs {
  play(() => {
    quay = as_clocks_go_back()
    quay.record(:closed_hatch, "00:30", "00:50")
    quay.agent.send(quay.version(1, :closed_hatch, "01:50", "01:10"))
    tab = quay.agents_tab()
    tab.click("Change the dispute of #1")
    tab.type("Start", "01:05")
    tab.click("Send the dispute")
    expect quay.sheet().rows[0].version?.period.length() == 65
  })
}

// Half hours by the quay's clock, from 23:10 on the day before to 02:40.
type Slot = Int where 0 <= it <= 7
data Drawn { cause: Cause, start: Slot, end: Slot }

fn day_of(slot: Int) -> time.Date {
  october(if slot < 2 { 24 } else { 25 })
}

fn time_of(slot: Int, shift: Int = 0) -> Text {
  "{((23 + slot / 2) % 24).zero_pad(2)}:{(10 + slot % 2 * 30 + shift).zero_pad(2)}"
}

fn Drawn.slots(self) -> (Int, Int) { (min(@start, @end), max(@start, @end)) }

fn Drawn.entry(self, extra_minutes: Int) -> Entry {
  (from, to) = @slots()
  Entry {
    cause: @cause,
    day: day_of(from),
    start: clock_time(time_of(from)),
    end: clock_time(time_of(to, shift: extra_minutes)),
    end_day: day_of(to),
  }
}

type Alteration = reason | cause(Cause) | start | end

test "whatever the record and the version are, Change alters just what the agent altered" (
  record: Drawn,
  version: Drawn,
  alterations: [Alteration; 3],
) with test_tabs {
  set_time_limit(3m)
  play(() => {
    quay = as_clocks_go_back()
    quay.record_entry(record.entry(extra_minutes: 1))

    // The version ends a minute later than any record, so it's never refused as the same.
    quay.agent.send(Server.answers.dispute(quay.seen(1), "No", version.entry(extra_minutes: 2)))

    (first, last) = version.slots()
    tab = quay.agents_tab()
    var meant = quay.seen(1).value.stoppage.version else never
    var earlier = 0, later = 2
    for i, alteration in alterations {
      tab.click("Change the dispute of #1")
      match alteration {
        :reason => tab.type("What's wrong with it?", "Reason {i}")
        :cause(cause) => {
          tab.type("What stopped the work", cause.label)
          meant.cause = cause
        }
        :start => {
          earlier += 1
          tab.type("Start", time_of(first, shift: -earlier))
          meant.start -= 1
        }
        :end => {
          later += 1
          tab.type("End", time_of(last, shift: later))
          meant.end += 1
        }
      }

      tab.click("Send the dispute")
      expect quay.seen(1).value.stoppage.version == meant and not tab.is_visible("Your dispute")
    }
  })
}
