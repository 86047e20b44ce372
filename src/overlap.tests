// What a foreman is told of a stoppage that overlaps one on another of the ship's sheets.
import test_tabs { css }
import time
import server/scenarios
import ./entry { Entry }
import ./main { play }
import ./quay { aurora, clock_time, january, Quay, written }
import ./ships { Details }
import ./stoppages

with scenarios

fn Quay.other_sheet(self, day: time.Date, name: Str = "Aurora") -> Quay {
  details = Details { ..aurora(@agent_id), name, day, zone: "UTC" }
  Quay { ..self, id: @foreman.send(Server.ships.add(details)) }
}

// Returns the sheet for 26 December 2026, on which a broken belt has been left running.
fn with_a_forgotten_belt(quay: Quay) -> Quay {
  earlier = quay.other_sheet(january(2).plus_days(-7) else never)
  quay.foreman.send(earlier.recording(:broken_belt, "15:00", ""))
  earlier
}

const belt_is_running = "That overlaps #1 Broken belt on Aurora's sheet for 26 December 2026."
  + " It's still running, and has to be given its end or withdrawn first."

test "a refusal names the stoppage that was left running, and goes once that has ended"
    with test_tabs {
  play(() => {
    quay = Quay.in_january()
    earlier = with_a_forgotten_belt(quay)
    tab = quay.foremans_tab()
    tab.click("Record a stoppage")
    tab.type("What stopped the work", "Closed hatch")
    tab.type("Start", "10:00")
    tab.type("End", "11:00")
    tab.click("Record")
    expect tab.is_visible(belt_is_running) and quay.sheet().rows.is_empty()

    ended = Entry { ..earlier.sheet().rows[0].entry, end: clock_time("15:20") }
    _ = quay.foreman.send(earlier.correction(1, ended))
    tab.click("Record")
    expect tab.texts(css(".cause, .times")) == ["#1 Closed hatch", "10:00–11:00"]
  })
}

test "the stopwatch's refusal names it too" with test_tabs {
  play(() => {
    quay = Quay()
    _ = with_a_forgotten_belt(quay)
    tab = quay.foremans_tab()
    tab.click("Start Closed hatch")
    expect tab.screen().contains(belt_is_running) and quay.sheet().rows.is_empty()
  })
}

test "of two that overlap, a refusal names the lower number, and doesn't call it running" {
  play(() => {
    quay = Quay.in_january()
    for entry in [written(:weather, "23:30", "00:30"), written(:closed_hatch, "23:00", "01:00")] {
      overnight = Entry { ..entry, day: january(2), end_day: january(3) }
      quay.foreman.send(Server.stoppages.record(quay.id, overnight))
    }

    next = quay.other_sheet(january(3))
    expect quay.foreman.send(next.recording(:broken_belt, "00:15", "00:45")) fails e
      and e.message
        == "That overlaps #1 Weather on Aurora's sheet for 2 January 2027."
          + " Keep them on one sheet, so that each minute is counted once."
    quay.foreman.send(next.recording(:broken_belt, "01:00", "01:20"))
    expect next.sheet().rows.map(it => it.times) == ["01:00–01:20"]
  })
}
