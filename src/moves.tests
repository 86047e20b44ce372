import calls { ExportCall }
import test_tabs { css }
import time
import server/scenarios { TestClient, wait }
import ./account { signed_in }
import ./entry { Entry }
import ./history { Line }
import ./main { play }
import ./people { invited }
import ./quay { clock_time, january, march, Quay }
import ./scenes { two_ships }
import ./statement { Statement }
import ./stopwatch

with scenarios

test "a moved stoppage is withdrawn, and awaits an answer on the other sheet with its note" {
  play(() => {
    (aurora, borealis) = two_ships()
    hatch = Entry { ..aurora.entry(:closed_hatch, "10:00", "11:00"), note: "aft" }
    aurora.record_entry(hatch)
    borealis.record(:broken_belt, "09:50", "10:20")
    for quay in [aurora, borealis] { quay.accept(1) }

    signed_in(each("fay", "admin")).send(aurora.moving(1, borealis))
    expect aurora.statuses() == [:withdrawn] and aurora.figures() == [0, 0, 0, 0]
    expect borealis.statuses() == [:accepted, :waiting] and borealis.figures() == [0, 0, 800, 800]
    expect borealis.sheet().rows[1].entry == hatch
    expect aurora.last_line()
      == "moved #1 (Closed hatch, 10:00–11:00, “aft”)"
        + " to Borealis's sheet for 2 January 2027, where it's #2."
    expect borealis.last_line()
      == "moved #2 (Closed hatch, 10:00–11:00, “aft”)"
        + " here from Aurora's sheet for 2 January 2027, where it was #1."
    expect [aurora, borealis].map(it => it.lines().size) == [4, 4]
  })
}

test "a dispute and its version stay behind, and don't keep the first sheet open" {
  play(() => {
    (aurora, borealis) = two_ships()
    aurora.record(:closed_hatch, "10:00", "11:30")
    aurora.agent.send(aurora.version(1, :closed_hatch, "10:05", "11:30"))

    aurora.foreman.send(aurora.moving(1, borealis))
    row = borealis.sheet().rows[0]
    expect row.times == "10:00–11:30" and row.status == :waiting and row.version is none
    expect borealis.figures() == [0, 0, 1800, 1800] and not borealis.last_line().contains("version")
    expect aurora.last_line()
      .ends_with(" That dropped the agent's version (Closed hatch, 10:05–11:30).")

    aurora.close()
    expect aurora.last_line() == "closed the sheet at 0.00 USD."
  })
}

test "moving rain sends back what it covered, and cancels nothing where it goes" {
  play(() => {
    (aurora, borealis) = two_ships()
    aurora.record_hatch()
    aurora.record(:weather, "10:20", "10:40")
    borealis.record(:no_ship_crew, "10:00", "11:00")
    for number in [1, 2] { aurora.accept(number) }
    borealis.accept(1)

    aurora.foreman.send(aurora.moving(2, borealis))
    expect aurora.statuses() == [:waiting, :withdrawn] and aurora.figures() == [0, 0, 600, 600]
    expect borealis.statuses() == [:accepted, :waiting]
    expect borealis.figures() == [800, 0, 400, 1200]
    expect aurora.last_line().ends_with(" That canceled the acceptance of #1 Closed hatch.")
    expect not borealis.last_line().contains("canceled")
  })
}

test "a running stoppage goes on running, and is ended on the other sheet" {
  play(() => {
    aurora = Quay()
    other = if each(true, false) {
      aurora.beside(it => { it.name = "Borealis" })
    } else {
      aurora.beside(it => { it.day = march(2) })
    }

    aurora.record(:broken_belt, "15:00", "")
    aurora.foreman.send(aurora.moving(1, other))
    expect aurora.sheet().rows.all(it => not it.is_running) and aurora.sheet().shares.terminal == 0
    wait(10m)
    row = other.sheet().rows[0]
    expect row.is_running and row.entry.start == clock_time("15:00") and row.period?.length() == 130

    aurora.foreman.send(Server.stopwatch.end(other.seen(1)))
    expect other.sheet().rows[0].entry.end == clock_time("17:10")
  })
}

test "it can go to another day of the same ship, unless that overlaps what stays behind" {
  play(() => {
    second = Quay.in_january()
    third = second.beside(it => { it.day = january(3) })
    belt = third.entry(:broken_belt, "00:15", "00:45")
    second.record_entry(belt)
    if each(false, true) {
      hatch = Entry { ..second.entry(:closed_hatch, "23:30", "00:30"), end_day: january(3) }
      second.record_entry(hatch)
      expect refusal(second.foreman, second.moving(1, third), [second, third])
        .starts_with("That overlaps #2 Closed hatch on Aurora's sheet for 2 January 2027.")
    } else {
      second.foreman.send(second.moving(1, third))
      expect third.sheet().rows.map(it => (it.number, it.entry)) == [(1, belt)]
      expect second.statuses() == [:withdrawn]
    }
  })
}

test "neither of two that overlap can go to another day of the same ship until one is withdrawn" {
  play(() => {
    second = Quay.in_january()
    third = second.beside(it => { it.day = january(3) })
    second.record_hatch()
    second.record(:weather, "10:20", "10:40")
    for (number, other) in [(1, "#2 Weather"), (2, "#1 Closed hatch")] {
      expect refusal(second.foreman, second.moving(number, third), [second, third])
        .starts_with("That overlaps {other} on Aurora's sheet for 2 January 2027.")
    }

    second.withdraw(2)
    second.foreman.send(second.moving(1, third))
    expect third.sheet().rows.map(it => it.times) == ["2 Jan 10:00–11:00"]
    expect third.figures() == [0, 0, 600, 600]
  })
}

test "it keeps its instants, and each sheet tells of it by its own clock" {
  play(() => {
    (aurora, borealis) = two_ships("Asia/Singapore")
    aurora.record_hatch()
    aurora.foreman.send(aurora.moving(1, borealis))
    expect borealis.sheet().rows[0].times == "18:00–19:00"
    expect borealis.last_line().contains("18:00–19:00")
    expect aurora.last_line().contains("10:00–11:00")
  })
}

test "it keeps its instants in an hour that the other quay's clock repeats" {
  play(() => {
    aurora = Quay(day: time.Date.of(2026, 11, 1) else panic("not a date"), zone: "UTC")
    borealis = aurora.beside(it => {
      it.name = "Borealis"
      it.zone = "America/New_York"
    })

    aurora.record(:weather, "06:10", "06:40")
    aurora.foreman.send(aurora.moving(1, borealis))
    row = borealis.sheet().rows[0]
    expect row.times == "01:10–01:40" and row.period == aurora.sheet().rows[0].period
  })
}

test "the two days from the loading day go by the second sheet's clock" {
  play(() => {
    (aurora, borealis) = two_ships("Asia/Singapore")
    _ = aurora.foreman.send(borealis.update(it => { it.day = january(5) }))
    for start in ["15:59", "16:00"] { aurora.record(:weather, start, "17:00") }

    expect aurora.foreman.send(aurora.moving(1, borealis)) fails e
      and e.message.contains("two days")
    aurora.foreman.send(aurora.moving(2, borealis))
    expect borealis.sheet().rows[0].times == "3 Jan 00:00–01:00"
  })
}

test "an agent is told the other sheet only while it's theirs too" {
  play(() => {
    ((aurora, borealis), (bo, bo_id), manager) = (two_ships(), invited("bo"), signed_in("admin"))
    ann = copy aurora.agent
    aurora.record_hatch()
    aurora.accept(1)
    aurora.foreman.send(aurora.moving(1, borealis))
    for quay in [aurora, borealis] { expect quay.lines_for(ann) == quay.lines() }

    _ = manager.send(borealis.handover(bo_id))
    anns = aurora.lines_for(ann)[0]
    expect anns.description == "moved #1 (Closed hatch, 10:00–11:00) to another sheet."
    bos = borealis.lines_for(bo)[1]
    expect bos.description == "moved #1 (Closed hatch, 10:00–11:00) here from another sheet."
    expect anns.other_sheet_id is none and bos.other_sheet_id is none
    expect aurora.lines()[0].other_sheet_id == borealis.id

    _ = manager.send(aurora.handover(bo_id))
    for quay in [aurora, borealis] { expect quay.lines_for(bo) == quay.lines() }
  })
}

test "a foreman follows a move from either end, even after a new name and a close" with test_tabs {
  play(() => {
    (aurora, borealis) = two_ships()
    aurora.record_hatch()
    aurora.foreman.send(aurora.moving(1, borealis))
    _ = aurora.foreman.send(borealis.update(it => { it.name = "Iona" }))
    aurora.close()

    tab = aurora.foremans_tab()
    expect tab.has_text(css(".history"), "to Borealis's sheet for 2 January 2027, where it's #1.")
    tab.click("Open that sheet")
    expect tab.texts(css("h1")) == ["Iona"]
    expect tab.has_text(css(".history"), "from Aurora's sheet for 2 January 2027, where it was #1.")
    tab.click("Open that sheet")
    expect tab.texts(css("h1")) == ["Aurora"]
  })
}

fn everything(quays: [Quay]) -> List<(Statement, List<Line>)> {
  quays.map(it => (it.sheet(), it.lines()))
}

// Returns why a move is refused. It has to leave these sheets and their histories as they were.
fn refusal(person: TestClient, call: ExportCall<()>, quays: [Quay]) -> Text {
  before = everything(quays)
  person.send(call) catch e {
    expect everything(quays) == before
    return e.message
  }

  panic("it wasn't refused")
}

test "an agent can't move a stoppage, and nobody can to a sheet that can't take it" {
  play(() => {
    (aurora, borealis) = two_ships()
    far_off = aurora.beside(it => { it.day = january(5) })
    (fay, all) = (copy aurora.foreman, [aurora, borealis, far_off])
    aurora.record_hatch()
    expect refusal(aurora.agent, aurora.moving(1, borealis), all)
      == "Only the terminal's foremen can do that."
    expect refusal(fay, aurora.moving(1, aurora), all).contains("already on that sheet")
    expect refusal(fay, aurora.moving(1, Quay { ..aurora, id: "none" }), all)
      == "That ship isn't on your list."
    expect refusal(fay, aurora.moving(1, far_off), all)
      == "It can't go to Aurora's sheet for 5 January 2027."
        + " That's more than two days from this ship's loading day."

    borealis.close()
    expect refusal(fay, aurora.moving(1, borealis), all)
      == "It can't go to Borealis's sheet for 2 January 2027. This sheet has been closed."
  })
}

test "a move can be a sheet's hundredth stoppage, but no later one" {
  set_time_limit(3m)
  play(() => {
    (aurora, borealis) = two_ships()
    belt = borealis.recording(:broken_belt, "08:00", "09:00")
    for _ in 0..99 { aurora.foreman.send(belt) }
    for _ in 0..2 { aurora.record_hatch() }
    aurora.foreman.send(aurora.moving(2, borealis))
    expect refusal(aurora.foreman, aurora.moving(1, borealis), [aurora, borealis])
      .contains("Borealis's sheet for 2 January 2027. This sheet is full")
  })
}

test "a stoppage isn't moved once it has been edited or moved, or its sheet is closed" {
  play(() => {
    (aurora, borealis) = two_ships()
    (fay, both) = (copy aurora.foreman, [aurora, borealis])
    aurora.record_hatch()
    stale = aurora.moving(1, borealis)
    _ = fay.send(aurora.correction(1, aurora.entry(:closed_hatch, "10:00", "11:30")))
    expect fay.send(stale) fails e and e.code == "changed_elsewhere"
    _ = refusal(fay, stale, both)

    aurora.accept(1)
    fresh = aurora.moving(1, borealis)
    if each(true, false) {
      aurora.close()
      expect refusal(fay, fresh, both) == "This sheet has been closed."
    } else {
      fay.send(fresh)
      for again in [fresh, aurora.moving(1, borealis)] {
        expect refusal(fay, again, both) == "That stoppage has been withdrawn."
      }
    }
  })
}

test "a foreman chooses among the other open sheets and confirms, on a phone too" with test_tabs {
  play(() => {
    (aurora, _) = two_ships()
    for day in [30, 3] {
      _ = aurora.beside(it => { it.day = january(day) })
    }

    aurora.beside(it => { it.name = "Iona" }).close()
    aurora.record_hatch()
    tab = aurora.foremans_tab()
    tab.resize(each(1280, 390), 800)
    tab.click("Move #1")
    tab.click("To the sheet for")
    expect tab.texts(css("[role=option]"))
      == ["Borealis, Jan 2, 2027", "Aurora, Jan 3, 2027", "Aurora, Jan 30, 2027"]
    tab.click("Borealis, Jan 2, 2027")
    expect aurora.statuses() == [:waiting]

    tab.click("Move it")
    expect tab.texts(css(".answer")) == ["Withdrawn"] and not tab.is_visible("Move #1")
    expect tab.count(css("dialog")) == 0
    tab.click("Open that sheet")
    expect tab.texts(css("h1, .cause, .times")) == ["Borealis", "#1 Closed hatch", "10:00–11:00"]
    expect tab.texts(css(".amount")) == ["$0.00", "$0.00", "$1,200.00", "$1,200.00"]
  })
}

test "an agent isn't offered a move, and nobody is on a closed sheet" with test_tabs {
  play(() => {
    (aurora, _) = two_ships()
    aurora.record_hatch()
    expect not aurora.agent.open_tab("/ships/{aurora.id}", browser: "office").is_visible("Move #1")
    aurora.accept(1)
    tab = aurora.foremans_tab()
    expect tab.is_visible("Move #1")
    aurora.close()
    wait(5s)
    expect not tab.is_visible("Move #1")
  })
}

test "the dialog says when there's nowhere to go, and shows a refusal" with test_tabs {
  play(() => {
    aurora = Quay.in_january()
    aurora.record_hatch()
    tab = aurora.foremans_tab()
    tab.click("Move #1")
    expect tab.is_visible("No other sheet is open.")

    _ = aurora.beside(it => { it.day = january(5) })
    wait(5s)
    tab.type("To the sheet for", "Iona")
    expect tab.is_visible("No other open sheet matches.")
    tab.type("To the sheet for", "Aurora, Jan 5, 2027")
    tab.click("Move it")
    expect tab.has_text(css("dialog"), "It can't go to Aurora's sheet for 5 January 2027.")
    tab.click("Cancel")
    expect tab.count(css("dialog")) == 0 and aurora.statuses() == [:waiting]
  })
}

test "a stoppage that's edited while the dialog is open takes a second press" with test_tabs {
  play(() => {
    (aurora, borealis) = two_ships()
    aurora.record_hatch()
    tab = aurora.foremans_tab()
    tab.click("Move #1")
    tab.type("To the sheet for", "Borealis, Jan 2, 2027")
    _ = signed_in("admin").send(aurora.correction(1, aurora.entry(:closed_hatch, "10:00", "11:30")))
    wait(5s)
    tab.click("Move it")
    expect borealis.sheet().rows.is_empty() and tab.has_text(css("dialog"), "10:00–11:30")
    tab.click("Move it")
    expect borealis.sheet().rows.map(it => it.times) == ["10:00–11:30"]
  })
}

test "a stoppage is moved once, whatever the network does" with test_tabs {
  play(() => {
    (aurora, borealis) = two_ships()
    aurora.record_hatch()
    tab = aurora.foremans_tab()
    tab.click("Move #1")
    tab.type("To the sheet for", "Borealis, Jan 2, 2027")
    tab.set_network(each(:lost_request(1), :lost_reply(1), :repeat(5s)))
    tab.click("Move it")
    wait(45s)
    expect aurora.statuses() == [:withdrawn] and borealis.statuses() == [:waiting]
    expect tab.count(css("dialog")) == 0
  })
}
