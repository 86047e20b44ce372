import time
import server/scenarios
import ./account { signed_in }
import ./entry { Entry }
import ./main { play }
import ./people { invited }
import ./quay { clock_time, january, Quay }
import ./scenes { with_longer_rain, with_missing_rain }
import ./answers
import ./reports

with scenarios

test "an adopted version becomes the record, keeps the note, and awaits an answer" {
  play(() => {
    quay = Quay.in_january()
    hatch = Entry { ..quay.entry(:closed_hatch, "10:00", "11:30"), note: "Aft" }
    quay.record_entry(hatch)
    quay.agent.send(quay.version(1, :closed_hatch, "10:05", "11:30"))
    expect quay.figures() == [850, 50, 0, 900] and quay.sheet().shares.ship == 90
    expect quay.agent.send(quay.adopting_version(1)) fails e and e.kind is :forbidden

    quay.foreman.send(quay.adopting_version(1))
    expect quay.sheet().rows[0].entry == Entry { ..hatch, start: clock_time("10:05") }
    expect quay.statuses() == [:waiting] and quay.figures() == [0, 0, 850, 850]
    expect quay.last_line()
      == "adopted the agent's version of #1 (Closed hatch, 10:05–11:30),"
        + " in place of Closed hatch, 10:00–11:30."
    expect quay.foreman.send(quay.adopting_version(1)) fails e and e.message.contains("no version")

    quay.accept(1)
    quay.close()
    expect quay.last_line() == "closed the sheet at 850.00 USD."
  })
}

test "adopting longer rain leaves the hatch accepted, and adopting shorter rain doesn't" {
  play(() => {
    quay = with_longer_rain()
    quay.foreman.send(quay.adopting_version(2))
    expect quay.statuses() == [:accepted, :waiting] and quay.figures() == [300, 0, 300, 600]

    quay.agent.send(quay.version(2, :weather, "10:20", "10:25"))
    signed_in("admin").send(quay.adopting_version(2))
    expect quay.statuses() == [:waiting, :waiting]
    expect quay.last_line().ends_with("That canceled the acceptance of #1 Closed hatch.")
  })
}

test "an adopted report becomes the next stoppage, once" {
  play(() => {
    quay = with_missing_rain()
    adopting = quay.adopting_report()
    expect quay.agent.send(adopting) fails e and e.kind is :forbidden

    quay.foreman.send(adopting)
    expect quay.foreman.send(adopting) fails e and e.message.contains("taken back or adopted")
    expect quay.sheet().reports.is_empty() and quay.statuses() == [:accepted, :waiting]
    expect quay.sheet().rows[1].entry == quay.entry(:weather, "10:15", "10:45")
    expect quay.figures() == [300, 0, 300, 600]
    expect quay.last_line() == "adopted the agent's report (Weather, 10:15–10:45) as #2."

    quay.accept(2)
    quay.close()
    expect quay.last_line() == "closed the sheet at 300.00 USD."
  })
}

test "a version that has been replaced since the foreman saw it isn't adopted" {
  play(() => {
    quay = Quay.in_january()
    quay.record_hatch()
    quay.agent.send(quay.version(1, :closed_hatch, "10:30", "11:30"))
    expect quay.figures() == [300, 600, 0, 900]
    expect quay.sheet().slices.map(it => "{it.times} {it.standing.name}")
      == ["10:00–10:30 disputed", "10:30–11:00 agreed", "11:00–11:30 disputed"]

    late = quay.adopting_version(1)
    quay.agent.send(quay.version(1, :broken_belt, "10:00", "11:00"))
    expect quay.figures() == [0, 600, 0, 600]
    expect quay.foreman.send(late) fails e and e.code == "changed_elsewhere"
    expect quay.sheet().rows[0].entry == quay.entry(:closed_hatch, "10:00", "11:00")
  })
}

test "a change to another stoppage doesn't stop a version from being adopted" {
  play(() => {
    quay = with_missing_rain()
    quay.agent.send(quay.version(1, :closed_hatch, "10:05", "11:00"))
    for call in [quay.adopting_report(), quay.adopting_version(1)] { quay.foreman.send(call) }
    expect quay.sheet().rows.map(it => it.times) == ["10:05–11:00", "10:15–10:45"]
  })
}

test "only adoption is checked against the ship's other sheets" {
  play(() => {
    (quay, (_, bo_id)) = (Quay.in_january(), invited("bo"))
    bos = quay.beside(it => {
      it.day = january(3)
      it.agent_id = bo_id
    })

    bos.record(:broken_belt, "00:15", "00:45")
    quay.record(:closed_hatch, "23:00", "23:50")
    quay.accept(1)

    rain = Entry { ..quay.entry(:weather, "23:30", "00:30"), end_day: january(3) }
    quay.agent.send(Server.reports.give(quay.id, copy rain, "It poured"))
    expect quay.figures() == [300, 200, 0, 500]
    quay.agent.send(Server.answers.dispute(quay.seen(1), "It was rain", copy rain))

    before = quay.sheet()
    for call in [quay.adopting_report(), quay.adopting_version(1)] {
      expect quay.foreman.send(call) fails e
        and e.message.contains("#1 Broken belt on Aurora's sheet for 3 January 2027")
    }

    expect quay.sheet() == before and before.reports.size == 1
  })
}

test "neither is adopted once the loading day is more than two days from it" {
  play(() => {
    quay = with_longer_rain()
    quay.agent.send(quay.report(:forklift_down, "12:00", "12:10"))
    _ = quay.foreman.send(quay.update(it => { it.day = january(5) }))
    for call in [quay.adopting_report(), quay.adopting_version(2)] {
      expect quay.foreman.send(call) fails e and e.message.contains("two days")
    }
  })
}

test "a full sheet takes a report, but can't adopt it" {
  set_time_limit(3m)
  play(() => {
    quay = Quay.in_january()
    hatch = quay.recording(:closed_hatch, "10:00", "11:00")
    for _ in 0..100 { quay.foreman.send(hatch) }
    quay.agent.send(quay.report(:weather, "10:15", "10:45"))
    expect quay.foreman.send(quay.adopting_report()) fails e and e.message.contains("full")
    expect quay.sheet().reports.size == 1
  })
}

test "adopting keeps the agent's instants, even in an hour that the clocks now repeat" {
  play(() => {
    day = time.Date.of(2026, 11, 1) else panic("not a date")
    quay = Quay(day: day, zone: "UTC")
    quay.agent.send(quay.report(:weather, "06:10", "06:40"))
    _ = quay.foreman.send(quay.update(it => { it.zone = "America/New_York" }))
    reported = quay.sheet().reports[0].testimony
    quay.foreman.send(quay.adopting_report())
    expect reported.times == "01:10–01:40" and quay.sheet().rows[0].period == reported.period
  })
}
