// The agent's own version of a stoppage.
import server/scenarios
import ./account { signed_in }
import ./entry { Entry }
import ./main { play }
import ./people { invited }
import ./quay { january, march, Quay }
import ./answers

with scenarios

fn has_version(quay: Quay, number: Int) -> Bool {
  quay.seen(number).value.stoppage.version is not none
}

test "a version that would be a tie goes when the agent accepts, and cancels nothing" {
  play(() => {
    quay = Quay.in_january()
    quay.record_hatch()
    quay.accept(1)
    quay.record(:broken_belt, "10:10", "11:30")
    quay.agent.send(quay.version(2, :broken_belt, "10:00", "11:30"))
    expect quay.figures() == [0, 600, 0, 600]
    expect quay.last_line()
      == "disputed #2 Broken belt, and gave their version (Broken belt, 10:00–11:30): “Not so”"

    quay.accept_once_asked(2)
    expect not has_version(quay, 2) and quay.statuses() == [:accepted, :accepted]
    expect quay.figures() == [600, 0, 0, 600]
    expect quay.last_line()
      == "accepted #2 Broken belt. That dropped the agent's version (Broken belt, 10:00–11:30)."
  })
}

// Ann has accepted the hatch, and says that the rain went on twenty minutes longer.
pub fn with_longer_rain() -> Quay {
  quay = Quay.in_january()
  quay.record_hatch()
  quay.accept(1)
  quay.record(:weather, "10:20", "10:30")
  quay.agent.send(quay.version(2, :weather, "10:20", "10:50"))
  expect quay.figures() == [300, 200, 0, 500]
  quay
}

test "an edit drops a version, and sends back the hatch that it covered" {
  play(() => {
    quay = with_longer_rain()
    _ = quay.foreman.send(quay.correction(2, quay.entry(:weather, "10:20", "10:30")))
    expect has_version(quay, 2)

    _ = quay.foreman.send(quay.correction(2, quay.entry(:weather, "10:20", "10:40")))
    expect not has_version(quay, 2) and quay.statuses() == [:waiting, :waiting]
    expect quay.figures() == [0, 0, 600, 600]
    expect quay.last_line().ends_with(
      "That dropped the agent's version (Weather, 10:20–10:50)."
        + " That canceled the acceptance of #1 Closed hatch."
    )
  })
}

test "a withdrawal drops a version, and so does a dispute that has none" {
  play(() => {
    quay = with_longer_rain()
    if each(true, false) {
      quay.withdraw(2)
      expect quay.figures() == [0, 0, 600, 600]
    } else {
      quay.dispute(2)
      expect quay.figures() == [500, 100, 0, 600]
    }

    expect not has_version(quay, 2)
    expect quay.last_line().contains("That dropped the agent's version (Weather, 10:20–10:50).")
  })
}

test "a version of the ship's lapses with its cover or the rate, and not with the berth" {
  play(() => {
    quay = Quay.in_january()
    quay.record(:closed_hatch, "10:00", "11:30")
    quay.record(:weather, "10:20", "10:40")
    quay.accept(2)
    quay.agent.send(quay.version(1, :closed_hatch, "10:05", "11:30"))
    expect quay.figures() == [650, 50, 0, 700]

    lapse = "The agent's version of #1 (Closed hatch, 10:05–11:30) lapsed."
    quay.withdraw(2)
    expect quay.last_line() == "withdrew #2 Weather. {lapse}"
    expect quay.statuses()[0] == :disputed("Not so") and quay.figures() == [0, 900, 0, 900]

    quay.agent.send(quay.version(1, :closed_hatch, "10:05", "11:30"))
    _ = quay.foreman.send(quay.update(it => { it.berth = "Berth 5" }))
    expect quay.figures() == [850, 50, 0, 900]

    _ = quay.foreman.send(quay.update(it => { it.rate = 1200 }))
    expect quay.last_line().ends_with(lapse) and quay.figures() == [0, 1800, 0, 1800]
  })
}

test "a version that can't be right, or isn't the agent's, leaves no trace" {
  play(() => {
    (quay, (bo, _)) = (Quay.in_january(), invited("bo"))
    quay.record_hatch()
    before = quay.sheet()
    hatch = before.rows[0].entry
    for (entry, why) in [
      (copy hatch, "same as the record"),
      (Entry { ..hatch, note: "A note is no difference" }, "same as the record"),
      (Entry { ..hatch, end: none }, "time that it ended"),
      (Entry { ..hatch, end: hatch.start }, "after the start"),
      (Entry { ..hatch, end_day: march(2) }, "still to come"),
      (Entry { ..hatch, day: january(5) }, "two days"),
    ] {
      expect quay.agent.send(Server.answers.dispute(quay.seen(1), "No", copy entry)) fails e
        and e.message.contains(why)
    }

    valid = quay.version(1, :closed_hatch, "10:05", "11:00")
    expect quay.foreman.send(valid) fails e and e.kind is :forbidden
    expect signed_in("admin").send(valid) fails e and e.kind is :forbidden
    expect bo.send(valid) fails e and e.kind is :not_found
    expect quay.sheet() == before

    quay.accept(1)
    quay.close()
    expect quay.agent.send(quay.version(1, :closed_hatch, "10:05", "11:00")) fails e
      and e.message.contains("closed")
  })
}
