// The sheets that tests in several files begin with.
import ./quay { Quay }

// By hand, with everything standing:
//   10:00–10:20  the ship's (#1), and agreed
//   10:20–10:35  free, but the ship's if the disputed rain (#3) falls
//   10:35–10:40  the ship's (#1), and agreed
//   10:40–11:00  the terminal's (#2)
//   11:30–11:40  the terminal's (#5), by a tie
//   11:40–12:00  the ship's (#4), and unanswered
pub fn after_a_bad_day() -> Quay {
  quay = Quay()
  quay.record(:closed_hatch, "10:00", "10:40")
  quay.record(:broken_belt, "10:10", "11:00")
  quay.record(:weather, "10:20", "10:35")
  quay.record(:hold_backed_up, "11:30", "12:00")
  quay.record(:forklift_down, "11:30", "11:40")
  for number in [1, 2, 5] { quay.accept(number) }
  quay.dispute(3)
  quay
}

// Ann is the agent of both. Idle time costs Aurora $10 a minute, and Borealis $20.
pub fn two_ships(zone: Str = "UTC") -> (Quay, Quay) {
  aurora = Quay.in_january()
  borealis = aurora.beside(it => {
    it.name = "Borealis"
    it.rate = 1200
    it.zone = Text(zone)
  })

  (aurora, borealis)
}

// Ann has accepted the hatch, and says that the rain went on twenty minutes longer.
pub fn with_longer_rain() -> Quay {
  quay = Quay.in_january()
  quay.record_hatch()
  quay.accept(1)
  quay.record(:weather, "10:20", "10:30")
  quay.agent.send(quay.version(2, :weather, "10:20", "10:50"))
  expect quay.figures() == [300, 200, 0, 500]
  quay
}

// #2 is worth $100, but Ann's version of it is weather over all of #1 too.
pub fn with_weather_over_a_hatch() -> Quay {
  quay = Quay.in_january()
  quay.record(:closed_hatch, "10:00", "12:00")
  quay.record(:no_ship_crew, "12:00", "12:10")
  quay.agent.send(quay.version(2, :weather, "10:00", "12:10"))
  quay
}

// Ann has accepted a hatch, and says that it rained for half of it.
pub fn with_missing_rain() -> Quay {
  quay = Quay.in_january()
  quay.record_hatch()
  quay.accept(1)
  quay.agent.send(quay.report(:weather, "10:15", "10:45"))
  expect quay.figures() == [300, 300, 0, 600]
  quay
}

// The version moves the hatch half an hour later, and the reports are of rain in the middle of it
// and of a belt after it.
pub fn contested() -> Quay {
  quay = Quay.in_january()
  quay.record_hatch()
  quay.agent.send(quay.version(1, :closed_hatch, "10:30", "11:30"))
  quay.agent.send(quay.report(:broken_belt, "11:40", "12:00"))
  quay.agent.send(quay.report(:weather, "10:40", "10:45"))
  quay
}
