import ../share/causes { Cause }
import ./decision { Shown }
import ./division { Few }
import ./quay { sample_ship }
import ./sheet_rules
import ./ship { Money }

const now: Minute = 100

fn facts(cause: Cause, start: Minute, end: Minute?) -> Facts {
  Facts { cause, start, end, note: "" }
}

// A sheet at $1 a minute, on which the agent has accepted everything.
fn accepted(all: [Facts]) -> Sheet {
  var sheet = Sheet { ship: sample_ship() }

  for each_one in all {
    number = sheet.record(each_one)
    sheet.answer(number, :accepted)
  }

  sheet
}

fn Sheet.statuses(self) -> List<Status> { @stoppages.map(it => it.status) }
fn Sheet.agreed_minutes(self) -> Int { charge.of(@forks(now), @ship.rate).agreed.minutes }
fn Sheet.agreed(self) -> Money { charge.of(@forks(now), @ship.rate).agreed.amount }
fn Sheet.up_to(self, number: Int) -> Money { Shown("", self, @stoppages[number - 1]).at_stake }

test "shorter rain sends back only the ship's stoppage that it uncovers" {
  var sheet = accepted([
    facts(:weather, 0, 60), facts(:closed_hatch, 10, 30), facts(:closed_hatch, 40, 70),
    facts(:broken_belt, 50, 55),
  ])
  sheet.correct(1, facts(:weather, 0, 30))
  expect sheet.statuses() == [:waiting, :accepted, :waiting, :accepted]
}

test "moving a belt out of a tie sends the ship's stoppage back" {
  var sheet = accepted([facts(:broken_belt, 10, 60), facts(:closed_hatch, 10, 30)])
  sheet.correct(1, facts(:broken_belt, 11, 60))
  expect sheet.statuses() == [:waiting, :waiting]
}

test "withdrawing rain that was recorded twice sends nothing back" {
  var sheet =
    accepted([facts(:weather, 0, 60), facts(:weather, 0, 60), facts(:closed_hatch, 10, 70)])
  sheet.withdraw(2)
  expect sheet.statuses() == [:accepted, :withdrawn, :accepted]
  expect sheet.correct(2, facts(:weather, 0, 5)) fails e and e.message.contains("withdrawn")
  expect sheet.answer(2, :accepted) fails e and e.message.contains("withdrawn")
  expect sheet.withdraw(each(0, 4, Int.min_value())) fails e and e.kind is :not_found
}

test "a stoppage that loses its cover goes back, even under another that's agreed" {
  var sheet = accepted([
    facts(:no_ship_crew, 0, 60), facts(:broken_belt, 5, 50), facts(:closed_hatch, 10, 60),
  ])
  expect sheet.up_to(3) == 10
  sheet.withdraw(2)
  sheet.withdraw(1)
  expect (sheet.statuses()[2], sheet.agreed(), sheet.up_to(3)) == (:waiting, 0, 50)
}

test "a stoppage that keeps other cover stays accepted, beside one that goes back" {
  var sheet = accepted([
    facts(:no_ship_crew, 0, 60), facts(:broken_belt, 5, 50), facts(:closed_hatch, 10, 50),
    facts(:weather, 20, 30),
  ])
  sheet.withdraw(4)
  expect sheet.statuses() == [:waiting, :accepted, :accepted, :withdrawn] and sheet.agreed() == 0
}

test "rounding doesn't make an acceptance cost a cent more than was shown" {
  var sheet = accepted([facts(:closed_hatch, 0, 2)])
  sheet.ship.rate = 100
  number = sheet.record(facts(:closed_hatch, 10, 12))
  expect sheet.agreed() == 3.33 and sheet.up_to(number) == 3.34
  sheet.answer(number, :accepted)
  expect sheet.agreed() == 6.67
}

fn testimony(cause: Cause, start: Minute, end: Minute) -> Testimony {
  Testimony { cause, start, end }
}

fn Sheet.give(edit self, number: Int, version: Testimony) {
  @answer(number, :disputed("No"), version)
}

fn Sheet.has_versions(self) -> List<Bool> { @stoppages.map(it => it.version is not none) }

test "a version lapses when its record loses cover, or it does, and its dispute stands" {
  rain = each(facts(:weather, 10, 20), facts(:weather, 70, 80))
  var sheet = accepted([facts(:closed_hatch, 0, 60), rain, facts(:weather, 95, 99)])
  sheet.give(1, testimony(:closed_hatch, 30, 90))
  sheet.withdraw(3)
  expect sheet.has_versions()[0] and sheet.agreed() == 30
  sheet.withdraw(2)
  expect sheet.stoppages[0]
    == Stoppage { number: 1, facts: facts(:closed_hatch, 0, 60), status: :disputed("No") }
}

test "a belt that covers only the version's later start is cover too" {
  var sheet = accepted([facts(:closed_hatch, 0, 60), facts(:broken_belt, 3, 30)])
  sheet.give(1, testimony(:closed_hatch, 5, 60))
  sheet.withdraw(2)
  expect sheet.has_versions() == [false, false] and sheet.agreed() == 0
}

test "cover that's lost by the record is lost, even if a version still gives it" {
  var sheet =
    accepted([facts(:closed_hatch, 0, 60), facts(:weather, 10, 20), facts(:weather, 70, 80)])
  sheet.give(3, testimony(:weather, 0, 80))
  sheet.withdraw(2)
  expect sheet.statuses()[0] == :waiting and sheet.has_versions()[2]
}

test "a stoppage is no cover for its own version" {
  var sheet = accepted([facts(:broken_belt, 0, 60), facts(:weather, 10, 20)])
  sheet.give(1, testimony(:closed_hatch, 0, 60))
  sheet.withdraw(2)
  expect sheet.has_versions() == [false, false]
}

test "new terms end only the versions with a cause of the ship's" {
  var sheet =
    accepted([facts(:closed_hatch, 0, 60), facts(:closed_hatch, 0, 60), facts(:weather, 70, 80)])
  sheet.give(1, testimony(:closed_hatch, 5, 60))
  sheet.give(2, testimony(:broken_belt, 0, 60))
  sheet.give(3, testimony(:no_ship_crew, 70, 80))
  sheet.set_ship(Ship { ..sheet.ship, berth: "9" })
  expect sheet.has_versions() == [true, true, true]
  sheet.set_ship(Ship { ..sheet.ship, currency: :eur })
  expect sheet.has_versions() == [false, true, false]
  expect sheet.statuses() == List.filled(3, Status.disputed("No"))
}

test "a full sheet takes no more" {
  var sheet = accepted(List.filled(100, facts(:weather, 0, 1)))
  expect sheet.record(facts(:weather, 0, 1)) fails e and e.message.contains("full")
}

pub data DrawnFacts { cause: Cause, start: Few, length: Few? }

pub type Step =
  | record(DrawnFacts)
  | correct(u8, DrawnFacts)
  | withdraw(u8)
  | dispute(u8)
  | give_version(u8, DrawnFacts)
  | accept_all

pub fn Step.is_agents(self) -> Bool { self is :dispute(_) | :give_version(_, _) | :accept_all }

fn DrawnFacts.facts(self) -> Facts {
  facts(@cause, @start, @length.map(length => Minute(@start + length + 1)))
}

fn DrawnFacts.testimony(self) -> Testimony {
  testimony(@cause, @start, @start + (@length else 0) + 1)
}

pub fn apply(edit sheet: Sheet, step: Step) {
  count = max(sheet.stoppages.size, 1)
  match step {
    :record(drawn) => _ = sheet.record(drawn.facts())
    :correct(pick, drawn) => sheet.correct(Int(pick) % count + 1, drawn.facts())
    :withdraw(pick) => sheet.withdraw(Int(pick) % count + 1)
    :dispute(pick) => sheet.answer(Int(pick) % count + 1, :disputed("No"))
    :give_version(pick, drawn) => sheet.give(Int(pick) % count + 1, drawn.testimony())
    :accept_all => for number in 1..=count {
      sheet.answer(number, :accepted) catch _ {}
    }
  }
}

test "nothing but the agent's own word raises the agreed charge" (steps: List<Step>) {
  var sheet = accepted([])
  for step in steps {
    before = copy sheet
    apply(edit sheet, step) catch _ { expect sheet == before }
    drops_a_version = step is :dispute(_) and sheet.has_versions() != before.has_versions()
    expect step is :accept_all | :give_version(_, _)
      or drops_a_version
      or sheet.agreed_minutes() <= before.agreed_minutes()
    expect sheet_rules.edits_cancel_acceptance(before, sheet)
    still_accepted = sheet.stoppages.filter(it => it.status == :accepted)
    expect still_accepted.all(it => sheet.up_to(it.number) <= before.up_to(it.number))
    conceded = sheet.stoppages.filter(it => it.is_conceded())
    expect sheet.agreed().units <= conceded.sum(it => sheet.up_to(it.number).units)
  }
}
