// A slow model of a sheet, written from the rules' words. It tries every outcome in every minute,
// and shares no code with the sheet.
import ../share/causes { Cause }
import ./charge { Charge }
import ./quay { sample_ship }
import ./report { Report }
import ./sheet { Sheet }
import ./ship { Ship }
import ./stoppage { Status, Testimony }

// Times are few, so that stoppages often overlap, touch and tie.
type Few = Int where 0 <= it <= 4
type Kind = hatch | crew | belt | rain
data Drawn { kind: Kind, start: Few, length: Few }

const minutes = 10

fn Drawn.testimony(self) -> Testimony {
  cause: Cause = match @kind {
    :hatch => :closed_hatch
    :crew => :no_ship_crew
    :belt => :broken_belt
    :rain => :weather
  }

  Testimony { cause, start: @start, end: @start + @length + 1 }
}

data Line { record: Testimony, status: Status, version: Testimony? = none }
data Model { lines: List<Line> = [], reports: List<Testimony> = [] }

fn is_ships(it: Testimony) -> Bool { it.cause is :closed_hatch | :no_ship_crew }

fn is_spared(own: Testimony, minute: Int, others: [Testimony]) -> Bool {
  others.any(
    it => it.start <= minute < it.end
      and (it.cause == :weather or (it.cause == :broken_belt and it.start <= own.start))
  )
}

// All but the stoppage at `skipped`, by the record alone or with the agent's words too.
fn Model.others(self, skipped: Int, with_agents: Bool) -> List<Testimony> {
  var found: List<Testimony> = if with_agents { copy @reports } else { [] }
  for at, line in @lines {
    if at == skipped or line.status == :withdrawn { continue }
    found.push(line.record)
    if with_agents and line.version is some(version) { found.push(version) }
  }

  found
}

fn loses_cover(before: Model, after: Model, at: Int, own: Testimony) -> Bool {
  is_ships(own) and [false, true].any(with_agents => {
    (had, has) = (before.others(at, with_agents), after.others(at, with_agents))
    any minute in own.start..own.end {
      is_spared(own, minute, had) and not is_spared(own, minute, has)
    }
  })
}

fn Model.replace(edit self, changed_at: Int, changed: Line) {
  before = copy self
  @lines[changed_at] = changed
  after = copy self
  for at, line in after.lines {
    if line.status == :accepted and loses_cover(before, after, at, line.record) {
      @lines[at].status = :waiting
    }

    if line.version is some(version)
        and is_ships(version)
        and [version, line.record].any(own => loses_cover(before, after, at, own)) {
      @lines[at].version = none
    }
  }
}

// Every way that the sheet can turn out.
fn Model.outcomes(self, is_all_answered: Bool) -> List<List<Testimony>> {
  var found: List<List<Testimony>> = [[]]
  for line in @lines {
    if line.status == :withdrawn { continue }
    standing = found.map(it => it + [line.record])
    found = if line.status == :accepted or (line.status == :waiting and is_all_answered) {
      standing
    } else if line.version is some(version) {
      standing + found.map(it => it + [version])
    } else {
      standing + found
    }
  }

  for report in @reports { found = found + found.map(it => it + [report]) }
  found
}

fn ship_pays(outcome: [Testimony], minute: Int) -> Bool {
  outcome.any(
    it => is_ships(it) and it.start <= minute < it.end and not is_spared(it, minute, outcome)
  )
}

// The minutes that are agreed, on disputes, awaiting an answer and at most.
fn Model.figures(self) -> [Int; 4] {
  (all, answered) = (@outcomes(false), @outcomes(true))
  var found = [0; 4]
  for minute in 0..minutes {
    if not all.any(it => ship_pays(it, minute)) { continue }
    found[3] += 1
    if all.all(it => ship_pays(it, minute)) {
      found[0] += 1
    } else if 0 < answered.count(it => ship_pays(it, minute)) < answered.size {
      found[1] += 1
    } else {
      found[2] += 1
    }
  }

  found
}

type Pick = Int where 0 <= it <= 3

type Step =
  | accept(Pick)
  | dispute(Pick, Drawn?)
  | report(Drawn)
  | take_back
  | correct(Pick, Drawn)
  | withdraw(Pick)
  | adopt_version(Pick)
  | adopt_report
  | double_the_rate

fn Step.is_agents(self) -> Bool {
  self is :accept(_) | :dispute(_, _) | :report(_) | :take_back
}

// Takes a step on both, unless the sheet refuses it. At most two reports keep the outcomes few.
fn take_step(edit sheet: Sheet, edit model: Model, step: Step, id: Int) {
  match step {
    :accept(at) => {
      sheet.answer(at + 1, :accepted)
      model.lines[at] = Line { record: model.lines[at].record, status: :accepted }
    }
    :dispute(at, drawn) => {
      version = drawn.map(it => it.testimony())
      sheet.answer(at + 1, :disputed("No"), version)
      model.lines[at] = Line { record: model.lines[at].record, status: :disputed("No"), version }
    }
    :report(drawn) => if not is_ships(drawn.testimony())
        and model.lines.size + model.reports.size < 6 {
      sheet.add_report(Report { id, testimony: drawn.testimony(), reason: "Missed" })
      model.reports.push(drawn.testimony())
    }
    :take_back => if sheet.reports.last()?.id is some(last) {
      _ = sheet.remove_report(last)
      _ = model.reports.pop()
    }
    :correct(at, drawn) => correct(edit sheet, edit model, at, drawn.testimony())
    :withdraw(at) => {
      sheet.withdraw(at + 1)
      model.replace(at, Line { record: model.lines[at].record, status: :withdrawn })
    }
    :adopt_version(at) => if copy model.lines[at].version is some(version) {
      correct(edit sheet, edit model, at, version)
    }
    :adopt_report => if sheet.reports.first()?.id is some(first) {
      _ = sheet.adopt_report(first)
      record = model.reports.remove(0)
      model.lines.push(Line { record, status: :waiting })
    }
    :double_the_rate => {
      sheet.set_ship(Ship { ..sheet.ship, rate: sheet.ship.rate * 2 })
      for edit line in model.lines {
        if line.status == :accepted { line.status = :waiting }
        if line.version is some(version) and is_ships(version) { line.version = none }
      }
    }
  }
}

fn correct(edit sheet: Sheet, edit model: Model, at: Int, record: Testimony) {
  sheet.correct(at + 1, record.facts(""))
  if record != model.lines[at].record { model.replace(at, Line { record, status: :waiting }) }
}

// Each stoppage begins as accepted, or with a version.
fn play_out(first: [(Drawn, Drawn?)], steps: [Step]) -> (Sheet, Model) {
  var sheet = Sheet { ship: sample_ship() }, model = Model {}, all = List<Step>()
  for at, (drawn, version) in first {
    _ = sheet.record(drawn.testimony().facts(""))
    model.lines.push(Line { record: drawn.testimony(), status: :waiting })
    all.push(if version is none { :accept(at) } else { :dispute(at, version) })
  }

  all.extend(steps)
  for id, step in all {
    before = copy sheet
    take_step(edit sheet, edit model, step, id) catch e {
      expect sheet == before
      expect e.message.contains("withdrawn") or e.message.contains("same as the record")
    }

    expect_to_follow(model, before, sheet, step.is_agents())
  }

  (sheet, model)
}

fn expect_to_follow(model: Model, before: Sheet, sheet: Sheet, is_by_agent: Bool) {
  expect sheet.stoppages.map(it => (it.facts, it.status, it.version))
    == model.lines.map(it => (it.record.facts(""), it.status, it.version))
  expect sheet.reports.map(it => it.testimony) == model.reports

  Charge { agreed, disputed, waiting, at_most } = charge.of(sheet.forks(minutes), sheet.ship.rate)
  expect [agreed.minutes, disputed.minutes, waiting.minutes, at_most.minutes] == model.figures()
  expect is_by_agent
    or agreed.amount <= charge.of(before.forks(minutes), before.ship.rate).agreed.amount
}

test "answers, versions and figures follow the slow model, and only the agent raises the charge" (
  first: [(Drawn, Drawn?); 4],
  steps: [Step; 6],
) {
  _ = play_out(first, steps)
}

// A pick counts from the end of the sheet, so that a stoppage is sometimes moved back.
test "moves between two sheets follow the slow model, and raise neither's agreed charge" (
  first: [[(Drawn, Drawn?); 4]; 2],
  steps: [[Step; 2]; 2],
  moves: [(Bool, Pick); 3],
) {
  var sides = [play_out(first[0], steps[0]), play_out(first[1], steps[1])]
  for (is_turned, pick) in moves {
    if is_turned { sides.reverse() }
    var (source, source_model) = copy sides[0]
    var (target, target_model) = copy sides[1]
    at = source.stoppages.size - 1 - pick
    Line { record, status, .. } = copy source_model.lines[at]
    if status == :withdrawn {
      expect source.move(at + 1, edit target) fails e and e.message.contains("withdrawn")
    } else {
      source_model.replace(at, Line { record, status: :withdrawn })
      target_model.lines.push(Line { record, status: :waiting })
      expect source.move(at + 1, edit target) == target_model.lines.size
    }

    expect_to_follow(source_model, sides[0].0, source, is_by_agent: false)
    expect_to_follow(target_model, sides[1].0, target, is_by_agent: false)
    sides = [(source, source_model), (target, target_model)]
  }
}
