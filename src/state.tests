// These tests break each rule in `State.rules` on purpose. The mutations never do, so nothing else
// would notice if a rule were weakened or removed.
import ../share/causes { Cause }
import ./quay { march, sample_ship }
import ./report { Report }
import ./sheet { apply, Step }
import ./ship { Ship }
import ./stoppage { Facts, Status, Stoppage, Testimony }

fn stoppage(number: Int, cause: Cause, start: Minute, status: Status) -> Stoppage {
  Stoppage { number, facts: Facts { cause, start, end: start + 30, note: "" }, status }
}

// Ann has accepted a closed hatch and the rain that overlaps it, and hasn't answered a broken belt.
fn sample_sheet() -> Sheet {
  Sheet {
    ship: sample_ship(),
    stoppages: [
      stoppage(1, :closed_hatch, 100, :accepted),
      stoppage(2, :weather, 110, :accepted),
      stoppage(3, :broken_belt, 200, :waiting),
    ],
  }
}

fn put(edit db: State, id: Str, sheet: Sheet) {
  db.sheets.put(id, Private(sheet.ship.agent_id else "", sheet))
  db.events.put((id, db.events.count_under(id)), Private(id, Event {
    minute: 0,
    user_id: "",
    description: "",
  }))
}

// Returns the name of the rule that this edit breaks, or "". It's made at minute 1,000.
fn broken_in(before: State, user_id: Str, make_edit: fn(edit State)) -> Text {
  role: Role = match user_id {
    "fay" => :foreman
    "max" => :manager
    else => :agent
  }

  var after = copy before, tx = saved_state.fake_tx(user_id, Moment.epoch() + 1000m, role.rank())
  make_edit(edit after)
  saved_state.run_rules(before, after, edit tx)
  if tx.broken_rule is some(rule) { "{rule.text()}" } else { "" }
}

fn broken_by_edit(user_id: Str, saved: Sheet = sample_sheet(), make_edit: fn(edit State)) -> Text {
  var before = State {}
  put(edit before, "1", saved)
  broken_in(before, user_id, make_edit)
}

fn broken_by(user_id: Str, saved: Sheet = sample_sheet(), change: fn(edit Sheet)) -> Text {
  var sheet = copy saved
  change(edit sheet)
  broken_by_edit(user_id, saved, db => put(edit db, "1", sheet))
}

test "only staff can set someone else's name" {
  expect broken_by_edit(each("ann", "fay"), db => db.names.put("ann", "Ann")) == ""
  expect broken_by_edit("bo", db => db.names.put("ann", "Ann")).contains("someone else's name")
}

test "a ship's agent keeps a name, even once the sheet is closed" {
  var db = State {}
  put(edit db, "1", Sheet { ..sample_sheet(), is_closed: each(false, true) })
  for id in ["ann", "bo"] { db.names.put(id, "A name") }
  expect broken_in(db, "max", it => it.names.remove("bo")) == ""
  expect broken_in(db, "max", it => it.names.remove("ann")).contains("keeps a name")
}

test "only staff keep the sheets" {
  rule = "only staff"
  expect broken_by_edit("fay", db => put(edit db, "2", Sheet {
    ship: Ship { ..sample_ship(), name: "Iona" },
  })) == ""

  expect broken_by_edit("ann", db => put(edit db, "2", Sheet {
    ship: Ship { ..sample_ship(), name: "Iona" },
  })).contains(rule)

  expect broken_by("ann", it => { it.ship.berth = "9" }).contains(rule)
  expect broken_by("ann", it => { it.stoppages[2].facts.note = "Mine" }).contains(rule)
  expect broken_by("ann", it => { it.stoppages[0].status = :withdrawn }).contains(rule)
  expect broken_by("ann", it => it.stoppages.push(stoppage(4, :weather, 0, :waiting)))
    .contains(rule)
}

test "only the ship's agent answers" {
  answer: Status = each(:accepted, :disputed("No"))
  expect broken_by("ann", it => { it.stoppages[2].status = answer }) == ""
  expect broken_by(each("bo", "fay", "max"), it => { it.stoppages[2].status = answer })
    .contains("only the ship's agent")
}

test "only a manager replaces the agent of a sheet with a stoppage" {
  var sheet = Sheet { ship: sample_ship() }
  other: Text? = each("bo", none)
  expect broken_by("fay", sheet, it => { it.ship.agent_id = other }) == ""

  sheet.stoppages.push(stoppage(1, :weather, 0, each(:waiting, :disputed("No"), :withdrawn)))
  expect broken_by("fay", sheet, it => { it.ship.agent_id = other }).contains("only a manager")
  expect broken_by("max", sheet, it => { it.ship.agent_id = other }) == ""

  sheet.ship.agent_id = none
  expect broken_by("fay", sheet, it => { it.ship.agent_id = other }) == ""
}

test "only a manager replaces the agent of a sheet with a report" {
  var sheet = Sheet { ship: sample_ship(), reports: [rain_report(310)] }
  other: Text? = each("bo", none)
  expect broken_by("fay", sheet, it => { it.ship.agent_id = other }).contains("only a manager")
  expect broken_by("max", sheet, it => { it.ship.agent_id = other }) == ""

  sheet.ship.agent_id = none
  expect broken_by("fay", sheet, it => { it.ship.agent_id = other }) == ""
}

test "another agent can't clear an answer, or add to the history" {
  expect broken_by("bo", it => { it.stoppages[0].status = :waiting }).contains("their own ships")
  expect broken_by("bo", _ => {}).contains("their own ships")
  expect broken_by("ann", _ => {}) == ""
}

test "the terminal ends a dispute only by an edit or a withdrawal" {
  var sheet = sample_sheet()
  sheet.answer(3, :disputed("No"))
  expect broken_by("fay", sheet, it => { it.stoppages[2].status = :withdrawn }) == ""
  expect broken_by("fay", sheet, it => {
    it.stoppages[2] = stoppage(3, :broken_belt, 190, :waiting)
  }) == ""

  expect broken_by("fay", sheet, it => { it.stoppages[2].status = :waiting })
    .contains("drop a dispute")
}

test "an edit or new terms cancel an acceptance" {
  expect broken_by("fay", it => { it.stoppages[2].facts.note = "Belt 2" }) == ""
  expect broken_by("fay", it => { it.stoppages[0].facts.note = "Aft" })
    .contains("editing a stoppage")
  expect broken_by("fay", it => { it.ship.name = "Iona" }).contains("new terms")
  expect broken_by("fay", it => { it.ship.day = march(2) }).contains("new terms")
  expect broken_by("fay", it => { it.ship.rate = 61 }).contains("new terms")
  expect broken_by("fay", it => { it.ship.currency = :gbp }).contains("new terms")
  expect broken_by("fay", it => { it.ship.zone = "Asia/Tokyo" }).contains("new terms")
  expect broken_by("max", it => { it.ship.agent_id = "bo" }).contains("new terms")
}

test "a sheet is filed under its own agent" {
  expect broken_by_edit("fay", db => {
    put(edit db, "1", sample_sheet())
    db.sheets.put("1", Private("bo", sample_sheet()))
  }).contains("filed under")
}

test "nothing goes without a trace" {
  moved = Sheet { ..sample_sheet(), ship: Ship { ..sample_ship(), berth: "9" } }
  expect broken_by_edit("max", db => db.sheets.put("1", Private("ann", moved)))
    .contains("in its history")
  expect broken_by_edit("max", db => db.events.remove(("1", 0))).contains("never rewritten")
  expect broken_by_edit("max", db => db.sheets.remove("1")).contains("never removed")
  expect broken_by("max", it => it.stoppages.truncate(2)).contains("never removed")
}

test "a withdrawal can't be undone" {
  var sheet = sample_sheet()
  sheet.stoppages[2].status = :withdrawn
  rule = "a withdrawn stoppage"
  expect broken_by("max", sheet, it => { it.ship.berth = "9" }) == ""
  expect broken_by("max", sheet, it => { it.stoppages[2].status = :waiting }).contains(rule)
  expect broken_by("max", sheet, it => { it.stoppages[2].facts.note = "Aft" }).contains(rule)
}

test "stoppages are numbered in order" {
  expect broken_by("fay", it => it.stoppages.push(stoppage(4, :weather, 0, :waiting))) == ""
  misnumbered = stoppage(each(3, 5), :weather, 0, :waiting)
  expect broken_by("fay", it => it.stoppages.push(misnumbered)).contains("numbered in order")
}

test "no time is in the future" {
  expect broken_by("fay", it => { it.stoppages[2].facts.end = 1000 }) == ""
  expect broken_by("fay", it => { it.stoppages[2].facts.end = 1001 }).contains("future")
}

test "the terminal can't raise the agreed charge" {
  expect broken_by("fay", it => { it.stoppages[0].status = :withdrawn }) == ""
  expect broken_by("fay", it => { it.stoppages[1].status = :withdrawn }).contains("can't raise")
}

test "an accepted stoppage's stake can't grow, even if the agreed charge doesn't" {
  var sheet = sample_sheet()
  sheet.stoppages[1] = stoppage(2, :broken_belt, 95, :accepted)
  sheet.stoppages[2] = stoppage(3, :no_ship_crew, 90, :accepted)
  sheet.stoppages[2].facts.end = 130
  expect broken_by("fay", sheet, it => { it.stoppages[1].status = :withdrawn }).contains("stake")
  expect broken_by("fay", sheet, it => {
    it.stoppages[0].status = :waiting
    it.stoppages[1].status = :withdrawn
  }) == ""
}

// Ann says that the hatch was closed five minutes later, and the rain went on ten minutes longer.
fn with_versions() -> Sheet {
  var sheet = sample_sheet()
  sheet.answer(1, :disputed("No"), Testimony { cause: :closed_hatch, start: 105, end: 130 })
  sheet.answer(2, :disputed("No"), Testimony { cause: :weather, start: 110, end: 150 })
  sheet
}

test "only the ship's agent gives a version, and not one from the future" {
  (sheet, rain) = (with_versions(), Testimony { cause: :weather, start: 0, end: 1000 })
  expect broken_by("ann", sheet, it => { it.stoppages[1].version = rain }) == ""
  expect broken_by(each("bo", "fay", "max"), sheet, it => { it.stoppages[1].version = rain })
    .contains("only the ship's agent")
  expect broken_by("ann", sheet, it => {
    it.stoppages[1].version = Testimony { ..rain, end: 1001 }
  }).contains("future")
}

test "the terminal ends a version only by an edit, a withdrawal or a lapse that's due" {
  (sheet, at) = (with_versions(), each(0, 1))
  expect broken_by("fay", sheet, it => { it.stoppages[at].version = none })
    .contains("drop a dispute")
  expect broken_by("fay", sheet, it => { it.stoppages[at].facts.note = "Aft" })
    .contains("drops its version")
  expect broken_by("fay", sheet, it => { it.ship.rate = 59 }).contains("new terms")
  expect broken_by("fay", sheet, it => it.set_ship(Ship { ..sheet.ship, rate: 59 })) == ""
  expect broken_by("fay", sheet, it => it.withdraw(at + 1)) == ""
}

test "only the agent may take away cover that a version gave" {
  var sheet = sample_sheet()
  sheet.answer(3, :disputed("No"), Testimony { cause: :weather, start: 100, end: 105 })

  // Those five minutes are in doubt anyway, so losing their cover leaves the agreed charge as it
  // is.
  sheet.stoppages[0].status = :disputed("No")
  sheet.stoppages[0].version = Testimony { cause: :closed_hatch, start: 105, end: 130 }
  expect broken_by("ann", sheet, it => it.answer(3, :accepted)) == ""
  expect broken_by("fay", sheet, it => {
    it.stoppages[2] = stoppage(3, :broken_belt, 200, :withdrawn)
  }).contains("what the terminal uncovers")
}

fn rain_report(end: Minute) -> Report {
  Report { id: 1, testimony: Testimony { cause: :weather, start: 300, end }, reason: "Wet" }
}

test "only the ship's agent gives a report or takes it back" {
  (rule, other) = ("gives a report or takes it back", each("bo", "fay", "max"))
  expect broken_by("ann", it => it.reports.push(rain_report(1000))) == ""
  expect broken_by("ann", it => it.reports.push(rain_report(1001))).contains("future")
  expect broken_by(other, it => it.reports.push(rain_report(310))).contains(rule)

  sheet = Sheet { ..sample_sheet(), reports: [rain_report(310)] }
  expect broken_by("ann", sheet, it => it.reports.clear()) == ""
  expect broken_by(other, sheet, it => it.reports.clear()).contains(rule)
  expect broken_by("fay", sheet, it => { _ = it.adopt_report(1) }) == ""
  expect broken_by("fay", sheet, it => {
    _ = it.adopt_report(1)
    it.stoppages[3].facts.end = 305
  }).contains(rule)

  expect broken_by(other, sheet, it => { it.reports[0] = rain_report(305) }).contains(rule)
  expect broken_by("fay", sheet, it => {
    it.stoppages[2].status = :withdrawn
    it.is_closed = true
  }).contains("nothing on it is open")
}

test "a sheet closes when it's settled, and then stays as it is" {
  var sheet = sample_sheet()
  expect broken_by("fay", sheet, it => { it.is_closed = true }).contains("nothing on it is open")
  sheet.stoppages[2].status = :withdrawn
  expect broken_by("fay", sheet, it => { it.is_closed = true }) == ""
  expect broken_by("ann", sheet, it => { it.is_closed = true }).contains("only staff")

  sheet.is_closed = true
  expect broken_by("max", sheet, it => { it.is_closed = false }) == ""
  expect broken_by("fay", sheet, it => { it.is_closed = false }).contains("a closed sheet")
  expect broken_by("max", sheet, it => { it.ship.berth = "9" }).contains("a closed sheet")
}

fn blank_sheet(name: Str, day: Int) -> Sheet {
  Sheet { ship: Ship { ..sample_ship(), name, day: march(day) } }
}

test "a ship gets no second sheet for a day, whether that's added, renamed or given the day" {
  var db = State {}
  put(edit db, "1", blank_sheet("Queen Mary 2", 1))
  put(edit db, "2", blank_sheet("Iona", 1))
  put(edit db, "3", blank_sheet("QueenMary 2", 2))
  expect broken_in(db, "fay", it => put(edit it, "1", blank_sheet("QueenMary 2", 1))) == ""
  expect broken_in(
    db,
    "fay",
    it => put(edit it, each("2", "3", "4"), blank_sheet("QueenMary 2", 1)),
  ).contains("only one sheet for a day")
}

test "twins that are already saved can be changed, but share no more minutes" {
  var db = State {}, twin = sample_sheet()
  twin.ship.name = "Au rora"
  put(edit db, "1", sample_sheet())
  put(edit db, "2", twin)
  twin.ship.berth = "9"
  twin.withdraw(3)
  expect broken_in(db, "fay", it => put(edit it, "2", twin)) == ""

  put(edit db, "2", twin)
  _ = twin.record(sample_sheet().stoppages[2].facts)
  expect broken_in(db, "fay", it => put(edit it, "2", twin)).contains("only one of its sheets")
}

fn is_idle(sheet: Sheet, minute: Int) -> Bool {
  sheet.stoppages.any(
    it => it.status != :withdrawn and it.facts.start <= minute < (it.facts.end else 30)
  )
}

type Place = Int where 0 <= it <= 2
type Change = step(Step) | rename(is_aurora: Bool)

test "a change is refused just when it would put a ship's minute on two sheets" (
  changes: List<(Place, Change)>,
) {
  var sheets = [blank_sheet("Aurora", 1), blank_sheet("Aurora", 2), blank_sheet("Iona", 30)]
  var db = State {}
  for at, sheet in sheets { put(edit db, "{at}", sheet) }
  for (at, change) in changes {
    var after = copy sheets
    match change {
      :step(step) => apply(edit after[at], step) catch _ { continue }
      :rename(is_aurora) => after[at].set_ship(Ship {
        ..sheets[at].ship,
        name: if is_aurora { " AURORA" } else { "Iona" },
      })
    }

    counts_twice = any minute in 0..30 {
      any name in ["aurora", "iona"] {
        after.count(it => it.ship.name.lower_ascii().contains(name) and is_idle(it, minute)) > 1
      }
    }

    user_id = if change is :step(step) and step.is_agents() { "ann" } else { "fay" }
    expect (broken_in(db, user_id, it => put(edit it, "{at}", after[at])) != "") == counts_twice
    if not counts_twice {
      put(edit db, "{at}", after[at])
      sheets = after
    }
  }
}

test "sheets that were saved with an overlap can still be answered and mended" {
  var db = State {}, next = sample_sheet()
  next.ship.day = march(2)
  put(edit db, "1", sample_sheet())
  put(edit db, "2", next)
  user_id = each("ann", "fay")
  if user_id == "ann" { next.answer(3, :accepted) } else { next.withdraw(each(1, 3)) }
  expect broken_in(db, user_id, it => put(edit it, "2", next)) == ""
}

// A sheet in whose history Ann has this many lines.
fn with_lines(count: Int) -> State {
  var db = State {}
  put(edit db, "1", sample_sheet())
  for number in 1..=count {
    db.events.put(("1", number), Private("1", Event { minute: 0, user_id: "ann", description: "" }))
  }

  db
}

// An answer of none stands for a remark.
test "past 500 lines, whatever an agent adds brings the sheet nearer to settled" (
  answers: List<(Place, Status?)>,
) {
  var db = with_lines(500), sheet = sample_sheet(), added = 0
  for (at, answer) in answers {
    var next = copy sheet
    if answer is some(status) and status.is_answer() { next.answer(at + 1, status) }
    (was, changed) = (sheet.stoppages[at].status, next.stoppages[at].status)
    is_needed = was != changed and (was == :waiting or changed == :accepted)
    expect (broken_in(db, "ann", it => put(edit it, "1", next)) == "") == is_needed
    if is_needed {
      put(edit db, "1", next)
      sheet = next
      added += 1
    }
  }

  expect added <= 2  // The one stoppage that's open can be disputed, and then accepted.
}
