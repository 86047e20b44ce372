// What a foreman is told of a stoppage that overlaps one on another of the ship's sheets.
import test_tabs { css }
import server/scenarios { Call }
import ../share/causes { Cause }
import ./entry { Entry }
import ./main { play }
import ./quay { aurora, clock_time, entry_on, january, march, Quay }
import ./ship { ShipName }
import ./ships { Details }
import ./stoppages
import ./stopwatch

with scenarios

// Returns the sheet for 26 December 2026, on which a broken belt has been left running.
fn with_a_forgotten_belt(quay: Quay) -> Quay {
  earlier = quay.beside(it => {
    it.day = january(2).plus_days(-7) else never
    it.zone = "UTC"
  })

  earlier.record(:broken_belt, "15:00", "")
  earlier
}

const belt_is_running = "That overlaps #1 Broken belt on Aurora's sheet for 26 December 2026."
  + " It's still running, and has to be given its end or withdrawn first."

test "a refusal names the stoppage that was left running, and goes once that has ended"
    with test_tabs {
  play(() => {
    quay = Quay.in_january()
    earlier = with_a_forgotten_belt(quay)
    tab = quay.foremans_tab()
    tab.click("Record a stoppage")
    tab.type("What stopped the work", "Closed hatch")
    tab.type("Start", "10:00")
    tab.type("End", "11:00")
    tab.click("Record")
    expect tab.is_visible(belt_is_running) and quay.sheet().rows.is_empty()

    ended = Entry { ..earlier.sheet().rows[0].entry, end: clock_time("15:20") }
    _ = quay.foreman.send(earlier.correction(1, ended))
    tab.click("Record")
    expect tab.texts(css(".cause, .times")) == ["#1 Closed hatch", "10:00–11:00"]
  })
}

test "the stopwatch's refusal names it too" with test_tabs {
  play(() => {
    quay = Quay()
    _ = with_a_forgotten_belt(quay)
    tab = quay.foremans_tab()
    tab.click("Start Closed hatch")
    expect tab.screen().contains(belt_is_running) and quay.sheet().rows.is_empty()
  })
}

test "of two that overlap, a refusal names the lower number, and doesn't call it running" {
  play(() => {
    quay = Quay.in_january()
    for entry in [
      quay.entry(:weather, "23:30", "00:30"),
      quay.entry(:closed_hatch, "23:00", "01:00"),
    ] {
      quay.record_entry(Entry { ..entry, end_day: january(3) })
    }

    next = quay.beside(it => { it.day = january(3) })
    expect next.record(:broken_belt, "00:15", "00:45") fails e
      and e.message
        == "That overlaps #1 Weather on Aurora's sheet for 2 January 2027."
          + " Keep them on one sheet, so that each minute is counted once."
    next.record(:broken_belt, "01:00", "01:20")
    expect next.sheet().rows.map(it => it.times) == ["01:00–01:20"]
  })
}

test "a ship that stays overnight can't have the same minute on both days' sheets" {
  play(() => {
    quay = Quay()
    foreman = copy quay.foreman
    hatch = quay.entry(:closed_hatch, "10:00", "11:00")
    quay.record_entry(hatch)
    quay.record(:weather, "16:00", "")
    next = quay.beside(it => { it.day = march(2) })
    next.record_entry(quay.entry(:closed_hatch, "11:00", "12:00"))

    // Another ship may be held up at the same time.
    iona = quay.beside(it => {
      it.name = "Iona"
      it.day = march(3)
    })

    iona.record_entry(hatch)

    replies = [
      foreman.post_call(Server.stoppages.record(next.id, hatch)),
      foreman.post_call(next.correction(1, quay.entry(:closed_hatch, "10:59", "12:00"))),
      foreman.post_call(Server.stopwatch.start(next.id, :closed_hatch)),
      foreman.post_call(iona.update(it => { it.name = "AURORA" })),
    ]
    (first, second) = ("#1 Closed hatch", "#2 Weather")
    for i, title in [first, first, second, first] {
      expect replies[i].contains("overlaps {title} on Aurora's sheet for 1 March 2027.")
    }

    expect next.sheet().rows.map(it => it.times) == ["1 Mar 11:00–12:00"]
  })
}

test "a sheet that's renamed and moved to another day doesn't overlap itself" {
  play(() => {
    quay = Quay.in_january()
    quay.record_hatch()
    name: ShipName = each("Aurora", " AURORA", "Iona")
    moved = quay.foreman.send(quay.update(it => {
      it.name = name
      it.day = january(3)
    }))

    expect quay.sheet().ship == moved and moved.day == january(3)
  })
}

// A slow model, in whole hours of 1 March by the quay's clock. It's 17:00 there.
data Held { cause: Cause, start: Int, end: Int?, is_withdrawn: Bool = false }
data Model { quay: Quay, name: Text, day: Int, held: List<Held> = [] }

fn Held.covers(self, hour: Int) -> Bool { not @is_withdrawn and @start <= hour < (@end else 24) }

fn Held.entry(self) -> Entry {
  entry_on(march(1), @cause, "{@start}:00", if @end is some(end) { "{end}:00" } else { "" })
}

// The words for each stoppage that shares an hour with a sheet, in the order of day and number.
fn overlapped(sheets: [Model], changed: Model) -> List<Text> {
  var found = List<Text>()
  for other in sheets.sorted_by(it => it.day) {
    if other.day == changed.day or other.name != changed.name { continue }
    for i, held in other.held {
      if any hour in 0..24 {
        held.covers(hour) and changed.held.any(it => it.covers(hour))
      } {
        place: Text = "{other.name}'s sheet for {other.day} March 2027"
        advice = if held.end is none { "It's still running" } else { "Keep them" }
        found.push("#{i + 1} {held.cause.label} on {place}. {advice}")
      }
    }
  }

  found
}

type Pick = Int where 0 <= it <= 2
type Hour = Int where 10 <= it <= 14
data Drawn { is_belt: Bool, start: Hour, length: Pick, is_running: (Bool, Bool) }

fn Drawn.held(self) -> Held {
  Held {
    cause: if @is_belt { :broken_belt } else { :closed_hatch },
    start: @start,
    end: if @is_running == (true, true) { none } else { @start + @length + 1 },
  }
}

type Change = record(Drawn) | correct(Pick, Drawn) | withdraw(Pick) | start_weather | rename

// Makes a change to the model, and returns the call that does the same, if it applies.
fn Model.change(edit self, change: Change) -> Call? {
  Quay { foreman, id, .. } = copy @quay
  if change is :correct(at, _) | :withdraw(at) and @held.get(at)?.is_withdrawn != false {
    return none
  }

  match change {
    :record(drawn) => {
      @held.push(drawn.held())
      foreman.new_call(Server.stoppages.record(id, drawn.held().entry()))
    }
    :correct(at, drawn) => {
      @held[at] = drawn.held()
      foreman.new_call(@quay.correction(at + 1, drawn.held().entry()))
    }
    :withdraw(at) => {
      @held[at].is_withdrawn = true
      foreman.new_call(Server.stoppages.withdraw(@quay.seen(at + 1)))
    }
    :start_weather => {
      if @held.any(it => it.cause == :weather and not it.is_withdrawn) { return none }
      @held.push(Held { cause: :weather, start: 17, end: none })
      foreman.new_call(Server.stopwatch.start(id, :weather))
    }
    :rename => {
      name: ShipName = if @name == "Aurora" { "Iona" } else { "Aurora" }
      @name = name
      foreman.new_call(@quay.update(it => { it.name = name }))
    }
  }
}

// The sheets aren't added in the order of their days.
fn three_sheets() -> List<Model> {
  quay = Quay(day: march(3))
  var sheets: List<Model> = [Model { quay, name: "Aurora", day: 3 }]
  for (name, day) in [("Aurora", 1), ("Iona", 2)] {
    other = quay.beside(it => { it = Details { ..aurora(none), name, day: march(day) } })
    sheets.push(Model { quay: other, name, day })
  }

  sheets
}

test "however an overlap comes about, the refusal names the earliest day's lowest number" (
  changes: [(Pick, Change); 40],
) {
  set_time_limit(3m)
  play(() => {
    var sheets = three_sheets()
    for (at, change) in changes {
      var changed = copy sheets[at]
      reply = (changed.change(change) else continue).send()
      if overlapped(sheets, changed).first() is some(words) {
        expect reply.status() != 200 and reply.contains(words)
      } else {
        expect reply.status() == 200
        sheets[at] = changed
      }
    }
  })
}

test "a move is refused just when it overlaps once it has left, and is then on one sheet" (
  first: [Drawn; 4],
  moves: [(Int, Bool); 30],
) {
  set_time_limit(3m)
  play(() => {
    var sheets = three_sheets()
    foreman = copy sheets[0].quay.foreman

    // Each stoppage's sheet and its place there.
    var places = List<(Int, Int)>()
    for i, drawn in first {
      at = if i < 2 { 0 } else { 2 }
      places.push((at, sheets[at].held.size))
      expect sheets[at].change(:record(drawn))?.send().status() == 200
    }

    for (pick, goes_on) in moves {
      which = pick.floor_mod(places.size)
      (from, at) = copy places[which]
      to = (from + if goes_on { 1 } else { 2 }) % 3
      var after = copy sheets
      after[to].held.push(sheets[from].held[at])
      after[from].held[at].is_withdrawn = true
      reply = foreman.post_call(sheets[from].quay.moving(at + 1, sheets[to].quay))
      if overlapped(after, after[to]).first() is some(words) {
        expect reply.status() != 200 and reply.contains(words)
      } else {
        expect reply.status() == 200
        places[which] = (to, sheets[to].held.size)
        sheets = after
      }

      for sheet in sheets {
        expect sheet.quay.sheet().rows.map(it => (it.entry, it.status == :withdrawn))
          == sheet.held.map(it => (it.entry(), it.is_withdrawn))
      }
    }
  })
}
