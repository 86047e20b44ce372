import ./division { Drawn, span }

// The minutes that are agreed, disputed and waiting.
fn parts_of(forks: [Fork]) -> (Int, Int, Int) {
  Charge { agreed, disputed, waiting, .. } = of(forks, 60)
  (agreed.minutes, disputed.minutes, waiting.minutes)
}

fn plain(spans: [Span]) -> List<Fork> { spans.map(it => Fork { span: it }) }
fn parts(spans: [Span]) -> (Int, Int, Int) { parts_of(plain(spans)) }

fn either(recorded: Span, version: Span) -> Fork {
  Fork { span: Span { ..recorded, answer: :disputed }, version }
}

test "a lone stoppage of the ship's goes by its answer" {
  expect parts([span(:ship, 0, 10), span(:ship, 20, 40, :disputed), span(:ship, 50, 90, :waiting)])
    == (10, 20, 40)
}

test "disputed rain keeps an accepted stoppage under it from being agreed" {
  expect parts([span(:ship, 0, 60), span(:nobody, 10, 25, :disputed)]) == (45, 15, 0)
}

test "nothing hangs on a dispute that can't change what the ship pays" {
  expect parts([span(:terminal, 0, 60), span(:ship, 10, 25, :disputed)]) == (0, 0, 0)
  expect parts([span(:ship, 0, 60), span(:terminal, 10, 25, :disputed)]) == (60, 0, 0)
}

test "the ship's accepted stoppage is agreed even under its own disputed one" {
  expect parts([span(:ship, 0, 60, :disputed), span(:ship, 10, 25)]) == (15, 45, 0)
}

test "a disputed minute under unanswered rain waits for that answer" {
  expect parts([span(:ship, 0, 60, :disputed), span(:nobody, 10, 25, :waiting)]) == (0, 45, 15)
}

test "the parts add up to the cent" {
  found =
    of(plain([span(:ship, 0, 1), span(:ship, 1, 2, :disputed), span(:ship, 2, 3, :waiting)]), 100)
  expect found.agreed.amount == 1.67 and found.disputed.amount == 1.66
  expect found.waiting.amount == 1.67 and found.at_most.amount == 5
}

test "the range is just what trying every outcome gives" (drawn: [Drawn; 5]) {
  spans = drawn.map(it => it.span())
  var bills = List<Int>()
  for choice in 0..32 {
    var outcome = List<Span>()
    for i, it in spans {
      if it.answer == :accepted or ((choice >> i) & 1) == 1 { outcome.push(it) }
    }

    bills.push(division.shares(outcome).ship)
  }

  found = of(plain(spans), 60)
  expect bills.min() == found.agreed.minutes and bills.max() == found.at_most.minutes
}

test "what hangs on disputes is all that's open once the unanswered are accepted" (
  drawn: List<Drawn>,
) {
  spans = drawn.map(it => it.span())
  answered =
    spans.map(it => if it.answer == :waiting { Span { ..it, answer: :accepted } } else { it })
  left = of(plain(answered), 60)
  expect of(plain(spans), 60).disputed.minutes == left.at_most.minutes - left.agreed.minutes
}

test "only the minutes that a version differs over hang on it" {
  expect parts_of([either(span(:ship, 0, 90), span(:ship, 5, 90))]) == (85, 5, 0)
  expect parts_of([either(span(:ship, 0, 60), span(:ship, 30, 90))]) == (30, 60, 0)
  expect parts_of([either(span(:ship, 0, 60), span(:terminal, 0, 60))]) == (0, 60, 0)
}

test "a version's later start can lose minutes that both ways cover" {
  belt = Fork { span: span(:terminal, 3, 30) }
  expect parts_of([either(span(:ship, 0, 90), span(:ship, 5, 90)), belt]) == (60, 30, 0)
}

test "rain with a version can't fall, so what's free either way isn't open" {
  hatch = Fork { span: span(:ship, 0, 60) }
  expect parts_of([hatch, either(span(:nobody, 20, 30), span(:nobody, 20, 50))]) == (30, 20, 0)
}

// Whether the ship pays for a minute in each outcome. Only those whose answer is `open` have two.
fn verdicts(forks: [Fork], open: [Answer], minute: Int) -> List<Bool> {
  List.filled_by(1 << forks.size, choice => {
    var outcome = List<Span>()
    for i, it in forks {
      if not open.has(it.span.answer) or ((choice >> i) & 1) == 0 {
        outcome.push(it.span)
      } else if it.version is some(version) {
        outcome.push(version)
      }
    }

    division.payer(outcome, minute) == :ship
  })
}

test "with versions, each minute stands as trying every outcome says" (
  drawn: [(Drawn, Drawn?); 5],
) {
  forks = drawn.map(((recorded, version)) => match version {
    some(it) => either(recorded.span(), it.span())
    none => Fork { span: recorded.span() }
  })

  var agreed = 0, disputed = 0, waiting = 0
  for minute in 0..25 {
    all = verdicts(forks, [:disputed, :waiting], minute)
    answered = verdicts(forks, [:disputed], minute)
    if not all.has(false) {
      agreed += 1
    } else if answered.has(true) and answered.has(false) {
      disputed += 1
    } else if all.has(true) {
      waiting += 1
    }
  }

  expect parts_of(forks) == (agreed, disputed, waiting)
}
