import ./division { Drawn, span }

// The minutes that are agreed, disputed and waiting.
fn parts(spans: [Span]) -> (Int, Int, Int) {
  Charge { agreed, disputed, waiting, .. } = of(spans, 60)
  (agreed.minutes, disputed.minutes, waiting.minutes)
}

test "a lone stoppage of the ship's goes by its answer" {
  expect parts([span(:ship, 0, 10), span(:ship, 20, 40, :disputed), span(:ship, 50, 90, :waiting)])
    == (10, 20, 40)
}

test "disputed rain keeps an accepted stoppage under it from being agreed" {
  expect parts([span(:ship, 0, 60), span(:nobody, 10, 25, :disputed)]) == (45, 15, 0)
}

test "nothing hangs on a dispute that can't change what the ship pays" {
  expect parts([span(:terminal, 0, 60), span(:ship, 10, 25, :disputed)]) == (0, 0, 0)
  expect parts([span(:ship, 0, 60), span(:terminal, 10, 25, :disputed)]) == (60, 0, 0)
}

test "the ship's accepted stoppage is agreed even under its own disputed one" {
  expect parts([span(:ship, 0, 60, :disputed), span(:ship, 10, 25)]) == (15, 45, 0)
}

test "a disputed minute under unanswered rain waits for that answer" {
  expect parts([span(:ship, 0, 60, :disputed), span(:nobody, 10, 25, :waiting)]) == (0, 45, 15)
}

test "the parts add up to the cent" {
  found = of([span(:ship, 0, 1), span(:ship, 1, 2, :disputed), span(:ship, 2, 3, :waiting)], 100)
  expect found.agreed.amount == 1.67 and found.disputed.amount == 1.66
  expect found.waiting.amount == 1.67 and found.at_most.amount == 5
}

test "the range is just what trying every outcome gives" (drawn: [Drawn; 5]) {
  spans = drawn.map(it => it.span())
  var bills = List<Int>()
  for choice in 0..32 {
    var outcome = List<Span>()
    for i, it in spans {
      if it.answer == :accepted or ((choice >> i) & 1) == 1 { outcome.push(it) }
    }

    bills.push(division.shares(outcome).ship)
  }

  found = of(spans, 60)
  expect bills.min() == found.agreed.minutes and bills.max() == found.at_most.minutes
}

test "what hangs on disputes is all that's open once the unanswered are accepted" (
  drawn: List<Drawn>,
) {
  spans = drawn.map(it => it.span())
  answered =
    spans.map(it => if it.answer == :waiting { Span { ..it, answer: :accepted } } else { it })
  left = of(answered, 60)
  expect of(spans, 60).disputed.minutes == left.at_most.minutes - left.agreed.minutes
}
