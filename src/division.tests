pub fn span(party: Party, start: Minute, end: Minute, answer: Answer = :accepted) -> Span {
  Span { number: none, start, end, party, answer }
}

fn split(spans: [Span]) -> (Int, Int, Int) {
  Shares { ship, terminal, nobody } = shares(spans)
  (ship, terminal, nobody)
}

test "a sheet with no stoppages has no idle minutes" { expect split([]) == (0, 0, 0) }

test "weather makes a minute free, even if it began last" {
  expect split([span(:ship, 0, 60), span(:terminal, 10, 50), span(:nobody, 20, 35)]) == (45, 0, 15)
}

test "a minute belongs to the earliest stoppage that's still running" {
  expect split([span(:ship, 20, 70), span(:terminal, 10, 50), span(:ship, 0, 30)]) == (50, 20, 0)
}

test "a tie falls to the terminal, whichever was recorded first" {
  expect split([span(:ship, 5, 40), span(:terminal, 5, 15)]) == (25, 10, 0)
  expect split([span(:terminal, 5, 15), span(:ship, 5, 40)]) == (25, 10, 0)
}

test "a stoppage that's recorded twice is counted once, and a gap isn't counted" {
  expect split([span(:ship, 0, 10), span(:ship, 0, 10), span(:ship, 25, 30)]) == (15, 0, 0)
}

test "a stoppage may be as long as the calendar" {
  expect split([span(:ship, 0, last_minute), span(:nobody, 7, 8)]) == (last_minute - 1, 0, 1)
}

// The times are few, so that drawn stoppages often overlap, touch and tie.
pub type Few = Int where 0 <= it <= 12
pub data Drawn { party: Party, start: Few, length: Few, answer: Answer }

pub fn Drawn.span(self) -> Span { span(@party, @start, @start + @length, @answer) }

test "the shares match a clerk who goes minute by minute" (drawn: List<Drawn>) {
  spans = drawn.map(it => it.span())
  var ship = 0, terminal = 0, nobody = 0
  for minute in 0..30 {
    running = spans.filter(it => it.start <= minute and minute < it.end)
    earliest = running.map(it => it.start).min() else continue
    if running.any(it => it.party == :nobody) {
      nobody += 1
    } else if running.any(it => it.start == earliest and it.party == :terminal) {
      terminal += 1
    } else {
      ship += 1
    }
  }

  expect split(spans) == (ship, terminal, nobody)
}
