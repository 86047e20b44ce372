// A ship's stoppage sheet, and the changes that can be made to it.
import calls
import ../share/minutes { Minute }
import ./division { Span }
import ./ship { Ship }
import ./stoppage { Facts, Status, Stoppage }

// A bad day has a dozen. The limit keeps a sheet quick to work out.
const max_stoppages = 100

// The stoppages are in the order that they were recorded, and are numbered from 1.
pub data Sheet { ship: Ship, stoppages: List<Stoppage> = [] }

pub fn Sheet.spans(self, now: Minute) -> List<Span> { @stoppages.map(it => it.span(now)) }

// Refuses a stoppage that has been withdrawn, since nothing more can be done to it.
pub fn Sheet.stoppage(self, number: Int) -> Stoppage {
  if not (1 <= number <= @stoppages.size) {
    fail calls.not_found("That stoppage isn't on this sheet.")
  }

  found = @stoppages[number - 1]
  if found.status is :withdrawn { fail calls.invalid("That stoppage has been withdrawn.") }
  found
}

// Returns the new stoppage's number.
pub fn Sheet.record(edit self, facts: Facts) -> Int {
  if @stoppages.size >= max_stoppages {
    fail calls.invalid("This sheet is full, since it has {max_stoppages} stoppages.")
  }

  number = @stoppages.size + 1
  @stoppages.push(Stoppage { number, facts })
  number
}

pub fn Sheet.answer(edit self, number: Int, answer: Status) {
  require answer.is_answer()

  if @stoppage(number).facts.end is none {
    fail calls.invalid("That stoppage is still running. Answer it once it has ended.")
  }

  @stoppages[number - 1].status = answer
}

// An acceptance is one agent's word on certain times at a certain price, so it lapses if any of
// those change.
pub fn Sheet.set_ship(edit self, ship: Ship) {
  if ship.terms() != @ship.terms() { @cancel_acceptances(_ => true) }
  @ship = ship
}

fn Sheet.cancel_acceptances(edit self, is_affected: fn(Stoppage) -> Bool) {
  @stoppages = @stoppages.map(it => if it.status == :accepted and is_affected(it) {
    Stoppage { ..it, status: :waiting }
  } else {
    it
  })
}
