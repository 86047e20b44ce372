// A ship's stoppage sheet, and the changes that can be made to it.
import calls
import ../share/minutes { last_minute, Minute }
import ./charge
import ./division { Span }
import ./ship { Ship }
import ./stoppage { Facts, Status, Stoppage }

// A bad day has a dozen. The limit keeps a sheet quick to work out.
const max_stoppages = 100

// The stoppages are in the order that they were recorded, and are numbered from 1.
pub data Sheet { ship: Ship, stoppages: List<Stoppage> = [], is_closed: Bool = false }

pub fn Sheet.spans(self, now: Minute) -> List<Span> { @stoppages.map(it => it.span(now)) }

pub fn Sheet.is_settled(self) -> Bool { @stoppages.all(it => it.status is :accepted | :withdrawn) }

// Refuses a stoppage that has been withdrawn, since nothing more can be done to it.
pub fn Sheet.stoppage(self, number: Int) -> Stoppage {
  if not (1 <= number <= @stoppages.size) {
    fail calls.not_found("That stoppage isn't on this sheet.")
  }

  found = @stoppages[number - 1]
  if found.status is :withdrawn { fail calls.invalid("That stoppage has been withdrawn.") }
  found
}

// Returns the new stoppage's number.
pub fn Sheet.record(edit self, facts: Facts) -> Int {
  claim @ship == old @ship and @is_closed == old @is_closed
  claim if succeeds {
    identical(@stoppages, old @stoppages + [Stoppage { number: result, facts, status: :waiting }])
  }

  if @stoppages.size >= max_stoppages {
    fail calls.invalid("This sheet is full, since it has {max_stoppages} stoppages.")
  }

  number = @stoppages.size + 1
  @stoppages.push(Stoppage { number, facts })
  number
}

pub fn Sheet.answer(edit self, number: Int, answer: Status) {
  require answer.is_answer()

  if @stoppage(number).facts.end is none {
    fail calls.invalid("That stoppage is still running. Answer it once it has ended.")
  }

  @stoppages[number - 1].status = answer
}

spec fn agrees_nothing_new(before: [Span], after: [Span]) -> Bool {
  every minute in 0..last_minute {
    if charge.standing(after, minute) == :agreed { charge.standing(before, minute) == :agreed }
  }
}

// A corrected stoppage goes back to the agent, whatever they'd answered.
pub fn Sheet.correct(edit self, number: Int, facts: Facts, now: Minute) {
  claim agrees_nothing_new((old self).spans(now), @spans(now))
  claim if succeeds { @stoppages[number - 1].facts == facts }
  claim @ship == old @ship
    and @is_closed == old @is_closed
    and @stoppages.size == old @stoppages.size
  claim every i, stoppage in @stoppages {
    stoppage.status != :accepted or stoppage.facts == (old @stoppages)[i].facts
  }

  if facts != @stoppage(number).facts {
    @replace(Stoppage { number, facts, status: :waiting }, now)
  }
}

pub fn Sheet.withdraw(edit self, number: Int, now: Minute) {
  claim agrees_nothing_new((old self).spans(now), @spans(now))

  @replace(Stoppage { number, facts: @stoppage(number).facts, status: :withdrawn }, now)
}

// An agent may have accepted a closed hatch because rain made it free. If the rain is then cut
// short, the hatch goes back to them, and doesn't become a charge that they never agreed to.
fn Sheet.replace(edit self, changed: Stoppage, now: Minute) {
  claim identical(self, Sheet { ..old self, stoppages: @stoppages })
    and @stoppages.size == old @stoppages.size
  claim every i, stoppage in @stoppages {
    source = if i == changed.number - 1 { changed } else { (old @stoppages)[i] }
    stoppage.facts == source.facts
      and (stoppage.status == source.status or stoppage.status == :waiting)
  }

  claim agrees_nothing_new((old self).spans(now), @spans(now))

  before = @spans(now)
  @stoppages[changed.number - 1] = changed
  edited = @spans(now)
  uncovered = charge.newly_agreed(before, edited)
  @cancel_acceptances(
    it => it.facts.cause.party == :ship and uncovered.any(period => it.span(now).overlaps(period))
  )

  spec after = @spans(now)
  prove every span in after {
    if span.party == :ship and span.answer == :accepted {
      every period in uncovered { not span.overlaps(period) }
    }
  }

  prove every minute in 0..last_minute {
    if charge.standing(after, minute) == :agreed { charge.standing(before, minute) == :agreed }
  } by {
    charge.fewer_acceptances(edited, after, minute)
  }
}

// An acceptance is one agent's word on certain times at a certain price, so it lapses if any of
// those change.
pub fn Sheet.set_ship(edit self, ship: Ship) {
  claim @ship == ship and @stoppages.size == old @stoppages.size
  claim if ship.terms() != (old @ship).terms() {
    every stoppage in @stoppages { stoppage.status != :accepted }
  }

  if ship.terms() != @ship.terms() { @cancel_acceptances(_ => true) }
  @ship = ship
}

fn Sheet.cancel_acceptances(edit self, is_affected: fn(Stoppage) -> Bool) {
  claim identical(self, Sheet { ..old self, stoppages: @stoppages })
    and @stoppages.size == old @stoppages.size
  claim every i, was in old @stoppages {
    identical(
      @stoppages[i],
      if was.status == :accepted and is_affected(was) {
        Stoppage { ..was, status: :waiting }
      } else {
        was
      },
    )
  }

  @stoppages = @stoppages.map(it => if it.status == :accepted and is_affected(it) {
    Stoppage { ..it, status: :waiting }
  } else {
    it
  })
}

pub fn Sheet.close(edit self) {
  if not @is_settled() {
    fail calls.invalid("Every stoppage has to be accepted or withdrawn first.")
  }

  @is_closed = true
}
