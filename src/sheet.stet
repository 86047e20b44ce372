// A ship's stoppage sheet, and the changes that can be made to it. sheet_specs.stet defines the
// words in their claims.
part sheet_promises, sheet_specs

import calls
import ../share/minutes { last_minute, Minute }
import ./charge { agrees_nothing_new }
import ./cover { Cover }
import ./division { Span }
import ./fork { Fork }
import ./report { Report }
import ./ship { Ship }
import ./sheet_rules {
  agrees_no_more, keeps_disputes, uncovers_no_acceptance, uncovers_no_concession,
}
import ./stoppage { Facts, Status, Stoppage, Testimony }

// A bad day has a dozen. The limit keeps a sheet quick to work out.
const max_stoppages = 100
const max_reports = 10

// The stoppages are in the order that they were recorded, and are numbered from 1.
pub data Sheet {
  ship: Ship,
  stoppages: List<Stoppage> = [],
  is_closed: Bool = false,
  reports: List<Report> = [],
}

// The minute that running stoppages count up to. A clock that has been set back doesn't take it
// before the end of any other, or running rain would stop covering what the agent has accepted.
pub fn Sheet.present(self, now: Minute) -> Minute {
  claim now <= result
  claim every it in @stoppages { it.status == :withdrawn or (it.facts.end else 0) <= result }
  claim result == now or any it in @stoppages { it.status != :withdrawn and it.facts.end == result }

  var latest = now
  for it in @stoppages {
    if it.status != :withdrawn and it.facts.end is some(end) and end > latest { latest = end }
  }

  latest
}

// With `last_minute` for `now`, a running stoppage never ends. Changes are judged that way, so that
// they don't depend on the clock.
pub fn Sheet.spans(self, now: Minute) -> List<Span> {
  claim result.size == @stoppages.size
  claim every i, stoppage in @stoppages { stoppage.is_told_by(result[i], @present(now)) }

  present = @present(now)
  @stoppages.map(it => it.span(present))
}

// All that the charge depends on.
pub fn Sheet.forks(self, now: Minute) -> List<Fork> {
  claim result.size == @stoppages.size + @reports.size
  claim every i, it in @stoppages { result[i] == it.fork(@present(now)) }
  claim every i, it in @reports { result[@stoppages.size + i] == it.fork() }

  // This follows from the above, and is here for the proofs about cover.
  claim @has_forks(result, @present(now))

  present = @present(now)
  @stoppages.map(it => it.fork(present)) + @reports.map(it => it.fork())
}

pub fn Sheet.is_numbered(self) -> Bool {
  every i, stoppage in @stoppages { stoppage.number == i + 1 }
}

pub fn Sheet.is_settled(self) -> Bool {
  claim result
    == (@reports.size == 0
      and every stoppage in @stoppages { stoppage.status is :accepted | :withdrawn })

  @reports.is_empty() and @stoppages.all(it => it.status is :accepted | :withdrawn)
}

// Whether it takes a manager to replace the agent. A foreman could otherwise name an address of
// their own, and answer for the ship. A withdrawn stoppage counts, since they can withdraw any.
pub fn Sheet.is_agent_fixed(self) -> Bool {
  @ship.agent_id is not none and not (@stoppages.is_empty() and @reports.is_empty())
}

// Refuses a stoppage that has been withdrawn, since nothing more can be done to it.
pub fn Sheet.stoppage(self, number: Int) -> Stoppage {
  claim succeeds == @has_live(number)
  claim if succeeds { identical(result, @stoppages[number - 1]) }

  if not (1 <= number <= @stoppages.size) {
    fail calls.not_found("That stoppage isn't on this sheet.")
  }

  found = @stoppages[number - 1]
  if found.status is :withdrawn { fail calls.invalid("That stoppage has been withdrawn.") }
  found
}

// Returns the new stoppage's number.
pub fn Sheet.record(edit self, facts: Facts) -> Int {
  claim succeeds == (old @stoppages.size < 100)
  claim @ship == old @ship and @is_closed == old @is_closed and identical(@reports, old @reports)
  claim if succeeds { is_added(old self, self, facts) }
  claim if succeeds { result == @stoppages.size }

  // These follow from the above, and are here for the proof of `State.rules`.
  claim agrees_no_more(old self, self)
  claim uncovers_no_acceptance(old self, self)
  claim uncovers_no_concession(old self, self)

  if @stoppages.size >= max_stoppages {
    fail calls.invalid("This sheet is full, since it has {max_stoppages} stoppages.")
  }

  number = @stoppages.size + 1
  @stoppages.push(Stoppage { number, facts })
  proof cover.recording_risks_nothing(old self, self)
  number
}

// An answer replaces the agent's version or drops it, and cancels no other answer.
pub fn Sheet.answer(edit self, number: Int, answer: Status, version: Testimony? = none) {
  require answer.is_answer() and (version is none or answer != :accepted)
  claim succeeds == can_be_answered(old self, number, version)
  claim keeps_all_but_stoppages(old self, self)
  claim every i, was in old @stoppages {
    @stoppages[i]
      == if succeeds and i == number - 1 {
        Stoppage { ..was, status: answer, version }
      } else {
        was
      }
  }

  // This follows from the above, and is here for the proof of `State.rules`.
  claim uncovers_no_acceptance(old self, self)

  saved = @stoppage(number)
  if saved.facts.end is none {
    fail calls.invalid("That stoppage is still running. Answer it once it has ended.")
  }

  if version?.facts(saved.facts.note) == saved.facts {
    fail calls.invalid("Your version is the same as the record. Change its cause or a time.")
  }

  @stoppages[number - 1] = Stoppage { ..saved, status: answer, version }
}

// A corrected stoppage goes back to the agent, whatever they'd answered.
pub fn Sheet.correct(edit self, number: Int, facts: Facts) {
  claim succeeds == (old self).has_live(number)
  claim if succeeds and facts != (old @stoppages)[number - 1].facts {
    is_replaced(old self, self, Stoppage { number, facts, status: :waiting })
  } else {
    identical(self, old self)
  }

  if facts != @stoppage(number).facts { @replace(Stoppage { number, facts, status: :waiting }) }
}

// A withdrawn stoppage keeps its number and its facts.
pub fn Sheet.withdraw(edit self, number: Int) {
  claim succeeds == (old self).has_live(number)
  claim if succeeds {
    facts = (old @stoppages)[number - 1].facts
    is_replaced(old self, self, Stoppage { number, facts, status: :withdrawn, version: none })
  } else {
    identical(self, old self)
  }

  @replace(Stoppage { number, facts: @stoppage(number).facts, status: :withdrawn, version: none })
}

// An agent may have accepted a closed hatch because rain made it free. If the rain is then cut
// short, the hatch goes back to them, and doesn't become a charge that they never agreed to.
fn Sheet.replace(edit self, changed: Stoppage) {
  require not changed.is_conceded()
  require changed.status == :withdrawn or changed.facts != @stoppages[changed.number - 1].facts
  claim is_replaced(old self, self, changed)

  // So an edit or a withdrawal agrees nothing, ends no other dispute, and leaves nothing uncovered
  // that the agent has conceded.
  claim agrees_nothing_new((old self).forks(last_minute), @forks(last_minute))
  claim keeps_disputes(old self, self)
  claim agrees_no_more(old self, self)
  claim uncovers_no_acceptance(old self, self)
  claim uncovers_no_concession(old self, self)

  had = Cover(self)
  @stoppages[changed.number - 1] = changed
  spec edited = self
  prove identical(edited, Sheet {
    ..old self,
    stoppages: (old @stoppages).with_item_at(changed.number - 1, changed),
  })

  left = Cover(self)
  @send_back(it => cover.is_lost(had, left, it))

  // The rest only proves the claims.
  prove cover.is_sent_back(edited, self)
  proof cover.sending_back_loses_none(edited, self, had, left)
  proof cover.kept_cover_risks_nothing(old self, edited, self, had, left)
  proof charge.costs_no_more((old self).forks(last_minute), @forks(last_minute), @ship.rate)
}

// Withdraws a stoppage, records it on `other`, and returns its number there.
pub fn Sheet.move(edit self, number: Int, edit other: Sheet) -> Int {
  claim succeeds == ((old self).has_live(number) and old other.stoppages.size < 100)

  new_number = other.record(@stoppage(number).facts)
  @withdraw(number)
  new_number
}

// An acceptance is one agent's word on certain times of one ship's call, at a certain price, so it
// lapses if any of those change. So does a version with a cause of the ship's.
pub fn Sheet.set_ship(edit self, ship: Ship) {
  spec has_new_terms = ship != Ship { ..old @ship, berth: ship.berth }
  claim @ship == ship and @is_closed == old @is_closed and @stoppages.size == old @stoppages.size
  claim identical(@reports, old @reports)
  claim every i, was in old @stoppages {
    @stoppages[i] == if has_new_terms { was.sent_back() } else { was }
  }

  // This follows from the above, and is here for the proof of `State.rules`.
  claim agrees_no_more(old self, self)

  if ship.terms() != @ship.terms() { @send_back(_ => true) }
  @ship = ship
}

fn Sheet.send_back(edit self, is_affected: fn(Stoppage) -> Bool) {
  claim keeps_all_but_stoppages(old self, self)
  claim every i, was in old @stoppages {
    @stoppages[i] == if was.is_conceded() and is_affected(was) { was.sent_back() } else { was }
  }

  @stoppages =
    @stoppages.map(it => if it.is_conceded() and is_affected(it) { it.sent_back() } else { it })
}

pub fn Sheet.add_report(edit self, report: Report) {
  claim succeeds == (old @reports.size < 10)
  claim identical(self, Sheet { ..old self, reports: @reports })
  claim if succeeds { identical(@reports, old @reports + [report]) }

  if @reports.size >= max_reports {
    fail calls.invalid("This sheet already has {max_reports} reports. Take one back first.")
  }

  @reports.push(report)
}

pub fn Sheet.remove_report(edit self, id: Int) -> Report {
  claim succeeds == any it in old @reports { it.id == id }
  claim identical(self, Sheet { ..old self, reports: @reports })
  claim if succeeds {
    result.id == id and is_removed(old @reports, @reports, result)
  }

  at = @reports.find_where(it => it.id == id)
    else fail calls.invalid("That report has been taken back or adopted.")
  @reports.remove(at)
}

// Turns a report into the next stoppage, and returns what the agent said in it. The reason is left
// out, since a note is the foreman's word.
pub fn Sheet.adopt_report(edit self, id: Int) -> Testimony {
  claim succeeds == (old @stoppages.size < 100 and any it in old @reports { it.id == id })
  claim @ship == old @ship and @is_closed == old @is_closed
  claim if succeeds {
    any gone in old @reports {
      gone.id == id and gone.testimony == result and is_removed(old @reports, @reports, gone)
    }
  }

  claim if succeeds { is_added(old self, self, result.facts("")) }

  // These follow from the above, and are here for the proof of `State.rules`.
  claim if succeeds { agrees_no_more(old self, self) }
  claim if succeeds { uncovers_no_acceptance(old self, self) }
  claim if succeeds { uncovers_no_concession(old self, self) }

  testimony = @remove_report(id).testimony
  _ = @record(testimony.facts(""))
  proof cover.recording_risks_nothing(old self, self)
  testimony
}

pub fn Sheet.close(edit self) {
  claim succeeds == (old self).is_settled()
  claim if succeeds { identical(self, Sheet { ..old self, is_closed: true }) }

  if not @reports.is_empty() {
    fail calls.invalid("Every report has to be adopted or taken back first.")
  }

  if not @is_settled() {
    fail calls.invalid("Every stoppage has to be accepted or withdrawn first.")
  }

  @is_closed = true
}
