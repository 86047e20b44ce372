// Names that are typed differently, and are one ship's.
import server/scenarios
import ./entry { Entry }
import ./main { play }
import ./quay { january, Quay }
import ./ship { ShipName }

with scenarios

const is_listed = "That ship already has a sheet for that day."

test "spaces don't give a ship a second sheet for a day, by adding or by renaming" {
  play(() => {
    aurora = Quay.in_january()
    _ = aurora.beside(it => { it.name = "Queen Mary 2" })
    twin: ShipName = each("Queen  Mary 2", "Queen\u{a0}Mary 2", "QueenMary 2")
    expect aurora.beside(it => { it.name = twin }) fails e and e.message == is_listed
    expect aurora.foreman.send(aurora.update(it => { it.name = twin })) fails e
      and e.message == is_listed
    _ = aurora.beside(it => { it.name = "Queen Mary 3" })
  })
}

test "a curly apostrophe doesn't either" {
  play(() => {
    straight = Quay.in_january().beside(it => { it.name = "Ocean's" })
    expect straight.beside(it => { it.name = "Ocean’s" }) fails e and e.message == is_listed
  })
}

test "a name without its space can have the next day's sheet, but not the same minutes" {
  play(() => {
    first = Quay.in_january().beside(it => { it.name = "Queen Mary 2" })
    overnight = Entry { ..first.entry(:closed_hatch, "23:30", "00:30"), end_day: january(3) }
    first.record_entry(overnight)
    next = first.beside(it => {
      it.name = "QueenMary 2"
      it.day = january(3)
    })

    expect next.sheet().ship.name == "QueenMary 2"
    expect next.record(:closed_hatch, "00:00", "00:20") fails e
      and e.message.contains("#1 Closed hatch on Queen Mary 2's sheet for 2 January 2027.")
  })
}
