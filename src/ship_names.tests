// Which names are one ship's, and that a ship has one sheet for a day.
import server/scenarios
import ./entry { Entry }
import ./main { play }
import ./quay { aurora, january, march, Quay, sample_ship }
import ./ship { Ship, ShipName }
import ./ships { Details }

fn key_of(name: Str) -> Text {
  Ship { ..sample_ship(), name: ShipName.of(name) else panic("not a name") }.name_key()
}

// Each row has the ways to type one character.
const spellings: List<List<Text>> = [
  ["a", "A"],
  ["e", "E"],
  ["é", "É", "e\u{301}"],
  ["2"],
  ["3"],
  ["-"],
  ["'", "’", "‘", "ʼ"],
]

// All of Unicode's white space, and then the spaces that have no width.
const spaces = "\t\n\u{b}\u{c}\r \u{85}\u{a0}\u{1680}\u{2000}\u{2001}\u{2002}\u{2003}\u{2004}"
  + "\u{2005}\u{2006}\u{2007}\u{2008}\u{2009}\u{200a}\u{2028}\u{2029}\u{202f}\u{205f}\u{3000}"
  + "\u{180e}\u{200b}\u{2060}\u{feff}"

type Letter = Int where 0 <= it <= 6
data Typing { spelling: u8, spaces_before: [u8?; 2] }

fn typed(letters: [Letter], typings: [Typing]) -> Text {
  var name = "", gaps = List<Char>()
  for space in spaces.chars { gaps.push(space) }
  for i, letter in letters {
    for pick in typings[i].spaces_before {
      if pick is some(at) { name.push_char(gaps[Int(at) % gaps.size]) }
    }

    name.add(spellings[letter][Int(typings[i].spelling) % spellings[letter].size])
  }

  name
}

test "two names are one ship's just when they have the same letters, however they're typed" (
  letters: [Letter; 4],
  changed: Letter?,
  first: [Typing; 4],
  second: [Typing; 4],
) {
  var others = copy letters
  if changed is some(letter) { others[each(0..4)] = letter }
  expect (key_of(typed(letters, first)) == key_of(typed(others, second))) == (letters == others)
}

test "a missing apostrophe or a prefix makes another ship" {
  expect key_of("Ocean's") != key_of("Oceans") and key_of("MS Aurora") != key_of("Aurora")
}

const is_listed = "That ship already has a sheet for that day."

test "a ship has one sheet for a day, however its name is typed" with scenarios {
  play(() => {
    again = Details { ..aurora(none), name: " AURORA " }
    expect Quay().foreman.send(Server.ships.add(again)) fails e and e.message == is_listed
  })
}

test "a ship can't be moved onto a day that it already has a sheet for" with scenarios {
  play(() => {
    next = Quay().beside(it => {
      it.day = march(8)
      it.agent_id = none
    })

    expect next.foreman.send(next.update(it => { it.day = march(1) })) fails e
      and e.message == is_listed
  })
}

test "spaces don't give a ship a second sheet for a day, by adding or by renaming" with scenarios {
  play(() => {
    aurora = Quay.in_january()
    _ = aurora.beside(it => { it.name = "Queen Mary 2" })
    twin: ShipName = each("Queen  Mary 2", "Queen\u{a0}Mary 2", "QueenMary 2")
    expect aurora.beside(it => { it.name = twin }) fails e and e.message == is_listed
    expect aurora.foreman.send(aurora.update(it => { it.name = twin })) fails e
      and e.message == is_listed
    _ = aurora.beside(it => { it.name = "Queen Mary 3" })
  })
}

test "a curly apostrophe doesn't either" with scenarios {
  play(() => {
    straight = Quay.in_january().beside(it => { it.name = "Ocean's" })
    expect straight.beside(it => { it.name = "Ocean’s" }) fails e and e.message == is_listed
  })
}

test "a name without its space can have the next day's sheet, but not the same minutes"
    with scenarios {
  play(() => {
    first = Quay.in_january().beside(it => { it.name = "Queen Mary 2" })
    overnight = Entry { ..first.entry(:closed_hatch, "23:30", "00:30"), end_day: january(3) }
    first.record_entry(overnight)
    next = first.beside(it => {
      it.name = "QueenMary 2"
      it.day = january(3)
    })

    expect next.sheet().ship.name == "QueenMary 2"
    expect next.record(:closed_hatch, "00:00", "00:20") fails e
      and e.message.contains("#1 Closed hatch on Queen Mary 2's sheet for 2 January 2027.")
  })
}
