import ./quay { sample_ship }

fn key_of(name: Str) -> Text {
  Ship { ..sample_ship(), name: ShipName.of(name) else panic("not a name") }.name_key()
}

// Each row has the ways to type one character.
const spellings: List<List<Text>> = [
  ["a", "A"],
  ["e", "E"],
  ["é", "É", "e\u{301}"],
  ["2"],
  ["3"],
  ["-"],
  ["'", "’", "‘", "ʼ"],
]

// All of Unicode's white space, and then the spaces that have no width.
const spaces = "\t\n\u{b}\u{c}\r \u{85}\u{a0}\u{1680}\u{2000}\u{2001}\u{2002}\u{2003}\u{2004}"
  + "\u{2005}\u{2006}\u{2007}\u{2008}\u{2009}\u{200a}\u{2028}\u{2029}\u{202f}\u{205f}\u{3000}"
  + "\u{180e}\u{200b}\u{2060}\u{feff}"

type Letter = Int where 0 <= it <= 6
data Typing { spelling: u8, spaces_before: [u8?; 2] }

fn typed(letters: [Letter], typings: [Typing]) -> Text {
  var name = "", gaps = List<Char>()
  for space in spaces.chars { gaps.push(space) }
  for i, letter in letters {
    for pick in typings[i].spaces_before {
      if pick is some(at) { name.push_char(gaps[Int(at) % gaps.size]) }
    }

    name.add(spellings[letter][Int(typings[i].spelling) % spellings[letter].size])
  }

  name
}

test "two names are one ship's just when they have the same letters, however they're typed" (
  letters: [Letter; 4],
  changed: Letter?,
  first: [Typing; 4],
  second: [Typing; 4],
) {
  var others = copy letters
  if changed is some(letter) { others[each(0..4)] = letter }
  expect (key_of(typed(letters, first)) == key_of(typed(others, second))) == (letters == others)
}

test "a missing apostrophe or a prefix makes another ship" {
  expect key_of("Ocean's") != key_of("Oceans") and key_of("MS Aurora") != key_of("Aurora")
}
