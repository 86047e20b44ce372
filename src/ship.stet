// A ship on one day's call at the terminal, and the terms that its idle time is charged on.
import time
import unicode

pub type ShipName = Text
  where not it.is_blank() and it.char_count() <= 80, "Enter a name of up to 80 characters."

pub type Berth = Text where it.char_count() <= 40, "Keep the berth to 40 characters."

pub type Money = Decimal(2)
pub type HourlyRate = Money where 0 <= it <= 1_000_000, "Enter a rate from 0 to 1,000,000."
pub type Currency = usd | eur | gbp | cad | aud | nzd | sgd

// `zone` is the name of the quay's time zone. Both sides read every time by that clock.
pub data Ship {
  name: ShipName,
  berth: Berth,
  day: time.Date,
  zone: Text,
  agent_id: Text?,
  rate: HourlyRate,
  currency: Currency,
}

// Sheets with the same key are one ship's. It ignores capitals, spaces and an apostrophe's shape.
pub fn Ship.name_key(self) -> Text {
  var key = ""
  for letter in unicode.name_key(@name).chars {
    match letter {
      '‘' | '’' | 'ʼ' => key.push('\'')
      '\u{180e}' | '\u{200b}' | '\u{2060}' | '\u{feff}' => {}  // These spaces have no width.
      else => if not letter.is_space() { key.push_char(letter) }
    }
  }

  key
}

// This tells whether an edit has left the name and day alone, so it doesn't go by `name_key`. Twins
// share a key, and one that took the other's spelling would then pass as unchanged.
pub fn Ship.has_exact_name_and_day_of(self, other: Ship) -> Bool {
  @name == other.name and @day == other.day
}

pub fn Ship.sheet_title(self) -> Text {
  time.Date { year, month, day } = @day
  "{@name}'s sheet for {day} {time.month_names[month - 1]} {year}"
}

// Which call an acceptance is for, who gave it, by what clock and at what price.
pub fn Ship.terms(self) -> (Text, time.Date, Text?, Text, HourlyRate, Currency) {
  (@name, @day, @agent_id, @zone, @rate, @currency)
}
