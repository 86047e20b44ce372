// A ship on one day's call at the terminal, and the terms that its idle time is charged on.
import time
import unicode

pub type ShipName = Text
  where not it.is_blank() and it.char_count() <= 80, "Enter a name of up to 80 characters."

pub type Berth = Text where it.char_count() <= 40, "Keep the berth to 40 characters."

pub type Money = Decimal(2)
pub type HourlyRate = Money where 0 <= it <= 1_000_000, "Enter a rate from 0 to 1,000,000."
pub type Currency = usd | eur | gbp | cad | aud | nzd | sgd

// `zone` is the name of the quay's time zone. Both sides read every time by that clock.
pub data Ship {
  name: ShipName,
  berth: Berth,
  day: time.Date,
  zone: Text,
  agent_id: Text?,
  rate: HourlyRate,
  currency: Currency,
}

// Sheets with the same key are one ship's.
pub fn Ship.name_key(self) -> Text { unicode.name_key(@name) }

pub fn Ship.sheet_title(self) -> Text {
  time.Date { year, month, day } = @day
  "{@name}'s sheet for {day} {time.month_names[month - 1]} {year}"
}

// Which call an acceptance is for, who gave it, by what clock and at what price.
pub fn Ship.terms(self) -> (Text, time.Date, Text?, Text, HourlyRate, Currency) {
  (@name, @day, @agent_id, @zone, @rate, @currency)
}
