// A stoppage as someone saw it when they chose to accept, dispute or withdraw it.
import calls { Seen }
import ./charge
import ./division
import ./sheet { Sheet }
import ./ship { Currency, HourlyRate, Money, Ship }
import ./stoppage { Stoppage }

// The rate and the stake are here so that nobody who is looking at $80 agrees to $800.
pub data Shown {
  id: Text,
  stoppage: Stoppage,
  zone: Text,
  rate: HourlyRate,
  currency: Currency,
  at_stake: Money,
}

pub fn Shown.new(id: Str, sheet: Sheet, stoppage: Stoppage) -> Shown {
  Ship { zone, rate, currency, .. } = sheet.ship
  Shown { id, stoppage, zone, rate, currency, at_stake: at_stake(sheet, stoppage) }
}

// What one of the ship's stoppages would cost it, if it had no others.
fn at_stake(sheet: Sheet, stoppage: Stoppage) -> Money {
  end = stoppage.facts.end else return 0
  rivals = sheet.spans(end).filter(it => it.party != :ship or it.number == stoppage.number)
  charge.price(division.minutes_of(rivals, :ship), sheet.ship.rate)
}

// Returns the saved stoppage, and refuses if it isn't as it was seen.
pub fn confirm(seen: Seen<Shown>, sheet: Sheet) -> Stoppage {
  saved = sheet.stoppage(seen.value.stoppage.number)
  seen.check_unchanged(Shown(seen.value.id, sheet, saved))
  saved
}
