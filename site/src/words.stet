// Wording that the screens share.
import locale
import ../../share/causes { Party }
import ../../src/ship { Currency, Money }
import ../../src/testimony_rows { TestimonyRow }

pub fn money(amount: Money, currency: Currency) -> Text {
  locale.money(amount, currency.name.upper_ascii())
}

pub fn cause_and_times(testimony: TestimonyRow) -> Text {
  testimony.cause.with_times(testimony.times)
}

pub table whose(party: Party) -> Str {
  :ship     => "The ship's"
  :terminal => "The terminal's"
  :nobody   => "Nobody's"
}
