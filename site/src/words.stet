// How the screens write figures.
import locale
import ../../share/causes { Party }
import ../../src/ship { Currency, Money }

pub fn money(amount: Money, currency: Currency) -> Text {
  locale.money(amount, currency.name.upper_ascii())
}

pub table whose(party: Party) -> Str {
  :ship     => "The ship's"
  :terminal => "The terminal's"
  :nobody   => "Nobody's"
}
