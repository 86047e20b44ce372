// How the screens write figures.
import locale
import ../../src/ship { Currency, Money }

pub fn money(amount: Money, currency: Currency) -> Text {
  locale.money(amount, currency.name.upper_ascii())
}
