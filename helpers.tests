// Currencies and shorthand for the tests.
import ./amount { Amount }
import ./currency { Currency }

pub const usd: Currency = declare("USD", "0.01")
pub const eur: Currency = declare("EUR", "0.01")
pub const jpy: Currency = declare("JPY", "1")
pub const chf: Currency = declare("CHF", "0.01", "0.05")

fn declare(code: Str, unit: Str, cash_unit: Str? = none) -> Currency {
  Currency(code, unit, cash_unit) catch _ { panic("the tests' currencies are valid") }
}

// Reads text such as "19.99 USD".
pub fn amount(text: Str) -> Amount {
  (number, code) = text.cut(' ')
  currency =
    [usd, eur, jpy, chf].first_where(known => known.code == code) else panic("no such currency")
  Amount.parse(number, currency)
}
