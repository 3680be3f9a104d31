// Currencies and shorthand for the tests.
import big { Integer, Nat }
import random { Rng }
import ./amount { Amount }
import ./currency { Currency }
import ./statement { Statement }

pub const usd: Currency = declare("USD", "0.01")
pub const eur: Currency = declare("EUR", "0.01")
pub const gbp: Currency = declare("GBP", "0.01")
pub const thb: Currency = declare("THB", "0.01")
pub const jpy: Currency = declare("JPY", "1")
pub const chf: Currency = declare("CHF", "0.01", "0.05")

fn declare(code: Str, unit: Str, cash_unit: Str? = none) -> Currency {
  Currency(code, unit, cash_unit) catch _ { panic("the tests' currencies are valid") }
}

// Reads text such as "19.99 USD".
pub fn amount(text: Str) -> Amount {
  (number, code) = text.cut(' ')
  currency = [usd, eur, gbp, thb, jpy, chf].first_where(known => known.code == code)
    else panic("no such currency")
  Amount.parse(number, currency)
}

// Writes the payable figures, as in "0.50 USD + 0.25 USD = 0.75 USD".
pub fn payables(statement: Statement) -> Text {
  statement.lines.map(line => "{line.payable}").join(" + ") + " = {statement.total.payable}"
}

// Writes the remainders in the same way, as bare numbers.
pub fn remainders(statement: Statement) -> Text {
  statement.lines.map(line => "{line.remainder.value}").join(" + ")
    + " = {statement.total.remainder.value}"
}

// Returns a number of either sign and of 1 to 400 bits, which is never zero. Generated arguments
// lean toward small numbers, so they would seldom be this long.
pub fn long_integer(edit rng: Rng) -> Integer {
  var bytes = List<u8>()
  for _ in 0..50 { bytes.push(u8(rng.below(256))) }
  number = Nat.from_bytes(bytes).low_bits(rng.below(400)).to_integer().add_int(1)
  if rng.below(2) == 0 { number } else { number.neg() }
}

// Returns the message that a call is refused with, or none if it succeeds.
pub fn refusal_of<T, E: Shown>(call: fn() -> T fails E) -> Text? {
  _ = call() catch refusal { return "{refusal}" }
  none
}
