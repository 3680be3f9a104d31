// Adds far more amounts and currencies to a total than a shop has, and checks its conversion.
import money { Amount, Currency, Quote, Rates, Ratio, Total }

const currency_count = 200
const line_count = 200_000

// Every part is converted at its own selling rate, so the sum's denominator grows very large.
fn main() {
  home = Currency("HOME", "0.01")
  var currencies = List<Currency>(), rates = Rates(), total = Total()
  for n in 0..currency_count {
    currency = Currency("C{n}", "0.01")
    rates.put(Quote(home, currency, Ratio(1, 2), rate_for_currency(n)))
    currencies.push(currency)
  }

  for line in 0..line_count {
    total.add(Amount.from_units(199, currencies[line % currency_count]))
  }

  result = rates.convert_total(total, home, :half_even)
  var expected = Ratio(0, 1)
  for n in 0..currency_count {
    expected = expected.add(Ratio(1990, 1).div(rate_for_currency(n)))
  }

  if result.payable.add(result.remainder).value != expected { panic("the total is wrong") }
  if result.quotes().size != currency_count { panic("a quote is missing") }
  Console.print("{line_count} lines in {currency_count} currencies come to {result.payable}")
}

fn rate_for_currency(n: Int) -> Ratio { Ratio(1_000_003 + 7919 * n, 1_000_000) }
