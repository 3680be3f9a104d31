// Runs statements and splits of 100,000 lines through the built package, and checks the answers.
import money { Amount, Currency, Quote, Rates, Ratio, Rounded, Statement }
import random
import ./support/timing { in_time }

const line_count = 100_000
const day_count = 365
const currency_count = 150

// This is about ten times what any of them takes, so that a slow machine passes.
const time_limit = 15s

fn main() {
  usd = Currency("USD", "0.01")
  receipts = year_of_receipts(usd)
  report = check("a year of receipts", () => Statement.of(receipts, usd, :half_even))
  if report.total.quotes().size != day_count * (currency_count + 1) { panic("a quote is missing") }
  _ = check("the same, balanced", () => Statement.balanced(receipts, usd, :half_even, 0))

  bill = Amount.parse("1234567.89", usd)
  equal = List.filled(line_count, Ratio(1, 1))
  _ = check("equal shares", () => bill.split(equal, :half_even))

  // Rounded down, these are 56,789 cents short, and the balancing share can take only one.
  _ = check("equal shares, balanced", () => bill.split_balanced(equal, :floor, line_count - 1))
  rising = List.filled_by(line_count, n => Ratio.from_int(n))
  _ = check("different shares", () => bill.split(rising, :half_even))

  // The sum of these weights has over a thousand digits, and so has every share.
  converted = receipts_at_one_rate_a_day(usd)
  _ = check("long shares, balanced", () => bill.split_balanced(converted, :half_even, 0))
  spread = check("shares of converted receipts", () => bill.split(converted, :half_even))
  again = check("a statement of those shares", () => Statement.of(spread.lines, usd, :half_even))
  if again != spread { panic("the same exact amounts gave another statement") }
}

// Each receipt is divided by two of its day's selling rates, so the sum's denominator is very long.
fn year_of_receipts(usd: Currency) -> List<Rounded> {
  eur = Currency("EUR", "0.01")
  currencies = List.filled_by(currency_count, n => Currency("C{n}", "0.01"))
  var rng = random.new(1), boards = List<Rates>(), receipts = List<Rounded>()
  for day in 0..day_count {
    var rates = Rates()
    rates.put(Quote(usd, eur, Ratio(1, 2), rate_for_day(day, edit rng)))
    for currency in currencies {
      rates.put(Quote(eur, currency, Ratio(1, 2), rate_for_day(day, edit rng)))
    }

    boards.push(rates)
  }

  for line in 0..line_count {
    spent =
      Amount.from_units(rng.below(50_000) - 5000, currencies[line / day_count % currency_count])
    receipts.push(boards[line % day_count].convert(spent, usd, :half_even, via: eur))
  }

  receipts
}

fn receipts_at_one_rate_a_day(usd: Currency) -> List<Ratio> {
  var rng = random.new(2), rates = List<Ratio>(), values = List<Ratio>()
  for day in 0..day_count { rates.push(rate_for_day(day, edit rng)) }
  for line in 0..line_count {
    values.push(Amount.from_units(rng.below(50_000), usd).value.div(rates[line % day_count]))
  }

  values
}

// No two days have the same rate, so every quote is different.
fn rate_for_day(day: Int, edit rng: random.Rng) -> Ratio {
  Ratio(900_000 + 500 * day + rng.below(500), 1_000_000)
}

// Makes a statement within the time limit, and checks its lines.
fn check<E>(title: Str, make: fn() -> Statement fails E) -> Statement {
  statement = in_time(title, time_limit, make)
  var cents = 0
  for line in statement.lines {
    cents += line.payable.to_units()
    if line.payable != line.exact.round(:floor).payable
        and line.payable != line.exact.round(:ceiling).payable {
      panic("a line moved too far")
    }
  }

  if statement.lines.size != line_count { panic("a line is missing") }
  if cents != statement.total.payable.to_units() { panic("the lines don't add up") }
  statement
}
