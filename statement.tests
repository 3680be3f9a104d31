import ./helpers { amount, chf, eur, gbp, payables, refusal_of, remainders, thb, usd }
import ./quote { Quote }
import ./rates { Rates }
import ./total { Total }

// Reads text such as "1.004 USD, 2 USD".
fn rounded_amounts(text: Str) -> List<Rounded> {
  text.split_text(", ").map(one => amount(one).round(:half_even))
}

fn trip_receipts(rounding: Round) -> List<Rounded> {
  var monday = Rates(), tuesday = Rates()
  monday.put(Quote.parse(eur, usd, buy: "1.08", sell: "1.10"))
  tuesday.put(Quote.parse(eur, usd, buy: "1.09", sell: "1.11"))
  tuesday.put(Quote.parse(eur, thb, buy: "38", sell: "39"))
  [
    monday.convert(amount("10.05 EUR"), usd, rounding),
    tuesday.convert(amount("20.05 EUR"), usd, rounding),
    tuesday.convert(amount("1000 THB"), usd, rounding, via: eur),
    amount("5 USD").round(rounding),
    monday.convert(amount("12.06 EUR"), usd, rounding),
  ]
}

test "receipts from different days add up" {
  report = Statement.of(trip_receipts(:half_even), usd, :half_even)
  expect payables(report) == "10.85 USD + 21.85 USD + 27.95 USD + 5.00 USD + 13.03 USD = 78.68 USD"
  expect remainders(report) == "0.004 + 0.0045 + -1/780 + 0 + -0.0052 = 787/390000"
}

test "a line shows its own exchanges, and the total shows them all" {
  receipts = trip_receipts(:half_even)
  report = Statement.of(receipts, usd, :half_even)
  expect report.lines.map(line => line.exchanges.size) == [1, 1, 2, 0, 1]
  for at, line in report.lines {
    expect line.exact == receipts[at].exact and line.exchanges == receipts[at].exchanges
  }

  expect report.total.exchanges.map(exchange => "{exchange.given}")
    == ["10.05 EUR", "20.05 EUR", "1000.00 THB", "1000/39 EUR", "12.06 EUR"]
  expect report.total.quotes().map(quote => "{quote}")
    == ["EUR/USD buy 1.08 sell 1.1", "EUR/USD buy 1.09 sell 1.11", "EUR/THB buy 38 sell 39"]
}

test "it doesn't matter how the results were rounded before" {
  expect Statement.of(trip_receipts(each(Round.all)), usd, :half_even)
    == Statement.of(trip_receipts(:half_even), usd, :half_even)
}

test "the way of rounding applies to the total alone, and a whole line doesn't move" {
  results = rounded_amounts("1.004 USD, 2 USD, 3.007 USD, 4.002 USD")
  expect payables(Statement.of(results, usd, :floor))
    == "1.00 USD + 2.00 USD + 3.01 USD + 4.00 USD = 10.01 USD"
  expect payables(Statement.of(results, usd, :ceiling))
    == "1.01 USD + 2.00 USD + 3.01 USD + 4.00 USD = 10.02 USD"
}

test "in a tie, the earlier line goes away from zero" {
  results = rounded_amounts("-0.005 USD, 0.005 USD, 0.005 USD")
  even = Statement.of(results, usd, :half_even)
  expect payables(even) == "-0.01 USD + 0.01 USD + 0.00 USD = 0.00 USD"
  expect even.total.remainder == amount("0.005 USD")
  expect payables(Statement.of(results, usd, :half_up))
    == "-0.01 USD + 0.01 USD + 0.01 USD = 0.01 USD"
}

test "lines that differ only far past the point don't tie" {
  zeros = "0".repeat(each(1, 30, 300))
  results = rounded_amounts("0.004 USD, 0.004{zeros}1 USD, 0.004 USD")
  expect payables(Statement.of(results, usd, :half_even))
    == "0.00 USD + 0.01 USD + 0.00 USD = 0.01 USD"
}

test "for cash, a line that's a whole number of units still goes to a coin" {
  bill = Statement.of(rounded_amounts("1.02 CHF, 1.02 CHF, 1.05 CHF"), chf, :half_even, :cash)
  expect payables(bill) == "1.05 CHF + 1.00 CHF + 1.05 CHF = 3.10 CHF"
}

test "a statement rounds afresh, so what was paid is listed from the payable figures" {
  bills = List.filled(3, amount("10.02 CHF").round(:half_even, :cash))
  expect bills.all(bill => bill.payable == amount("10.00 CHF"))
  expect payables(Statement.of(bills, chf, :half_even, :cash))
    == "10.05 CHF + 10.00 CHF + 10.00 CHF = 30.05 CHF"

  paid = bills.map(bill => bill.payable.round(:half_even, :cash))
  till = Statement.of(paid, chf, :half_even, :cash)
  expect payables(till) == "10.00 CHF + 10.00 CHF + 10.00 CHF = 30.00 CHF"
  expect remainders(till) == "0 + 0 + 0 = 0"
}

test "totals and lines can go into another statement" {
  receipts = trip_receipts(:half_even)
  whole_trip = Statement.of(receipts, usd, :half_even)
  days = [Statement.of(receipts[..2], usd, :up), Statement.of(receipts[2..], usd, :up)]
  expect Statement.of(days.map(day => day.total), usd, :half_even).total == whole_trip.total
  expect Statement.of(days[0].lines + days[1].lines, usd, :half_even) == whole_trip
}

test "a line is paid back by negating its payable figure, and not by refunding its item alone" {
  var rates = Rates()
  rates.put(Quote.parse(eur, usd, buy: "1.08", sell: "1.10"))
  item = rates.convert(amount("10.05 EUR"), usd, :half_even)
  order = Statement.of([item, item], usd, :half_even)
  expect payables(order) == "10.86 USD + 10.85 USD = 21.71 USD"
  expect order.lines[0].payable.neg() == amount("-10.86 USD")
  expect rates.convert(amount("-10.05 EUR"), usd, :half_even).payable == amount("-10.85 USD")
}

test "a statement of nothing has a zero total" {
  empty = Statement.of([], usd, each(Round.all))
  expect empty.total == amount("0 USD").round(:half_even)
  expect empty.lines.is_empty() and empty.total.quotes().is_empty()
}

test "the first line in another currency is refused, even if it's zero" {
  refusal = WrongCurrency { index: 1, found: eur, expected: usd }
  expect Statement.of(rounded_amounts("1 USD, 0 EUR, 5 JPY"), usd, :half_even) fails refusal
  expect "{refusal}" == "line 2 is in EUR, but the statement is in USD"
}

test "another declaration of the same code is another currency" {
  fine = Currency("USD", "0.001")
  refusal = WrongCurrency { index: 0, found: usd, expected: fine }
  expect Statement.of(rounded_amounts("1 USD"), fine, :half_even) fails refusal
  expect "{refusal}" == "line 1 is in a USD that was declared with other units than the statement's"
}

test "the shipping line takes the odd cent, and the items keep their prices" {
  var rates = Rates()
  rates.put(Quote.parse(eur, usd, buy: "1.08", sell: "1.10"))
  results = ["10.05 EUR", "10.05 EUR", "4.90 EUR"].map(
    price => rates.convert(amount(price), usd, :half_even)
  )
  order = Statement.balanced(results, usd, :half_even, balancing: 2)
  expect payables(order) == "10.85 USD + 10.85 USD + 5.30 USD = 27.00 USD"
  expect remainders(order) == "0.004 + 0.004 + -0.008 = 0"
  expect order.lines.map(line => line.exchanges.size) == [1, 1, 1]
  for at, line in order.lines {
    expect line.exact == results[at].exact and line.exchanges == results[at].exchanges
  }

  expect order.total.exchanges.size == 3 and order.total.quotes().size == 1
  expect payables(Statement.of(results, usd, :half_even))
    == "10.86 USD + 10.85 USD + 5.29 USD = 27.00 USD"
}

test "beside a balancing line, each line is rounded in the way named" {
  results = rounded_amounts("1.004 USD, 2 USD, 3.007 USD, 4.002 USD")
  expect payables(Statement.balanced(results, usd, :floor, balancing: 3))
    == "1.00 USD + 2.00 USD + 3.00 USD + 4.01 USD = 10.01 USD"
  expect payables(Statement.balanced(results, usd, :ceiling, balancing: 2))
    == "1.01 USD + 2.00 USD + 3.00 USD + 4.01 USD = 10.02 USD"
}

test "a negative line can balance, and so can the only line" {
  results = rounded_amounts("10.004 USD, 5.004 USD, -2.007 USD")
  discounted = Statement.balanced(results, usd, :half_even, balancing: 2)
  expect payables(discounted) == "10.00 USD + 5.00 USD + -2.00 USD = 13.00 USD"
  expect discounted.total.remainder == amount("0.001 USD")
  expect payables(Statement.balanced(rounded_amounts("1.006 USD"), usd, :half_even, balancing: 0))
    == "1.01 USD = 1.01 USD"
}

test "a balancing line takes only what leaves it less than a unit from its exact amount" {
  // The whole difference would make the last line 5.02. The item that's nearest to it goes up.
  results = rounded_amounts("1.006 USD, 2.008 USD, 3.007 USD, 5.002 USD")
  expect payables(Statement.balanced(results, usd, :floor, balancing: 3))
    == "1.00 USD + 2.01 USD + 3.00 USD + 5.01 USD = 11.02 USD"

  // And here it would make the first line 0.99.
  lower = rounded_amounts("1.006 USD, 2.003 USD, 3.001 USD, 5.002 USD")
  expect payables(Statement.balanced(lower, usd, :ceiling, balancing: 0))
    == "1.00 USD + 2.01 USD + 3.00 USD + 5.01 USD = 11.02 USD"
}

test "a whole balancing line doesn't move, so free shipping stays free" {
  flat = rounded_amounts("10.854 USD, 10.854 USD, 10.854 USD, 5 USD")
  expect payables(Statement.balanced(flat, usd, :half_even, balancing: 3))
    == "10.86 USD + 10.85 USD + 10.85 USD + 5.00 USD = 37.56 USD"
  two_items = rounded_amounts("10.854 USD, 10.854 USD, 5 USD")
  expect payables(Statement.balanced(two_items, usd, :half_even, balancing: 2))
    == "10.86 USD + 10.85 USD + 5.00 USD = 26.71 USD"
  free = rounded_amounts("10.856 USD, 10.856 USD, 0 USD")
  expect payables(Statement.balanced(free, usd, :half_even, balancing: 2))
    == "10.86 USD + 10.85 USD + 0.00 USD = 21.71 USD"
}

test "a balancing position that names no line is refused" {
  (index, line_count, message) = each(
    (3, 3, "line 4 can't balance a statement of 3 lines"),
    (0, 0, "line 1 can't balance a statement of 0 lines"),
    (-1, 1, "line 0 can't balance a statement of 1 line"),
    (Int.max_value(), 2, "line 9223372036854775808 can't balance a statement of 2 lines"),
  )
  results = List.filled(line_count, amount("1 USD").round(:half_even))
  refusal = NoSuchLine { index, line_count }
  expect Statement.balanced(results, usd, :half_even, balancing: index) fails NoSuchLine(refusal)
  expect "{refusal}" == message
}

test "a wrong currency is reported before a wrong position" {
  expect Statement.balanced(
    rounded_amounts("1 USD, 1 EUR"),
    usd,
    :half_even,
    balancing: 4,
  ) fails WrongCurrency { index: 1, found: eur, expected: usd }
}

test "each line can take its own way, where a total's parts all have to take the same one" {
  var rates = Rates()
  rates.put(Quote.parse(eur, usd, buy: "1.08", sell: "1.10"))
  rates.put(Quote.parse(gbp, usd, buy: "1.27", sell: "1.29"))
  rates.put(Quote.parse(eur, chf, buy: "0.93", sell: "0.96"))
  (pounds, francs) = (amount("100 GBP"), amount("96 CHF"))
  total = Total.of([pounds, francs])
  expect refusal_of(() => rates.convert_total(total, usd, :half_even))
    == "there's no quote between CHF and USD"
  expect refusal_of(() => rates.convert_total(total, usd, :half_even, via: eur))
    == "there's no quote between GBP and EUR"

  results = [
    rates.convert(pounds, usd, :half_even),
    rates.convert(francs, usd, :half_even, via: eur),
  ]
  expect payables(Statement.of(results, usd, :half_even)) == "127.00 USD + 108.00 USD = 235.00 USD"
}
