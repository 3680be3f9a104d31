import ./helpers { amount, chf, eur, jpy, usd }
import ./quote { Side }

fn board() -> Rates {
  var rates = Rates()
  rates.put(Quote.parse(eur, usd, buy: "1.08", sell: "1.10"))
  rates.put(Quote.parse(eur, jpy, buy: "160", sell: "164"))
  rates.put(Quote.parse(chf, eur, buy: "1.04", sell: "1.06"))
  rates
}

test "a conversion gives a payable amount, a remainder and its quote" {
  dollars = board().convert(amount("19.99 EUR"), usd, :half_even)
  expect dollars.payable == amount("21.59 USD") and dollars.remainder == amount("-0.0008 USD")
  expect dollars.quotes() == [Quote.parse(eur, usd, buy: "1.08", sell: "1.10")]
  expect dollars.exchanges.map(exchange => exchange.side) == [Side.buy]
}

test "the other direction uses the other side of the same quote" {
  euros = board().convert(amount("100 USD"), eur, :down)
  expect euros.payable == amount("90.90 EUR") and euros.remainder == amount("1/110 EUR")
  expect euros.exchanges.map(exchange => exchange.side) == [Side.sell]
}

test "a conversion can be paid in cash" {
  francs = board().convert(amount("100 EUR"), chf, :down, :cash)
  expect francs.payable == amount("94.30 CHF") and francs.exact == amount("5000/53 CHF")
}

test "an amount that's already in the currency is only rounded" {
  dollars = Rates().convert(amount("1.005 USD"), usd, :half_up)
  expect dollars.payable == amount("1.01 USD") and dollars.exchanges.is_empty()
}

test "without a quote it's refused, even if a way round exists or the amount is zero" {
  expect board().convert(amount(each("5 USD", "0 USD")), jpy, :down) fails NoQuote { .. }
  expect "{NoQuote { from: usd, to: jpy }}" == "there's no quote between USD and JPY"
}

test "a quote doesn't apply to another declaration of its currency's code" {
  expect board().convert(amount("5 EUR"), Currency("USD", "0.001"), :down) fails NoQuote { .. }
}

test "a new quote replaces the old one, whichever way round it's written" {
  var rates = board()
  rates.put(each(Quote.parse(eur, usd, "2", "4"), Quote.parse(usd, eur, "0.25", "0.5")))
  expect rates.convert(amount("1 EUR"), usd, :down).payable == amount("2 USD")
  expect rates.convert(amount("1 USD"), eur, :down).payable == amount("0.25 EUR")
}

test "a withdrawn quote no longer applies, and earlier results keep it" {
  var rates = board()
  earlier = rates.convert(amount("1 EUR"), usd, :down)
  if each(true, false) { rates.remove(eur, usd) } else { rates.remove(usd, eur) }
  expect rates.convert(amount("1 EUR"), usd, :down) fails NoQuote { .. }
  expect earlier.quotes()[0].buy == Ratio(108, 100) and rates.get(jpy, eur) is not none
}

test "each half of a conversion through a middle currency uses its own side" {
  yen = board().convert(amount("100 USD"), jpy, :half_even, via: eur)
  expect yen.exchanges.map(exchange => "{exchange}") == [
    "100.00 USD -> 1000/11 EUR at EUR/USD sell 1.1",
    "1000/11 EUR -> 160000/11 JPY at EUR/JPY buy 160",
  ]
  expect yen.payable == amount("14545 JPY") and yen.remainder == amount("5/11 JPY")
}

test "the middle currency isn't rounded" {
  // Rounding the 0.0090... EUR down on the way would leave nothing.
  expect board().convert(amount("0.01 USD"), jpy, :down, via: eur).payable == amount("1 JPY")
}

test "a named middle currency is used even if there's a direct quote" {
  var rates = board()
  rates.put(Quote.parse(usd, jpy, "150", "151"))
  expect rates.convert(amount("11 USD"), jpy, :down).payable == amount("1650 JPY")
  expect rates.convert(amount("11 USD"), jpy, :down, via: eur).payable == amount("1600 JPY")
}

test "a refusal names the half that has no quote" {
  expect refusal(amount("1 USD"), eur, via: chf) == NoQuote { from: usd, to: chf }
  expect refusal(amount("1 EUR"), usd, via: chf) == NoQuote { from: chf, to: usd }
}

fn refusal(start: Amount, to: Currency, via: Currency) -> NoQuote? {
  rates = board()
  _ = rates.convert(start, to, :down, via: via) catch missing { return missing }
  none
}

test "a middle currency that's one of the two ends changes nothing" {
  direct = board().convert(amount("7 USD"), eur, :down)
  expect board().convert(amount("7 USD"), eur, :down, via: each(usd, eur)) == direct
  expect board().convert(amount("7 USD"), usd, :down, via: eur).payable == amount("7 USD")
}

test "a trip there and back costs each spread, and shrinks a negative amount alike" {
  (to, kept) = each((eur, Ratio(108, 110)), (jpy, Ratio(108 * 160, 110 * 164)))
  start = amount(each("100 USD", "0 USD", "-100 USD"))
  there = board().convert(start, to, :up, via: eur)
  expect board().convert(there.exact, usd, :up, via: eur).exact == start.scale(kept)
}

test "rounding up each payment can gain on a trip there and back, and the remainders show it" {
  there = board().convert(amount("1 JPY"), eur, :up)
  back = board().convert(there.payable, jpy, :up)
  expect back.payable == amount("2 JPY")
  expect there.remainder == amount("-4/1025 EUR") and back.remainder == amount("-0.4 JPY")
}

test "a refund cancels its charge's exact amount, but what's paid depends on the rounding" {
  charge = board().convert(amount("10.05 EUR"), usd, :floor)
  (rounding, paid) = each(
    (Round.floor, "-10.86 USD"),
    (Round.ceiling, "-10.85 USD"),
    (Round.half_even, "-10.85 USD"),
  )
  refund = board().convert(amount("-10.05 EUR"), usd, rounding)
  expect refund.exact == charge.exact.neg()
  expect charge.payable == amount("10.85 USD") and refund.payable == amount(paid)
}

test "a mixed total becomes one figure, with the quotes of all its parts" {
  total = Total.of([amount("5 USD"), amount("10 EUR"), amount("1640 JPY"), amount("-10 CHF")])
  dollars = board().convert_total(total, usd, :half_even, via: eur)
  expect dollars.payable == amount("15.37 USD") and dollars.remainder == amount("-0.002 USD")
  expect dollars.exchanges.map(exchange => "{exchange}") == [
    "-10.00 CHF -> -10.40 EUR at CHF/EUR buy 1.04",
    "-10.40 EUR -> -11.232 USD at EUR/USD buy 1.08",
    "10.00 EUR -> 10.80 USD at EUR/USD buy 1.08",
    "1640 JPY -> 10.00 EUR at EUR/JPY sell 164",
    "10.00 EUR -> 10.80 USD at EUR/USD buy 1.08",
  ]
  expect dollars.quotes().map(quote => "{quote.base}/{quote.counter}")
    == ["CHF/EUR", "EUR/USD", "EUR/JPY"]
}

// A negative part uses the same side of a quote as a positive one. The other side would give zero.
test "euros that just cover a negative part in dollars are still worth something in euros" {
  total = Total.of([amount("100 EUR"), amount("-108 USD")])
  expect board().convert_total(total, usd, :half_even).exact == amount("0 USD")
  expect board().convert_total(total, eur, :half_even).payable == amount("1.82 EUR")
}

test "a total is rounded once, and not part by part" {
  // Each part is worth less than a cent.
  total = Total.of([amount("0.01 USD"), amount("1 JPY")])
  expect board().convert_total(total, eur, :down).payable == amount("0.01 EUR")
}

test "one part without a quote refuses the whole total, unless it comes to zero" {
  var total = Total.of([amount("1 EUR"), amount("1 JPY")])
  expect board().convert_total(total, usd, :down) fails NoQuote { .. }
  total.sub(amount("1 JPY"))
  expect board().convert_total(total, usd, :down).payable == amount("1.08 USD")
}

test "an empty total is zero in any currency" {
  francs = Rates().convert_total(Total(), chf, :up, :cash)
  expect francs.payable == amount("0 CHF") and francs.quotes().is_empty()
}
