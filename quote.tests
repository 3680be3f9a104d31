import ./helpers { amount, eur, refusal_of, usd }

fn euro_quote() -> Quote { Quote.parse(eur, usd, buy: "1.08", sell: "1.10") }

fn change(quote: Quote, given: Amount) -> Exchange {
  quote.exchange(given) else panic("the quote applies")
}

test "the dealer buys your base currency at the lower rate" {
  expect "{change(euro_quote(), amount("100 EUR"))}"
    == "100.00 EUR -> 108.00 USD at EUR/USD buy 1.08"
}

test "the dealer sells you the base currency at the higher rate" {
  expect "{change(euro_quote(), amount("110 USD"))}"
    == "110.00 USD -> 100.00 EUR at EUR/USD sell 1.1"
}

test "a refund uses the same side as its charge" {
  charge = amount(each("33.33 EUR", "33.33 USD"))
  expect change(euro_quote(), charge.neg()).received == change(euro_quote(), charge).received.neg()
}

test "a quote doesn't apply to a third currency" {
  expect euro_quote().exchange(amount("100 JPY")) is none
}

test "a quote that makes no sense is refused" {
  expect Quote.parse(eur, eur, "1", "1") fails InvalidQuote.same_currency
  expect Quote.parse(eur, usd, each("0", "-1"), "1") fails InvalidQuote.rate_not_positive
  expect Quote.parse(eur, usd, "1", each("0", "-1")) fails InvalidQuote.rate_not_positive
  expect Quote.parse(eur, usd, "1.10", "1.08") fails InvalidQuote.buy_above_sell
  expect Quote.parse(eur, usd, "1,08", "1.10") fails NotANumber { text: "1,08" }
}

test "a single rate can stand on both sides" {
  expect "{Quote.parse(eur, usd, "1.09", "1.090")}" == "EUR/USD buy 1.09 sell 1.09"
}

test "changing money there and back costs the spread" (cents: u32, low: u16, spread: u8) {
  quote = Quote(eur, usd, Ratio(Int(low) + 1, 1000), Ratio(Int(low) + 1 + spread, 1000))
  start = Amount.from_units(Int(cents) + 1, each(eur, usd))
  back = change(quote, change(quote, start).received).received
  expect back.compare(start) == if spread == 0 { 0 } else { -1 }
}

test "a refusal's message gives the first fault" {
  expect refusal_of(() => Quote.parse(eur, eur, "0", "1"))
    == "a quote needs two different currencies"
  expect refusal_of(() => Quote.parse(eur, usd, "0", "1"))
    == "a quote's rates have to be more than zero"
  expect refusal_of(() => Quote.parse(eur, usd, "1.10", "1.08"))
    == "the dealer's buying rate is above its selling rate, so they may be swapped"
}
