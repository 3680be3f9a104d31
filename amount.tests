import ./helpers { amount, eur, jpy, refusal_of, usd }

test "amounts of one currency add, subtract and compare" {
  expect amount("0.10 USD").add(amount("0.20 USD")) == amount("0.30 USD")
  expect amount("5 USD").sub(amount("7.25 USD")) == amount("-2.25 USD")
  expect amount("9.99 USD").compare(amount("10 USD")) == -1
}

test "amounts of different currencies don't, even if one is zero" {
  dollars = amount("1 USD")
  euros = amount(each("1 EUR", "0 EUR"))
  expect dollars.add(euros) fails CurrencyMismatch { .. }
  expect dollars.sub(euros) fails CurrencyMismatch { .. }
  expect dollars.compare(euros) fails CurrencyMismatch { .. }
  expect "{CurrencyMismatch { left: usd, right: eur }}"
    == "USD and EUR can't be combined without a quote"
}

test "two declarations that only share a code don't mix" {
  mills = Currency("USD", "0.001")
  expect amount("1 USD").add(Amount.parse("1", mills)) fails CurrencyMismatch { .. }
  expect "{CurrencyMismatch { left: usd, right: mills }}"
    == "USD was declared twice, with different units"
}

test "scaling loses nothing" {
  third = amount("100 USD").scale(Ratio(1, 3))
  expect third.scale(Ratio(3, 1)) == amount("100 USD")
  expect amount("19.99 USD").scale(Ratio.parse("0.0825")) == amount("1.649175 USD")
}

test "an amount prints exactly, with at least its currency's places" {
  text = each("5.00 USD", "-0.50 USD", "0.00 USD", "0.004 USD", "100/3 USD", "500 JPY", "0.5 JPY")
  expect "{amount(text)}" == text
}

test "smallest units go in and come out the same" (count: Int) {
  currency = each(usd, jpy, Currency("MRU", "0.2"), Currency("ETH", "0.000000000000000001"))
  expect Amount.from_units(count, currency).to_units() == count
}

test "units are counted only if that loses nothing" {
  expect amount("19.99 USD").to_units() == 1999
  expect amount("19.995 USD").to_units() fails UnitsError.not_whole
  expect amount("92233720368547758.07 USD").to_units() == Int.max_value()
  expect amount("92233720368547758.08 USD").to_units() fails UnitsError.too_large
}

test "a refusal to count units says why" {
  expect refusal_of(() => amount("19.995 USD").to_units())
    == "the amount isn't a whole number of smallest units, so round it first"
  expect refusal_of(() => amount("-92233720368547758.09 USD").to_units())
    == "the amount has more smallest units than an Int can hold"
}
