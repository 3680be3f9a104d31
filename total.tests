import ./helpers { amount, chf, eur, jpy, usd }

test "each currency keeps its own figure" {
  total = Total.of([amount("3 USD"), amount("12.50 EUR"), amount("0.25 USD"), amount("-500 JPY")])
  expect "{total}" == "12.50 EUR + -500 JPY + 3.25 USD"
  expect total.get(usd) == amount("3.25 USD") and total.get(chf) == amount("0 CHF")
}

test "a part that comes to zero is gone" {
  var total = Total.of([amount("1/3 USD"), amount("0 EUR")])
  expect not total.is_zero()
  total.sub(amount("1/3 USD"))
  expect total.is_zero() and total == Total() and "{total}" == "0"
}

test "the order of adding doesn't matter" {
  expect Total.of([amount("1 USD"), amount("2 EUR")])
    == Total.of([amount("2 EUR"), amount("1 USD")])
}

test "two declarations that only share a code keep separate figures" {
  total = Total.of([amount("1 USD"), Amount.parse("1", Currency("USD", "0.001"))])
  expect "{total}" == "1.00 USD + 1.000 USD"
}

test "parts that share a code have one order, whatever the order of adding" {
  parts = [
    Amount.parse("1", Currency("EUR", "0.001")),
    Amount.parse("2", Currency("USD", "0.01", cash_unit: "0.05")),
    Amount.parse("3", Currency("USD", "0.01")),
    Amount.parse("4", Currency("USD", "0.001", cash_unit: "1")),
  ]

  var left = List<Amount>(), total = Total()
  left.extend(parts)
  while not left.is_empty() { total.add(left.remove(each(0..left.size))) }
  expect total.parts() == parts
  expect total.round(:down).map(rounded => rounded.exact) == parts
  expect "{total}" == "1.000 EUR + 2.00 USD + 3.00 USD + 4.000 USD"
}

// If listing took time in proportion to the square of the parts, this would run out of time.
test "thousands of parts that share a code are listed quickly" {
  var smallest_first = List<Amount>()
  for coin in 1..=20_000 {
    smallest_first.push(Amount.from_units(1, Currency("PTS", "1", cash_unit: "{coin}")))
  }

  expect Total.of(smallest_first).parts() == smallest_first.reversed()
}

test "each part is rounded in its own currency" {
  shares = Total.of([amount("100 JPY"), amount("10 CHF")]).scale(Ratio(1, 3)).round(:half_up, :cash)
  expect shares.map(share => share.payable) == [amount("3.35 CHF"), amount("33 JPY")]
  expect shares.map(share => share.remainder) == [amount("-1/60 CHF"), amount("1/3 JPY")]
}

type Place = Int where 0 <= it <= 2
type Small = Int where -3 <= it <= 3
type Step = add(Place, Small) | sub(Place, Small) | merge(Small, Small) | scale(Small)

test "a total matches a counter for each currency" (steps: List<Step>) {
  currencies = [eur, jpy, usd]
  var total = Total(), thirds = [0; 3]
  for step in steps.first_items(30) {
    match step {
      :add(at, n) => {
        total.add(Amount { value: Ratio(n, 3), currency: currencies[at] })
        thirds[at] += n
      }
      :sub(at, n) => {
        total.sub(Amount { value: Ratio(n, 3), currency: currencies[at] })
        thirds[at] -= n
      }
      :merge(euros, dollars) => {
        total.add_total(Total.of([amount("{dollars}/3 USD"), amount("{euros}/3 EUR")]))
        thirds[0] += euros
        thirds[2] += dollars
      }
      :scale(n) => {
        total = total.scale(Ratio(n, 1))
        for edit count in thirds { count *= n }
      }
    }

    var parts = List<Amount>()
    for at, count in thirds {
      if count != 0 {
        parts.push(Amount { value: Ratio(count, 3), currency: currencies[at] })
      }
    }

    expect total.parts() == parts
  }
}
