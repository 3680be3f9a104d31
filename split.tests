// Examples of splitting an amount or a total, which have no module of their own.
import ./money {
  Amount, Currency, InvalidWeights, NoSuchLine, Quote, Rates, Ratio, Statement, Total,
}
import ./helpers { amount, eur, payables, remainders, usd }

// Reads text such as "1:0.5:1/3".
fn by(weights: Str) -> List<Ratio> { weights.split(':').map(weight => Ratio.parse(weight)) }

test "the first of equal shares takes the odd cent, and gives it back in a refund" {
  thirds = amount("100 USD").split(by("1:1:1"), :half_even)
  expect payables(thirds) == "33.34 USD + 33.33 USD + 33.33 USD = 100.00 USD"
  expect remainders(thirds) == "-1/150 + 1/300 + 1/300 = 0"
  expect payables(amount("-100 USD").split(by("1:1:1"), :half_even))
    == "-33.34 USD + -33.33 USD + -33.33 USD = -100.00 USD"
}

test "a split in cash pays whole coins, and nothing for a weight of zero" {
  shares = amount("100.02 CHF").split(by("1:0:1:1"), :half_up, :cash)
  expect payables(shares) == "33.35 CHF + 0.00 CHF + 33.35 CHF + 33.30 CHF = 100.00 CHF"
  expect remainders(shares) == "-0.01 + 0 + -0.01 + 0.04 = 0.02"
}

test "a split is the statement of its exact shares" {
  rounding = each(Round.all)
  shares =
    ["2001/1400 USD", "2001/700 USD", "2001/350 USD"].map(share => amount(share).round(:down))
  expect amount("10.005 USD").split(by("1:2:4"), rounding) == Statement.of(shares, usd, rounding)
}

test "zero splits into zeros" {
  expect payables(amount("0 USD").split(by("1:2"), :half_even)) == "0.00 USD + 0.00 USD = 0.00 USD"
}

test "a total is split part by part, in its usual order" {
  weights = by("0.5:1/3:1/6")
  total = Total.of([amount("1000 JPY"), amount("10 EUR")])
  expect total.split(weights, :half_even).map(payables)
    == ["5.00 EUR + 3.33 EUR + 1.67 EUR = 10.00 EUR", "500 JPY + 333 JPY + 167 JPY = 1000 JPY"]

  expect Total().split(weights, :half_even).is_empty()
}

test "each part of a total is split in the way named, and in its own coins" {
  total = Total.of([amount("1.01 CHF"), amount("2.1 JPY")])
  expect total.split(by("1:1"), :ceiling, :cash).map(payables)
    == ["0.55 CHF + 0.50 CHF = 1.05 CHF", "2 JPY + 1 JPY = 3 JPY"]
}

test "bad weights are refused, even for an empty total" {
  (weights, refusal, message) = each(
    (List<Ratio>(), InvalidWeights.empty, "a split needs at least one weight"),
    (by("0:0"), InvalidWeights.all_zero, "a split's weights can't all be zero"),
    (by("1:-1:-2"), InvalidWeights.negative(1), "weight 2 is negative"),
    (by("0:1:-1"), InvalidWeights.negative(2), "weight 3 is negative"),
    (by("-1/3:5"), InvalidWeights.negative(0), "weight 1 is negative"),
  )
  expect amount("10 USD").split(weights, :half_even) fails refusal
  expect Total.of([amount("10 USD")]).split(weights, :half_even) fails refusal
  expect Total().split(weights, :half_even) fails refusal
  expect "{refusal}" == message
}

test "the balancing share takes the odd cent, and gives it back in a refund" {
  expect payables(amount("100 USD").split_balanced(by("1:1:1"), :half_even, balancing: 2))
    == "33.33 USD + 33.33 USD + 33.34 USD = 100.00 USD"
  expect payables(amount("-100 USD").split_balanced(by("1:1:1"), :half_even, balancing: 2))
    == "-33.33 USD + -33.33 USD + -33.34 USD = -100.00 USD"
}

test "in cash, the balancing share gives up the odd coin" {
  shares = amount("100 CHF").split_balanced(by("1:1:1"), :half_up, balancing: 0, tender: :cash)
  expect payables(shares) == "33.30 CHF + 33.35 CHF + 33.35 CHF = 100.00 CHF"
  expect remainders(shares) == "1/30 + -1/60 + -1/60 = 0"
}

test "nobody is paid for sharing a bill, or pays for a weight of zero" {
  // The whole difference would make the first share -0.02.
  expect payables(amount("0.03 USD").split_balanced(by("1:1:1:1:1:1"), :half_up, balancing: 0))
    == "0.00 USD + 0.01 USD + 0.01 USD + 0.01 USD + 0.00 USD + 0.00 USD = 0.03 USD"
  expect payables(amount("100 USD").split_balanced(by("0:1:1:1"), :half_even, balancing: 0))
    == "0.00 USD + 33.34 USD + 33.33 USD + 33.33 USD = 100.00 USD"
}

test "the same share balances in each currency of a total" {
  total = Total.of([amount("1000 JPY"), amount("10 EUR")])
  expect total.split_balanced(by("1:1:1"), :half_even, balancing: 1).map(payables)
    == ["3.33 EUR + 3.34 EUR + 3.33 EUR = 10.00 EUR", "333 JPY + 334 JPY + 333 JPY = 1000 JPY"]

  francs = Total.of([amount("100 CHF")])
  expect francs.split_balanced(by("1:1:1"), :half_up, balancing: 1, tender: :cash).map(payables)
    == ["33.35 CHF + 33.30 CHF + 33.35 CHF = 100.00 CHF"]

  expect Total().split_balanced(by("1:1:1"), :half_even, balancing: 2).is_empty()
}

test "a position that names no share is refused, even for an empty total" {
  (weights, index) = (by("1:1:1"), each(3, -1))
  refusal = NoSuchLine { index, line_count: 3 }
  total = each(Total(), Total.of([amount("10 USD")]))
  expect amount("10 USD").split_balanced(weights, :half_even, index) fails NoSuchLine(refusal)
  expect total.split_balanced(weights, :half_even, index) fails NoSuchLine(refusal)
}

test "bad weights are reported before a wrong position" {
  expect amount("10 USD")
    .split_balanced(by("0:0"), :half_even, balancing: 4) fails InvalidWeights.all_zero
  expect Total().split_balanced(by("0:0"), :half_even, balancing: 4) fails InvalidWeights.all_zero
  expect Total().split_balanced([], :half_even, balancing: 0) fails InvalidWeights.empty
}

test "a split shows no quotes, but a statement of its converted shares does" {
  quote = Quote.parse(eur, usd, buy: "1.08", sell: "1.10")
  var rates = Rates()
  rates.put(quote)
  sevenths = by("1:1:1:1:1:1:1")
  converted = rates.convert(amount("100 EUR"), usd, :half_even)
  expect converted.exact.split(sevenths, :half_even).total.quotes().is_empty()

  shares = amount("100 EUR").split(sevenths, :half_even).lines
  results = shares.map(share => rates.convert(share.exact, usd, :half_even))
  statement = Statement.of(results, usd, :half_even)
  expect payables(statement) == "15.43 USD + ".repeat(6) + "15.42 USD = 108.00 USD"
  expect statement.lines.all(line => line.quotes() == [quote])
  expect statement.total.exchanges.size == 7 and statement.total.quotes() == [quote]
}

test "splitting a cent more can give one share a cent less" {
  expect payables(amount("10.04 USD").split(by("3:3:1"), :half_even))
    == "4.30 USD + 4.30 USD + 1.44 USD = 10.04 USD"
  expect payables(amount("10.05 USD").split(by("3:3:1"), :half_even))
    == "4.31 USD + 4.31 USD + 1.43 USD = 10.05 USD"
}

test "a split pays whole coins even if the unit isn't a decimal" {
  pound = Amount.parse("1", Currency("LSD", "1/240", cash_unit: "1/20"))
  shares = pound.split(by("1:1:1:1:1:1:1"), :half_even, :cash)
  expect payables(shares) == "0.15 LSD + ".repeat(6) + "0.1 LSD = 1 LSD"
  expect shares.lines.map(line => line.payable.to_units()) == [36, 36, 36, 36, 36, 36, 24]
  expect "{shares.lines[6].remainder}" == "3/70 LSD"
}
