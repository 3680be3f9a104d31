# money

This is a Stet package for programs that hold sums in several currencies, such as an expense tool or an online shop. Amounts stay exact, at any size, until you round them. Each rounded result gives you the amount to pay, the remainder that's left over, and the quotes that were used.

## A first example

This example turns receipts in three currencies into a statement in dollars. Make a program beside this package's folder, which is called `money` here, and add the package to it. `shop` is any scope that you like.

```sh
stet new expenses tool empty
cd expenses
stet add ../money shop/money
```

Put this in src/main.stet:

```stet
import shop/money { Amount, Currency, Quote, Rates, Statement }

fn main() {
  usd = Currency("USD", "0.01")
  eur = Currency("EUR", "0.01")
  gbp = Currency("GBP", "0.01")

  var rates = Rates()
  rates.put(Quote.parse(eur, usd, buy: "1.08", sell: "1.10"))
  rates.put(Quote.parse(gbp, usd, buy: "1.27", sell: "1.29"))

  receipts = [Amount.parse("10.05", eur), Amount.parse("24.90", gbp), Amount.parse("5", usd)]
  results = receipts.map(receipt => rates.convert(receipt, usd, :half_even))
  statement = Statement.of(results, usd, :half_even)

  for at, line in statement.lines {
    Console.print("{receipts[at]}: pay {line.payable}, remainder {line.remainder}")
  }

  Console.print("Total: pay {statement.total.payable}, remainder {statement.total.remainder}")
  for quote in statement.total.quotes() { Console.print("Used {quote}") }
}
```

Then `stet run` prints:

```text
10.05 EUR: pay 10.86 USD, remainder -0.006 USD
24.90 GBP: pay 31.62 USD, remainder 0.003 USD
5.00 USD: pay 5.00 USD, remainder 0.00 USD
Total: pay 47.48 USD, remainder -0.003 USD
Used EUR/USD buy 1.08 sell 1.1
Used GBP/USD buy 1.27 sell 1.29
```

The first receipt is worth exactly 10.854 USD. It's paid as 10.86 so that the lines add up to the total, and its remainder shows that.

demo/main.stet is a longer expense report, with cash and a middle currency. To see it, run `stet run demo/main.stet` in this package's folder.

## Currencies and amounts

No currencies are built in. You declare each one with its code and its smallest unit, and with its smallest coin if that's larger, as in `Currency("CHF", "0.01", cash_unit: "0.05")`.

An `Amount` is in one currency, and you can add, subtract and scale it without any rounding. To hold several currencies at once, use a `Total`, which keeps a figure for each and prints as `33.35 CHF + 12.50 EUR`.

**Declare each currency once.** Two declarations of one code that differ in a unit or a coin are two currencies. They print alike and can't share quotes, so a refusal can read "there's no quote between EUR and USD" while your rates have a EUR/USD quote.

Numbers are read and printed as `-12.50` or `1/3`, with no separators or exponents. To save a remainder, save the text of its `value`. There's no limit on digits, and the time grows with their square, so **limit the length of text from strangers.**

## Rounding

You always name the way to round: `:half_even`, `:half_up`, `:half_down`, `:up` (away from zero), `:down`, `:ceiling` or `:floor`. Pass `:cash` after it to round to the smallest coin.

```stet
share = Amount.parse("100", chf).scale(Ratio(1, 3)).round(:half_up, :cash)
Console.print("{share.payable}, {share.remainder}")  // 33.35 CHF, -1/60 CHF
```

The remainder is the exact amount minus the payable one, so it's negative if more is paid. To carry on without a rounding, use the result's `exact`.

## Quotes and conversion

In a quote for EUR/USD, `buy` is the dollars that the dealer pays for a euro, and `sell` is the dollars that it charges for one. So euros become dollars by multiplying by `buy`, and dollars become euros by dividing by `sell`. If you have one rate, give it twice.

`Rates` holds one quote for each pair. **A new quote replaces the one for its pair, whichever currency is the base,** so putting USD/EUR drops EUR/USD.

A conversion is direct, or goes through the middle currency that you name with `via`. It never looks for another way, and fails with `NoQuote` if a quote is missing. Neither a middle currency nor the parts of a converted total are rounded.

**A total's middle currency applies to every part** that isn't already in the target currency, even one with a direct quote. To let each part take its own way, convert the parts separately and make a statement of the results.

**A trip there and back can gain** if a payment is rounded up, or if the money comes back another way, since quotes aren't checked against each other.

## Statements

`Statement.of` has a line for each result, in order, and a total that's their exact sum, rounded once. The results may come from different rates, or from other statements, and only their exact amounts and exchanges count. A result in another currency fails with `WrongCurrency`.

The way of rounding applies to the total alone, so **even with `:floor` a line can go up.** Each line goes to the unit or coin just below or just above its exact amount, so that the lines add up and move least in all. In a tie, the earlier line goes away from zero.

### Bills that are already paid

**A statement rounds afresh,** and ignores what its results said to pay. Three bills of 10.02 CHF are each paid in cash as 10.00, but their statement in cash lists 10.05, 10.00 and 10.00. To list what was really paid, make the statement from each `payable`:

```stet
bills = List.filled(3, Amount.parse("10.02", chf).round(:half_even, :cash))
paid = bills.map(bill => bill.payable.round(:half_even, :cash))
till = Statement.of(paid, chf, :half_even, :cash)
Console.print("{till.total.payable}")  // 30.00 CHF
```

Those figures are already whole units or coins, so none moves if you name the tender that they were paid in. Such a statement shows no quotes.

## Splitting an amount

A split is the statement of an amount's exact shares. The weights are ratios, and needn't sum to one. `Total.split` gives one statement for each of its currencies.

```stet
shares = Amount.parse("10", usd).split([Ratio(1, 1), Ratio(2, 1)], :half_even)
Console.print("{shares.lines.map(line => line.payable)}")  // [3.33 USD, 6.67 USD]
```

Bad weights fail with `InvalidWeights`, which is `:empty`, `:negative(index)` or `:all_zero`. The index in any refusal counts from 0, but its message counts from 1.

**A split shows no quotes,** even if its amount came from a conversion. To keep them, split first, convert each share's `exact`, and make a statement of those results.

**Splitting a cent more can give one share a cent less.** Split 3:3:1, 10.04 USD gives 4.30, 4.30 and 1.44, but 10.05 USD gives 4.31, 4.31 and 1.43.

## Choosing the line that takes the odd cent

`Statement.balanced` and `split_balanced` take the index of a *balancing line*, counted from 0. Each other line is rounded by itself in the way named, and that line takes the difference. The total is the same as without it. In a total's split, the same line balances in every currency.

```stet
item = rates.convert(Amount.parse("10.05", eur), usd, :half_even)
shipping = rates.convert(Amount.parse("4.90", eur), usd, :half_even)
order = Statement.balanced([item, item, shipping], usd, :half_even, balancing: 2)
Console.print("{order.lines.map(line => line.payable)}")  // [10.85 USD, 10.85 USD, 5.30 USD]
```

An index that names no line fails with `NoSuchLine`, but a wrong currency or bad weights are reported first.

**A balancing line can't always take it all.** Like any line, it stays less than one unit or coin from its exact amount. So one that's already whole, such as shipping of exactly 5.00 USD, doesn't move. What it can't take goes to as few other lines as possible, so an item's figure can still change. To find such an item, compare its line's `payable` with that of `line.exact.round(...)`.

## Refunds

A negative amount is a refund. It uses the same side of a quote as its charge, so at the same quotes their exact amounts cancel. A debt that you hold as a negative amount is converted in that way too.

The payable amounts are sure to cancel only in a full refund at the same quotes, with `:floor` and `:ceiling` swapped. Otherwise the customer can end up ahead or behind. With `:floor` both times, 10.05 EUR is charged as 10.85 USD and refunded as 10.86. An item that's 10.86 on a statement can be 10.85 when it's refunded alone.

**To pay back what was paid, negate that payable figure,** as in `line.payable.neg()`.

## Speed

Everyday sums are quick. But an exact number grows long after years of unrounded interest, or in a split by thousands of converted receipts, and then it matters how you add. These times are from one machine.

- **Total a list with `Total.of`,** which takes about as long as a statement, or less. Adding long amounts one at a time, by `add` or `sub`, is slow. The exact shares of a split by 100,000 converted receipts take 1 s with `Total.of`, and about 90 s one at a time.
- **Add interest by itself.** `balance.add(balance.scale(rate))` takes 2 s for thirty years of days, and so does `sub`, if the rate is a short decimal or fraction. Add a fee or a payment afterward. If you first combine it with the interest, or put all three in a statement, thirty years take minutes.
- **Keep a split's weights simple.** Shares are exact, so each is about as long as the sum of the weights. Thousands of different denominators among the weights cost time and memory.
- **Don't make each statement from the last one's total.** A total carries every earlier exchange, so the time grows with the square of the receipts: about 25 s for 5,000 converted ones. Keep the results in a list and make one statement of them all, which takes 0.04 s. To show a running figure meanwhile, add each result's `exact` to an amount and round that, which takes 0.1 s in all.

## All the calls

| Type | What it is | Calls |
|-|-|-|
| `Ratio` | An exact fraction | `Ratio(1, 3)`, `parse("0.0825")`, `add`, `sub`, `mul`, `div`, `neg`, `compare`, `sign` |
| `Currency` | A code, a smallest unit and a smallest coin | `Currency(code, unit, cash_unit)` |
| `Amount` | An exact `value` in one `currency` | `parse`, `from_units`, `to_units`, `add`, `sub`, `neg`, `scale`, `compare`, `round`, `split`, `split_balanced` |
| `Total` | A figure for each currency | `Total()`, `of`, `get`, `parts`, `is_zero`, `scale`, `round`, `split`, `split_balanced`, and in place `add`, `sub`, `add_total` |
| `Quote` | A dealer's two rates for a pair | `Quote(base, counter, buy, sell)`, `parse`, `exchange` |
| `Rates` | The latest quote for each pair | `Rates()`, `put`, `get`, `remove`, `convert`, `convert_total` |
| `Rounded` | What `round` and each conversion return | `payable`, `remainder`, `exact`, `exchanges`, `quotes()` |
| `Statement` | A `total`, and `lines` that add up to it, each a `Rounded` | `Statement.of(results, currency, rounding)`, `Statement.balanced(results, currency, rounding, balancing)` |

## What's proved

Stet's prover shows that these hold for amounts of any size.

- **Arithmetic is exact.** Sums, differences and scaling lose nothing. `add`, `sub` and `compare` refuse amounts in different currencies, and a total keeps them apart. `==` goes by value, and equal totals list the same parts in the same order.
- **What you give is what you get.** A number, a currency or a quote has the values that you wrote, and is refused exactly when it isn't valid. A printed ratio reads back as the same number.
- **Rounding hides nothing.** The payable amount plus the remainder is the exact amount. The payable amount is a whole number of units, or of coins for cash, and is less than one of those from the exact amount. It's rounded in the way that you named, except on a line of a statement or a split.
- **A conversion uses the right side of each quote,** on the way that you named, and is refused exactly when one of those quotes is missing. Its result shows the quotes that produced it, and no others.
- **A trip there and back never gains,** if the amount isn't negative and goes both ways by the same quotes. That holds of the exact amounts, and of the payable ones if both are rounded with `:floor`.
- **Statements and splits add up.** Their lines keep their exact amounts or shares, and the payable figures add up to the payable total. With no balancing line, no other choice of neighboring units or coins adds up and moves the lines less.
- **A balancing line spares the others.** It takes the whole difference whenever that leaves it less than a unit or coin from its exact amount, and otherwise as few other lines as possible give way. Naming one never changes the total of a statement, or of an amount's split.
- **A full refund undoes every figure** of an amount's conversion, a statement or an amount's split. That takes the same quotes, the same tender and balancing line, and the same rounding with `:floor` and `:ceiling` swapped.

The proofs are about calls that return, and they rely on the claims of Stet's `big` package. They say nothing about time or memory.

`Ratio.inverse` panics on zero, and so do `exact_steps` and `rounded_steps` on a step that isn't positive. The package's own calls are proved never to do that. It also has six `panic` calls that only a bug in it could reach: five for a division by zero, and one for a quote that's stored under the wrong pair.

## What's only tested

- Whether a number prints as a decimal or a fraction, and with how many places, is only tested. So is the text of a total, a quote, an exchange or a refusal.
- When a balancing line can't take it all, it's only tested that the lines which take the rest leave the least sum of remainders.
- Speed is only tested. The scripts run 200,000 amounts in 200 currencies, and time statements of 100,000 lines, totals of long lists and thirty years of interest.

The tests also compare arithmetic and conversions with separate models, on small numbers and on those of hundreds of digits. They compare statements and splits with a model that tries every choice.

To check all of this, run `stet prove --thorough` and then `stet test --thorough --scripts` in this package's folder. NOTES.md has the finer rules, and AGENTS.md has a map of the files.
