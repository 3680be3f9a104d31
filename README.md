# money

A Stet package for sums in several currencies. Amounts stay exact, at any size, until you round them, and every rounding shows its remainder and the quotes that led to it.

Add it with `stet add DIR shop/money`, where DIR is this folder and `shop` is any scope that you like.

```stet
import shop/money { Amount, Currency, Quote, Rates, Ratio, Statement, Total }

fn main() {
  usd = Currency("USD", "0.01")
  eur = Currency("EUR", "0.01")
  chf = Currency("CHF", "0.01", cash_unit: "0.05")

  share = Amount.parse("100", chf).scale(Ratio(1, 3)).round(:half_up, :cash)
  Console.print("{share.payable}, {share.remainder}")  // 33.35 CHF, -1/60 CHF

  var rates = Rates()
  rates.put(Quote.parse(eur, usd, buy: "1.08", sell: "1.10"))
  rates.put(Quote.parse(eur, chf, buy: "0.93", sell: "0.96"))

  price = rates.convert(Amount.parse("19.99", eur), usd, :half_even)
  Console.print("{price.payable}, {price.remainder}")  // 21.59 USD, -0.0008 USD
  Console.print("{price.quotes()[0]}")  // EUR/USD buy 1.08 sell 1.1

  total = Total.of([share.payable, Amount.parse("12.50", eur)])
  Console.print("{total}")  // 33.35 CHF + 12.50 EUR
  refund = rates.convert_total(total, usd, :half_even, via: eur)
  Console.print("{refund.payable.to_units()} cents")  // 5102 cents

  // A statement's lines add up to its total. Rounded alone, each of these would be 10.85.
  taxi = rates.convert(Amount.parse("10.05", eur), usd, :half_even)
  report = Statement.of([taxi, taxi], usd, :half_even)
  Console.print("{report.lines.map(line => line.payable)}")  // [10.86 USD, 10.85 USD]
  Console.print("{report.total.payable}")  // 21.71 USD

  // A statement rounds afresh, so for these bills it would say 30.05. To list what was really paid,
  // give it their payable figures.
  bills = List.filled(3, Amount.parse("10.02", chf).round(:half_even, :cash))
  paid = bills.map(bill => bill.payable.round(:half_even, :cash))
  till = Statement.of(paid, chf, :half_even, :cash)
  Console.print("{till.lines.map(line => line.payable)}")  // [10.00 CHF, 10.00 CHF, 10.00 CHF]
  Console.print("{till.total.payable}")  // 30.00 CHF

  // A split is the statement of an amount's shares.
  discount = Amount.parse("10", usd).split([Ratio(1, 1), Ratio(2, 1)], :half_even)
  Console.print("{discount.lines.map(line => line.payable)}")  // [3.33 USD, 6.67 USD]

  // In this order the shipping line takes the odd cent, so each item keeps its price of 10.85.
  item = rates.convert(Amount.parse("10.05", eur), usd, :half_even)
  shipping = rates.convert(Amount.parse("4.90", eur), usd, :half_even)
  order = Statement.balanced([item, item, shipping], usd, :half_even, balancing: 2)
  Console.print("{order.lines.map(line => line.payable)}")  // [10.85 USD, 10.85 USD, 5.30 USD]
  Console.print("{order.total.payable}")  // 27.00 USD
}
```

demo/main.stet is an expense report to start from. Build it with `stet build demo/main.stet -o tmp/demo`, and run `tmp/demo`.

## Calls

| Type | What it is | Calls |
|-|-|-|
| `Ratio` | An exact fraction | `Ratio(1, 3)`, `parse("0.0825")`, `add`, `sub`, `mul`, `div`, `neg`, `compare`, `sign` |
| `Currency` | A code, a smallest unit and a smallest coin | `Currency(code, unit, cash_unit)` |
| `Amount` | An exact `value` in one `currency` | `parse`, `from_units`, `to_units`, `add`, `sub`, `neg`, `scale`, `compare`, `round`, `split`, `split_balanced` |
| `Total` | A figure for each currency | `Total()`, `of`, `get`, `parts`, `is_zero`, `scale`, `round`, `split`, `split_balanced`, and in place `add`, `sub`, `add_total` |
| `Quote` | A dealer's two rates for a pair | `Quote(base, counter, buy, sell)`, `parse`, `exchange` |
| `Rates` | The latest quote for each pair | `Rates()`, `put`, `get`, `remove`, `convert`, `convert_total` |
| `Rounded` | What `round` and each conversion return | `payable`, `remainder`, `exact`, `exchanges`, `quotes()` |
| `Statement` | A `total`, and `lines` that add up to it, each a `Rounded` | `Statement.of(results, currency, rounding)`, `Statement.balanced(results, currency, rounding, balancing)` |

- **Rounding.** You always name the way: `:half_even`, `:half_up`, `:half_down`, `:up` (away from zero), `:down`, `:ceiling` or `:floor`. Pass `:cash` after it to round to the smallest coin. To carry on without a rounding, use a result's `exact`.
- **Sides.** In a quote for EUR/USD, `buy` is the dollars that the dealer pays for a euro, and `sell` is the dollars that it charges for one. So euros become dollars by multiplying by `buy`, and dollars become euros by dividing by `sell`. If you have one rate, give it twice.
- **Routes.** A conversion is direct, or goes through the currency that you name with `via`. It never looks for another way, and fails with `NoQuote`. Neither a middle currency nor the parts of a converted total are rounded.
- **Statements.** The results may come from any boards, or from other statements, and only their exact amounts and exchanges count. With no balancing line, the way of rounding applies to the total alone, so even with `:floor` a line can go up. Each line goes to the unit or coin just below or just above its exact amount, so that the lines add up and move least in all. In a tie, the earlier line goes away from zero. A result in another currency fails with `WrongCurrency`.
- **A statement rounds afresh,** and ignores what its results said to pay. Three bills of 10.02 CHF are each paid in cash as 10.00, but their statement in cash lists 10.05, 10.00 and 10.00. To list what was really paid, make the statement from each `payable`, as above. Those are already whole units or coins, so with the tender that they were paid in, none moves. Such a statement shows no quotes.
- **Splits.** Weights are ratios, and needn't sum to one. `Total.split` gives one statement for each part, with no quote. A split fails with `InvalidWeights`: `:empty`, `:negative(index)` or `:all_zero`. The index in a refusal counts from 0, and its message counts from 1. Shares are exact, so each is about as long as the sum of the weights, and thousands of different denominators among those cost time and memory.
- **Balancing lines.** `Statement.balanced` and `split_balanced` take the index of one line, from 0. The total is the same as without it. Each other line is rounded by itself in the way named, and that line takes the difference, in every currency of a total. An index that names no line fails with `NoSuchLine`, unless a currency or the weights are wrong too.
- **A balancing line can't always take it all.** Like any line, it stays less than one unit or coin from its exact amount. So one that's already whole, such as shipping of exactly 5.00 USD, doesn't move. What it can't take goes to as few other lines as possible, so an item's figure can still change. To find such an item, compare its line's `payable` with that of `line.exact.round(...)`.
- **Refunds.** A negative amount is a refund. It uses the same side of a quote as its charge, so at the same quotes their exact amounts cancel. The payable ones are sure to cancel only in a full refund at the same quotes, with `:floor` and `:ceiling` swapped. Otherwise the customer can end up or down: with `:floor` both times, 10.05 EUR is charged as 10.85 USD and refunded as 10.86, and an item that's 10.86 on a statement can be 10.85 when it's refunded alone. **To pay back what was paid, negate that payable figure,** as in `line.payable.neg()`.
- **Declare each currency once.** Two declarations of one code that differ in a unit or a coin are two currencies. They print alike and can't share quotes, so a refusal can read "there's no quote between EUR and USD" while the board has a EUR/USD quote.
- **Text.** Numbers are read and printed as `-12.50` or `1/3`, with no separators or exponents. To save a remainder, save the text of its `value`. There's no limit on digits, and the time grows with their square, so limit the length of text from strangers.

## Speed

Everyday sums are quick. But an exact number grows long after years of unrounded interest, or in a split by thousands of converted receipts, and then it matters how you add. These times are from one machine.

- **Total a list with `Total.of`,** which takes about as long as a statement, or less. Adding long amounts one at a time, by `add` or `sub`, is slow. The exact shares of a split by 100,000 converted receipts take 1 s with `Total.of`, and about 90 s one at a time.
- **Add interest by itself.** `balance.add(balance.scale(rate))` takes 2 s for thirty years of days, and so does `sub`, if the rate is a short decimal or fraction. Add a fee or a payment afterward. If you first combine it with the interest, or put all three in a statement, thirty years take minutes.
- **Don't make each statement from the last one's total.** A total carries every earlier exchange, so the time grows with the square of the receipts: about 25 s for 5,000 converted ones. Keep the results in a list and make one statement of them all, which takes 0.04 s. To show a running figure meanwhile, add each result's `exact` to an amount and round that, which takes 0.1 s in all.

## What's proved

These hold for amounts of any size.

Numbers, amounts and totals:
- Ratios are always in lowest terms. So `==` on ratios and amounts goes by value, and two declarations are one currency exactly when their codes and the values of both units agree.
- `Ratio.parse` accepts exactly the decimals and fractions, and gives the number that was written.
- A printed ratio reads back as the same number. An amount prints as its exact value, a space and its currency's code.
- A declared currency has the code and units that you gave, a parsed amount has that value and currency, and a quote has that pair and those two rates. Each is refused exactly when it isn't valid, and for a reason that's true of it.
- Adding, subtracting or comparing two amounts fails exactly when their currencies differ, and the failure holds those two. Adding to a total changes only that currency's figure.
- Two totals are equal exactly when they hold the same of every currency, and then they list the same parts in the same order: by code, then the larger unit, then the larger coin.
- Sums, differences and scaling are exact, for amounts and for totals.

Rounding and conversion:
- The payable amount plus the remainder is the exact amount, all in one currency.
- The payable amount is a whole number of smallest units, and of smallest coins for cash. The remainder is less than one such unit or coin. The payable amount is rounded in the way that you named, except on a line of a statement or a split.
- A conversion multiplies by `buy` from the base currency and divides by `sell` to it. It's refused exactly when a quote on its way is missing, and the refusal names such a pair. A converted total is the exact sum of its converted parts.
- The exchanges shown for one amount use the board's quotes, and lead from that amount to the exact result, through the middle currency that you named and no other. An amount that's already in the target currency has none. Those shown for a total do that for each part in turn, with none left over, and what they bring in adds up to the exact result.
- `quotes()` lists the quotes of those exchanges and no others, once each, in the order of first use.
- Changing a positive amount there and back at the same quotes never gains anything, whether by one quote or by `convert`, directly or through the same middle currency both ways. That holds of the exact amounts, and of the payable ones if `convert` rounds both with `:floor`.
- Converting the negative of an amount, by the same way and quotes, negates the exact result. If it's rounded alike, with `:floor` and `:ceiling` swapped, it negates the payable amount and the remainder too.
- Putting or removing a quote changes that pair alone.

Statements and splits:
- A statement has a line for each result, in order, with that result's exact amount and exchanges. Its total is their exact sum, rounded in the way that you named, and shows all of their exchanges in order.
- A split's exact lines are the amount times each weight, divided by the weights' sum, and its exact total is the amount. A total's split does that for each part in order.
- The lines' payable figures add up to the payable total, and their remainders to its remainder. Every line can be paid, and is less than one unit or coin from its exact amount. So a whole one doesn't move, even if it's the balancing line.
- With no balancing line, the lines have the least sum of remainders that the rule above allows, ignoring signs. A tie goes away from zero at the first line where the choices differ.
- A full refund undoes each line: negating a statement's amounts, or an amount that's split, negates every figure, with `:floor` and `:ceiling` swapped. That holds with a balancing line too, if both name the same one.
- With no balancing line, a statement is refused exactly when a result is in another currency, and a split exactly when its weights are bad. The refusal holds the first such result's index and both currencies, or what's wrong with the weights.

Balancing lines:
- Naming one never changes the total of a statement, or of an amount's split.
- Each other line is rounded by itself in the way that you named, and the balancing line pays the rest of the total, provided that this leaves it less than one unit or coin from its exact amount.
- Otherwise, as few of the other lines as possible are rounded the other way.
- A call that names one is refused for a wrong currency or bad weights first, and otherwise exactly when its index names no line. That refusal holds the index and the number of lines.

Where the proofs stop:
- They're about calls that return, and they rely on the claims of Stet's `big` package. They say nothing about time or memory.
- A trip there and back can gain if a payment is rounded up, or if it comes back another way, since quotes aren't checked against each other. The rule is about amounts that aren't negative: a refund shrinks toward zero just as its charge does.

Whether a number prints as a decimal or a fraction, and with how many places, is only tested. So is the text of a total, a quote, an exchange or a refusal. When a balancing line can't take it all, it's only tested that the lines which take the rest leave the least sum of remainders. The tests also compare arithmetic and conversions with separate models, on small numbers and on those of hundreds of digits, and run 200,000 lines in 200 currencies. They compare statements and splits with a model that tries every choice, and time them on 100,000 lines. They time totals of long lists against statements, and adding interest against scaling.

Checked at run time: `Ratio.inverse` panics on zero, and `exact_steps` and `rounded_steps` on a step that isn't positive. The package's own calls are proved never to do that. It also has six `panic` calls that only a bug in it could reach: five for a division by zero, and one for a quote that's stored under the wrong pair.
