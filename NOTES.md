# Notes

## Rules that must always hold
1. Different currencies are never added into one figure without a quote.
2. What I'm told to pay, plus the remainder I'm shown, is exactly the amount.
3. What I'm told to pay can be paid: it's a whole number of the currency's smallest unit, or of its smallest coin for cash, and less than one of those from the exact amount.
4. Nothing is rounded or lost until I ask: sums, totals, ratios and middle currencies are exact at any size.
5. A conversion uses the side of the quote that matches its direction, and is refused if no quote applies.
6. The quotes that a result shows are the ones that produced it.
7. Nobody makes money by changing an amount that isn't negative there and back through a quote, or through the same middle currency both ways, rounding aside.
8. Equal totals list the same parts in the same order, however they were added up.
9. `==` goes by value, however a number was written or worked out.
10. The lines of a statement or a split add up: their payable figures to exactly the payable total, and their remainders to its remainder. Rules 2 and 3 hold for each line.
11. A full refund at the same quotes undoes each line: negating every amount negates every figure, with floor and ceiling swapped.
12. Naming a balancing line never changes a statement's total.

## Other rules
- A quote's sides are the dealer's: it buys the base currency at the lower rate, and sells it at the higher one.
- A middle currency isn't rounded. A caller whose bank really pays it out converts twice.
- A negative amount is a refund. It uses the same side of a quote as a positive one, so at the same quotes the exact amounts cancel. The payable ones are sure to cancel only in a full refund at the same quotes, with floor and ceiling swapped. To pay back what was paid, negate that payable figure.
- A number has no limit on its digits, even as a `Ratio` field in JSON.
- A currency is its whole declaration. Two that share a code but differ in a unit or a coin are different currencies. They print alike, and neither can use the other's quotes.
- A code is any text that isn't blank, and is compared exactly. A unit is any positive number, and a cash unit has to be a whole number of smallest units.
- A quote is refused if its currencies are the same, a rate isn't positive, or its buying rate is above its selling rate. Quotes aren't checked against each other, so a loop through three currencies can gain.
- A new quote replaces the one for its pair, even if that had the other base. Quotes don't expire.
- A remainder is the exact amount minus the payable one, so it's negative if the payable one is higher.
- An amount that's already in the target currency uses no quote, even with `via`. A `via` that's one of the two ends means a direct conversion. Any other `via` is used even if there's a direct quote.
- A zero amount needs a quote like any other. But a total drops a part that comes to zero, so that part needs none.
- A total lists its parts in the order of their codes. Of two that share a code, the one with the larger unit comes first, or if those are equal, the one with the larger coin. A total prints as "0" if it has none. If one part has no quote, its whole conversion is refused.
- `to_units` never rounds. It fails if the amount isn't a whole number of units, or if that number doesn't fit in an Int.
- A statement has one line for each result, in the order given, and uses only their exact amounts and exchanges. Its total is the exact sum, rounded once in the way named, and shows every line's exchanges in order.
- With no balancing line, a line is paid at the whole unit or coin just below or just above its exact amount, whichever way the total is rounded. Of the choices that add up, the one with the least sum of remainders, ignoring signs, is taken. A tie goes away from zero at the first line where the choices differ.
- A statement or a split may name any one line as its balancing line. Each other line is rounded by itself in the way named, and the balancing line takes the difference. In a total's split, the same position balances in every currency.
- If that would put the balancing line a whole unit or coin or more from its exact amount, it takes only what rule 3 allows, so free shipping never becomes -0.01. As few other lines as possible then go to the unit or coin on their other side. Of those choices, the least sum of remainders is taken, with ties as above.
- A balancing position that names no line, such as a negative one, is refused with that position and the number of lines. For a split that's the number of weights, even if the total is empty. A result in another currency, or bad weights, is reported first.
- A result in another currency refuses the whole statement, even if it's zero. The refusal names the first such line, and both currencies.
- A split is the statement of the exact shares. It's refused if there are no weights, if one is negative (the first is named), or else if all are zero. A total is split part by part, with no quote, and bad weights are refused even if it's empty.
- A refusal holds a line's or a weight's position as an index from 0, as lists do. Its message counts from 1, as people do.
