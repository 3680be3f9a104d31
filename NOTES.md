# Notes

## Rules that must always hold
1. Different currencies are never added into one figure without a quote.
2. What I'm told to pay, plus the remainder I'm shown, is exactly the amount.
3. What I'm told to pay can be paid: it's a whole number of the currency's smallest unit, or of its smallest coin for cash, and less than one of those from the exact amount.
4. Nothing is rounded or lost until I ask: sums, totals, ratios and middle currencies are exact at any size.
5. A conversion uses the side of the quote that matches its direction, and is refused if no quote applies. The quotes that its result shows are the ones that produced it.
6. Nobody makes money by changing an amount that isn't negative there and back through a quote, or through the same middle currency both ways, rounding aside.
7. `==` goes by value, however a number was written or a total was added up, and equal totals list the same parts in the same order.
8. The lines of a statement or a split add up: their payable figures to exactly the payable total, and their remainders to its remainder. Rules 2 and 3 hold for each line, and naming a balancing line never changes the total.
9. A full refund at the same quotes undoes each line: negating every amount negates every figure, with floor and ceiling swapped.

## Other rules
- A number has no limit on its digits even as a `Ratio` field in JSON.
- A currency's code is any text that isn't blank, and is compared exactly. A unit is any positive number, and a cash unit has to be a whole number of smallest units. Text that isn't a number is reported first, and other faults in that order.
- A quote is refused if its currencies are the same, or else if a rate isn't positive, or else if its buying rate is above its selling rate. Quotes don't expire.
- An amount that's already in the target currency uses no quote, even with `via`. A `via` that's one of the two ends means a direct conversion. Any other is used even if there's a direct quote, for one amount as for a total. A caller whose bank really pays out the middle currency converts twice.
- A zero amount needs a quote like any other. But a total drops a part that comes to zero, so that part needs none. If any other part has no quote, the total's whole conversion is refused.
- A total lists its parts in the order of their codes. Of two that share a code, the one with the larger unit comes first, or if those are equal, the one with the larger coin. A total prints as "0" if it has none.
- `to_units` never rounds. It fails if the amount isn't a whole number of units, or if that number doesn't fit in an Int.
- A statement's total shows every line's exchanges, in order. `quotes()` lists each of a result's quotes once, in the order of first use.
- A line that gives way for a balancing line goes to the unit or coin on its other side. Of the choices that move the fewest lines, the one with the least sum of remainders is taken, with ties settled as in any statement.
- A result in another currency refuses the whole statement, even if it's zero. The refusal names the first such line, and both currencies. A split's refusal likewise names the first negative weight, and is `:all_zero` only if none is negative.
- A balancing position that names no line, such as a negative one, is refused with that position and the number of lines, which for a split is the number of weights. Even an empty total refuses a bad position or bad weights.
