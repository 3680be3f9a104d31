# Notes

## Open questions
- **Whose "buying" and "selling"?** The spec doesn't say. They are the dealer's, as on a bank's board: the dealer buys the base currency at the lower rate and sells it at the higher one.
- **Which side does a negative amount use?** The same as a positive one in that direction, so a refund cancels its charge exactly. A debt that has to be covered by buying the currency would use the other side, and this package doesn't guess that. The price is that **rule 7 fails for a debt**: at buy 1.08 and sell 1.10, -110 EUR taken to dollars and back is -108 EUR. One conversion of a total is enough to show it: 100 EUR with -108 USD comes to 0.00 USD, but to 1.82 EUR, though covering the dollars would take every euro. If negative amounts are debts and not refunds, they should use the other side.
- **Is the middle currency rounded?** No, since the spec asks for exact intermediate values. A caller whose bank really pays out the middle currency converts twice.
- **Should two declarations of one code be two currencies?** They are, even if only their coins differ, but they print alike. So a refusal can read "there's no quote between USD and USD", or "between EUR and USD" while the board has a EUR/USD quote, and a quote can turn 1 USD into 2 USD. The alternatives are to refuse such a pair, or to print the units in those messages.
- **Should a number from outside have a limit on its digits?** It has none, even as a `Ratio` field in JSON, so that any saved remainder reads back. But a million digits take about 8 seconds to read. The alternative is the limit of 5,000 digits that Stet's `big` has, with a separate call for trusted text.

## Rules that must always hold
1. Different currencies are never added into one figure without a quote.
2. What I'm told to pay, plus the remainder I'm shown, is exactly the amount.
3. What I'm told to pay can be paid: it's a whole number of the currency's smallest unit, or of its smallest coin for cash, and less than one of those from the exact amount.
4. Nothing is rounded or lost until I ask: sums, totals, ratios and middle currencies are exact at any size.
5. A conversion uses the side of the quote that matches its direction, and is refused if no quote applies.
6. The quotes that a result shows are the ones that produced it.
7. Nobody makes money by changing it there and back through a quote, or through the same middle currency both ways, rounding aside. This isn't kept for a debt: see the open question on negative amounts.
8. Equal totals list the same parts in the same order, however they were added up.
9. `==` goes by value, however a number was written or worked out.

## Other rules
- A currency is its whole declaration. Two that share a code but differ in a unit are different currencies, and neither can use the other's quotes.
- A code is any text that isn't blank, and is compared exactly. A unit is any positive number, and a cash unit has to be a whole number of smallest units.
- A quote is refused if its currencies are the same, a rate isn't positive, or its buying rate is above its selling rate. Quotes aren't checked against each other, so a loop through three currencies can gain.
- A new quote replaces the one for its pair, even if that had the other base. Quotes don't expire.
- A remainder is the exact amount minus the payable one, so it's negative if the payable one is higher.
- An amount that's already in the target currency uses no quote, even with `via`. A `via` that's one of the two ends means a direct conversion. Any other `via` is used even if there's a direct quote.
- A zero amount needs a quote like any other. But a total drops a part that comes to zero, so that part needs none.
- A total lists its parts in the order of their codes. Of two that share a code, the one with the larger unit comes first, or if those are equal, the one with the larger coin. A total prints as "0" if it has none. If one part has no quote, its whole conversion is refused.
- `to_units` never rounds. It fails if the amount isn't a whole number of units, or if that number doesn't fit in an Int.
