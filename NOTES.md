# Notes

## Open questions
- **Whose "buying" and "selling"?** The spec doesn't say. They are the dealer's, as on a bank's board: the dealer buys the base currency at the lower rate and sells it at the higher one.
- **Which side does a negative amount use?** The same as a positive one in that direction, so a refund cancels its charge exactly. A debt that has to be covered by buying the currency would use the other side, and this package doesn't guess that.
- **Is the middle currency rounded?** No, since the spec asks for exact intermediate values. A caller whose bank really pays out the middle currency converts twice.

## Rules that must always hold
1. Different currencies are never added into one figure without a quote.
2. What I'm told to pay, plus the remainder I'm shown, is exactly the amount.
3. What I'm told to pay can be paid: it's a whole number of the currency's smallest unit, or of its smallest coin for cash, and less than one of those from the exact amount.
4. Nothing is rounded or lost until I ask: sums, totals, ratios and middle currencies are exact at any size.
5. A conversion uses the side of the quote that matches its direction, and is refused if no quote applies.
6. The quotes that a result shows are the ones that produced it.
7. Nobody makes money by changing it there and back through a quote, rounding aside.
