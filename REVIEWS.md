# Reviews

Each review describes the package at its own commit. The owner has since dealt with items 1, 5, 6, 7 and 9, and the first half of 8.

## 2027-01-06, at 82c4512: no bug found

Tried, through callers that aren't committed:
- 56,000 random calls against a separate model in Python's fractions, which tries every choice of lines. They covered changing quotes, conversions, totals, statements and splits, with and without a balancing line. They used all seven roundings, cash, mixed signs, ties, near ties down to 2^-130, numbers of 90 digits, units such as 1/240, and two currencies with one code. Every figure, exchange, quote and refusal matched, as text.
- README's example in a new project, malformed numbers, the limits of `to_units`, a ratio of 20,000 digits in JSON, and a total added to itself. All were right.
- Speed. A statement of 200,000 tied lines, one of 100,000 receipts at 1,825 rates, and converting a total of 10,000 currencies each took under a second.

### For the owner to decide
README.md or NOTES.md names each of these gaps. I saw each one, and each could hurt a user. The worst is first.

1. **A balancing line often doesn't take the odd cent, and the call doesn't say so.** This is the open question in NOTES.md: the ticket clashes with the rule that every line stays less than one unit from its exact amount.
   - Two items of exactly 10.854 USD, with shipping of 5.00 balancing, half-even, give 10.86, 10.85 and 5.00. The ticket's words give 10.85, 10.85 and 5.01. So a shop with flat shipping still has the very complaint in the ticket.
   - 100 USD split six equal ways, half-even, with the first share balancing, gives 16.66, four of 16.67, and 16.66. The ticket's words give 16.65 and five of 16.67.
2. **A trip there and back can gain.** With EUR/USD at 1.08 and 1.10, EUR/CHF at 0.93 and 0.96, and USD/CHF at 0.80 and 0.82, 100 USD becomes 84.54 CHF through euros, and then 103.09 USD directly, both rounded by floor. With EUR/JPY at 156 and 160, half-even, 1 JPY becomes 0.01 EUR and then 2 JPY.
3. **A debt that's held as a negative amount is converted as a refund.** At EUR/USD 1.08 and 1.10, -100 EUR is -108.00 USD, though buying those euros costs 110.00. Changed back, it's -98.18 EUR.
4. **Forgetting the coin declares another currency.** If a total holds 10 CHF, declared with a coin of 0.05, `get` of a CHF declared without one answers 0.00 CHF, with no refusal.
5. **Adding up long shares in a `Total` is slow.** I converted 100,000 receipts from EUR to USD, at 1,825 selling rates of six digits for USD/EUR, and split 1,234,567.89 USD by their exact values, which took 8 s. `Total.of` the lines' remainders then took 103 s, where `Statement.of` found the same sum in 6 s. The exact shares took as long to add, and the remainders as long to print. README warns that such shares cost time, but only under splits.

## 2027-01-06, at 186d276: no bug found in a second look

Tried what the review above didn't, through callers that aren't committed:
- Long and awkward numbers, on three targets. 3,000 random cases of arithmetic, printing, conversion, and statements with and without a balancing line matched a model in Python's fractions, as text, in native, JavaScript and WebAssembly builds. They had up to tens of thousands of digits, and included sizes at the edge of a machine word, Fibonacci pairs, huge quotients and long common factors.
- Use from another project: ratios in JSON and CSV, amounts as a Map's keys (five ways to reach zero are one key), 200 tasks that share a board, copies of a total or a board that's then changed, units from 10^-18 to 100, and Int's limits as a balancing position. All were right.
- Results fed back in: compound interest, a remainder carried through 3,650 payments, and running statements. Also a board of 16,110 pairs replaced 19 times, and a total of 150 currencies split 5,000 ways. Only items 8 and 9 below were slow.

### For the owner to decide
These are further to the five above, which still stand. Each follows from what README.md or NOTES.md says, so I count none as a bug. I saw each one, and the worst is first.

6. **A refund cancels its charge's exact amount, but not always what was paid.** README's "Refunds" and NOTES.md say "exactly", and only the rule on full refunds gives the conditions. At EUR/USD 1.08 and 1.10:
   - With floor both times, 10.05 EUR is charged as 10.85 USD, and -10.05 EUR is refunded as -10.86.
   - With half-even, a statement of two such items charges 10.86 and 10.85. Each one refunded alone is -10.85, so the customer stays a cent short.
7. **A statement of payments that were already made doesn't show what was paid,** since only exact amounts count. Three bills of 10.02 CHF, half-even and in cash, are each paid as 10.00. Their statement in cash lists 10.05, 10.00 and 10.00, for 30.05, though the till holds 30.00.
8. **Interest over many years can take minutes.** README warns that long numbers cost time, but only under text and splits.
   - On 1000 USD at 0.000137 a day, with no rounding, `balance = balance.add(balance.scale(rate))` took 6 s for 3,650 days and 201 s for 10,950. Scaling by 1.000137 gives the same 4481.90 USD in 0.35 s. Python's fractions took 316 s on the slow form.
   - One split of 1000 USD by those 10,950 days' discount factors took 254 s.
9. **A running statement slows down,** since each total holds every earlier exchange. `Statement.of([previous.total, receipt], …)` took 0.9 s over 1,000 converted receipts, and 27 s over 5,000.
10. **A converted amount loses its quotes when it's split,** since only an amount or a total can be split. 19.99 EUR brought to USD shows its quote, but a split of its `exact` shows none, on its lines or its total.

## 2027-01-06, at 4fb8f81: no bug found in the rest of the second look

The second look was cut off. I ran its items 6 to 10 again, and got the same figures and similar times. Then I tried, through callers that aren't committed:
- A currency, a board of 200 quotes and a total as build-time constants, mixed with ones made at run time. Every answer agreed.
- 23 texts that resemble amounts, such as "(5.00)", "1 1/2", "1/2/2027" and other scripts' digits, and 8 odd currency codes. Each was read or refused as README.md and NOTES.md say.
- A balancing share of weight zero, a voided item, and statements of subtotals and of another statement's lines. All added up.
- Speed. Listing 100,000 quotes whose rates are 2^32, 2^64 or 2^-128 apart took under 2 s. Reading and rounding a number of a million digits took 11 s, as README warns.

### For the owner to decide
These too follow from README.md or NOTES.md, so I count none as a bug. I saw each one, and the worst is first. Rounding is half-even unless another way is named.

11. **A total's middle currency applies to every part, even one with a direct quote.** Take 100 GBP + 96 CHF, with GBP/USD at 1.27 and 1.29, EUR/USD at 1.08 and 1.10, and EUR/CHF at 0.93 and 0.96. A statement of the pounds converted directly and the francs through euros comes to 235.00 USD. But `convert_total` refuses that total both directly and through euros. With EUR/GBP added at 0.84 and 0.87, it gives 232.14 USD through euros, since the pounds are changed twice.
12. **If a feed quotes a pair both ways, only the later quote counts.** After EUR/USD at 1.08 and 1.10, putting USD/EUR at 0.90 and 0.94 takes 100 EUR from 108.00 to 106.38 USD. `put` doesn't say that it replaced a quote.
13. **A statement's line can go up under `:floor`.** Two lines of exactly 10.856 USD give 10.86 and 10.85, so a caller who chose floor so as never to overcharge does so on a line.
14. **Splitting more can give someone less.** 10.04 USD split 3:3:1 gives 4.30, 4.30 and 1.44, and 10.05 USD gives 4.31, 4.31 and 1.43. A caller who splits a running sum and pays out the differences has to take a cent back.
