// Totals the long shares and remainders of a split by many converted receipts, and checks the
// answers and the times.
import money { Amount, Currency, Quote, Rates, Ratio, Statement, Total }
import ./support/timing { in_time, time_of }

// A total should be no slower than a statement. The rest is room for a busy machine.
const allowance = 3

fn main() {
  // slow/total_of_split_shares.sh asks for the larger case.
  is_largest = Env.args() is [size] and size == "largest"
  if is_largest { check(100_000, "26788929.91 USD") } else { check(20_000, "5357050.22 USD") }
}

fn check(receipt_count: Int, expected_sum: Str) {
  (usd, eur) = (Currency("USD", "0.01"), Currency("EUR", "0.01"))
  var receipts = List<Amount>(), rates = Rates()
  for k in 0..receipt_count {
    rates.put(Quote(usd, eur, Ratio(9, 10), Ratio(900_001 + 37 * (k % 1825), 1_000_000)))
    receipts.push(rates.convert(Amount.from_units(1 + 7919 * k % 50_000, eur), usd, :up).exact)
  }

  spent = Total.of(receipts).get(usd).round(:half_even).payable
  if "{spent}" != expected_sum { panic("the receipts' total is wrong") }

  bill = Amount.parse("1234567.89", usd)
  lines = bill.split(receipts.map(receipt => receipt.value), :half_even).lines
  by_statement = time_of(() => {
    if Statement.of(lines, usd, :half_even).total.exact != bill { panic("the statement is wrong") }
  })

  limit = by_statement * allowance
  var shares = lines.map(line => line.exact)
  all_shares = in_time("exact shares", limit, () => Total.of(shares))
  if all_shares.parts() != [bill] { panic("the shares are wrong") }

  remainders = lines.map(line => line.remainder)
  left_over = in_time("remainders", limit, () => Total.of(remainders))
  if not left_over.is_zero() { panic("something remains") }

  shares.insert(shares.size / 2, Amount.parse("1000", Currency("JPY", "1")))
  shares.insert(0, Amount.parse("5", eur))
  shares.push(Amount.parse("-5", eur))
  mixed = in_time("shares among other currencies", limit, () => Total.of(shares))
  if "{mixed}" != "1000 JPY + 1234567.89 USD" { panic("the mixed total is wrong") }
}
