// An expense report for a trip. The receipts are in three currencies, and are paid back in dollars.
import money { Amount, Currency, NoQuote, Quote, Rates, Ratio, Rounded, Statement, Total }

fn print_result(title: Str, result: Rounded) {
  Console.print("{title}: {result.payable}, remainder {result.remainder}")
  for exchange in result.exchanges { Console.print("  {exchange}") }
}

fn main() {
  usd = Currency("USD", "0.01")
  eur = Currency("EUR", "0.01")
  jpy = Currency("JPY", "1")
  chf = Currency("CHF", "0.01", cash_unit: "0.05")

  var rates = Rates()
  rates.put(Quote.parse(eur, usd, buy: "1.08", sell: "1.10"))
  rates.put(Quote.parse(eur, chf, buy: "0.93", sell: "0.96"))
  rates.put(Quote.parse(eur, jpy, buy: "156", sell: "160"))

  // Three people share a dinner, and each pays in coins.
  dinner = Amount.parse("100", chf).scale(Ratio(1, 3)).round(:half_up, :cash)
  print_result("My share of dinner", dinner)

  var receipts = Total()
  receipts.add(dinner.payable)
  receipts.add(Amount.parse("89.90", eur).scale(Ratio(2, 1)))
  receipts.add(Amount.parse("4300", jpy))
  Console.print("Receipts: {receipts}")

  // Francs and yen are only quoted against the euro, so the way through it has to be named.
  _ = rates.convert_total(receipts, usd, :half_even) catch NoQuote(missing) {
    Console.print("Directly: {missing}")
  }

  print_result("Through euros", rates.convert_total(receipts, usd, :half_even, via: eur))

  // Rounded one by one, these lines would come to a cent less than their total.
  in_dollars = receipts.parts().map(part => rates.convert(part, usd, :half_even, via: eur))
  report = Statement.of(in_dollars, usd, :half_even)
  Console.print("Line by line:")
  for at, part in receipts.parts() {
    line = report.lines[at]
    Console.print("  {part}: {line.payable}, remainder {line.remainder}")
  }

  Console.print("  Total: {report.total.payable}, remainder {report.total.remainder}")
}
