import system { FakeLog, FakeStdout }

test "the expense report" {
  var stdout = FakeStdout.new()
  code = with Console = edit stdout, Log = FakeLog.new() { main() }
  expect code == 0
  expect stdout.out.utf8_lossy().lines().first_items(4) == [
    "My share of dinner: 33.35 CHF, remainder -1/60 CHF",
    "Receipts: 33.35 CHF + 179.80 EUR + 4300 JPY",
    "Directly: there's no quote between CHF and USD",
    "Through euros: 260.73 USD, remainder -0.00225 USD",
  ]

  expect stdout.out.utf8_lossy().lines().last_items(5) == [
    "Line by line:",
    "  33.35 CHF: 37.52 USD, remainder -0.00125 USD",
    "  179.80 EUR: 194.18 USD, remainder 0.004 USD",
    "  4300 JPY: 29.03 USD, remainder -0.005 USD",
    "  Total: 260.73 USD, remainder -0.00225 USD",
  ]
}
