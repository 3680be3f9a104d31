import ./currency { Currency }
import ./helpers { amount, chf, jpy, usd }

fn summary(rounded: Rounded) -> Text { "{rounded.payable}, leaving {rounded.remainder}" }

test "a rounding shows what it left over" {
  expect summary(amount("100/3 USD").round(:half_even)) == "33.33 USD, leaving 1/300 USD"
  expect summary(amount("1.649175 USD").round(:half_even)) == "1.65 USD, leaving -0.000825 USD"
  expect summary(amount("-0.4 JPY").round(:half_even)) == "0 JPY, leaving -0.4 JPY"
}

test "cash is rounded to the smallest coin" {
  expect summary(amount("7.98 CHF").round(:half_up)) == "7.98 CHF, leaving 0.00 CHF"
  expect summary(amount("7.98 CHF").round(:half_up, :cash)) == "8.00 CHF, leaving -0.02 CHF"
  expect summary(amount("7.98 USD").round(:half_up, :cash)) == "7.98 USD, leaving 0.00 USD"
}

test "cash is rounded once, from the exact amount" {
  // By way of 1.025 this would be a tie, which would go up.
  francs = Currency("CHF", "0.005", cash_unit: "0.05")
  expect Amount.parse("1.024", francs).round(:half_up, :cash).payable.value == Ratio(1, 1)
}

table expected_cents(rounding: Round) -> [Int; 6] {
  :up        => [3, 4, 3, 3, -3, -3]
  :down      => [2, 3, 2, 2, -2, -2]
  :ceiling   => [3, 4, 3, 3, -2, -2]
  :floor     => [2, 3, 2, 2, -3, -3]
  :half_up   => [3, 4, 2, 3, -3, -2]
  :half_down => [2, 3, 2, 3, -2, -2]
  :half_even => [2, 4, 2, 3, -2, -2]
}

test "each way of rounding treats ties and negative amounts as its name says" {
  rounding = each(Round.all)
  for at, text in ["0.025", "0.035", "0.021", "0.029", "-0.025", "-0.021"] {
    expect Amount.parse(text, usd).round(rounding).payable.to_units()
      == expected_cents(rounding)[at]
  }
}

type Divisor = Int where 1 <= it <= 2000

test "payable and remainder make the exact amount" (
  top: i32,
  bottom: Divisor,
  rounding: Round,
  tender: Tender,
) {
  (currency, steps_in_one) =
    each((usd, 100), (jpy, 1), (chf, if tender is :cash { 20 } else { 100 }))
  exact = Amount { value: Ratio(top, bottom), currency }
  rounded = exact.round(rounding, tender)
  steps = Int(top).mul_div(steps_in_one, bottom, rounding) else panic("that's small")
  expect rounded.payable == Amount { value: Ratio(steps, steps_in_one), currency }
  expect rounded.payable.add(rounded.remainder) == exact
  expect rounded.payable.round(rounding, tender).payable == rounded.payable
}
