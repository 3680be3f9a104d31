import ./helpers { refusal_of }
import ./ratio { NotANumber, Ratio }

test "the smallest coin is the smallest unit, unless it's declared" {
  expect Currency("USD", "0.01").cash_unit == Ratio(1, 100)
  francs = Currency("CHF", "0.01", cash_unit: "0.05")
  expect francs.unit == Ratio(1, 100) and francs.cash_unit == Ratio(1, 20)
}

test "a unit needn't be a power of ten" {
  expect Currency("MRU", "0.2").unit == Ratio(1, 5)
  expect Currency("old pound", "1/240", cash_unit: "1/20").unit == Ratio(1, 240)
}

test "a currency that couldn't be paid is refused" {
  expect Currency(each("", " "), "0.01") fails InvalidCurrency.blank_code
  expect Currency("USD", each("0", "-0.01")) fails InvalidCurrency.unit_not_positive
  expect Currency("USD", "0.01", each("0", "-0.05")) fails InvalidCurrency.unit_not_positive
  expect Currency(
    "USD",
    "0.01",
    each("0.005", "0.025"),
  ) fails InvalidCurrency.cash_unit_not_a_multiple
  expect Currency("USD", "cent") fails NotANumber { text: "cent" }
}

test "declarations are one currency only if they agree" {
  expect Currency("USD", "0.01") == Currency("USD", "1/100", cash_unit: "0.010")
  expect Currency("USD", "0.01") != Currency("CAD", "0.01")
  expect Currency("USD", "0.01") != Currency("USD", "0.001")
  expect Currency("USD", "0.01") != Currency("USD", "0.01", cash_unit: "0.05")
}

test "a refusal's message gives the first fault, and text that isn't a number comes before any" {
  expect refusal_of(() => Currency("", "0")) == "a currency needs a code"
  expect refusal_of(() => Currency("", "cent")) == "\"cent\" isn't a number such as 12.50 or 1/3"
  expect refusal_of(() => Currency("USD", "0.01", "-0.025"))
    == "a currency's units have to be more than zero"
  expect refusal_of(() => Currency("USD", "0.01", "0.025"))
    == "a cash unit has to be a whole number of smallest units"
}
