test "a ratio is kept in lowest terms, with its sign on top" {
  expect Ratio(6, -4) == Ratio(-3, 2)
  expect Ratio(6, -4).numerator.to_int() == -3 and Ratio(6, -4).denominator.to_int() == 2
  expect Ratio(0, -7) == Ratio.from_int(0)
}

test "nothing is divided by zero" {
  expect Ratio(1, 0) fails DivisionByZero {}
  expect Ratio(1, 2).div(Ratio(0, 5)) fails DivisionByZero {}
}

test "arithmetic goes past the range of an Int" {
  largest = Ratio.from_int(Int.max_value())
  expect largest.mul(largest).mul(largest).div(largest).div(largest) == largest
  expect Ratio(Int.min_value(), -1) == largest.add(Ratio.from_int(1))
}

type Top = Int where -1000 <= it <= 1000
type Bottom = Int where 1 <= it <= 1000

test "arithmetic matches the school formulas" (a: Top, b: Bottom, c: Top, d: Bottom) {
  x = Ratio(a, b)
  y = Ratio(c, d)
  expect x.add(y) == Ratio(a * d + c * b, b * d)
  expect x.sub(y) == Ratio(a * d - c * b, b * d)
  expect x.mul(y) == Ratio(a * c, b * d)
  expect x.compare(y) == (a * d - c * b).sign()
  expect (x == y) == (a * d == c * b)
  if c != 0 { expect x.div(y) == Ratio(a * d, b * c) }
}
