import decimal
import random
import ./helpers { long_integer, refusal_of }

test "a ratio is kept in lowest terms, with its sign on top" {
  expect Ratio(6, -4) == Ratio(-3, 2)
  expect Ratio(6, -4).numerator.to_int() == -3 and Ratio(6, -4).denominator.to_int() == 2
  expect Ratio(0, -7) == Ratio.from_int(0)
}

test "nothing is divided by zero" {
  expect Ratio(1, 0) fails DivisionByZero {}
  expect Ratio(1, 2).div(Ratio(0, 5)) fails DivisionByZero {}
  expect refusal_of(() => Ratio(1, 0)) == "can't divide by zero"
}

test "arithmetic goes past the range of an Int" {
  largest = Ratio.from_int(Int.max_value())
  expect largest.mul(largest).mul(largest).div(largest).div(largest) == largest
  expect Ratio(Int.min_value(), -1) == largest.add(Ratio.from_int(1))
}

type Top = Int where -1000 <= it <= 1000
type Bottom = Int where 1 <= it <= 1000

test "arithmetic matches the school formulas" (a: Top, b: Bottom, c: Top, d: Bottom) {
  x = Ratio(a, b)
  y = Ratio(c, d)
  expect x.add(y) == Ratio(a * d + c * b, b * d)
  expect x.sub(y) == Ratio(a * d - c * b, b * d)
  expect x.mul(y) == Ratio(a * c, b * d)
  expect x.compare(y) == (a * d - c * b).sign()
  expect (x == y) == (a * d == c * b)
  if c != 0 { expect x.div(y) == Ratio(a * d, b * c) }
}

test "decimals and fractions are read exactly" {
  expect Ratio.parse("12.50") == Ratio(25, 2)
  expect Ratio.parse("-0.004") == Ratio(-1, 250)
  expect Ratio.parse("+.5") == Ratio(1, 2)
  expect Ratio.parse("007") == Ratio(7, 1)
  expect Ratio.parse("-0.00") == Ratio(0, 1)
  expect Ratio.parse("-2/6") == Ratio(-1, 3)
  expect Ratio.parse("0.1").add(Ratio.parse("0.2")) == Ratio.parse("0.3")
}

test "anything else is refused" {
  text = each(
    "",
    "-",
    ".",
    " 1",
    "1 ",
    "1,250",
    "1.2.3",
    "--1",
    "1.-5",
    "1e3",
    "1E3",
    "NaN",
    "$5",
    "1/0",
    "1/",
    "/2",
    "1/-2",
    "1/2/3",
    "0.5/2",
    "١",
  )
  expect Ratio.parse(text) fails NotANumber { .. }
}

test "of all short texts, it accepts those that std reads as a decimal, and reads them alike" {
  var texts: List<Text> = [""]
  for _ in 0..5 {
    texts = texts.flat_map(start => ["+", "-", ".", "0", "7", " "].map(next => start + next))
    for text in texts {
      written = decimal.split(text) else {
        expect Ratio.read(text) is none
        continue
      }

      digits = written.digits().to_int() else panic("that's small")
      expect Ratio.read(text) == Ratio(
        if written.is_negative { -digits } else { digits },
        Int(10).pow(written.fraction.size),
      )
    }
  }
}

test "a ratio prints as a decimal if it has one, and otherwise as a fraction" {
  expect "{Ratio(0, 1)} {Ratio(100, 1)} {Ratio(-1, 250)}" == "0 100 -0.004"
  expect "{Ratio(1, 1024)} {Ratio(-1, 300)} {Ratio(22, 7)}" == "0.0009765625 -1/300 22/7"
  expect Ratio(5, 2).padded_text(2) == "2.50" and Ratio(1, 8).padded_text(2) == "0.125"
  expect Ratio(1, 20).decimal_places() == 2 and Ratio(1, 3).decimal_places() is none
}

test "a decimal is printed with the places that it needs or was asked for, and no more" (
  twos: u8,
  fives: u8,
  padding: u8,
) {
  number = Ratio.from_integer(Integer.from_int(5).pow(fives).shl(twos)).inverse()
  expect number.decimal_places() == Int(max(twos, fives))

  text = number.padded_text(padding)
  (before, after) = text.cut('.')
  expect before.size == 1 and (after else "").size == max(max(twos, fives), padding)
  expect not text.ends_with(".")
}

test "what's printed reads back the same" (top: Int, bottom: Bottom, places: u8, padding: u8) {
  number = each(Ratio(top, bottom), Ratio.parse("{top}/1{"0".repeat(places)}"))
  expect Ratio.parse(number.padded_text(padding)) == number
}

test "a number of thousands of digits reads back the same" {
  text = "-{"9".repeat(6000)}.{"0".repeat(6000)}1"
  expect "{Ratio.parse(text)}" == text
}

test "any text is read or refused" (text: Text) {
  if Ratio.read(text) is some(number) { expect Ratio.read("{number}") == number }
}

// Small numbers often share factors, which is where the shortcuts in `add` and `mul` could slip.
test "every small sum and product is in lowest terms" {
  var numbers = Set<Ratio>()
  for top in -12..=12 {
    for bottom in 1..=12 { numbers.add(Ratio(top, bottom)) }
  }

  for x in numbers {
    for y in numbers {
      expect is_in_lowest_terms(x.add(y)) and is_in_lowest_terms(x.mul(y))
    }
  }
}

fn is_in_lowest_terms(number: Ratio) -> Bool {
  number.numerator.magnitude.gcd(number.denominator.magnitude).to_u64() == 1
}

test "a sum of many long numbers is what adding them one by one gives" (seed: u64) {
  var rng = random.new(seed), terms = List<Ratio>(), expected = Ratio(0, 1)
  shared = Ratio.from_integer(long_integer(edit rng))
  for _ in 0..rng.below(8) {
    bottom = Ratio.from_integer(long_integer(edit rng)).mul(shared)
    term = Ratio.from_integer(long_integer(edit rng)).div(bottom)
    expected = expected.add(term)
    terms.push(term)
  }

  expect Ratio.sum(terms) == expected
}

// `add` only looks for a factor of both numerators if the denominators share thousands of bits.
test "a very long number plus a ratio of it is right, whatever cancels" (
  top: Top,
  bottom: Bottom,
  power: u8,
) {
  number = Ratio.from_integer(Integer.from_int(each(77, -77, 1)).pow(701 + power))
    .div(Ratio.from_integer(Integer.from_int(30).pow(1000)))
  part = number.mul(Ratio(top, bottom))
  expect number.add(part) == number.mul(Ratio(bottom + top, bottom))
  expect part.sub(number) == number.mul(Ratio(top - bottom, bottom))
  expect number.sub(number) == Ratio(0, 1)

  // Here the numerators have little in common, so the search gives up.
  unrelated = part.add(Ratio(1, 3))
  expect number.add(unrelated) == number.mul(Ratio(bottom + top, bottom)).add(Ratio(1, 3))
}
