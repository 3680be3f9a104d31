// Exact fractions of any size. Every amount, rate and remainder is one.
part proofs/ratio

import big { Integer, Nat }
import system
import ./divisors { are_coprime, gcd, gcd_of, gcd_or_one }
import ./fraction {
  Fraction, are_digits, decimal_value, sum_of, unsigned_value, whole, written_value,
}

// A Ratio is kept in lowest terms, so `==` compares values.
pub type Ratio { pub readonly numerator: Integer, pub readonly denominator: Integer }
  claim @denominator.value() > 0
  claim are_coprime(@numerator.value(), @denominator.value())

pub Ratio is Equal

pub data DivisionByZero {}

pub DivisionByZero is Shown {
  fn text(self) -> Text { "can't divide by zero" }
}

// The number that a Ratio stands for, for use in claims.
pub spec fn Ratio.fraction(self) -> Fraction {
  Fraction { top: @numerator.value(), bottom: @denominator.value() }
}

pub spec fn fractions(ratios: [Ratio]) -> [Fraction] { ratios.map(ratio => ratio.fraction()) }

// Two ratios are `==` exactly when they stand for the same number.
pub proof fn Ratio.equals_by_value(self, other: Ratio) {
  claim (self == other) == @fraction().is_worth(other.fraction())

  if @fraction().is_worth(other.fraction()) {
    divisors.one_lowest_form(
      @fraction().top,
      @fraction().bottom,
      other.fraction().top,
      other.fraction().bottom,
    )
    @numerator.equals_by_value(other.numerator)
    @denominator.equals_by_value(other.denominator)
  }
}

// Returns `numerator / denominator`, as in `Ratio(15, 100)` for 15%.
pub fn Ratio.new(numerator: Int, denominator: Int) -> Ratio fails DivisionByZero {
  claim fails == (denominator == 0)
  claim if succeeds {
    result.fraction().is_worth(whole(numerator).times(whole(denominator).inverse()))
  }

  Ratio.from_int(numerator).div(Ratio.from_int(denominator))
}

pub fn Ratio.from_int(n: Int) -> Ratio {
  claim result.fraction() == whole(n)

  Ratio.from_integer(Integer.from_int(n))
}

pub fn Ratio.from_integer(take n: Integer) -> Ratio {
  claim result.fraction() == whole((old n).value())

  Ratio { numerator: n, denominator: Integer.from_int(1) }
}

// Returns -1, 0 or 1 as the number is negative, zero or positive.
pub fn Ratio.sign(self) -> Int {
  claim result == @fraction().top.sign()

  @numerator.sign()
}

// Returns -1, 0 or 1 as this number is less than, equal to or greater than `other`.
pub fn Ratio.compare(self, other: Ratio) -> Int {
  claim -1 <= result <= 1
  claim (result < 0) == @fraction().is_below(other.fraction())
  claim (result == 0) == @fraction().is_worth(other.fraction())

  @numerator.mul(other.denominator).compare(other.numerator.mul(@denominator))
}

pub fn Ratio.neg(self) -> Ratio {
  claim result.fraction() == @fraction().negated()

  proof divisors.coprime_factors(-@numerator.value(), -1, @denominator.value(), 1)
  Ratio { numerator: @numerator.neg(), denominator: @denominator }
}

pub fn Ratio.add(self, other: Ratio) -> Ratio {
  claim result.fraction().is_worth(@fraction().plus(other.fraction()))

  // Only a factor that the denominators share can cancel (Knuth, 4.5.1). That spares a long running
  // sum the cost of a gcd of two long numbers.
  shared = gcd(@denominator, other.denominator)
  proof divisors.gcd_divides(@denominator.value(), other.denominator.value())
  own_rest = divide_out(@denominator, shared)
  other_rest = divide_out(other.denominator, shared)
  top = @numerator.mul(other_rest).add(other.numerator.mul(own_rest))

  // A factor of both numerators can't cancel either. If one number is a short ratio of the other,
  // as interest is of a balance, `top` is short without that factor, and so its gcd is quick.
  sum = if numerators_factor(self, other, shared) is some(factor) {
    proof factor_cannot_cancel(
      @fraction(),
      other.fraction(),
      own_rest.value(),
      other_rest.value(),
      factor.value(),
    )
    reduce_by(top, shared, gcd(divide_out(top, factor), shared))
  } else {
    reduce(top, shared)
  }

  proof fraction.shared_bottom(
    @fraction(),
    other.fraction(),
    shared.value(),
    own_rest.value(),
    other_rest.value(),
    sum.fraction(),
  )
  proof sum_is_lowest(
    @fraction(),
    other.fraction(),
    own_rest.value(),
    other_rest.value(),
    sum.fraction(),
  )
  Ratio { numerator: sum.numerator, denominator: sum.denominator.mul(own_rest).mul(other_rest) }
}

// Returns a factor of both numerators, if one is worth looking for. The search may take off only
// a 64th as many bits as `shared` has, so it costs little beside the gcd that it might save.
fn numerators_factor(a: Ratio, b: Ratio, shared: Integer) -> Integer? {
  claim if result is some(factor) {
    factor.value() > 0
      and a.numerator.value() % factor.value() == 0
      and b.numerator.value() % factor.value() == 0
  }

  budget = shared.magnitude.bit_length() / 64
  if budget < 64 or a.sign() == 0 { return none }
  proof divisors.gcd_divides(a.numerator.value(), b.numerator.value())
  longer = max(a.numerator.magnitude.bit_length(), b.numerator.magnitude.bit_length())
  gcd_or_one(a.numerator, b.numerator, min_bits: longer - budget)
}

// Whether `add` is about as quick for these two as `add_all` is for each of many. Its time grows
// with the product of their lengths, and the limit was found by measuring.
internal fn Ratio.is_quick_to_add(self, other: Ratio) -> Bool {
  @length() * other.length() < 50_000
}

// How many bits the denominator has.
fn Ratio.length(self) -> i128 { @denominator.magnitude.bit_length() }

// Adds many numbers to this one. `Ratio.sum` ends with a gcd as long as all of its terms, which
// `add` can often avoid, so a term that makes up much of that length is added by itself.
// allow(deep-input): each level leaves out an eighth of the terms' length.
internal fn Ratio.add_all(self, terms: [Ratio]) -> Ratio {
  claim result.fraction().is_worth(@fraction().plus(sum_of(fractions(terms))))
  claim terminates

  if terms.is_empty() { return copy self }
  long = terms.sum(term => term.length()) / 8
  at = terms.find_where(term => term.length() >= long) else {
    together = Ratio.sum(terms)
    all = @add(together)
    proof fraction.sum_step(
      all.fraction(),
      @fraction(),
      together.fraction(),
      @fraction(),
      sum_of(fractions(terms)),
    )
    return all
  }

  before = @add_all(terms[..at])
  through = before.add(terms[at])
  sum = through.add_all(terms[at + 1..])
  prove fractions(terms)[..at] == fractions(terms[..at])
  prove fractions(terms)[at + 1..] == fractions(terms[at + 1..])
  proof fraction.sum_around(
    fractions(terms),
    at,
    @fraction(),
    before.fraction(),
    through.fraction(),
    sum.fraction(),
  )
  sum
}

// Adds up many numbers, far faster than by `add` if their sum's denominator is long.
internal fn Ratio.sum(terms: [Ratio]) -> Ratio {
  claim result.fraction().is_worth(sum_of(fractions(terms)))

  // Two may be a balance and its interest, which only `add` is quick at.
  if terms is [first, second] { return first.add(second) }

  (numerator, denominator) = unreduced_sum(terms)
  reduce(numerator, denominator)
}

// Returns the sum over the least common denominator. Adding halves keeps most of the work on short
// numbers, and not reducing them spares each addition a slow gcd.
// allow(deep-input): each level halves the list.
fn unreduced_sum(terms: [Ratio]) -> (Integer, Integer) {
  claim over(result.0, result.1).is_worth(sum_of(fractions(terms)))
  claim terminates

  if terms.is_empty() { return (Integer.from_int(0), Integer.from_int(1)) }
  if terms is [only] { return (only.numerator, only.denominator) }

  half = terms.size / 2
  (left_top, left_bottom) = unreduced_sum(terms[..half])
  (right_top, right_bottom) = unreduced_sum(terms[half..])
  shared = gcd(left_bottom, right_bottom)
  proof divisors.gcd_divides(left_bottom.value(), right_bottom.value())
  left_rest = divide_out(left_bottom, shared)
  right_rest = divide_out(right_bottom, shared)
  top = left_top.mul(right_rest).add(right_top.mul(left_rest))
  bottom = left_bottom.mul(right_rest)

  spec (left, right) = (over(left_top, left_bottom), over(right_top, right_bottom))
  proof fraction.shared_bottom(
    left,
    right,
    shared.value(),
    left_rest.value(),
    right_rest.value(),
    over(top, shared),
  )
  prove over(top, bottom).is_worth(left.plus(right))
  proof fraction.sum_of_parts(fractions(terms), half)
  prove fractions(terms)[..half] == fractions(terms[..half])
  prove fractions(terms)[half..] == fractions(terms[half..])
  proof fraction.sum_step(
    over(top, bottom),
    left,
    right,
    sum_of(fractions(terms[..half])),
    sum_of(fractions(terms[half..])),
  )
  (top, bottom)
}

spec fn over(top: Integer, bottom: Integer) -> Fraction {
  Fraction { top: top.value(), bottom: bottom.value() }
}

pub fn Ratio.sub(self, other: Ratio) -> Ratio {
  claim result.fraction().is_worth(@fraction().minus(other.fraction()))

  @add(other.neg())
}

pub fn Ratio.mul(self, other: Ratio) -> Ratio {
  claim result.fraction().is_worth(@fraction().times(other.fraction()))
  claim (result.fraction().top == 0) == (@fraction().top == 0 or other.fraction().top == 0)

  // Canceling crosswise leaves lowest terms too, and is far faster if only one number is long.
  left = reduce(@numerator, other.denominator)
  right = reduce(other.numerator, @denominator)
  proof product_is_lowest(@fraction(), other.fraction(), left.fraction(), right.fraction())
  Ratio {
    numerator: left.numerator.mul(right.numerator),
    denominator: left.denominator.mul(right.denominator),
  }
}

pub fn Ratio.div(self, divisor: Ratio) -> Ratio fails DivisionByZero {
  claim fails == (divisor.fraction().top == 0)
  claim if succeeds {
    result.fraction().is_worth(@fraction().times(divisor.fraction().inverse()))
  }

  if divisor.sign() == 0 { fail DivisionByZero {} }
  @mul(divisor.inverse())
}

// Returns one divided by this number. Unlike `div`, it's for a number that's known not to be zero.
pub fn Ratio.inverse(self) -> Ratio {
  require @sign() != 0

  claim result.fraction() == @fraction().inverse()

  numerator = if @numerator.negative { @denominator.neg() } else { @denominator }
  proof divisors.coprime_factors(@numerator.value().abs(), @sign(), numerator.value(), @sign())
  Ratio { numerator, denominator: @numerator.abs() }
}

// Returns how many of `step` make this number, or none if that isn't a whole number.
pub fn Ratio.exact_steps(self, step: Ratio) -> Integer? {
  require step.sign() > 0

  claim (result is not none) == @fraction().is_multiple_of(step.fraction())
  claim if result is some(count) {
    @fraction().is_worth(step.fraction().times(whole(count.value())))
  }

  dividend = @numerator.mul(step.denominator)
  division =
    dividend.div_rem_floor(@denominator.mul(step.numerator)) else panic("a step isn't zero")
  if division.remainder.is_zero() { division.quotient } else { none }
}

// Returns how many of `step` make this number, rounded to a whole number.
pub fn Ratio.rounded_steps(self, step: Ratio, rounding: Round) -> Integer {
  require step.sign() > 0

  spec exact = @fraction().times(step.fraction().inverse())

  claim big.is_rounded_quotient(result.value(), exact.top, exact.bottom, rounding)

  dividend = @numerator.mul(step.denominator)
  dividend.div_rounded(@denominator.mul(step.numerator), rounding) else panic("a step isn't zero")
}

fn reduce(numerator: Integer, denominator: Integer) -> Ratio {
  proved require denominator.value() > 0

  claim result.fraction().is_worth(Fraction { top: numerator.value(), bottom: denominator.value() })
  claim is_reduction(result.fraction(), numerator.value(), denominator.value())

  reduce_by(numerator, denominator, gcd(numerator, denominator))
}

inline fn reduce_by(numerator: Integer, denominator: Integer, common: Integer) -> Ratio {
  proved require denominator.value() > 0
  proved require common.value() == gcd_of(numerator.value(), denominator.value())

  claim result.fraction().is_worth(Fraction { top: numerator.value(), bottom: denominator.value() })
  claim is_reduction(result.fraction(), numerator.value(), denominator.value())

  proof divisors.gcd_divides(numerator.value(), denominator.value())
  top = divide_out(numerator, common)
  bottom = divide_out(denominator, common)
  proof divisors.coprime_rests(numerator.value(), denominator.value(), top.value(), bottom.value())
  Ratio { numerator: top, denominator: bottom }
}

spec fn is_reduction(reduced: Fraction, top: Int, bottom: Int) -> Bool {
  reduced.top * gcd_of(top, bottom) == top and reduced.bottom * gcd_of(top, bottom) == bottom
}

fn divide_out(n: Integer, factor: Integer) -> Integer {
  proved require factor.value() > 0 and n.value() % factor.value() == 0

  claim result.value() * factor.value() == n.value() and factor.value() != 0
  claim if n.value() > 0 and factor.value() >= 0 { result.value() > 0 }

  if factor.to_int() == 1 { return n }  // This is the usual case, and a division costs more.
  division = n.div_rem_truncated(factor) else panic("a greatest common divisor isn't zero")
  division.quotient
}

pub data NotANumber { text: Text }

pub NotANumber is Shown {
  fn text(self) -> Text { "\"{@text}\" isn't a number such as 12.50 or 1/3" }
}

// Reads a decimal such as "-12.50", or a fraction of whole numbers such as "-1/3", without
// rounding.
pub fn Ratio.parse(text: Str) -> Ratio fails NotANumber {
  claim succeeds == (written_value(text) is not none)
  claim if fails NotANumber(bad) { bad.text == text }
  claim if succeeds { result.is_written(text) }

  Ratio.read(text) else fail NotANumber { text }
}

// Whether the text is a way to write this number.
pub spec fn Ratio.is_written(self, text: [u8]) -> Bool {
  written_value(text) is some(value) and @fraction().is_worth(value)
}

pub Ratio is Shown, FromText {
  fn text(self) -> Text { @padded_text(0) }

  // A comma is refused, since "1,250" has two meanings. So is an exponent, since "1e999999999"
  // would fill the memory.
  fn read(text: Str) -> Ratio? {
    if text.strip_prefix("-") is some(rest) { return (try read_unsigned(rest)).neg() }
    read_unsigned(text.strip_prefix("+") else text)
  }
}

fn read_unsigned(text: Str) -> Ratio? {
  claim (result is not none) == (unsigned_value(text) is not none)
  claim if result is some(number) and unsigned_value(text) is some(value) {
    number.fraction().is_worth(value)
  }

  if text.cut('/') is (top, some(bottom)) {
    numerator = try read_digits(top)
    denominator = try read_digits(bottom)
    return if denominator.is_zero() { none } else { reduce(numerator, denominator) }
  }

  (before, after) = text.cut('.')
  places = after else ""
  reduce(try read_digits(before + places), Integer.from_int(10).pow(places.size))
}

fn read_digits(text: Str) -> Integer? {
  (try Nat.parse_decimal(text, system.no_limit)).to_integer()
}

// Writes the number exactly: as a decimal with at least `min_places` places if it has one that
// ends, and otherwise as a fraction.
pub fn Ratio.padded_text(self, min_places: Size) -> Text {
  claim @is_written(result)

  (whole_part, places) = @decimal_digits() else {
    proof fraction.fraction_reads_back(@fraction())
    return "{@numerator}/{@denominator}"
  }

  sign = if @numerator.negative { "-" } else { "" }
  padded = places.pad_end(min_places, '0')
  proof fraction.trailing_zeros(whole_part, places, padded)
  proof fraction.worth_chain(
    @fraction().abs(),
    decimal_value(whole_part, places),
    decimal_value(whole_part, padded),
  )
  proof fraction.decimal_reads_back(whole_part, padded)
  if padded.is_empty() { "{sign}{whole_part}" } else { "{sign}{whole_part}.{padded}" }
}

// Returns how many places the number takes as a decimal, or none if it never ends, as with 1/3.
pub fn Ratio.decimal_places(self) -> Size? {
  (_, places) = try @decimal_digits()
  places.size
}

// Returns the digits before and after the point, or none if they never end.
fn Ratio.decimal_digits(self) -> (Text, Text)? {
  claim if result is some((before, after)) {
    before.size > 0
      and are_digits(before)
      and are_digits(after)
      and @fraction().abs().is_worth(decimal_value(before, after))
  }

  // A decimal ends if its denominator is all twos and fives, and it has fewer of those than bits.
  enough_places = @denominator.magnitude.bit_length()
  shifted = @numerator.abs().mul(Integer.from_int(10).pow(enough_places))
  division = shifted.div_rem_truncated(@denominator) else panic("a denominator isn't zero")
  if not division.remainder.is_zero() { return none }

  digits = division.quotient.decimal().pad_start(enough_places + 1, '0')
  proof fraction.leading_zeros(division.quotient.value(), enough_places + 1)
  whole_part = digits.first_bytes(digits.size - enough_places)
  places = digits.last_bytes(enough_places)
  trimmed = places.trim_end_chars("0")
  prove are_digits(digits) and value_of_digits(digits, 10) == division.quotient.value()
  prove places.size == enough_places and whole_part.bytes + places.bytes == digits.bytes
  prove @fraction().abs().is_worth(decimal_value(whole_part, places))
  proof fraction.trailing_zeros(whole_part, trimmed, places)
  (whole_part, trimmed)
}
