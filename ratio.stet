// Exact fractions of any size. Every amount, rate and remainder is one.
part ratio_sums, ratio_text, proofs/ratio

import big { Integer, Nat }
import system
import ./divisors { are_coprime, gcd, gcd_of, gcd_or_one }
import ./fraction {
  Fraction, are_digits, decimal_value, sum_of, unsigned_value, whole, written_value,
}

// A Ratio is kept in lowest terms, so `==` compares values.
pub type Ratio { pub readonly numerator: Integer, pub readonly denominator: Integer }
  claim @denominator.value() > 0
  claim are_coprime(@numerator.value(), @denominator.value())

pub Ratio is Equal

pub data DivisionByZero {}

pub DivisionByZero is Shown {
  fn text(self) -> Text { "can't divide by zero" }
}

// The number that a Ratio stands for, for use in claims.
pub spec fn Ratio.fraction(self) -> Fraction {
  Fraction { top: @numerator.value(), bottom: @denominator.value() }
}

pub spec fn fractions(ratios: [Ratio]) -> [Fraction] { ratios.map(ratio => ratio.fraction()) }

// Two ratios are `==` exactly when they stand for the same number.
pub proof fn Ratio.equals_by_value(self, other: Ratio) {
  claim (self == other) == @fraction().is_worth(other.fraction())

  if @fraction().is_worth(other.fraction()) {
    divisors.one_lowest_form(
      @fraction().top,
      @fraction().bottom,
      other.fraction().top,
      other.fraction().bottom,
    )
    @numerator.equals_by_value(other.numerator)
    @denominator.equals_by_value(other.denominator)
  }
}

// Returns `numerator / denominator`, as in `Ratio(15, 100)` for 15%.
pub fn Ratio.new(numerator: Int, denominator: Int) -> Ratio fails DivisionByZero {
  claim fails == (denominator == 0)
  claim if succeeds {
    result.fraction().is_worth(whole(numerator).times(whole(denominator).inverse()))
  }

  Ratio.from_int(numerator).div(Ratio.from_int(denominator))
}

pub fn Ratio.from_int(n: Int) -> Ratio {
  claim result.fraction() == whole(n)

  Ratio.from_integer(Integer.from_int(n))
}

pub fn Ratio.from_integer(take n: Integer) -> Ratio {
  claim result.fraction() == whole((old n).value())

  Ratio { numerator: n, denominator: Integer.from_int(1) }
}

// Returns -1, 0 or 1 as the number is negative, zero or positive.
pub fn Ratio.sign(self) -> Int {
  claim result == @fraction().top.sign()

  @numerator.sign()
}

// Returns -1, 0 or 1 as this number is less than, equal to or greater than `other`.
pub fn Ratio.compare(self, other: Ratio) -> Int {
  claim -1 <= result <= 1
  claim (result < 0) == @fraction().is_below(other.fraction())
  claim (result == 0) == @fraction().is_worth(other.fraction())

  @numerator.mul(other.denominator).compare(other.numerator.mul(@denominator))
}

pub fn Ratio.neg(self) -> Ratio {
  claim result.fraction() == @fraction().negated()

  proof divisors.coprime_factors(-@numerator.value(), -1, @denominator.value(), 1)
  Ratio { numerator: @numerator.neg(), denominator: @denominator }
}

pub fn Ratio.sub(self, other: Ratio) -> Ratio {
  claim result.fraction().is_worth(@fraction().minus(other.fraction()))

  @add(other.neg())
}

pub fn Ratio.mul(self, other: Ratio) -> Ratio {
  claim result.fraction().is_worth(@fraction().times(other.fraction()))
  claim (result.fraction().top == 0) == (@fraction().top == 0 or other.fraction().top == 0)

  // Canceling crosswise leaves lowest terms too, and is far faster if only one number is long.
  left = reduce(@numerator, other.denominator)
  right = reduce(other.numerator, @denominator)
  proof product_is_lowest(@fraction(), other.fraction(), left.fraction(), right.fraction())
  Ratio {
    numerator: left.numerator.mul(right.numerator),
    denominator: left.denominator.mul(right.denominator),
  }
}

pub fn Ratio.div(self, divisor: Ratio) -> Ratio fails DivisionByZero {
  claim fails == (divisor.fraction().top == 0)
  claim if succeeds {
    result.fraction().is_worth(@fraction().times(divisor.fraction().inverse()))
  }

  if divisor.sign() == 0 { fail DivisionByZero {} }
  @mul(divisor.inverse())
}

// Returns one divided by this number. Unlike `div`, it's for a number that's known not to be zero.
pub fn Ratio.inverse(self) -> Ratio {
  require @sign() != 0

  claim result.fraction() == @fraction().inverse()

  numerator = if @numerator.negative { @denominator.neg() } else { @denominator }
  proof divisors.coprime_factors(@numerator.value().abs(), @sign(), numerator.value(), @sign())
  Ratio { numerator, denominator: @numerator.abs() }
}

// Returns how many of `step` make this number, or none if that isn't a whole number.
pub fn Ratio.exact_steps(self, step: Ratio) -> Integer? {
  require step.sign() > 0

  claim (result is not none) == @fraction().is_multiple_of(step.fraction())
  claim if result is some(count) {
    @fraction().is_worth(step.fraction().times(whole(count.value())))
  }

  dividend = @numerator.mul(step.denominator)
  division =
    dividend.div_rem_floor(@denominator.mul(step.numerator)) else panic("a step isn't zero")
  if division.remainder.is_zero() { division.quotient } else { none }
}

// Returns how many of `step` make this number, rounded to a whole number.
pub fn Ratio.rounded_steps(self, step: Ratio, rounding: Round) -> Integer {
  require step.sign() > 0

  spec exact = @fraction().times(step.fraction().inverse())

  claim big.is_rounded_quotient(result.value(), exact.top, exact.bottom, rounding)

  dividend = @numerator.mul(step.denominator)
  dividend.div_rounded(@denominator.mul(step.numerator), rounding) else panic("a step isn't zero")
}

fn reduce(numerator: Integer, denominator: Integer) -> Ratio {
  proved require denominator.value() > 0

  claim result.fraction().is_worth(Fraction { top: numerator.value(), bottom: denominator.value() })
  claim is_reduction(result.fraction(), numerator.value(), denominator.value())

  reduce_by(numerator, denominator, gcd(numerator, denominator))
}

inline fn reduce_by(numerator: Integer, denominator: Integer, common: Integer) -> Ratio {
  proved require denominator.value() > 0
  proved require common.value() == gcd_of(numerator.value(), denominator.value())

  claim result.fraction().is_worth(Fraction { top: numerator.value(), bottom: denominator.value() })
  claim is_reduction(result.fraction(), numerator.value(), denominator.value())

  proof divisors.gcd_divides(numerator.value(), denominator.value())
  top = divide_out(numerator, common)
  bottom = divide_out(denominator, common)
  proof divisors.coprime_rests(numerator.value(), denominator.value(), top.value(), bottom.value())
  Ratio { numerator: top, denominator: bottom }
}

spec fn is_reduction(reduced: Fraction, top: Int, bottom: Int) -> Bool {
  reduced.top * gcd_of(top, bottom) == top and reduced.bottom * gcd_of(top, bottom) == bottom
}

fn divide_out(n: Integer, factor: Integer) -> Integer {
  proved require factor.value() > 0 and n.value() % factor.value() == 0

  claim result.value() * factor.value() == n.value() and factor.value() != 0
  claim if n.value() > 0 and factor.value() >= 0 { result.value() > 0 }

  if factor.to_int() == 1 { return n }  // This is the usual case, and a division costs more.
  division = n.div_rem_truncated(factor) else panic("a greatest common divisor isn't zero")
  division.quotient
}
