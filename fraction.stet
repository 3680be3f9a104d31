// Fractions as school teaches them. The package's claims are written in these terms, and none of
// this is compiled.
part proofs/digits, proofs/fraction

import big

// A fraction that needn't be in lowest terms. Its numbers have no limit.
pub spec data Fraction { top: Int, bottom: Int }

pub spec fn whole(n: Int) -> Fraction { Fraction { top: n, bottom: 1 } }

// Whether the two stand for the same number, as 1/2 and 2/4 do.
pub spec fn Fraction.is_worth(self, other: Fraction) -> Bool {
  @bottom > 0 and other.bottom > 0 and @top * other.bottom == other.top * @bottom
}

pub spec fn Fraction.is_below(self, other: Fraction) -> Bool {
  @top * other.bottom < other.top * @bottom
}

// Whether this is zero, `limit` or between them. `limit` may be negative.
pub spec fn Fraction.is_between_zero_and(self, limit: Fraction) -> Bool {
  if limit.top >= 0 {
    @top >= 0 and not limit.is_below(self)
  } else {
    @top <= 0 and not @is_below(limit)
  }
}

// Whether this is a whole number of `step`, which should be positive.
pub spec fn Fraction.is_multiple_of(self, step: Fraction) -> Bool {
  divisor = @bottom * step.top
  divisor > 0 and (@top * step.bottom) % divisor == 0
}

// How many of `step` make this fraction, which should be a multiple of it.
pub spec fn Fraction.steps(self, step: Fraction) -> Int {
  divisor = @bottom * step.top
  if divisor > 0 { @top * step.bottom / divisor } else { 0 }
}

pub spec fn Fraction.plus(self, other: Fraction) -> Fraction {
  Fraction { top: @top * other.bottom + other.top * @bottom, bottom: @bottom * other.bottom }
}

pub spec fn Fraction.negated(self) -> Fraction { Fraction { top: -@top, bottom: @bottom } }

pub spec fn Fraction.abs(self) -> Fraction { Fraction { top: @top.abs(), bottom: @bottom } }

pub spec fn Fraction.minus(self, other: Fraction) -> Fraction { @plus(other.negated()) }

pub spec fn Fraction.times(self, other: Fraction) -> Fraction {
  Fraction { top: @top * other.top, bottom: @bottom * other.bottom }
}

// One divided by this fraction, which shouldn't be zero.
pub spec fn Fraction.inverse(self) -> Fraction {
  if @top < 0 {
    Fraction { top: -@bottom, bottom: -@top }
  } else {
    Fraction { top: @bottom, bottom: @top }
  }
}

pub spec fn sum_of(terms: [Fraction]) -> Fraction {
  claim if every term in terms { term.bottom > 0 } { result.bottom > 0 }

  last = terms.last() else return whole(0)
  sum_of(terms[..terms.size - 1]).plus(last)
}

// Whether `count` is less than one from this fraction. If it's whole, only its own value is.
pub spec fn Fraction.is_near(self, count: Int) -> Bool { (count * @bottom - @top).abs() < @bottom }

// The largest whole number that isn't above this fraction.
pub spec fn Fraction.floor(self) -> Int {
  opaque

  claim if @bottom > 0 { result * @bottom <= @top < result * @bottom + @bottom }

  if @bottom > 0 { @top.floor_div(@bottom) } else { 0 }
}

// How far this fraction is above its floor.
pub spec fn Fraction.gap(self) -> Fraction {
  Fraction { top: @top - @floor() * @bottom, bottom: @bottom }
}

// The whole number that this fraction goes to when it's rounded by itself.
pub spec fn Fraction.rounded(self, rounding: Round) -> Int {
  opaque

  claim if @bottom > 0 { big.is_rounded_quotient(result, @top, @bottom, rounding) }

  if big.is_rounded_quotient(@floor(), @top, @bottom, rounding) { @floor() } else { @floor() + 1 }
}

// The number that text such as "-12.50" or "+1/3" stands for, or none if it isn't one.
pub spec fn written_value(text: [u8]) -> Fraction? {
  claim if result is some(value) { value.bottom > 0 }

  if text.first() == '-' { return (try unsigned_value(text[1..])).negated() }
  unsigned_value(if text.first() == '+' { text[1..] } else { text })
}

pub spec fn unsigned_value(text: [u8]) -> Fraction? {
  claim if result is some(value) { value.bottom > 0 }

  if text.find('/') is some(slash) {
    bottom = try digits_value(text[slash + 1..])
    if bottom <= 0 { return none }
    Fraction { top: try digits_value(text[..slash]), bottom }
  } else if text.find('.') is some(point) {
    places = text[point + 1..]
    Fraction { top: try digits_value(text[..point] + places), bottom: big.power(10, places.size) }
  } else {
    whole(try digits_value(text))
  }
}

spec fn digits_value(text: [u8]) -> Int? {
  if text.size > 0 and every c in text { '0' <= c <= '9' } {
    value_of_digits(text, 10)
  } else {
    none
  }
}
