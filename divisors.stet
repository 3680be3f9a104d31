// The greatest common divisor of numbers of any size. big has one too, but it isn't proved, and
// `==` on everything in this package relies on the answer.
part proofs/divisors

import big { Integer }

// How many bits a leap takes off. Its factors then fit in an Int, and twice as many in an i128.
const leap_bits = 62

// Euclid's definition, for use in claims.
pub spec fn gcd_of(a: Int, b: Int) -> Int {
  decreases b.abs()

  claim result >= 0 and (result == 0) == (a == 0 and b == 0)

  if b == 0 { a.abs() } else { gcd_of(b, a % b) }
}

// Whether the two numbers share no factor.
pub spec fn are_coprime(a: Int, b: Int) -> Bool { gcd_of(a, b) == 1 }

pub fn gcd(x: Integer, y: Integer) -> Integer {
  claim result.value() == gcd_of(x.value(), y.value())
  claim terminates

  // Nearly every call ends here, before anything is copied.
  if small_gcd(x, y) is some(found) { return Integer.from_int(found) }
  gcd_or_one(x, y, min_bits: 0)
}

// Returns the gcd, but gives up and returns 1 once it's clear that the gcd is shorter than
// `min_bits`. The nearer that is to the numbers' own length, the sooner it ends.
pub fn gcd_or_one(x: Integer, y: Integer, min_bits: Int) -> Integer {
  claim result.value() == gcd_of(x.value(), y.value()) or (min_bits > 0 and result.value() == 1)
  claim terminates

  proof ignores_signs(x.value(), y.value())
  var a = x.abs(), b = y.abs()
  while not b.is_zero() {
    // Every step keeps the gcd, so it's never longer than `b`.
    invariant gcd_of(a.value(), b.value()) == gcd_of(x.value(), y.value())
    decreases b.magnitude.value()

    if b.magnitude.bit_length() < min_bits { return Integer.from_int(1) }
    if small_gcd(a, b) is some(found) { return Integer.from_int(found) }
    if leap(a, b) is some((next_a, next_b)) and next_b.magnitude.compare(b.magnitude) < 0 {
      (a, b) = (next_a, next_b)
    } else {
      division = a.div_rem_truncated(b) else panic("the loop ends at zero")
      proof same_gcd(a.value(), b.value(), 0, 1, 1, -division.quotient.value())
      (a, b) = (b, division.remainder)
    }
  }

  a.abs()
}

// Takes many of Euclid's steps at once, by working them out on the leading bits alone (Lehmer's
// method). That's nine times as fast on long numbers. The last steps may be wrong for the whole
// numbers, which can cost time but can't change their gcd.
fn leap(a: Integer, b: Integer) -> (Integer, Integer)? {
  claim if result is some((next_a, next_b)) {
    gcd_of(next_a.value(), next_b.value()) == gcd_of(a.value(), b.value())
  }

  dropped = max(max(a.magnitude.bit_length(), b.magnitude.bit_length()) - 2 * leap_bits, 0)
  if b.magnitude.bit_length() <= dropped + leap_bits { return none }
  var high_a = try a.shr(dropped).to_i128(), high_b = try b.shr(dropped).to_i128()

  // The steps so far turn (a, b) into (p * a + q * b, r * a + s * b).
  var p = 1, q = 0, r = 0, s = 1
  while high_b > 1 << leap_bits {
    // They can be undone in whole numbers, which is why they keep the gcd.
    invariant (p * s - q * r).abs() == 1
    decreases high_b

    quotient = i128(try Int.of(high_a / high_b))
    (high_a, high_b) = (high_b, high_a % high_b)
    (p, q, r, s) = (r, s, try Int.of(p - quotient * r), try Int.of(q - quotient * s))
  }

  proof same_gcd(a.value(), b.value(), p, q, r, s)
  next_a = a.mul_int(p).add(b.mul_int(q))
  next_b = a.mul_int(r).add(b.mul_int(s))
  proof ignores_signs(next_a.value(), next_b.value())
  (next_a.abs(), next_b.abs())
}

// Returns none unless both numbers are small enough for the processor's own arithmetic.
fn small_gcd(x: Integer, y: Integer) -> Int? {
  claim if result is some(found) { found == gcd_of(x.value(), y.value()) }

  a = try x.to_int()
  b = try y.to_int()
  if a == Int.min_value() or b == Int.min_value() { return none }
  found = a.gcd(b)
  proof gcd_divides(a, b)
  proof is_the_gcd(found, a, b)
  found
}
