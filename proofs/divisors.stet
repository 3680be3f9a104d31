// Facts about greatest common divisors that the package's proofs use.
part of divisors

spec data Pair { first: Int, second: Int }

// Bézout's identity: the gcd is a sum of multiples of the two numbers.
spec fn bezout(a: Int, b: Int) -> Pair {
  decreases b.abs()

  claim result.first * a + result.second * b == gcd_of(a, b)

  if b == 0 { return Pair { first: a.sign(), second: 0 } }
  next = bezout(b, a % b)
  Pair { first: next.second, second: next.first - (a / b) * next.second }
}

// What's left of the two numbers without their gcd.
spec fn cofactors(a: Int, b: Int) -> Pair {
  decreases b.abs()

  claim result.first * gcd_of(a, b) == a and result.second * gcd_of(a, b) == b

  if b == 0 { return Pair { first: a.sign(), second: 0 } }
  next = cofactors(b, a % b)
  Pair { first: (a / b) * next.first + next.second, second: next.first }
}

// A common divisor that's also a sum of multiples of the two numbers is the greatest.
proof fn certify(divisor: Int, a: Int, b: Int, rest: Pair, weights: Pair) {
  require divisor >= 0, rest.first * divisor == a, rest.second * divisor == b
  require weights.first * a + weights.second * b == divisor

  claim divisor == gcd_of(a, b)

  greatest = gcd_of(a, b)
  up = bezout(a, b).first * rest.first + bezout(a, b).second * rest.second
  down = weights.first * cofactors(a, b).first + weights.second * cofactors(a, b).second
  prove greatest == up * divisor
  prove divisor == down * greatest
}

proof fn mutual_multiples(a: Int, b: Int, up: Int, down: Int) {
  require a >= 0, b >= 0, b == up * a, a == down * b

  claim a == b
}

// A change of the two numbers that can be undone in whole numbers keeps their gcd.
proof fn same_gcd(a: Int, b: Int, p: Int, q: Int, r: Int, s: Int) {
  require (p * s - q * r).abs() == 1

  claim gcd_of(p * a + q * b, r * a + s * b) == gcd_of(a, b)

  sign = p * s - q * r
  rest = cofactors(a, b)
  weights = bezout(a, b)
  new_a = p * a + q * b
  new_b = r * a + s * b
  certify(
    gcd_of(a, b),
    new_a,
    new_b,
    Pair { first: p * rest.first + q * rest.second, second: r * rest.first + s * rest.second },
    Pair {
      first: sign * (weights.first * s - weights.second * r),
      second: sign * (weights.second * p - weights.first * q),
    },
  )
}

internal proof fn gcd_divides(a: Int, b: Int) {
  claim if gcd_of(a, b) > 0 { a % gcd_of(a, b) == 0 and b % gcd_of(a, b) == 0 }
  claim gcd_of(a, b) <= max(a.abs(), b.abs())
}

// A common divisor that the gcd divides is the gcd.
proof fn is_the_gcd(divisor: Int, a: Int, b: Int) {
  claim if divisor > 0
      and gcd_of(a, b) > 0
      and a % divisor == 0
      and b % divisor == 0
      and divisor % gcd_of(a, b) == 0 {
    divisor == gcd_of(a, b)
  }

  if divisor > 0
      and gcd_of(a, b) > 0
      and a % divisor == 0
      and b % divisor == 0
      and divisor % gcd_of(a, b) == 0 {
    mutual_multiples(
      divisor,
      gcd_of(a, b),
      bezout(a, b).first * (a / divisor) + bezout(a, b).second * (b / divisor),
      divisor / gcd_of(a, b),
    )
  }
}

internal proof fn ignores_signs(a: Int, b: Int) {
  claim gcd_of(a.abs(), b.abs()) == gcd_of(a, b)

  same_gcd(a, b, if a < 0 { -1 } else { 1 }, 0, 0, if b < 0 { -1 } else { 1 })
}

proof fn certify_coprime(a: Int, b: Int, a_weight: Int, b_weight: Int) {
  require a_weight * a + b_weight * b == 1

  claim are_coprime(a, b) and are_coprime(b, a)

  certify(1, a, b, Pair { first: a, second: b }, Pair { first: a_weight, second: b_weight })
}

// Two numbers share no factor once their gcd is divided out.
internal proof fn coprime_rests(a: Int, b: Int, a_rest: Int, b_rest: Int) {
  require b != 0, a_rest * gcd_of(a, b) == a, b_rest * gcd_of(a, b) == b

  claim are_coprime(a_rest, b_rest) and are_coprime(b_rest, a_rest)

  certify_coprime(a_rest, b_rest, bezout(a, b).first, bezout(a, b).second)
}

internal proof fn coprime_factors(a: Int, a_extra: Int, b: Int, b_extra: Int) {
  require are_coprime(a * a_extra, b * b_extra)

  claim are_coprime(a, b) and are_coprime(b, a)

  weights = bezout(a * a_extra, b * b_extra)
  certify_coprime(a, b, weights.first * a_extra, weights.second * b_extra)
}

internal proof fn coprime_product(a: Int, b: Int, c: Int) {
  require are_coprime(a, b), are_coprime(a, c)

  claim are_coprime(a, b * c) and are_coprime(b * c, a)

  with_b = bezout(a, b)
  with_c = bezout(a, c)
  certify_coprime(
    a,
    b * c,
    with_b.first + with_b.second * b * with_c.first,
    with_b.second * with_c.second,
  )
}

// A factor that shares nothing with `b` doesn't change a gcd with `b`.
internal proof fn ignores_coprime(a: Int, factor: Int, b: Int) {
  require are_coprime(factor, b)

  claim gcd_of(a * factor, b) == gcd_of(a, b)

  rest = cofactors(a, b)
  weights = bezout(a, b)
  one = bezout(factor, b)
  certify(
    gcd_of(a, b),
    a * factor,
    b,
    Pair { first: rest.first * factor, second: rest.second },
    Pair {
      first: weights.first * one.first,
      second: weights.first * a * one.second + weights.second,
    },
  )
}

// The top of a/b + c/d shares no factor with b, if neither a nor d does.
internal proof fn coprime_sum(a: Int, b: Int, c: Int, d: Int) {
  require are_coprime(b, a), are_coprime(b, d)

  claim are_coprime(a * d + c * b, b)

  coprime_product(b, a, d)
  same_gcd(a * d, b, 1, c, 0, 1)
}

// A number can be written in lowest terms in only one way.
internal proof fn one_lowest_form(a: Int, b: Int, c: Int, d: Int) {
  require b > 0, d > 0, are_coprime(a, b), are_coprime(c, d), a * d == c * b

  claim a == c and b == d

  mutual_multiples(
    b,
    d,
    bezout(a, b).first * c + bezout(a, b).second * d,
    bezout(c, d).first * a + bezout(c, d).second * b,
  )
}
