// big's gcd was written separately, so it serves as the reference.
import random
import ./helpers { long_integer }

test "long numbers that share a factor have the gcd that big finds" (seed: u64) {
  var rng = random.new(seed)
  shared = long_integer(edit rng)
  a = long_integer(edit rng).mul(shared)
  b = long_integer(edit rng).mul(shared)
  expect gcd(a, b) == a.magnitude.gcd(b.magnitude).to_integer()
}

test "so do zero and the numbers at which the method changes" {
  var edges = List<Integer>()
  for bits in [0, 62, 63, 64, 124, 127, 128, 186] {
    for offset in -1..=1 {
      edge = Integer.from_int(2).pow(bits).add_int(offset)
      edges.extend([edge, edge.neg()])
    }
  }

  for a in edges {
    for b in edges {
      expect gcd(a, b) == a.magnitude.gcd(b.magnitude).to_integer()
    }
  }
}

test "Fibonacci's numbers, which take the most steps, share only the factor that they start with" {
  var a = Integer.from_int(6), b = Integer.from_int(6)
  for _ in 0..3000 { (a, b) = (a.add(b), a) }
  expect gcd(a, b).to_int() == 6 and gcd(b, a).to_int() == 6
}
