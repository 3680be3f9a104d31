// Why the leanings spare as many lines as they can.
part of statement

// The lines that give way all go in one direction, and the balancing line has gone as far that way
// as it can. So a choice that spares one of them has to move another.
internal proof fn fewest_give_way(
  paid: [Int],
  other: [Int],
  exact: [Fraction],
  rounding: Round,
  balancing: Int,
) {
  require is_apportioned(leanings_of(exact, rounding, balancing), paid, exact)
  require is_choice(other, exact), other.sum() == paid.sum()

  spec ours = giving_way(paid, exact, rounding, balancing)
  spec theirs = giving_way(other, exact, rounding, balancing)

  claim ours.sum() <= theirs.sum()

  if ours.find(1) is some(moved) {
    spec is_up = paid[moved] > exact[moved].rounded(rounding)
    spec (high, low) = if is_up { (paid, other) } else { (other, paid) }
    prove every at in 0..exact.size { ours[at] - theirs[at] <= high[at] - low[at] } by {
      same_direction(paid, exact, rounding, balancing, moved, at, other[at])
    }

    sum_of_differences(ours, theirs, high, low)
  }
}

proof fn same_direction(
  paid: [Int],
  exact: [Fraction],
  rounding: Round,
  balancing: Int,
  moved: Int,
  at: Int,
  other: Int,
) {
  require is_apportioned(leanings_of(exact, rounding, balancing), paid, exact)
  require 0 <= moved < exact.size, 0 <= at < exact.size, exact[at].is_near(other)
  require moved != balancing, paid[moved] != exact[moved].rounded(rounding)

  spec alone = exact[at].rounded(rounding)
  spec start = if at == balancing { other } else { alone }

  claim if paid[moved] > exact[moved].rounded(rounding) {
    paid[at] >= start
  } else {
    paid[at] <= start
  }

  claim (other - alone).abs() <= 1
}

proof fn sum_of_differences(a: [Int], b: [Int], high: [Int], low: [Int]) {
  require b.size == a.size, high.size == a.size, low.size == a.size
  require every at in 0..a.size { a[at] - b[at] <= high[at] - low[at] }
  decreases a.size

  claim a.sum() - b.sum() <= high.sum() - low.sum()

  last = a.size - 1
  if last >= 0 {
    sum_of_differences(a[..last], b[..last], high[..last], low[..last])
  }
}

internal proof fn none_gives_way(
  paid: [Int],
  asked: [Int],
  exact: [Fraction],
  rounding: Round,
  balancing: Int,
) {
  require is_apportioned(leanings_of(exact, rounding, balancing), paid, exact)
  require 0 <= balancing < exact.size, is_choice(asked, exact), asked.sum() == paid.sum()
  require every at in 0..exact.size { at == balancing or asked[at] == exact[at].rounded(rounding) }

  claim paid == asked

  fewest_give_way(paid, asked, exact, rounding, balancing)
  prove every at in 0..exact.size { at == balancing or paid[at] == asked[at] }
}
