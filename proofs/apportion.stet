// Why apportioning reaches its target, and by the best choice.
part of apportion

spec fn Candidate.stands_for(self, exact: [Fraction], leanings: [Leaning]) -> Bool {
  @at < exact.size
    and leanings.get(@at) == @leaning
    and exact[@at].gap().top > 0
    and @gap.fraction().is_worth(exact[@at].gap())
    and @is_negative == (exact[@at].top < 0)
}

proof fn floor_and_gap(exact: Fraction, below: Int, steps: Fraction, gap: Fraction) {
  require steps.is_worth(exact), gap.is_worth(steps.minus(whole(below)))
  require below * exact.bottom <= exact.top < below * exact.bottom + exact.bottom

  claim below == exact.floor() and gap.is_worth(exact.gap())
  claim (gap.top == 0) == (exact.gap().top == 0)

  fraction.sum_step(gap, steps, whole(-below), exact, whole(-below))
}

// Whether a sum is at least `floors`, and at most `room` above that.
spec fn is_in_reach(sum: Fraction, floors: Int, room: Int) -> Bool {
  sum.bottom > 0 and floors * sum.bottom <= sum.top <= (floors + room) * sum.bottom
}

proof fn reach_step(sum: Fraction, next: Fraction, floors: Int, room: Int) {
  require is_in_reach(sum, floors, room), next.bottom > 0

  claim is_in_reach(
    sum.plus(next),
    floors + next.floor(),
    if next.gap().top == 0 { room } else { room + 1 },
  )
}

proof fn within_reach(sum: Fraction, floors: Int, room: Int, target: Int) {
  require is_in_reach(sum, floors, room), sum.is_near(target)

  claim floors <= target <= floors + room
}

spec fn is_rough(rough: Int, gap: Fraction, bit: Fraction) -> Bool {
  scaled = gap.times(bit.inverse())
  bit.top > 0 and rough * scaled.bottom <= scaled.top < rough * scaled.bottom + scaled.bottom
}

proof fn rough_order(rough_a: Int, a: Fraction, rough_b: Int, b: Fraction, bit: Fraction) {
  require a.bottom > 0,
    b.bottom > 0,
    bit.bottom > 0,
    is_rough(rough_a, a, bit),
    is_rough(rough_b, b, bit)

  claim if rough_a < rough_b { a.is_below(b) }

  if rough_a < rough_b {
    prove a.times(bit.inverse()).is_below(whole(rough_b))
    prove a.times(bit.inverse()).is_below(b.times(bit.inverse()))
  }
}

spec fn Candidate.outranks(self, other: Candidate) -> Bool {
  opaque

  if @leaning != other.leaning { return @leaning.priority > other.leaning.priority }
  other.gap.fraction().is_below(@gap.fraction())
    or (@gap == other.gap
      and ((@at < other.at and not @is_negative) or (other.at < @at and other.is_negative)))
}

// The order has no cycles, and only two candidates for the same position can tie.
proof fn order_is_strict(a: Candidate, b: Candidate, c: Candidate) {
  claim not (a.outranks(b) and b.outranks(a))
  claim a.at == b.at or a.outranks(b) or b.outranks(a)
  claim if a.outranks(b) and b.outranks(c) and a.at != c.at { a.outranks(c) }

  a.gap.equals_by_value(b.gap)
}

proof fn can_be_sorted(candidates: [Candidate]) {
  require candidates.all_distinct(candidate => candidate.at)

  claim is_strict_weak_order(candidates, (a, b) => a.outranks(b))

  prove every a in candidates {
    every b in candidates {
      every c in candidates {
        not (a.outranks(b) and b.outranks(a))
          and (not a.outranks(c) or a.outranks(b) or b.outranks(c))
      }
    }
  } by {
    order_is_strict(a, b, c)
  }
}

proof fn first_ones_are_raised(
  counts: [Int],
  exact: [Fraction],
  leanings: [Leaning],
  ranked: [Candidate],
  raised: Int,
) {
  require counts.size == exact.size,
    leanings.size == exact.size,
    0 <= raised <= ranked.size,
    every value in exact { value.bottom > 0 }
  require ranked.sorted((a, b) => a.outranks(b)),
    every candidate in ranked { candidate.stands_for(exact, leanings) }
  require every i in 0..exact.size {
    exact[i].gap().top == 0 or ranked.any(candidate => candidate.at == i)
  }

  require every i, count in counts {
    count == exact[i].floor() + (if ranked[..raised].any(first => first.at == i) { 1 } else { 0 })
  }

  claim is_apportioned(leanings, counts, exact)

  prove every up in 0..exact.size {
    every down in 0..exact.size {
      if exact[up].is_below(whole(counts[up])) and whole(counts[down]).is_below(exact[down]) {
        leanings[up].priority > leanings[down].priority
          or (leanings[up] == leanings[down] and deserves_more(up, exact[up], down, exact[down]))
      }
    }
  } by {
    prove counts[up] > exact[up].floor() and counts[down] == exact[down].floor()
    if ranked[..raised].find_where(first => first.at == up) is some(a)
        and ranked.find_where(other => other.at == down) is some(b) {
      order_is_strict(ranked[a], ranked[b], ranked[b])
      order_is_deserved(ranked[a], ranked[b], exact, leanings)
    }
  }
}

proof fn order_is_deserved(a: Candidate, b: Candidate, exact: [Fraction], leanings: [Leaning]) {
  require a.stands_for(exact, leanings), b.stands_for(exact, leanings), a.outranks(b)

  claim a.leaning.priority >= b.leaning.priority
  claim if a.leaning == b.leaning { deserves_more(a.at, exact[a.at], b.at, exact[b.at]) }
}

// If two choices have the same sum, one that's higher at one place is lower at another.
proof fn lower_place(counts: [Int], other: [Int], higher: Int) {
  require counts.size == other.size, counts.sum() == other.sum()
  require 0 <= higher < counts.size, counts[higher] > other[higher]

  claim any at in 0..counts.size { counts[at] < other[at] }
}

proof fn larger_sum(counts: [Int], other: [Int]) {
  require counts.size == other.size, every at in 0..counts.size { counts[at] >= other[at] }
  decreases counts.size

  claim counts.sum() >= other.sum()
  claim every at in 0..counts.size { counts[at] - other[at] <= counts.sum() - other.sum() }

  if counts.size > 0 {
    larger_sum(counts[..counts.size - 1], other[..counts.size - 1])
  }
}

// Only one choice with a given sum is apportioned.
proof fn one_choice(counts: [Int], other: [Int], exact: [Fraction], leanings: [Leaning], up: Int) {
  require is_apportioned(leanings, counts, exact),
    is_apportioned(leanings, other, exact),
    counts.sum() == other.sum()
  require 0 <= up < exact.size

  claim counts[up] <= other[up]

  if counts[up] > other[up] {
    if range_list(0, exact.size).find_where(at => counts[at] < other[at]) is some(down) {
      two_neighbors(exact[up], other[up], counts[up])
      two_neighbors(exact[down], counts[down], other[down])

      // Each of the two would deserve to go up more than the other, which can't be.
      prove deserves_more(up, exact[up], down, exact[down])
        and deserves_more(down, exact[down], up, exact[up])
    }
  }
}

proof fn two_neighbors(exact: Fraction, low: Int, high: Int) {
  require exact.is_near(low), exact.is_near(high), low < high

  claim high == low + 1
    and low == exact.floor()
    and whole(low).is_below(exact)
    and exact.is_below(whole(high))
}

internal proof fn opposite_counts(
  refund: [Int],
  refund_exact: [Fraction],
  refund_leanings: [Leaning],
  charge: [Int],
  exact: [Fraction],
  leanings: [Leaning],
) {
  require is_apportioned(refund_leanings, refund, refund_exact),
    is_apportioned(leanings, charge, exact),
    refund.sum() == -charge.sum()
  require refund_exact.size == exact.size,
    every at in 0..exact.size { refund_exact[at] == exact[at].negated() }
  require every at in 0..exact.size { refund_leanings[at].priority == -leanings[at].priority }

  claim every at in 0..exact.size { refund[at] == -charge[at] }

  spec other = refund.map(count => -count)
  prove other.sum() == charge.sum()
  prove is_choice(other, exact)
  prove every up in 0..exact.size {
    every down in 0..exact.size {
      if exact[up].is_below(whole(other[up])) and whole(other[down]).is_below(exact[down]) {
        leanings[up].priority > leanings[down].priority
          or (leanings[up] == leanings[down] and deserves_more(up, exact[up], down, exact[down]))
      }
    }
  } by {
    prove deserves_more(down, refund_exact[down], up, refund_exact[up])
    opposite_gap(exact[up], other[up])
    opposite_gap(exact[down], other[down])
  }

  prove every at in 0..exact.size { other[at] == charge[at] } by {
    one_choice(other, charge, exact, leanings, at)
    one_choice(charge, other, exact, leanings, at)
  }
}

proof fn opposite_gap(exact: Fraction, count: Int) {
  require exact.is_near(count), exact.top != count * exact.bottom

  claim exact.negated().gap().top == exact.bottom - exact.gap().top and exact.top != 0
}

// If no number leans, any other choice can be turned into the apportioned one by trades, none of
// which makes it worse.
internal proof fn is_the_best(leanings: [Leaning], counts: [Int], other: [Int], exact: [Fraction]) {
  require is_apportioned(leanings, counts, exact), every leaning in leanings { leaning is :neutral }
  require is_choice(other, exact), counts.sum() == other.sum()

  claim is_as_good(counts, other, exact)

  same_bottom(counts, other, exact)
  never_farther(leanings, counts, other, exact)
  prove every at in 0..counts.size {
    if distance(counts, exact).top == distance(other, exact).top
        and counts[..at] == other[..at]
        and counts[at] != other[at] {
      counts[at].abs() > other[at].abs()
    }
  } by {
    if counts[at] > other[at] {
      lower_place(counts, other, at)
    } else {
      lower_place(other, counts, at)
    }

    if range_list(0, exact.size).find_where(
      i => counts[i] != other[i] and (counts[i] > other[i]) != (counts[at] > other[at])
    ) is some(later) {
      (up, down) = if counts[at] > other[at] { (at, later) } else { (later, at) }
      prove at < later
      trade(leanings, counts, other, exact, up, down)
      never_farther(leanings, counts, traded(other, up, down), exact)
    }
  }
}

spec fn traded(other: [Int], up: Int, down: Int) -> [Int] {
  if not (0 <= up < other.size and 0 <= down < other.size) { return other }
  other.with_item_at(up, other[up] + 1).with_item_at(down, other[down] - 1)
}

spec fn differences(counts: [Int], other: [Int]) -> Int {
  range_list(0, counts.size).sum(at => if counts.get(at) == other.get(at) { 0 } else { 1 })
}

proof fn never_farther(leanings: [Leaning], counts: [Int], other: [Int], exact: [Fraction]) {
  require is_apportioned(leanings, counts, exact), every leaning in leanings { leaning is :neutral }
  require is_choice(other, exact), counts.sum() == other.sum()
  decreases differences(counts, other)

  claim distance(counts, exact).top <= distance(other, exact).top

  if range_list(0, exact.size).find_where(at => counts[at] < other[at]) is some(down) {
    lower_place(other, counts, down)
    if range_list(0, exact.size).find_where(at => counts[at] > other[at]) is some(up) {
      trade(leanings, counts, other, exact, up, down)
      never_farther(leanings, counts, traded(other, up, down), exact)
    }
  } else {
    larger_sum(counts, other)
  }
}

proof fn trade(
  leanings: [Leaning],
  counts: [Int],
  other: [Int],
  exact: [Fraction],
  up: Int,
  down: Int,
) {
  require is_apportioned(leanings, counts, exact), every leaning in leanings { leaning is :neutral }
  require is_choice(other, exact)
  require 0 <= up < exact.size,
    0 <= down < exact.size,
    counts[up] > other[up],
    counts[down] < other[down]

  spec next = traded(other, up, down)

  claim is_choice(next, exact) and next.sum() == other.sum()
  claim 0 <= differences(counts, next) < differences(counts, other)
  claim distance(next, exact).top <= distance(other, exact).top
  claim if distance(next, exact).top == distance(other, exact).top {
    if up < down {
      counts[up].abs() > other[up].abs()
    } else {
      counts[down].abs() > other[down].abs()
    }
  }

  spec halfway = other.with_item_at(up, other[up] + 1)
  two_neighbors(exact[up], other[up], counts[up])
  two_neighbors(exact[down], counts[down], other[down])
  prove deserves_more(up, exact[up], down, exact[down])
  same_bottom(other, halfway, exact)
  one_change(other, halfway, exact, up)
  one_change(halfway, next, exact, down)
  two_changes(
    distance(halfway, exact).top - distance(other, exact).top,
    distance(next, exact).top - distance(halfway, exact).top,
    distance(other, exact).bottom,
    exact[up].gap(),
    exact[down].gap(),
  )
}

proof fn two_changes(first: Int, second: Int, bottom: Int, up: Fraction, down: Fraction) {
  require bottom > 0, up.bottom > 0, down.bottom > 0
  require first * up.bottom == (up.bottom - 2 * up.top) * bottom
  require second * down.bottom == (2 * down.top - down.bottom) * bottom

  claim if down.is_below(up) { first + second < 0 }
  claim if up.is_worth(down) { first + second == 0 }
}

proof fn same_bottom(counts: [Int], other: [Int], exact: [Fraction]) {
  require counts.size == exact.size,
    other.size == exact.size,
    every value in exact { value.bottom > 0 }
  decreases exact.size

  claim 0 < distance(counts, exact).bottom == distance(other, exact).bottom

  last = exact.size - 1
  if last >= 0 { same_bottom(counts[..last], other[..last], exact[..last]) }
}

proof fn one_change(before: [Int], after: [Int], exact: [Fraction], at: Int) {
  require before.size == exact.size,
    after.size == exact.size,
    every value in exact { value.bottom > 0 }
  require 0 <= at < exact.size, every i in 0..exact.size { i == at or before[i] == after[i] }
  decreases exact.size

  spec change =
    exact[at].minus(whole(after[at])).abs().top - exact[at].minus(whole(before[at])).abs().top

  claim (distance(after, exact).top - distance(before, exact).top) * exact[at].bottom
    == change * distance(before, exact).bottom

  last = exact.size - 1
  same_bottom(before[..last], after[..last], exact[..last])
  if at < last { one_change(before[..last], after[..last], exact[..last], at) }
}
