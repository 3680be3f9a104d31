// Rounds each of many numbers down or up to a whole number, so that they reach a given sum.
part proofs/apportion

import big { Integer }
import ./fraction { Fraction, sum_of, whole }
import ./ratio { Ratio }
import ./sorting { Ranked, sort_provably }

// The way that a number would rather go. Those that lean upward are the first to go up, and those
// that lean downward are the last.
pub table Leaning | priority: Int {
  upward          | 1
  neutral         | 0
  downward        | -1
}

// A number that isn't whole, and so may go either way.
type Candidate {
  at: Size,
  leaning: Leaning,
  gap: Ratio,          // how far it is above the whole number below it
  rough_gap: Integer,  // the first 64 bits of `gap`, which are far quicker to compare if it's long
  is_negative: Bool,
}
  claim is_rough(@rough_gap.value(), @gap.fraction(), last_bit.fraction())

fn Candidate.new(at: Size, leaning: Leaning, gap: Ratio, is_negative: Bool) -> Candidate {
  rough_gap = gap.rounded_steps(last_bit, :floor)
  Candidate { at, leaning, gap, rough_gap, is_negative }
}

const last_bit: Ratio = Ratio.from_integer(Integer.from_int(1).shl(64)).inverse()

// Returns a whole number of `step` for each value, just below or just above it, so that they add up
// to `target`. Values go up in the order of their leanings. Among those that lean alike, the counts
// are nearest to the values in all.
internal fn apportion(
  values: [Ratio],
  leanings: [Leaning],
  step: Ratio,
  target: Integer,
) -> List<Integer> {
  spec exact = in_steps(values, step)

  proved require leanings.size == values.size
  proved require step.sign() > 0 and sum_of(exact).is_near(target.value())

  claim result.size == values.size and result.sum(count => count.value()) == target.value()
  claim is_apportioned(leanings, result.map(count => count.value()), exact)

  var counts = List<Integer>(), candidates = List<Candidate>(), missing = copy target
  steps_in_one = step.inverse()
  for at, value in values {
    invariant counts.size == at and every i, count in counts { count.value() == exact[i].floor() }

    // `missing` is how far the counts so far fall short of the target.
    invariant missing.value() == target.value() - counts.sum(count => count.value())
    invariant is_in_reach(sum_of(exact[..at]), target.value() - missing.value(), candidates.size)
    invariant every candidate in candidates {
      candidate.at < at and candidate.stands_for(exact, leanings)
    }

    // Each number that isn't whole is a candidate once, so none can go up twice.
    invariant candidates.all_distinct(candidate => candidate.at)
    invariant every i in 0..at {
      exact[i].gap().top == 0 or candidates.any(candidate => candidate.at == i)
    }

    below = value.rounded_steps(step, :floor)
    steps = value.mul(steps_in_one)
    gap = steps.sub(Ratio.from_integer(below))
    proof floor_and_gap(exact[at], below.value(), steps.fraction(), gap.fraction())
    proof reach_step(
      sum_of(exact[..at]),
      exact[at],
      target.value() - missing.value(),
      candidates.size,
    )
    if gap.sign() != 0 {
      candidates.push(Candidate(at, leanings[at], gap, value.sign() < 0))
    }

    missing = missing.sub(below)
    counts.push(below)
  }

  proof within_reach(
    sum_of(exact),
    target.value() - missing.value(),
    candidates.size,
    target.value(),
  )
  spec raised = missing.value()
  proof can_be_sorted(candidates)
  ranked = sort_provably(candidates)
  for place, candidate in ranked {
    invariant counts.size == values.size and missing.value() == max(raised - place, 0)
    invariant missing.value() == target.value() - counts.sum(count => count.value())
    invariant every i, count in counts {
      count.value()
        == exact[i].floor()
          + (if ranked[..min(place, raised)].any(first => first.at == i) { 1 } else { 0 })
    }

    if missing.is_zero() { break }
    counts[candidate.at] = counts[candidate.at].add_int(1)
    missing = missing.sub_int(1)
  }

  proof first_ones_are_raised(counts.map(count => count.value()), exact, leanings, ranked, raised)
  counts
}

Candidate is Ranked {
  fn is_before(self, other: Candidate) -> Bool { @goes_up_before(other) }
  spec fn precedes(self, other: Candidate) -> Bool { @outranks(other) }
}

// Of two that lean alike, the number with the larger gap goes up first, since it's nearer to the
// whole number above. In a tie the earlier one goes away from zero, which for a negative number
// means staying down.
fn Candidate.goes_up_before(self, other: Candidate) -> Bool {
  claim result == @outranks(other)

  proof rough_order(
    @rough_gap.value(),
    @gap.fraction(),
    other.rough_gap.value(),
    other.gap.fraction(),
    last_bit.fraction(),
  )
  if @leaning != other.leaning { return @leaning.priority > other.leaning.priority }
  by_rough_gap = @rough_gap.compare(other.rough_gap)
  if by_rough_gap != 0 { return by_rough_gap > 0 }
  if @gap != other.gap { return @gap.compare(other.gap) > 0 }
  if @at < other.at { not @is_negative } else { other.at < @at and other.is_negative }
}

// How many of `step` make each value, for use in claims.
internal spec fn in_steps(values: [Ratio], step: Ratio) -> [Fraction] {
  values.map(value => value.fraction().times(step.fraction().inverse()))
}

// Whether each count is just below or just above its number, and no two should trade places.
pub spec fn is_apportioned(leanings: [Leaning], counts: [Int], exact: [Fraction]) -> Bool {
  leanings.size == exact.size and is_choice(counts, exact) and every up in 0..exact.size {
    every down in 0..exact.size {
      if exact[up].is_below(whole(counts[up])) and whole(counts[down]).is_below(exact[down]) {
        leanings[up].priority > leanings[down].priority
          or (leanings[up] == leanings[down] and deserves_more(up, exact[up], down, exact[down]))
      }
    }
  }
}

pub spec fn is_choice(counts: [Int], exact: [Fraction]) -> Bool {
  counts.size == exact.size and every at in 0..exact.size { exact[at].is_near(counts[at]) }
}

// Whether `a` should be the one to go up, if only one of two numbers can.
pub spec fn deserves_more(a_at: Int, a: Fraction, b_at: Int, b: Fraction) -> Bool {
  opaque

  b.gap().is_below(a.gap())
    or (a.gap().is_worth(b.gap()) and if a_at < b_at { a.top > 0 } else { b.top < 0 })
}

// Whether `counts` leaves less in remainders than `other` does, or else leaves as much and is
// farther from zero at the first place where they differ, if there is one.
pub spec fn is_as_good(counts: [Int], other: [Int], exact: [Fraction]) -> Bool {
  distance(counts, exact).is_below(distance(other, exact))
    or (distance(counts, exact).is_worth(distance(other, exact))
      and counts.size == other.size
      and every at in 0..counts.size {
        if counts[..at] == other[..at] and counts[at] != other[at] {
          counts[at].abs() > other[at].abs()
        }
      })
}

// The sum of the remainders, ignoring their signs.
pub spec fn distance(counts: [Int], exact: [Fraction]) -> Fraction {
  count = counts.last() else return whole(0)
  value = exact.last() else return whole(0)
  distance(counts[..counts.size - 1], exact[..exact.size - 1]).plus(value.minus(whole(count)).abs())
}
