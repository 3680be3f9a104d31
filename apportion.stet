// Rounds each of many numbers down or up to a whole number, so that they reach a given sum.
import big { Integer }
import ./ratio { Ratio }

// A number that isn't whole, and so may go either way.
type Candidate {
  at: Size,
  gap: Ratio,          // how far it is above the whole number below it
  rough_gap: Integer,  // the first 64 bits of `gap`, which are far quicker to compare if it's long
  is_negative: Bool,
}

fn Candidate.new(at: Size, gap: Ratio, is_negative: Bool) -> Candidate {
  rough_gap = gap.rounded_steps(last_bit, :floor)
  Candidate { at, gap, rough_gap, is_negative }
}

const last_bit: Ratio = Ratio.from_integer(Integer.from_int(1).shl(64)).inverse()

// Returns the whole numbers that add up to `target` and are nearest to `values` in all. `target`
// has to be less than one from the values' sum.
internal fn apportion(values: [Ratio], target: Integer) -> List<Integer> {
  var counts = List<Integer>(), candidates = List<Candidate>(), missing = copy target
  for at, value in values {
    below = value.rounded_steps(Ratio.from_int(1), :floor)
    gap = value.sub(Ratio.from_integer(below))
    if gap.sign() != 0 { candidates.push(Candidate(at, gap, value.sign() < 0)) }

    missing = missing.sub(below)
    counts.push(below)
  }

  candidates.sort_with((a, b) => a.goes_up_before(b))
  for candidate in candidates {
    if missing.is_zero() { break }
    counts[candidate.at] = counts[candidate.at].add_int(1)
    missing = missing.sub_int(1)
  }

  counts
}

// The number with the larger gap goes up first, since it's nearer to the whole number above. In a
// tie the earlier one goes away from zero, which for a negative number means staying down.
fn Candidate.goes_up_before(self, other: Candidate) -> Bool {
  by_rough_gap = @rough_gap.compare(other.rough_gap)
  if by_rough_gap != 0 { return by_rough_gap > 0 }
  if @gap != other.gap { return @gap.compare(other.gap) > 0 }
  if @at < other.at { not @is_negative } else { other.at < @at and other.is_negative }
}
