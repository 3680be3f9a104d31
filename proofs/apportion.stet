// Why apportioning reaches its target.
part of apportion

spec fn Candidate.stands_for(self, exact: [Fraction]) -> Bool {
  @at < exact.size
    and exact[@at].gap().top > 0
    and @gap.fraction().is_worth(exact[@at].gap())
    and @is_negative == (exact[@at].top < 0)
}

proof fn floor_and_gap(exact: Fraction, below: Int, steps: Fraction, gap: Fraction) {
  require steps.is_worth(exact), gap.is_worth(steps.minus(whole(below)))
  require below * exact.bottom <= exact.top < below * exact.bottom + exact.bottom

  claim below == exact.floor() and gap.is_worth(exact.gap())
  claim (gap.top == 0) == (exact.gap().top == 0)

  fraction.sum_step(gap, steps, whole(-below), exact, whole(-below))
}

// Whether a sum is at least `floors`, and at most `room` above that.
spec fn is_in_reach(sum: Fraction, floors: Int, room: Int) -> Bool {
  sum.bottom > 0 and floors * sum.bottom <= sum.top <= (floors + room) * sum.bottom
}

proof fn reach_step(sum: Fraction, next: Fraction, floors: Int, room: Int) {
  require is_in_reach(sum, floors, room), next.bottom > 0

  claim is_in_reach(
    sum.plus(next),
    floors + next.floor(),
    if next.gap().top == 0 { room } else { room + 1 },
  )
}

proof fn within_reach(sum: Fraction, floors: Int, room: Int, target: Int) {
  require is_in_reach(sum, floors, room), sum.is_near(target)

  claim floors <= target <= floors + room
}
