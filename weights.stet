// The weights by which an amount is split.
import ./fraction { sum_of }
import ./ratio { Ratio, fractions }

// `negative` holds the first such weight's index, which counts from 0. The message counts from 1.
pub type InvalidWeights = empty | negative(Size) | all_zero

pub InvalidWeights is Shown {
  fn text(self) -> Text {
    match self {
      :empty => "a split needs at least one weight"
      :negative(index) => "weight {index + 1} is negative"
      :all_zero => "a split's weights can't all be zero"
    }
  }
}

// Why these weights have to be refused, or none if they're good.
pub spec fn fault_of(weights: [Ratio]) -> InvalidWeights? {
  if weights.is_empty() { return :empty }
  if weights.find_where(weight => weight.fraction().top < 0) is some(index) {
    return :negative(index)
  }

  if every weight in weights { weight.fraction().top == 0 } { :all_zero } else { none }
}

// Returns the sum of the weights, which is more than zero.
internal fn checked_sum(weights: [Ratio]) -> Ratio fails InvalidWeights {
  claim succeeds == (fault_of(weights) is none)
  claim if fails InvalidWeights(reason) { fault_of(weights) == reason }
  claim if succeeds {
    result.fraction().top > 0 and result.fraction().is_worth(sum_of(fractions(weights)))
  }

  if weights.is_empty() { fail :empty }
  if weights.find_where(weight => weight.sign() < 0) is some(index) { fail :negative(index) }
  sum = Ratio.sum(weights)
  proof fraction.sign_of_sum(fractions(weights))
  if sum.sign() == 0 { fail :all_zero }
  sum
}
