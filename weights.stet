// The weights by which an amount is split.
import ./ratio { Ratio }

// `negative` holds the first such weight's index, which counts from 0. The message counts from 1.
pub type InvalidWeights = empty | negative(Size) | all_zero

pub InvalidWeights is Shown {
  fn text(self) -> Text {
    match self {
      :empty => "a split needs at least one weight"
      :negative(index) => "weight {index + 1} is negative"
      :all_zero => "a split's weights can't all be zero"
    }
  }
}

// Returns the sum of the weights, which is more than zero.
internal fn checked_sum(weights: [Ratio]) -> Ratio fails InvalidWeights {
  if weights.is_empty() { fail :empty }
  if weights.find_where(weight => weight.sign() < 0) is some(index) { fail :negative(index) }
  sum = Ratio.sum(weights)
  if sum.sign() == 0 { fail :all_zero }
  sum
}
