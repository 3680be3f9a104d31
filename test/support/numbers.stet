// Long numbers for the scripts.
import big { Nat }
import money { Ratio }
import random { Rng }

// Returns a positive whole number that's this many bytes long.
pub fn random_whole(bytes: Int, edit rng: Rng) -> Ratio {
  digits = List.filled_by(bytes, _ => u8(1 + rng.below(255)))
  Ratio.from_integer(Nat.from_bytes(digits).to_integer())
}
