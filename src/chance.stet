// Real weeks and trials are drawn by the same code, with different dice.
import random

pub trait Dice {
  below(edit self, n: Int) -> Int
    require n >= 1
    claim 0 <= result < n
}

// Nobody can tell how these will fall.
pub data Fresh {}

pub Fresh is Dice {
  fn below(edit self, n: Int) -> Int { Random.below(n) }
}

// These always fall the same way, so they're never for a secret.
pub data Seeded { rng: random.Rng }

pub Seeded is Dice {
  fn below(edit self, n: Int) -> Int { @rng.below(n) }
}
