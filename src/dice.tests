// Loaded dice, for drawing two weeks that have the same outline and differ in all that's hidden.
// `moderate` fixes just the outline: moderate, wide thermals on a breezy, bumpy day.
pub type Bias = fair | low | high | moderate

pub shared type LoadedDice { pub bias: Bias }

pub LoadedDice is Random {
  forward bytes

  // An outline's words are chosen from two or three, and every hidden figure from more.
  fn below(self, n: Int) -> Int {
    match @bias {
      :fair => Random.below(n)
      :low => 0
      :high => if n <= 3 { 0 } else { n - 1 }
      :moderate => if 2 <= n <= 3 { 1 } else { Random.below(n) }
    }
  }
}
