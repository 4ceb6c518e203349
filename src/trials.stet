// The made-up Fridays that a team practices on.
import random
import time { Date }
import ./materials { Materials }
import ./weather { Leg, Outline, leg_count }

pub const trial_count = 100

pub type TrialNumber = Int where 1 <= it <= trial_count

pub data Trial { course: List<Leg>, batch: Materials }

// All that a week's trials are made from. None of it is secret, so they give nothing away, and none
// of it changes, so they needn't be saved.
pub data Briefing { friday: Date, outline: Outline }

// A trial is drawn just as a real week is, but with dice that always fall the same way.
pub fn Briefing.trial(self, number: TrialNumber) -> Trial uses Random.implement {
  claim result.course.size == leg_count
  claim every leg in result.course { @outline.covers(leg) }

  with Random = SeededDice { rng: random.stream(@friday.day_number(), number) } {
    Trial { course: @outline.draw_course(), batch: materials.draw() }
  }
}

type SeededDice { rng: random.Rng }

SeededDice is Random {
  fn below(edit self, n: Int) -> Int {
    if n <= 0 { 0 } else { @rng.below(n) }
  }

  fn bytes(edit self, n: Int) -> List<u8> { @rng.bytes(n) }
}
