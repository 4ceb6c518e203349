// The made-up Fridays that a team practices on.
import random
import time { Date }
import ./chance
import ./flight_log { Flight }
import ./materials { Known, Materials }
import ./pilot
import ./tunnel { Account }
import ./weather { Leg, Outline, leg_count }
import ./week { Week }
import ./wing { Wing }

const trial_count = 100

pub type TrialNumber = Int where 1 <= it <= trial_count

pub data Trial { course: List<Leg>, batch: Materials }

pub fn Trial.fly(self, shape: Wing) -> Flight { pilot.fly(shape, @batch, @course) }

// All that a team's trials are made from. The team may know all of it, so they give nothing away.
pub data Briefing { friday: Date, outline: Outline, known: Known = Known {} }

pub fn Briefing.new(friday: Date, current: Week, account: Account, now: Moment) -> Briefing {
  Briefing { friday, outline: current.outline(), known: account.known_at(current, now) }
}

// A trial is drawn just as a real week is, but with dice that always fall the same way, so it
// needn't be saved.
pub fn Briefing.trial(self, number: TrialNumber) -> Trial uses nothing {
  claim result.course.size == leg_count
  claim every leg in result.course { @outline.covers(leg) }

  var dice = chance.Seeded { rng: random.stream(@friday.day_number(), number) }
  Trial {
    course: @outline.draw_course(edit dice),
    batch: materials.draw(edit dice).corrected_by(@known),
  }
}

pub fn Briefing.trials(self) -> List<Trial> { List.filled_by(trial_count, i => @trial(i + 1)) }
