// The made-up Fridays that a team practices on.
import random
import time { Date }
import ./chance
import ./flight_log { Flight }
import ./materials { Known, Materials }
import ./pilot
import ./tunnel { Account }
import ./weather { Leg, Outline, leg_count }
import ./week { Week }
import ./wing { Wing }

const trial_count = 100

pub type TrialNumber = Int where 1 <= it <= trial_count

pub data Trial { course: List<Leg>, batch: Materials }

pub fn Trial.fly(self, shape: Wing) -> Flight { pilot.fly(shape, @batch, @course) }

// All that a team's trials are made from. The team may know all of it, so they give nothing away.
pub data Briefing { friday: Date, outline: Outline, known: Known = Known {} }

pub fn Briefing.new(friday: Date, current: Week, account: Account, now: Moment) -> Briefing {
  Briefing { friday, outline: current.outline(), known: account.known_at(current, now) }
}

// Two weeks with the same outline give a team the same trials, whatever their real weather, so long
// as their batches agree on the figures of the tests that have come back to it.
pub proof fn untested_weeks_look_alike(
  friday: Date,
  one: Week,
  other: Week,
  account: Account,
  now: Moment,
  number: TrialNumber,
) {
  spec a = one.hidden().batch
  spec b = other.hidden().batch

  require one.outline() == other.outline()
  require if account.has_result(:drag, now) { a.skin_drag_percent == b.skin_drag_percent }
  require if account.has_result(:load, now) { a.spar_strength_percent == b.spar_strength_percent }
  require if account.has_result(:stall, now) {
    a.max_lift_percent == b.max_lift_percent and a.narrow_loss_percent == b.narrow_loss_percent
  }

  claim identical(Briefing(friday, one, account, now), Briefing(friday, other, account, now))
  claim Briefing(friday, one, account, now).trial(number)
    == Briefing(friday, other, account, now).trial(number)
}

// A trial is drawn just as a real week is, but with dice that always fall the same way, so it
// needn't be saved.
pub fn Briefing.trial(self, number: TrialNumber) -> Trial uses nothing {
  claim result.course.size == leg_count
  claim every leg in result.course { @outline.covers(leg) }

  // What the team has measured is in every trial.
  claim if @known.max_lift_percent is some(real) { result.batch.max_lift_percent == real }
  claim if @known.skin_drag_percent is some(real) { result.batch.skin_drag_percent == real }
  claim if @known.spar_strength_percent is some(real) { result.batch.spar_strength_percent == real }
  claim if @known.narrow_loss_percent is some(real) { result.batch.narrow_loss_percent == real }

  var dice = chance.Seeded { rng: random.stream(@friday.day_number(), number) }
  Trial {
    course: @outline.draw_course(edit dice),
    batch: materials.draw(edit dice).corrected_by(@known),
  }
}

pub fn Briefing.trials(self) -> List<Trial> { List.filled_by(trial_count, i => @trial(i + 1)) }
