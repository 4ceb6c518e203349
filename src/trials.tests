import json
import ./samples { blustery, first_friday }

fn trials_of(weeks: Int) -> List<Trial> {
  List.filled_by(100 * weeks, i => {
    date = first_friday.plus_days(7 * (i / 100)) else panic("it's a date")
    Briefing { friday: date, outline: blustery }.trial(i % 100 + 1)
  })
}

test "no two trials have the same course, in one week or from week to week" {
  expect Set.of(trials_of(weeks: 3).map(trial => json.encode(trial.course))).size == 300
}

// Whether each value in the range comes up, no other does, and their mean is near the middle.
fn is_spread(values: [Int], from: Int, to: Int) -> Bool {
  mean = F64(values.sum()) / F64(values.size)
  Set.of(values) == Set.of(List.filled_by(to - from + 1, i => from + i))
    and samples.is_near(mean, F64(from + to) / 2.0, 0.03 * F64(to - from))
}

test "trials are spread over the outline, and over the range of real batches" {
  drawn = trials_of(weeks: 20)
  legs = drawn.flat_map(trial => trial.course)
  expect legs.size == 8 * drawn.size
  expect is_spread(legs.map(leg => leg.distance_km.units), 80, 150)
  expect is_spread(legs.map(leg => leg.headwind_m_s.units), -50, 50)
  expect is_spread(legs.map(leg => leg.sinking_air_m_s.units), 0, 5)
  expect is_spread(legs.map(leg => leg.gust_m_s.units), 80, 120)
  expect is_spread(legs.map(leg => leg.thermal_m_s.units), 26, 38)
  expect is_spread(legs.map(leg => leg.thermal_radius_m.units), 1000, 1500)

  expect is_spread(drawn.map(trial => trial.batch.max_lift_percent), 94, 106)
  expect is_spread(drawn.map(trial => trial.batch.skin_drag_percent), 85, 115)
  expect is_spread(drawn.map(trial => trial.batch.spar_strength_percent), 80, 120)
  expect is_spread(drawn.map(trial => trial.batch.narrow_loss_percent), 5, 25)
}

test "a known figure replaces the trial's, and the rest stays" (known: Known, number: TrialNumber) {
  drawn = Briefing { friday: first_friday, outline: blustery }.trial(number)
  Trial { course, batch } =
    Briefing { friday: first_friday, outline: blustery, known }.trial(number)
  expect course == drawn.course
  expect batch.max_lift_percent == (known.max_lift_percent else drawn.batch.max_lift_percent)
  expect batch.skin_drag_percent == (known.skin_drag_percent else drawn.batch.skin_drag_percent)
  expect batch.narrow_loss_percent
    == (known.narrow_loss_percent else drawn.batch.narrow_loss_percent)
  expect batch.spar_strength_percent
    == (known.spar_strength_percent else drawn.batch.spar_strength_percent)
}

// Trials aren't saved, so a release that drew weeks in another order would change them in midweek.
test "a trial is the same from one release to the next" {
  trial = Briefing { friday: first_friday, outline: blustery }.trial(100)
  expect trial.course[7] == Leg {
    distance_km: 12.5,
    headwind_m_s: -2.7,
    sinking_air_m_s: 0.4,
    gust_m_s: 9.4,
    thermal_m_s: 3.1,
    thermal_radius_m: 142.1,
  }

  expect trial.batch == Materials {
    max_lift_percent: 104,
    skin_drag_percent: 114,
    spar_strength_percent: 117,
    narrow_loss_percent: 22,
  }
}
