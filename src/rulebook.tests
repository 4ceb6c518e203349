// A slow, plain model of the flight, written from the rules in README.md. It shares the glider's
// physics with pilot.stet and nothing else, so keep it from calling that module's helpers.
import ./flight_log { Phase }
import ./glider { Glider }
import ./logbook { FaultKind }
import ./materials { Materials, handbook }
import ./pilot
import ./samples {
  Sketch, barn_door, downwind, fair, giant, hook, notched, paddle, plain, stubby, taper, tight,
  tiny, trainer, upwind, waist, wasp, wide_thermal, wing_of,
}
import ./weather { Gust, Leg, Radius, Updraft }
import ./wing { Part, Wing }

// Only with `brought_down` are the faults to blame.
type Outcome = flown(speed: F64, bank_deg: Int) | out_of_height | no_climb | brought_down

data Judged { outcome: Outcome, faults: List<(FaultKind, Phase, Part)> }
data Turn { bank_deg: Int, load: F64, speed: F64, rate: F64 }

fn best_turn(glider: Glider, leg: Leg, lift: F64) -> Turn? {
  if lift <= 0.0 { return none }

  var best: Turn? = none
  for bank_deg in 20..=55 {
    load = 1.0 / F64(bank_deg).to_radians().cos()
    speed = glider.speed_at(lift, load)
    radius = speed * speed / (9.81 * (load * load - 1.0).sqrt())
    from_core = radius / F64(leg.thermal_radius_m)
    rate = F64(leg.thermal_m_s) / (from_core * from_core).exp() - glider.sink(speed, load)
    if rate > (best?.rate else 0.1) { best = Turn { bank_deg, load, speed, rate } }
  }

  best
}

fn gliding_time(leg: Leg, speed: F64) -> F64 {
  1000.0 * F64(leg.distance_km) / (speed - F64(leg.headwind_m_s))
}

fn height_lost(glider: Glider, leg: Leg, speed: F64) -> F64 {
  gliding_time(leg, speed) * (glider.sink(speed) + F64(leg.sinking_air_m_s))
}

fn best_speed(glider: Glider, leg: Leg, climb_rate: F64) -> F64 {
  speeds = List.filled_by(57, step => F64(44 + step) / 2.0)
  reaching = speeds.filter(speed => height_lost(glider, leg, speed) <= 1200.0)
  reaching.min_by(speed => gliding_time(leg, speed) + height_lost(glider, leg, speed) / climb_rate)
    else speeds.min_by(speed => height_lost(glider, leg, speed))
    else panic("there are speeds")
}

fn judge(shape: Wing, batch: Materials, leg: Leg) -> Judged {
  glider = Glider(shape, batch)
  (stall, gust) = (glider.stall(), F64(leg.gust_m_s))
  turn = best_turn(glider, leg, min(1.15, stall.most - 0.02 * gust))
  speed = best_speed(glider, leg, turn?.rate else 0.1)

  var faults = List<(FaultKind, Phase, Part)>()
  if glider.lift_at(speed) > stall.most { faults.push((:stall, :gliding, stall.part)) }
  if 1.0 + gust * glider.load_per_gust(speed) > glider.strength(speed).most {
    faults.push((:overload, :gliding, glider.strength(speed).part))
  }

  if not faults.is_empty() { return Judged { outcome: :brought_down, faults } }
  if height_lost(glider, leg, speed) > 1200.0 { return Judged { outcome: :out_of_height, faults } }

  if 1.15 + 0.02 * gust > stall.most { faults.push((:stall, :circling, stall.part)) }
  circle = turn else return Judged {
    outcome: if best_turn(glider, leg, 1.15) is none { :no_climb } else { :brought_down },
    faults,
  }

  if circle.load > glider.strength(circle.speed).most {
    faults.push((:overload, :circling, glider.strength(circle.speed).part))
    return Judged { outcome: :brought_down, faults }
  }

  Judged { outcome: :flown(speed, circle.bank_deg), faults }
}

// Why a designer who reads the log would think that the flight ended.
fn reason_given(page: logbook.Page) -> Outcome {
  summary = page.summary
  is_excused = summary.ends_with("but couldn't have climbed in its thermal anyway.")
  expect is_excused == page.faults.any(line => line.note.ends_with("even without the stall."))

  if summary.starts_with("Ran out of height") { return :out_of_height }
  if summary.starts_with("Couldn't climb") or is_excused { return :no_climb }
  expect summary.starts_with("Stalled") or summary.starts_with("Overloaded")
  :brought_down
}

// Each leg has to go as the model says, up to and including the one that ends the flight.
fn check_flight(shape: Wing, batch: Materials, course: [Leg]) {
  flight = pilot.fly(shape, batch, course)
  var outcomes: List<Outcome> =
    flight.legs.map(leg => Outcome.flown(F64(leg.glide.speed_m_s), leg.climb.bank_deg))
  page = logbook.write_up(flight)
  if not page.is_finished { outcomes.push(reason_given(page)) }

  var expected_outcomes = List<Outcome>(), expected_faults = List<(Int, FaultKind, Phase, Part)>()
  for i, leg in course {
    Judged { outcome, faults } = judge(shape, batch, leg)
    expected_outcomes.push(outcome)
    for (kind, phase, part) in faults { expected_faults.push((i + 1, kind, phase, part)) }
    if outcome is not :flown(_, _) { break }
  }

  expect outcomes == expected_outcomes
  expect page.faults.map(line => (line.leg, line.kind, line.phase, line.part)) == expected_faults
}

test "any wing's flight goes as the rules say" (
  sketch: Sketch,
  batch: Materials,
  course: [Leg; 3],
) {
  check_flight(sketch.wing(), batch, course)
}

// Few generated wings get as far as a thermal.
test "so does that of a wing that can get near its limits" (batch: Materials, course: [Leg; 3]) {
  check_flight(each(trainer(), hook(), paddle(), notched(), lanky(), stubby()), batch, course)
}

// Few generated thermals are so poor that a stall can decide whether the wing stays up.
test "so does that of a wing that may stall in a weak, narrow thermal" (
  batch: Materials,
  gust: Gust,
  thermal: WeakUpdraft,
  radius: NarrowRadius,
) {
  check_flight(each(taper(), waist(), stubby()), batch, [plain(gust, thermal, radius)])
}

type WeakUpdraft = Updraft where it <= 2.6
type NarrowRadius = Radius where it <= 150

// It lasts a glide and doesn't stall, but its narrow root breaks in a steep turn.
fn lanky() -> Wing { wing_of([(0, 0.8, 1), (6.4, 1.1, 1), (12.8, 0.7, -3)]) }

// Checks the flight, and returns how the model says that its leg goes.
fn story(shape: Wing, leg: Leg) -> Text {
  check_flight(shape, handbook, [leg])
  Judged { outcome, faults } = judge(shape, handbook, leg)
  ending: Text = if outcome is :flown(_, _) { "flown" } else { "{outcome}" }
  (faults.map(((kind, phase, _)) => "{kind} {phase}") + [ending]).join(", ")
}

// Some of these come up once in thousands of random flights.
test "each way that a leg can go" {
  expect story(trainer(), fair) == "flown"
  expect story(hook(), fair) == "stall circling, flown"

  expect story(notched(), downwind) == "stall gliding, brought_down"
  expect story(wasp(), fair) == "overload gliding, brought_down"
  expect story(tiny(), fair) == "stall gliding, overload gliding, brought_down"
  expect story(barn_door(), upwind) == "out_of_height"

  tight_and_weak = Leg { ..tight, thermal_m_s: 1.8 }
  expect story(giant(), tight_and_weak) == "no_climb"
  expect story(stubby(), tight_and_weak) == "stall circling, no_climb"
  expect story(waist(), plain(12, 2, 115)) == "stall circling, brought_down"
  expect story(lanky(), Leg { ..tight, headwind_m_s: 6, thermal_m_s: 5.4 })
    == "overload circling, brought_down"
  expect story(paddle(), tight) == "stall circling, overload circling, brought_down"
}

test "a wing that can climb only in the wider circle after its stall stays up" {
  expect story(stubby(), wide_thermal) == "stall circling, flown"
}
