// The pilot who flies every glider. They read the air perfectly, and choose the fastest bank and
// speed, but don't know where the wing will stall or break. That's the designer's job.
import ./figures { Hundredths, rounded }
import ./flight_log { Causes, Climb, Ending, Fault, Flight, FlownLeg, Glide, Phase, Stall }
import ./glider { Glider, Limit, gravity }
import ./materials { Materials }
import ./weather { Leg }
import ./wing { Part, Wing }

pub const circling_lift = 1.15

// A thermal's bumps add this much lift coefficient for each m/s of the leg's gust.
pub const lift_per_gust = 0.02

// Each leg starts at the top of a thermal, this far above the lowest safe height.
const working_height = 1200.0

const least_climb = 0.1

pub fn fly(shape: Wing, batch: Materials, course: [Leg]) -> Flight uses nothing {
  claim (result.ending is :finished) == (result.legs.size == course.size)
  claim result.legs.size <= course.size

  // Each leg is flown in its own air, as that's given, and so is the one that ends the flight.
  claim every i, flown in result.legs { flown == fly_leg(Glider(shape, batch), course[i]) }
  claim if result.ending is not :finished {
    fly_leg(Glider(shape, batch), course[result.legs.size]) fails ending and ending == result.ending
  }

  glider = Glider(shape, batch)
  var legs = List<FlownLeg>()
  for leg in course {
    legs.push(fly_leg(glider, leg) catch ending { return Flight { legs, ending } })
  }

  Flight { legs, ending: :finished }
}

// Fails with the Ending if the flight ends here.
fn fly_leg(glider: Glider, leg: Leg) -> FlownLeg {
  spec turn = plan_climb(glider, leg).flown
  spec due = verdict(glider, F64(leg.gust_m_s), plan_glide(glider, leg, turn), turn)

  // Whether or not the leg is completed, each stall and overload is recorded with the part that
  // gives first, and none is made up.
  claim if succeeds {
    result.stall?.fault.part == due.stalled and due.overloaded is none
  }

  claim if fails ending {
    ending.stalled_part() == due.stalled and ending.overloaded_part() == due.overloaded
  }

  // A glider that gets to the thermal, can climb in it and isn't overloaded always carries on.
  claim succeeds == due.carries_on
  claim if fails ending {
    ending is not :finished and (ending is :out_of_height) == due.falls_short
  }

  // If it stalls in a thermal and can't climb there, the stall is blamed just if the usual circle
  // would have climbed.
  spec usual = best_circle(glider, leg, 1.15)
  claim if fails ending and ending is :stalled(fault) {
    fault.phase is :gliding or usual is not none
  }

  claim if fails ending and ending is :stalled_and_no_climb(fault) {
    fault.phase is :circling and turn is none and usual is none
  }

  thermal = plan_climb(glider, leg)
  path = plan_glide(glider, leg, thermal.flown)
  glide = check_glide(glider, leg, path)

  circle = thermal.flown else {
    stall = thermal.stall else fail Ending.no_climb
    if thermal.intended is none { fail Ending.stalled_and_no_climb(stall.fault) }
    fail Ending.stalled(stall.fault)
  }

  if exceeded(glider.strength(circle.speed), circle.load, :circling) is some(fault) {
    fail overloaded_after(thermal.stall?.fault, fault)
  }

  // A stubby wing may climb only in the wider circle, and then that isn't a cost of its stall.
  intended = thermal.intended else circle
  dropped = F64(thermal.stall?.height_lost_m else 0)
  core = F64(leg.thermal_m_s)
  drag = glider.drag(path.speed)
  seconds_per_newton = path.speed * path.seconds / glider.weight() / core
  still_air = 1000.0 * F64(leg.distance_km) / path.speed
  causes = Causes {
    cruising: rounded(still_air),
    wind: rounded(path.seconds - still_air),
    induced_drag: rounded(drag.induced * seconds_per_newton),
    profile_drag: rounded(drag.profile * seconds_per_newton),
    fuselage_drag: rounded(drag.fuselage * seconds_per_newton),
    sinking_air: rounded(F64(leg.sinking_air_m_s) * path.seconds / core),
    circling: rounded(path.height / intended.rate - path.height / core),
    stalls: rounded((path.height + dropped) / circle.rate - path.height / intended.rate),
  }

  FlownLeg { glide, climb: circle.logged(), stall: thermal.stall, causes }
}

fn exceeded(limit: Limit, asked: F64, phase: Phase) -> Fault? {
  // However near the miss, the figures in the log show it.
  claim if result is some(fault) { fault.asked > fault.limit }

  if asked <= limit.most { return none }
  had: Hundredths = rounded(limit.most, :floor)
  Fault { phase, asked: max(rounded<Hundredths>(asked), had + 0.01), limit: had, part: limit.part }
}

fn overloaded_after(stall: Fault?, overload: Fault) -> Ending {
  if stall is some(fault) {
    :stalled_and_overloaded(fault, overload)
  } else {
    :overloaded(overload)
  }
}

data Path { speed: F64, seconds: F64, height: F64 }

// The speed, from 22 to 50 m/s, that gets to the top of the next thermal soonest. If none reaches
// that thermal, it's the one that comes closest.
fn plan_glide(glider: Glider, leg: Leg, next: Circle?) -> Path {
  // The better the next climb, the more height it's worth spending on speed.
  climb_rate = max(next?.rate else 0.0, least_climb)
  paths = List.filled_by(57, step => {
    speed = 22.0 + 0.5 * F64(step)
    seconds = 1000.0 * F64(leg.distance_km) / (speed - F64(leg.headwind_m_s))
    Path { speed, seconds, height: (glider.sink(speed) + F64(leg.sinking_air_m_s)) * seconds }
  })

  paths.min_by(path => (max(path.height, working_height), path.seconds + path.height / climb_rate))
    else panic("there are speeds to choose from")
}

fn check_glide(glider: Glider, leg: Leg, path: Path) -> Glide {
  stall = exceeded(glider.stall(), glider.lift_at(path.speed), :gliding)
  load = 1.0 + glider.load_per_gust(path.speed) * F64(leg.gust_m_s)
  strength = glider.strength(path.speed)
  if exceeded(strength, load, :gliding) is some(fault) { fail overloaded_after(stall, fault) }
  if stall is some(fault) { fail Ending.stalled(fault) }
  if path.height > working_height { fail Ending.out_of_height }

  Glide {
    speed_m_s: rounded(path.speed),
    height_lost_m: rounded(path.height),
    gust_load_g: rounded(load),
    breaking_load_g: rounded(strength.most),
  }
}

data Circle { bank_deg: Int, load: F64, speed: F64, radius: F64, rate: F64 }

fn Circle.logged(self) -> Climb {
  Climb {
    bank_deg: @bank_deg,
    speed_m_s: rounded(@speed),
    radius_m: rounded(@radius),
    rate_m_s: rounded(@rate),
  }
}

// The two circles are the same unless the wing stalls. One that wouldn't climb is none.
data Thermal { intended: Circle?, stall: Stall?, flown: Circle? }

fn plan_climb(glider: Glider, leg: Leg) -> Thermal {
  intended = best_circle(glider, leg, circling_lift)
  bump = lift_per_gust * F64(leg.gust_m_s)
  limit = glider.stall()
  fault = exceeded(limit, circling_lift + bump, :circling)
    else return Thermal { intended, stall: none, flown: intended }

  // A stall at the root only drops the nose, but one near the tip starts a spin. The pilot then
  // circles fast enough that it doesn't happen again in this thermal.
  outboard = F64(fault.part.worst_at_m) / (glider.line.span / 2.0)
  stall = Stall { fault, height_lost_m: rounded(20.0 + 80.0 * outboard) }
  Thermal { intended, stall, flown: best_circle(glider, leg, limit.most - bump) }
}

// A steeper bank keeps closer to the core, but sinks faster.
fn best_circle(glider: Glider, leg: Leg, lift: F64) -> Circle? {
  if lift <= 0.0 { return none }

  circles = List.filled_by(36, step => {
    bank_deg = 20 + step
    bank = F64(bank_deg).to_radians()
    load = 1.0 / bank.cos()
    speed = glider.speed_at(lift, load)
    radius = speed * speed / (gravity * bank.tan())
    rising = F64(leg.thermal_m_s) * (-(radius / F64(leg.thermal_radius_m)).powi(2)).exp()
    Circle { bank_deg, load, speed, radius, rate: rising - glider.sink(speed, load) }
  })

  circles.filter(circle => circle.rate >= least_climb).max_by(circle => circle.rate)
}

// What the rules in README.md make of a leg, given the pilot's glide and circle. It's for the
// claims on `fly_leg`, so it has its own figures.
data Verdict { stalled: Part?, overloaded: Part?, falls_short: Bool, carries_on: Bool }

spec fn verdict(glider: Glider, gust: F64, glide: Path, turn: Circle?) -> Verdict {
  stalled = failing_part(glider.stall(), glider.lift_at(glide.speed))
  overloaded =
    failing_part(glider.strength(glide.speed), 1.0 + glider.load_per_gust(glide.speed) * gust)
  if stalled is not none or overloaded is not none {
    return Verdict { stalled, overloaded, falls_short: false, carries_on: false }
  }

  if glide.height > 1200.0 {
    return Verdict { stalled: none, overloaded: none, falls_short: true, carries_on: false }
  }

  in_turn = if turn is some(circle) {
    failing_part(glider.strength(circle.speed), circle.load)
  } else {
    none
  }

  Verdict {
    stalled: failing_part(glider.stall(), 1.15 + 0.02 * gust),
    overloaded: in_turn,
    falls_short: false,
    carries_on: turn is not none and in_turn is none,
  }
}

spec fn failing_part(limit: Limit, asked: F64) -> Part? {
  if asked <= limit.most { none } else { limit.part }
}
