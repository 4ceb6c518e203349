import ./figures { Tenths }
import ./materials { handbook }
import ./reports
import ./samples {
  Sketch, barn_door, downwind, fair, giant, hook, is_near, notched, pointed, slender, stubby, tiny,
  trainer, upwind, wasp, wide_thermal, wing_of,
}
import ./weather { Gust }

fn time_for(shape: Wing, leg: Leg) -> F64 {
  flight = fly(shape, handbook, [leg])
  expect flight.ending is :finished
  F64(flight.time())
}

test "the trainer gets round at every extreme of the weather" {
  leg = Leg {
    distance_km: 15,
    headwind_m_s: each(-9, 9),
    sinking_air_m_s: 0.5,
    gust_m_s: each(4, 12),
    thermal_m_s: each(1.8, 5.5),
    thermal_radius_m: each(100, 260),
  }

  expect fly(trainer(), handbook, [leg]).ending is :finished
}

test "worse air is slower" {
  worse = each(
    Leg { ..fair, headwind_m_s: 5 },
    Leg { ..fair, sinking_air_m_s: 0.5 },
    Leg { ..fair, thermal_m_s: 2 },
    Leg { ..fair, thermal_radius_m: 110 },
  )
  expect time_for(trainer(), worse) > time_for(trainer(), fair)
}

test "the best wing depends on the weather" {
  short = wing_of([(0, 1.15, 0), (4.4, 0.87, 0.5), (7, 0.73, 0), (8.8, 0.3, -1.5)])
  long = wing_of([(0, 1.25, 0), (5.8, 0.85, 0.5), (9.3, 0.68, 0), (11.6, 0.27, -1)])
  weak = Leg { ..fair, thermal_m_s: 2.3, thermal_radius_m: 120 }
  strong = Leg { ..fair, thermal_m_s: 5, thermal_radius_m: 240 }
  expect time_for(short, weak) < time_for(long, weak)
  expect time_for(long, strong) < time_for(short, strong)
}

test "a stall names its part, and costs time" {
  flight = fly(hook(), handbook, [fair, fair])
  expect flight.ending is :finished
  for leg in flight.legs {
    expect leg.stall is some(stall) and stall.fault.part.from_m == 4 and stall.height_lost_m > 60
    expect leg.causes.stalls > 30
  }
}

test "an overload names its part, and ends the flight on that leg" {
  flight = fly(slender(), handbook, [fair, Leg { ..fair, gust_m_s: 12, thermal_m_s: 5 }, fair])
  expect flight.legs.size == 1
  expect flight.ending is :overloaded(fault)
    and fault.part.from_m == 0
    and fault.asked > fault.limit
  expect fly(wasp(), handbook, [fair]).ending is :overloaded(pinch) and pinch.part.worst_at_m == 3
}

// At 50 m/s, its twist alone would bend the tip down too far. But in flight the lift holds it up,
// and the spar is at 95% of its strength in level flight and about 60% in this gust.
test "a washed-out wing isn't overloaded by a load that it never meets" {
  washed_out = wing_of([(0, 1.2, 0), (4, 0.9, 1), (8, 0.47, -2.5), (12, 0.37, -5.5)])
  fast = Leg { ..fair, headwind_m_s: 9, gust_m_s: 4, thermal_m_s: 5.5, thermal_radius_m: 260 }
  flight = fly(washed_out, handbook, [fast])
  expect flight.ending is :finished and flight.legs[0].glide.speed_m_s == 50
}

test "a wing that can't carry the glider, reach the thermal or climb in it comes down" {
  expect fly(notched(), handbook, [downwind]).ending is :stalled(fault) and fault.phase is :gliding
  expect fly(tiny(), handbook, [fair]).ending is :stalled_and_overloaded(_, _)
  expect fly(barn_door(), handbook, [upwind]).ending is :out_of_height
  feeble = Leg { ..fair, thermal_m_s: 1.8, thermal_radius_m: 100 }
  expect fly(giant(), handbook, [feeble]).ending is :no_climb
}

// The gusts that a leg can have on either side of a limit, and the weakest and strongest.
fn gusts_around(limit: Tenths) -> List<Gust> {
  [4, limit - 0.1, limit, limit + 0.1, 12].filter_map(gust => Gust.of(gust))
}

// Few generated wings have a limit that's within the weather's range, so two others are tried too.
test "a wing stalls or is overloaded just when the gust is over its report's" (
  sketch: Sketch,
  batch: Materials,
) {
  glider = Glider(each(sketch.wing(), pointed(), slender()), batch)

  stalling = reports.stall_report(glider).stalling_gust_m_s
  for gust in gusts_around(stalling) {
    stalls = plan_climb(glider, Leg { ..fair, gust_m_s: gust }).stall is not none
    expect stalls == (gust > stalling)
  }

  for row in reports.load_report(glider).speeds {
    for gust in gusts_around(row.breaking_gust_m_s) {
      expect breaks(glider, F64(row.speed_m_s), gust) == (gust > row.breaking_gust_m_s)
    }
  }
}

fn breaks(glider: Glider, speed: F64, gust_m_s: Gust) -> Bool {
  path = Path { speed, seconds: 300.0, height: 500.0 }
  _ = check_glide(glider, Leg { ..fair, gust_m_s }, path) catch ending {
    return ending is :overloaded(_) | :stalled_and_overloaded(_, _)
  }

  false
}

// Works the leg out again from what its log says was flown.
fn check_leg(shape: Wing, batch: Materials, leg: Leg, flown: FlownLeg) {
  glider = Glider(shape, batch)
  (speed, height) = (F64(flown.glide.speed_m_s), F64(flown.glide.height_lost_m))
  gliding = 1000.0 * F64(leg.distance_km) / (speed - F64(leg.headwind_m_s))
  expect is_near(height, gliding * (glider.sink(speed) + F64(leg.sinking_air_m_s)), 0.051)
  expect height <= 1200.0

  // The causes add up to the time by a stopwatch, as far as the rounded rate of climb can tell.
  regained = height + F64(flown.stall?.height_lost_m else 0)
  (rate, time) = (F64(flown.climb.rate_m_s), F64(flown.causes.total()))
  expect gliding + regained / (rate + 0.005) - 1.0 <= time
  expect time <= gliding + regained / (rate - 0.005) + 1.0

  // Each cause has its own share, and not just the right total.
  (causes, drag, core) = (flown.causes, glider.drag(speed), F64(leg.thermal_m_s))
  through_air = speed * gliding
  for (logged, force) in [
    (causes.induced_drag, drag.induced),
    (causes.profile_drag, drag.profile),
    (causes.fuselage_drag, drag.fuselage),
  ] {
    expect is_near(F64(logged), through_air * force / glider.weight() / core, 0.051)
  }

  expect is_near(F64(causes.cruising), 1000.0 * F64(leg.distance_km) / speed, 0.051)
  expect is_near(F64(causes.cruising + causes.wind), gliding, 0.101)
  expect is_near(F64(causes.sinking_air), gliding * F64(leg.sinking_air_m_s) / core, 0.051)

  // No stall or overload goes unreported, and no stall is made up.
  asked = 1.15 + 0.02 * F64(leg.gust_m_s)
  places = glider.line.strips + glider.line.kinks
  stalls = places.any(strip => strip.lift(asked) > batch.max_lift(strip.width))
  expect stalls == (flown.stall is not none)
  expect stalls or flown.causes.stalls == 0
  expect flown.glide.gust_load_g <= flown.glide.breaking_load_g
}

fn check_flight(shape: Wing, batch: Materials, course: [Leg]) {
  flight = fly(shape, batch, course)
  for i, flown in flight.legs { check_leg(shape, batch, course[i], flown) }
  faults: List<Fault> = match flight.ending {
    :stalled(fault) | :stalled_and_no_climb(fault) | :overloaded(fault) => [fault]
    :stalled_and_overloaded(stall, overload) => [stall, overload]
    :finished | :out_of_height | :no_climb => []
  }

  for fault in faults + flight.legs.filter_map(flown => flown.stall?.fault) {
    expect fault.asked > fault.limit and fault.part == shape.part_at(fault.part.worst_at_m)
  }
}

test "any wing's log is true to its flight" (sketch: Sketch, batch: Materials, course: [Leg; 3]) {
  check_flight(sketch.wing(), batch, course)
}

// Few generated wings get far, so these try the later parts of a leg.
test "a flyable wing's log is true to its flight" (batch: Materials, course: [Leg; 3]) {
  check_flight(each(trainer(), hook()), batch, course)
}

test "so is the log of a wing that climbs only after its stall" {
  expect fly(stubby(), handbook, [wide_thermal]).ending is :finished
  check_flight(stubby(), handbook, [wide_thermal])
}
