import ./materials { handbook }
import ./samples { Sketch, is_near, plank, trainer, wing_of }
import ./wing { Twist }

test "a plank weighs what its materials do" {
  expect is_near(Glider(plank(), handbook).wing_mass, 100.0, 1e-6)
}

test "the trainer glides like a club sailplane" {
  glider = Glider(trainer(), handbook)
  expect 33.0 < 26.0 / glider.sink(26.0) < 42.0
  expect 17.0 < glider.speed_at(glider.stall().most) < 19.0
  expect 6.0 < glider.strength(40.0).most < 9.0
}

test "a rectangle stalls at the root, and a sharp taper near the tip unless it's washed out" {
  expect Glider(wing_of([(0, 1, 0), (4, 1, 0), (8, 1, 0)]), handbook).stall().part.from_m == 0
  untwisted = Glider(wing_of([(0, 1.4, 0), (4, 0.8, 0), (8, 0.2, 0)]), handbook).stall()
  twisted = Glider(wing_of([(0, 1.4, 0), (4, 0.8, -1), (8, 0.2, -5)]), handbook).stall()
  expect untwisted.part.worst_at_m > 6
  expect twisted.most > untwisted.most and twisted.part.worst_at_m < untwisted.part.worst_at_m
}

test "a part that's twisted up is the one that stalls" {
  bump = each(1..5)
  shape = wing_of(List.filled_by(6, i => (Meters.units(200 * i), 1, if i == bump { 5 } else { 0 })))
  expect is_near(F64(Glider(shape, handbook).stall().part.worst_at_m), 2.0 * F64(bump), 0.2)
}

test "a waist is where the spar gives, wherever it falls between strips" {
  at = Meters.units(each(101, 333, 507))
  shape = wing_of([(0, 1.3, 0), (at - 0.5, 1.2, 0), (at, 0.3, 0), (at + 0.5, 1, 0), (9, 0.6, 0)])
  expect Glider(shape, handbook).strength(35.0).part.worst_at_m == at
}

test "a plank's root carries the moment that a hand calculation gives" {
  // Each half lifts 165 kg at about 46% of its 5 m, and its own 50 kg hangs at 50%.
  limit = Glider(plank(), handbook).strength(30.0)
  expect limit.part.worst_at_m == 0
  expect is_near(limit.most, 12000.0 / (9.81 * (165.0 * 2.32 - 50.0 * 2.5)), 0.05)
}

test "washout alone can break a slender tip at speed" {
  glider = Glider(wing_of([(0, 1.5, 6), (5, 0.3, 0), (12, 0.3, -6)]), handbook)
  expect glider.strength(50.0).most == 0.0 and glider.strength(50.0).part.from_m == 5
}

test "at the stall, the named part is at its limit and none is past it" (
  sketch: Sketch,
  batch: Materials,
) {
  glider = Glider(sketch.wing(), batch)
  stall = glider.stall()
  places = glider.line.strips + glider.line.kinks
  for strip in places {
    expect strip.lift(stall.most) <= batch.max_lift(strip.width) + 1e-9
  }

  expect places.any(strip => {
    is_near(strip.at, F64(stall.part.worst_at_m), 0.0051)
      and is_near(strip.lift(stall.most), batch.max_lift(strip.width), 1e-9)
  })
}

test "at the breaking load, the named part is the most strained" (
  sketch: Sketch,
  batch: Materials,
) {
  (glider, speed) = (Glider(sketch.wing(), batch), each(25.0, 50.0))
  limit = glider.strength(speed)

  // No glider flies below 1 g, so there a place counts only if it gives way in level flight.
  places = glider.shape.places_along()
    .filter(at => limit.most >= 1.0 or strain(glider, F64(at), speed, 1.0) >= 1.0 - 1e-6)
  strains = places.map(at => (at, strain(glider, F64(at), speed, limit.most)))
  (_, named) =
    strains.first_where(((at, _)) => at == limit.part.worst_at_m) else panic("it's there")
  expect strains.all(((_, other)) => other <= named + 1e-6)
  expect is_near(named, 1.0, 1e-6) or (limit.most == 0.0 and named >= 1.0)
}

test "any spar is said to give way just where and when it would" (
  sketch: Sketch,
  batch: Materials,
) {
  check_strength(Glider(sketch.wing(), batch), each(22.0, 35.0, 50.0))
}

// Few generated wings have a twist that bends them about as much as their lift does.
test "so is a slender, twisted one" (middle: Twist, tip: Twist, batch: Materials) {
  glider = Glider(wing_of([(0, 1.2, 0), (6, 0.6, middle), (12, 0.35, tip)]), batch)
  for speed in 22..=50 by 4 { check_strength(glider, F64(speed)) }
}

// A glider meets every load from 1 g up to its gust's or its turn's, and no other.
fn check_strength(glider: Glider, speed: F64) {
  limit = glider.strength(speed)
  expect strain(glider, F64(limit.part.worst_at_m), speed, max(limit.most, 1.0)) >= 1.0 - 1e-6

  // And it isn't said to hold where it wouldn't.
  if limit.most >= 1.0 {
    for at in glider.shape.places_along() {
      for load in [1.0, limit.most] { expect strain(glider, F64(at), speed, load) <= 1.0 + 1e-6 }
    }
  }
}

// The share of the spar's strength that's in use, from the whole load at once.
fn strain(glider: Glider, at: F64, speed: F64, load: F64) -> F64 {
  lift = glider.lift_at(speed, load)
  bending = moment(glider.line.strips, at, strip => {
    pressure(speed) * strip.area() * strip.lift(lift)
      - load * gravity * strip_mass(strip, glider.line.span)
  })

  bending.abs() / glider.batch.spar_strength(glider.shape.width_at(at))
}
