// A wing that's been built and put on the league's fuselage: its weight, its drag, and the limits
// of its lift and its strength. Units are SI.
import ./figures { rounded }
import ./lifting_line { LiftingLine, Strip }
import ./materials { Materials, mass_per_meter }
import ./wing { Meters, Part, Wing }

pub const gravity = 9.81
const air_density = 1.225
const fuselage_mass = 230.0  // with the tail and the pilot
const fuselage_drag_area = 0.04

pub type Glider {
  pub readonly line: LiftingLine,
  pub readonly wing_mass: F64,
  shape: Wing,
  batch: Materials,
  cuts: List<Cut>,
}

// A place where the spar is checked.
data Cut {
  at: Meters,
  strength: F64,
  moment_per_g: F64,       // from the lift, less the weight of the wing itself
  moment_per_pascal: F64,  // from the twist, which bends it more at speed
}

pub fn Glider.new(shape: Wing, batch: Materials) -> Glider {
  line = LiftingLine(shape)
  var wing_mass = 0.0
  for strip in line.strips { wing_mass += 2.0 * strip_mass(strip, line.span) }

  loading = (fuselage_mass + wing_mass) * gravity / line.area
  cuts = shape.places_along().map(at => Cut {
    at,
    strength: batch.spar_strength(shape.width_at(F64(at))),
    moment_per_g: moment(line.strips, F64(at), strip => {
      loading * strip.area() * strip.lift_share - gravity * strip_mass(strip, line.span)
    }),
    moment_per_pascal: moment(line.strips, F64(at), strip => strip.area() * strip.twist_lift),
  })

  Glider { line, wing_mass, shape, batch, cuts }
}

fn strip_mass(strip: Strip, span: F64) -> F64 {
  mass_per_meter(strip.width, span) * (strip.outer - strip.inner)
}

// The bending moment at a place, from all that's outboard of it. Each strip's force is spread
// evenly.
fn moment(strips: [Strip], at: F64, force: fn(Strip) -> F64) -> F64 {
  var total = 0.0
  for strip in strips {
    if strip.outer <= at { continue }
    from = max(strip.inner, at)
    outboard = (strip.outer - from) / (strip.outer - strip.inner)
    total += force(strip) * outboard * ((from + strip.outer) / 2.0 - at)
  }

  total
}

pub fn Glider.mass(self) -> F64 { fuselage_mass + @wing_mass }
pub fn Glider.weight(self) -> F64 { @mass() * gravity }

fn pressure(speed: F64) -> F64 { 0.5 * air_density * speed * speed }

// The lift coefficient that it takes to carry `load` times the weight.
pub fn Glider.lift_at(self, speed: F64, load: F64 = 1.0) -> F64 {
  load * @weight() / (pressure(speed) * @line.area)
}

pub fn Glider.speed_at(self, lift: F64, load: F64 = 1.0) -> F64 {
  (@lift_at(1.0, load) / lift).sqrt()
}

pub data Drag { induced: F64, profile: F64, fuselage: F64 }

pub fn Drag.total(self) -> F64 { @induced + @profile + @fuselage }

pub fn Glider.drag(self, speed: F64, load: F64 = 1.0) -> Drag {
  lift = @lift_at(speed, load)
  var profile_area = 0.0
  for strip in @line.strips {
    profile_area += 2.0 * strip.area() * @batch.section_drag(strip.width, speed, strip.lift(lift))
  }

  Drag {
    induced: pressure(speed) * @line.area * @line.induced_drag(lift),
    profile: pressure(speed) * profile_area,
    fuselage: pressure(speed) * fuselage_drag_area,
  }
}

// How fast it sinks through the air around it.
pub fn Glider.sink(self, speed: F64, load: F64 = 1.0) -> F64 {
  @drag(speed, load).total() * speed / @weight()
}

// The most that the wing can take, and the part of its span that gives first.
pub data Limit { most: F64, part: Part }

// The wing's lift coefficient when it first stalls, in a strip or at a station.
pub fn Glider.stall(self) -> Limit {
  places = @line.strips + @line.kinks
  first = places.min_by(strip => @stalling_lift(strip)) else panic("a wing has strips")
  Limit { most: @stalling_lift(first), part: @shape.part_at(rounded<Meters>(first.at)) }
}

fn Glider.stalling_lift(self, strip: Strip) -> F64 {
  (@batch.max_lift(strip.width) - strip.twist_lift) / strip.lift_share
}

// The load, in g, at which the spar first gives way at this speed.
pub fn Glider.strength(self, speed: F64) -> Limit {
  weakest = @cuts.min_by(cut => cut.breaking_load(speed)) else panic("a wing has cuts")
  Limit { most: max(weakest.breaking_load(speed), 0.0), part: @shape.part_at(weakest.at) }
}

// This is below 0 if the twist is too much even in level flight, where the lift may offset it. The
// further below, the worse that is.
fn Cut.breaking_load(self, speed: F64) -> F64 {
  from_twist = @moment_per_pascal * pressure(speed)
  in_level_flight = from_twist + @moment_per_g
  if from_twist.abs() >= @strength and in_level_flight.abs() >= @strength {
    return 1.0 - from_twist.abs() / @strength
  }

  // A wide, heavy tip can weigh more than it lifts, and then a load bends it down.
  spare = if @moment_per_g < 0.0 { @strength + from_twist } else { @strength - from_twist }
  spare / @moment_per_g.abs()
}

// The load, in g, that each m/s of an upward gust adds. A light glider rides up with a gust, which
// eases it, by Pratt's formula.
pub fn Glider.load_per_gust(self, speed: F64) -> F64 {
  mean_width = @line.area / @line.span
  mass_ratio = 2.0 * @mass() / (air_density * @line.area * mean_width * @line.slope)
  easing = 0.88 * mass_ratio / (5.3 + mass_ratio)
  easing * @line.slope / speed / @lift_at(speed)
}
