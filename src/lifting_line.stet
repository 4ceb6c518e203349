// Prandtl's lifting line, solved by Glauert's method: the circulation is a series of odd harmonics,
// fitted at the middle of each strip. Lengths are in meters and angles in radians.
//
// The model is linear, so one solution serves every angle of attack. "Lift" here is a coefficient,
// of the whole wing or of one strip.
import math { pi }
import ./linear
import ./wing { Wing }

// With this many, even the longest wing has a strip between each pair of stations.
const strip_count = 48

// A thin airfoil's lift per radian.
const section_slope = 2.0 * pi

// A slice of one half of the wing. They get shorter toward the tip, where lift changes fastest.
pub data Strip {
  inner: F64,
  at: F64,
  outer: F64,
  width: F64,
  lift_share: F64,  // How much its lift rises for each unit of the wing's.
  twist_lift: F64,  // Its lift when the wing as a whole has none.
}

pub fn Strip.area(self) -> F64 { @width * (@outer - @inner) }
pub fn Strip.lift(self, wing_lift: F64) -> F64 { @lift_share * wing_lift + @twist_lift }

// One term of the series, in the same two parts as a strip's lift.
data Harmonic { order: F64, share: F64, twist: F64 }

pub type LiftingLine {
  pub readonly span: F64,
  pub readonly area: F64,
  pub readonly slope: F64,  // The wing's lift per radian.
  pub readonly strips: List<Strip>,

  // A strip of no length at each station but the tip, which has no lift. The wing has a kink at a
  // station, so its lift can peak there, between the middles of two strips.
  pub readonly kinks: List<Strip>,

  harmonics: List<Harmonic>,
}

pub fn LiftingLine.new(shape: Wing) -> LiftingLine {
  half_span = shape.half_span()
  (span, area) = (2.0 * half_span, shape.area())

  // The unknowns are the harmonics. One right-hand side is for a flat wing at one radian, and the
  // other for the twist alone.
  solved = linear.solve(List.filled_by(strip_count, strip => {
    at = half_span * middle_angle(strip).sin()
    section = 4.0 * span / (section_slope * shape.width_at(at))
    downwash = 1.0 / middle_angle(strip).cos()
    row = List.filled_by(strip_count, n => waves[strip][n] * (section + order(n) * downwash))
    row + [1.0, shape.twist_at(at)]
  }))

  // Only the first harmonic lifts the wing as a whole.
  slope = pi * span * span / area * solved[0][0]
  twist_as_angle = solved[0][1] / solved[0][0]
  harmonics = List.filled_by(strip_count, n => Harmonic {
    order: order(n),
    share: solved[n][0] / slope,
    twist: solved[n][1] - twist_as_angle * solved[n][0],
  })

  strips = List.filled_by(strip_count, strip => cut_strip(shape, harmonics, strip))
  but_tip = shape.stations[..shape.stations.size - 1]
  kinks = but_tip.map(station => cut_kink(shape, harmonics, F64(station.at_m)))
  LiftingLine { span, area, slope, strips, kinks, harmonics }
}

fn cut_strip(shape: Wing, harmonics: [Harmonic], strip: Int) -> Strip {
  half_span = shape.half_span()
  Strip {
    ..section_at(shape, harmonics, half_span * middle_angle(strip).sin(), waves[strip]),
    inner: half_span * (F64(strip) * strip_angle).sin(),
    outer: half_span * (F64(strip + 1) * strip_angle).sin(),
  }
}

fn cut_kink(shape: Wing, harmonics: [Harmonic], at: F64) -> Strip {
  section_at(shape, harmonics, at, waves_at((at / shape.half_span()).asin()))
}

// A strip of no length, given each harmonic's value at that place.
fn section_at(shape: Wing, harmonics: [Harmonic], at: F64, values: [F64]) -> Strip {
  (half_span, width) = (shape.half_span(), shape.width_at(at))
  var lift_share = 0.0, twist_lift = 0.0
  for n, harmonic in harmonics {
    weight = values[n] * 8.0 * half_span / width
    lift_share += weight * harmonic.share
    twist_lift += weight * harmonic.twist
  }

  Strip { inner: at, at, outer: at, width, lift_share, twist_lift }
}

// A place on the span is half the span times the sine of an angle, which is 0 at the root.
const strip_angle = pi / 2.0 / F64(strip_count)

fn middle_angle(strip: Int) -> F64 { (F64(strip) + 0.5) * strip_angle }
fn order(n: Int) -> F64 { F64(2 * n + 1) }

// Each harmonic's value at an angle, and at the middle of each strip.
fn waves_at(angle: F64) -> List<F64> { List.filled_by(strip_count, n => (order(n) * angle).cos()) }
const waves: List<List<F64>> = List.filled_by(strip_count, strip => waves_at(middle_angle(strip)))

pub fn LiftingLine.aspect_ratio(self) -> F64 { @span * @span / @area }

pub fn LiftingLine.induced_drag(self, lift: F64) -> F64 {
  var total = 0.0
  for harmonic in @harmonics {
    total += harmonic.order * (harmonic.share * lift + harmonic.twist).powi(2)
  }

  pi * @aspect_ratio() * total
}

// This is 1 if the lift is spread as an ellipse, and otherwise less.
pub fn LiftingLine.span_efficiency(self, lift: F64) -> F64 {
  lift * lift / (pi * @aspect_ratio() * @induced_drag(lift))
}
