import ./samples { Sketch, is_near, wing_of }

test "a rectangular wing matches Glauert's published figures" {
  // At an aspect ratio of 2π, he gives a slope of 0.729 of the airfoil's, and 4.9% more induced
  // drag than an ellipse has.
  line = LiftingLine(wing_of([(0, 1, 0), (3.14, 1, 0)]))
  expect is_near(line.slope / (2.0 * pi), 0.729, 0.002)
  expect is_near(1.0 / line.span_efficiency(1.0), 1.049, 0.003)
}

test "a nearly elliptical wing has nearly the least induced drag" {
  line = LiftingLine(wing_of([
    (0, 1, 0),
    (3, 0.95, 0),
    (6, 0.8, 0),
    (8, 0.6, 0),
    (9.3, 0.37, 0),
    (10, 0.15, 0),
  ]))
  expect line.span_efficiency(1.0) > 0.998
  expect is_near(line.slope, 2.0 * pi / (1.0 + 2.0 / line.aspect_ratio()), 0.005)
}

test "twisting the whole wing alike changes nothing" {
  line = LiftingLine(wing_of([(0, 1.2, 4), (8, 0.4, 4)]))
  expect line.strips.all(strip => is_near(strip.twist_lift, 0.0, 1e-9))
}

test "the strips carry the wing's lift, and no wing beats the ellipse" (sketch: Sketch) {
  line = LiftingLine(sketch.wing())
  lift = each(0.3, 1.2)
  var carried = 0.0
  for strip in line.strips { carried += 2.0 * strip.area() * strip.lift(lift) }

  expect is_near(carried / line.area, lift, 0.001)
  expect 0.0 < line.span_efficiency(lift) <= 1.0
}

// A different method for the same theory: a horseshoe vortex on each of 100 pieces across both
// halves, relaxed until each has the circulation that its angle calls for. Returns the wing's lift
// and induced drag, and the lift of the piece that's nearest to `probe`.
fn horseshoes(shape: Wing, angle: F64, probe: F64) -> (F64, F64, F64) {
  count = 100
  edges = List.filled_by(count + 1, i => -shape.half_span() * (pi * F64(i) / F64(count)).cos())
  middles =
    List.filled_by(count, i => -shape.half_span() * (pi * (F64(i) + 0.5) / F64(count)).cos())
  washes = middles.map(y => {
    List.filled_by(count, j => (1.0 / (y - edges[j]) - 1.0 / (y - edges[j + 1])) / (4.0 * pi))
  })

  var circulation = List.filled(count, 0.0)
  for _ in 0..300 {
    for i, y in middles {
      gain = pi * shape.width_at(y.abs())
      wanted = gain * (angle + shape.twist_at(y.abs()) - dot(washes[i], circulation))
      circulation[i] += (wanted - circulation[i]) / (1.0 + gain * washes[i][i])
    }
  }

  var lift = 0.0, drag = 0.0
  for i in 0..count {
    piece = 2.0 * circulation[i] * (edges[i + 1] - edges[i]) / shape.area()
    lift += piece
    drag += piece * dot(washes[i], circulation)
  }

  nearest = middles.find_min_by(y => (y - probe).abs()) else panic("there are pieces")
  (lift, drag, 2.0 * circulation[nearest] / shape.width_at(middles[nearest]))
}

fn dot(a: [F64], b: [F64]) -> F64 {
  var total = 0.0
  for i in 0..a.size { total += a[i] * b[i] }
  total
}

test "the series agrees with horseshoe vortices" {
  shape = each(
    wing_of([(0, 1.2, 0), (4, 0.95, 0), (7.5, 0.55, -1.5)]),
    wing_of([(0, 2, 3), (5, 0.4, -4)]),
    wing_of([(0, 0.6, -2), (6, 1.4, 2), (12, 0.8, 0)]),
  )
  line = LiftingLine(shape)
  strip = line.strips[each(3, 24, 36)]
  (lift, drag, strip_lift) = horseshoes(shape, 0.15, strip.at)
  expect is_near(line.induced_drag(lift) / drag, 1.0, 0.005)
  expect is_near(strip.lift(lift), strip_lift, 0.015)
}
