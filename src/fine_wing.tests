// A slow, fine model of where a wing stalls, which looks at every centimeter of the span. It has a
// horseshoe vortex on each of many pieces, and knows nothing of lifting_line.stet's strips.
import math { pi }
import ./glider { Glider }
import ./linear
import ./materials { Materials }
import ./samples { is_near, wing_of }
import ./wing { Degrees, Meters, Twist, Width, Wing }

const piece_count = 200

// For each centimeter from the root to the last piece, the wing's lift when that place stalls.
fn stalling_lifts(shape: Wing, batch: Materials) -> List<F64> {
  step = pi / 2.0 / F64(piece_count)
  edges = List.filled_by(piece_count + 1, i => shape.half_span() * (step * F64(i)).sin())
  middles = List.filled_by(piece_count, i => shape.half_span() * (step * (F64(i) + 0.5)).sin())

  // Each piece's circulation, for a flat wing at one radian and for the twist alone.
  solved = linear.solve(List.filled_by(piece_count, i => {
    y = middles[i]
    var row = List.filled_by(piece_count, j => {
      (inner, outer) = (edges[j], edges[j + 1])
      (1.0 / (y - inner) - 1.0 / (y - outer) + 1.0 / (y + outer) - 1.0 / (y + inner)) / (4.0 * pi)
    })

    row[i] += 1.0 / (pi * shape.width_at(y))
    row + [1.0, shape.twist_at(y)]
  }))

  var flat_lift = 0.0, twist_lift = 0.0
  for i, circulation in solved {
    weight = 4.0 * (edges[i + 1] - edges[i]) / shape.area()
    flat_lift += weight * circulation[0]
    twist_lift += weight * circulation[1]
  }

  // Circulation has no kinks, even where the wing does, so it can be read between the pieces.
  List.filled_by(shape.stations[shape.stations.size - 1].at_m.units, centimeters => {
    at = F64(centimeters) / 100.0
    next = max(middles.partition_point(y => y < at), 1)
    along = (at - middles[next - 1]) / (middles[next] - middles[next - 1])
    flat = solved[next - 1][0] + along * (solved[next][0] - solved[next - 1][0])
    twisted = solved[next - 1][1] + along * (solved[next][1] - solved[next - 1][1])
    most = batch.max_lift(shape.width_at(at)) * shape.width_at(at) / 2.0
    (most - twisted) / flat * flat_lift + twist_lift
  })
}

// A wing that tapers from 1.5 m to 0.7 m, but is narrower and twisted up at one station. It's back
// to its usual shape half a meter to either side.
data Kink { half_span: HalfSpan, place: Percent, narrowed: Narrowing, twist: ExtraTwist }
type HalfSpan = Meters where 3 <= it <= 15
type Percent = Int where 0 <= it <= 100
type Narrowing = Int where 0 <= it <= 40
type ExtraTwist = Degrees where 0 <= it <= 3

fn Kink.wing(self) -> Wing {
  // One that has no room for a station on its inner side goes at the root.
  wanted = (@half_span.units - 100) * @place / 100
  at = if wanted < 100 { 0 } else { wanted }
  places: List<Int> = if at == 0 { [0, 50] } else { [0, at - 50, at, at + 50] }
  wing_of((places + [@half_span.units]).map(place => {
    usual = 150 - 80 * place / @half_span.units
    width: Width = Meters.units(if place == at { usual * (100 - @narrowed) / 100 } else { usual })
    twist: Twist = if place == at { @twist } else { 0 }
    (Meters.units(place), width, twist)
  }))
}

// README.md gives this figure.
const tolerance = 0.05

test "wherever its kink is, a wing is said to stall about when and where it would" (
  kink: Kink,
  batch: Materials,
) {
  stall = Glider(kink.wing(), batch).stall()
  lifts = stalling_lifts(kink.wing(), batch)
  first = lifts.min_by(lift => lift) else panic("a wing has places")
  expect is_near(stall.most, first, tolerance)
  expect lifts[stall.part.worst_at_m.units] <= first + tolerance
}
