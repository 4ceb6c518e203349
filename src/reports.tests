import ./pilot
import ./samples { Sketch, is_near, trainer, wing_of }
import ./weather { Gust, Leg }

test "a well tapered wing's lift is spread nearly as an ellipse" {
  analysis = analyze(trainer())
  expect analysis.span_m == 16 and analysis.area_m2 == 17.2 and analysis.span_efficiency > 0.97
  for strip in analysis.lift_spread {
    expect is_near(F64(strip.share), F64(strip.elliptical_share), 0.1)
  }
}

test "any wing can be analyzed" (sketch: Sketch) {
  analysis = analyze(sketch.wing())
  expect analysis.total_mass_kg == analysis.wing_mass_kg + 230
  expect analysis.drag.speeds.all(point => point.induced_n > 0 and point.profile_n > 0)
}

// The air is good enough that the pilot flies at the top speed.
fn gusty(gust_m_s: Gust) -> Leg {
  Leg {
    distance_km: 8,
    headwind_m_s: 9,
    sinking_air_m_s: 0.5,
    gust_m_s,
    thermal_m_s: 5.5,
    thermal_radius_m: 260,
  }
}

test "the reported gusts are the ones that stall and break the wing in flight" {
  pointed = wing_of([(0, 1.5, 0), (8, 0.4, 0)])
  stalling = analyze(pointed).stall.stalling_gust_m_s
  expect pilot.fly(pointed, handbook, [gusty(stalling - 0.1)]).legs[0].stall is none
  expect pilot.fly(pointed, handbook, [gusty(stalling + 0.1)]).legs[0].stall is not none

  slender = wing_of([(0, 1.1, 0), (5, 0.85, 0), (10, 0.4, -1)])
  breaking = analyze(slender).load.speeds[7].breaking_gust_m_s
  expect pilot.fly(slender, handbook, [gusty(breaking - 0.1)]).ending is :finished
  expect pilot.fly(slender, handbook, [gusty(breaking + 0.1)]).ending is :overloaded(_)
}
