import ./materials { Materials }
import ./pilot
import ./samples { Sketch, is_near, plank, pointed, slender, taper, trainer, waist, wing_of }
import ./weather { Gust, Leg }

test "a well tapered wing's lift is spread nearly as an ellipse" {
  analysis = analyze(trainer())
  expect analysis.span_m == 16 and analysis.area_m2 == 17.2 and analysis.span_efficiency > 0.97
  for strip in analysis.lift_spread {
    expect is_near(F64(strip.share), F64(strip.elliptical_share), 0.1)
  }
}

test "any wing can be analyzed" (sketch: Sketch) {
  analysis = analyze(sketch.wing())
  expect analysis.total_mass_kg == analysis.wing_mass_kg + 230
  expect analysis.drag.speeds.all(point => point.induced_n > 0 and point.profile_n > 0)
}

test "a stall at a waist is found, wherever that falls between strips" {
  moved: Meters = each(0, 0.11)
  StallReport { max_lift, part, .. } = analyze(waist(moved)).stall
  expect 1.11 <= max_lift <= 1.15
  expect part.worst_at_m == 1.16 + moved and (part.from_station, part.to_station) == (3, 4)
}

test "a stall at a slight waist isn't blamed on the outer wing" {
  shape =
    wing_of([(0, 1.49, 0), (0.85, 1.35, 0), (1.35, 1.04, 0), (1.85, 1.18, 0), (7, 0.33, -1.5)])
  StallReport { max_lift, part, .. } = analyze(shape).stall
  expect 1.30 <= max_lift <= 1.33
  expect part.worst_at_m == 1.35 and (part.from_station, part.to_station) == (3, 4)
}

test "a wing with no waist stalls between its stations" {
  StallReport { max_lift, part, .. } = analyze(trainer()).stall
  expect max_lift == 1.449 and (part.from_station, part.to_station) == (1, 2)
  expect analyze(taper()).stall.max_lift == 1.368
}

// The air is good enough that the pilot flies at the top speed.
fn gusty(gust_m_s: Gust) -> Leg {
  Leg {
    distance_km: 8,
    headwind_m_s: 9,
    sinking_air_m_s: 0.5,
    gust_m_s,
    thermal_m_s: 5.5,
    thermal_radius_m: 260,
  }
}

test "the reported gusts are the ones that stall and break the wing in flight" {
  stalling = analyze(pointed()).stall.stalling_gust_m_s
  expect pilot.fly(pointed(), handbook, [gusty(stalling - 0.1)]).legs[0].stall is none
  expect pilot.fly(pointed(), handbook, [gusty(stalling + 0.1)]).legs[0].stall is not none

  breaking = analyze(slender()).load.speeds[7].breaking_gust_m_s
  expect pilot.fly(slender(), handbook, [gusty(breaking - 0.1)]).ending is :finished
  expect pilot.fly(slender(), handbook, [gusty(breaking + 0.1)]).ending is :overloaded(_)
}

test "a wing stands a gust of exactly the reported strength" {
  stalling = analyze(pointed()).stall.stalling_gust_m_s
  breaking = analyze(slender()).load.speeds[7].breaking_gust_m_s
  stalls = pilot.fly(pointed(), handbook, [gusty(stalling)]).legs[0].stall is not none
  breaks = pilot.fly(slender(), handbook, [gusty(breaking)]).ending is not :finished
  expect (stalls, breaks) == (false, false)
}

// A plank that's 1 m wide and has no twist loses nothing for being narrow, so each of its figures
// is in proportion to one of the batch's.
test "a batch scales the handbook's figures by its percentages" (batch: Materials) {
  (free, built) = (analyze(plank()), Glider(plank(), batch))
  lift = F64(free.stall.max_lift) * F64(batch.max_lift_percent) / 100.0
  expect is_near(F64(stall_report(built).max_lift), lift, 0.0012)

  for i, tested in drag_report(built).speeds {
    usual = free.drag.speeds[i]
    profile = F64(usual.profile_n) * F64(batch.skin_drag_percent) / 100.0
    expect is_near(F64(tested.profile_n), profile, 0.12)
    expect tested.induced_n == usual.induced_n and tested.fuselage_n == usual.fuselage_n
  }

  for i, tested in load_report(built).speeds {
    load = F64(free.load.speeds[i].breaking_load_g) * F64(batch.spar_strength_percent) / 100.0
    expect is_near(F64(tested.breaking_load_g), load, 0.012)
  }
}

test "a wing that's half a meter wide has half of its batch's loss for being narrow" {
  narrow = wing_of([(0, 0.5, 0), (5, 0.5, 0)])
  best = stall_report(Glider(narrow, Materials { ..handbook, narrow_loss_percent: 0 })).max_lift
  worst = stall_report(Glider(narrow, Materials { ..handbook, narrow_loss_percent: 30 })).max_lift
  expect is_near(F64(worst), 0.85 * F64(best), 0.001)
}

// Otherwise one credit would buy what's meant to cost six.
test "a report tells nothing about the materials that it isn't a test of" (
  sketch: Sketch,
  batch: Materials,
) {
  shape = sketch.wing()
  skin = Materials { ..handbook, skin_drag_percent: batch.skin_drag_percent }
  spar = Materials { ..handbook, spar_strength_percent: batch.spar_strength_percent }
  airfoil = Materials { ..batch, skin_drag_percent: 100, spar_strength_percent: 100 }
  built = Glider(shape, batch)
  expect drag_report(built) == drag_report(Glider(shape, skin))
  expect load_report(built) == load_report(Glider(shape, spar))
  expect stall_report(built) == stall_report(Glider(shape, airfoil))
}
