import ./dice { Bias, LoadedDice }

fn range_of(batches: [Materials], figure: fn(Materials) -> Int) -> (Int?, Int?) {
  figures = batches.map(figure)
  (figures.min(), figures.max())
}

test "each week has its own batch, from all of the range that README.md gives" {
  batches = List.filled_by(1000, _ => Week.draw(Moment.epoch()).batch)
  expect range_of(batches, batch => batch.spar_strength_percent) == (some(80), some(120))
  expect range_of(batches, batch => batch.skin_drag_percent) == (some(85), some(115))
  expect range_of(batches, batch => batch.max_lift_percent) == (some(94), some(106))
  expect range_of(batches, batch => batch.narrow_loss_percent) == (some(5), some(25))
}

fn draw_with(bias: Bias) -> Week {
  with Random = LoadedDice { bias } { Week.draw(Moment.epoch()) }
}

// The tests of the server's secrets would show nothing if this stopped being true.
test "loaded dice draw the same outline, and the two ends of all that's hidden" {
  (low, high) = (draw_with(:low), draw_with(:high))
  expect low.outline() == high.outline()
  expect low.air.legs == List.filled(8, Leg {
    distance_km: 8,
    headwind_m_s: -2,
    sinking_air_m_s: 0,
    gust_m_s: 4,
    thermal_m_s: 1.8,
    thermal_radius_m: 100,
  })

  expect high.air.legs == List.filled(8, Leg {
    distance_km: 15,
    headwind_m_s: 2,
    sinking_air_m_s: 0.5,
    gust_m_s: 7,
    thermal_m_s: 2.6,
    thermal_radius_m: 150,
  })

  expect low.batch == Materials {
    max_lift_percent: 94,
    skin_drag_percent: 85,
    spar_strength_percent: 80,
    narrow_loss_percent: 5,
  }

  expect high.batch == Materials {
    max_lift_percent: 106,
    skin_drag_percent: 115,
    spar_strength_percent: 120,
    narrow_loss_percent: 25,
  }
}
