fn range_of(batches: [Materials], figure: fn(Materials) -> Int) -> (Int?, Int?) {
  figures = batches.map(figure)
  (figures.min(), figures.max())
}

test "each week has its own batch, from all of the range that README.md gives" {
  batches = List.filled_by(1000, _ => Week.draw(Moment.epoch()).batch)
  expect range_of(batches, batch => batch.spar_strength_percent) == (some(80), some(120))
  expect range_of(batches, batch => batch.skin_drag_percent) == (some(85), some(115))
  expect range_of(batches, batch => batch.max_lift_percent) == (some(94), some(106))
  expect range_of(batches, batch => batch.narrow_loss_percent) == (some(5), some(25))
}
