import time { Date }
import ./samples { trainer }

const friday = Date { year: 2027, month: 3, day: 5 }.start_of_day()

test "credits follow the price list" (kinds: List<Kind>) {
  current = Week.draw(friday + 16h)
  var account = Account(), left = 5
  for kind in kinds.first_items(8) {
    price = match kind {
      :drag => 1
      :stall => 2
      :load => 3
    }

    if price > left {
      expect account.buy("", kind, trainer(), current, friday - 50h) fails :too_few_credits
    } else {
      account.buy("", kind, trainer(), current, friday - 50h)
      left -= price
    }

    expect account.left == left
  }
}

test "Thursday's tests come back on Friday at 06:00, and Friday's would be too late" {
  current = Week.draw(friday + 16h)
  var account = Account()
  account.buy("", :drag, trainer(), current, friday - each(24h, 1ms))
  expect account.tests[0].report_at(friday + 6h - 1ms) is none
  expect account.tests[0].report_at(friday + 6h) is some(:drag(_))
  expect account.buy("", :drag, trainer(), current, friday + each(0s, 16h, 999h)) fails :too_late
}

test "each test gives its own figures of the batch, from 06:00 the next day" {
  current = Week.draw(friday + 16h)
  real = current.measure()
  (kind, expected) = each(
    (Kind.drag, Known { skin_drag_percent: real.skin_drag_percent }),
    (Kind.load, Known { spar_strength_percent: real.spar_strength_percent }),
    (
      Kind.stall,
      Known {
        max_lift_percent: real.max_lift_percent,
        narrow_loss_percent: real.narrow_loss_percent,
      },
    ),
  )

  var account = Account()
  account.buy("", kind, trainer(), current, friday - 30h)
  account.buy("", :drag, trainer(), current, friday - 1h)
  expect account.known_at(current, friday - 18h - 1ms) == Known {}
  expect account.known_at(current, friday - 18h) == expected
  expect account.known_at(current, friday + 6h)
    == Known { ..expected, skin_drag_percent: real.skin_drag_percent }
}
