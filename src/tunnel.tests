import ./samples { first_friday, hook, trainer }

const start_of_friday = first_friday.start_of_day()

test "credits follow the price list" (kinds: List<Kind>) {
  current = Week.draw(start_of_friday + 16h)
  var account = Account(), left = 5
  for kind in kinds.first_items(8) {
    price = match kind {
      :drag => 1
      :stall => 2
      :load => 3
    }

    if price > left {
      expect account.buy("", kind, trainer(), current, start_of_friday - 50h) fails :too_few_credits
    } else {
      account.buy("", kind, trainer(), current, start_of_friday - 50h)
      left -= price
    }

    expect account.left == left
  }
}

test "Thursday's tests come back on Friday at 06:00, and Friday's would be too late" {
  current = Week.draw(start_of_friday + 16h)
  var account = Account()
  account.buy("", :drag, trainer(), current, start_of_friday - each(24h, 1ms))
  expect account.tests[0].report_at(start_of_friday + 6h - 1ms) is none
  expect account.tests[0].report_at(start_of_friday + 6h) is some(:drag(_))
  expect account.buy(
    "",
    :drag,
    trainer(),
    current,
    start_of_friday + each(0s, 16h, 999h),
  ) fails :too_late
}

test "each test gives its own figures of the batch, from 06:00 the next day" {
  current = Week.draw(start_of_friday + 16h)
  real = current.measure()
  (kind, expected) = each(
    (Kind.drag, Known { skin_drag_percent: real.skin_drag_percent }),
    (Kind.load, Known { spar_strength_percent: real.spar_strength_percent }),
    (
      Kind.stall,
      Known {
        max_lift_percent: real.max_lift_percent,
        narrow_loss_percent: real.narrow_loss_percent,
      },
    ),
  )

  var account = Account()
  account.buy("", kind, trainer(), current, start_of_friday - 30h)
  account.buy("", :drag, trainer(), current, start_of_friday - 1h)
  expect account.known_at(current, start_of_friday - 18h - 1ms) == Known {}
  expect account.known_at(current, start_of_friday - 18h) == expected
  expect account.known_at(current, start_of_friday + 6h)
    == Known { ..expected, skin_drag_percent: real.skin_drag_percent }
}

test "a test can be corrected until it's back, and then only to what it already is" {
  current = Week.draw(start_of_friday + 16h)
  (kind, shape) = each((Kind.drag, trainer()), (Kind.load, trainer()), (Kind.stall, hook()))
  var account = Account()
  account.buy("", :stall, trainer(), current, start_of_friday - 1h)
  bought = copy account

  back = start_of_friday + each(6h, 16h - 1ms)
  expect account.correct(0, kind, shape, current, back) fails :already_back
  account.correct(0, :stall, trainer(), current, back)
  expect account == bought

  account.correct(0, kind, shape, current, start_of_friday + 6h - 1ms)
  expect account.tests[0].kind == kind and account.tests[0].shape == shape
}

type Place = Int where 0 <= it <= 4
type ShortWait = Int where 0 <= it <= 9

// After a wait, it corrects the test at this place if there is one, and otherwise buys a test.
data Step { wait: ShortWait, at: Place, kind: Kind, is_hook: Bool }

data Order { at: Moment, kind: Kind, shape: Wing }

fn account_after(orders: [Order], current: Week) -> Account {
  var account = Account()
  for i, order in orders {
    account.buy("{i}", order.kind, order.shape, current, order.at)
  }

  account
}

test "corrections leave what those orders would have, and every result that was shown" (
  steps: [Step; 8],
) {
  current = Week.draw(start_of_friday + 16h)
  var account = Account(), orders = List<Order>(), now = start_of_friday - 80h
  for Step { wait, at, kind, is_hook } in steps {
    now += 1h * wait
    shape = if is_hook { hook() } else { trainer() }
    shown = account.tests.filter(bought => bought.report_at(now) is not none)
    if at < orders.size {
      account.correct(at, kind, shape, current, now) catch _ { continue }
      orders[at] = Order { ..orders[at], kind, shape }
    } else {
      account.buy("{orders.size}", kind, shape, current, now) catch _ { continue }
      orders.push(Order { at: now, kind, shape })
    }

    expect account.tests.filter(bought => bought.report_at(now) is not none) == shown
  }

  expect account == account_after(orders, current)
}
