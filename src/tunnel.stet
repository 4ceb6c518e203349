// A team's tunnel credits for one week, and the tests that they bought.
import json { Json }
import server/store
import ./calendar
import ./glider { Glider }
import ./materials { Known }
import ./reports { DragReport, LoadReport, StallReport }
import ./week { Week }
import ./wing { Wing }

// It isn't enough for one of each.
pub const weekly_credits = 5

pub type Credits = Int where 0 <= it <= 1000

pub table Kind | price: Credits {
  drag         | 1
  stall        | 2
  load         | 3
}

pub Kind is Json

pub type Report = drag(DragReport) | stall(StallReport) | load(LoadReport)
pub Report is Json

// The report is worked out when the test is bought or corrected, and held back until it's due.
pub type Test {
  pub readonly id: Text,
  pub readonly kind: Kind,
  pub readonly price: Credits,
  pub readonly shape: Wing,
  pub readonly ready_at: Moment,
  report: Report,

  // It's set just after the result is back, so that a clock that's set back can't undo that.
  pub readonly is_final: Bool = false,
}

pub Test is store.Row

// The claims in this file spell these two out, so that a slip here can't change them too.
fn Test.is_back(self, now: Moment) -> Bool { now >= @ready_at }
fn Test.can_be_corrected(self, now: Moment) -> Bool { not @is_back(now) and not @is_final }

pub fn Test.report_at(self, now: Moment) -> Report? {
  claim (result is none) == (now < @ready_at)
  claim if result is some(shown) { shown == @report }

  if @is_back(now) { @report } else { none }
}

// `granted` is saved so that a change to `weekly_credits` leaves earlier weeks as they were.
pub type Account {
  pub readonly granted: Credits,
  pub readonly left: Credits,
  pub readonly tests: List<Test>,
}
  // Every credit is either left or was spent on a test, so none is lost or overdrawn.
  claim @left + @tests.sum(bought => bought.price) == @granted

pub Account is store.Row

pub fn Account.new() -> Account {
  claim result.granted == 5 and result.left == 5

  Account { granted: weekly_credits, left: weekly_credits, tests: [] }
}

pub type PurchaseRefusal = too_late | too_few_credits

pub fn Account.buy(edit self, id: Str, kind: Kind, shape: Wing, current: Week, now: Moment) {
  claim if fails { identical(self, old self) }
  claim if succeeds { @left == old @left - kind.price and @granted == old @granted }
  claim if succeeds {
    @tests.size == (old @tests).size + 1 and @tests.starts_with(old @tests)
  }

  claim succeeds
    == (kind.price <= old @left
      and current.is_open(now)
      and calendar.next_morning(now) < current.closes_at)

  // Nobody pays for a result that comes too late to change their entry.
  claim if succeeds { @tests[@tests.size - 1].ready_at < current.closes_at }

  // It's the test that was ordered.
  claim if succeeds {
    @tests.last() is some(bought)
      and bought.kind == kind
      and bought.shape == shape
      and bought.ready_at == calendar.next_morning(now)
      and is_true_report(bought.report, kind, shape, current)
  }

  ready_at = calendar.next_morning(now)
  if not current.is_open(now) or ready_at >= current.closes_at { fail PurchaseRefusal.too_late }
  if kind.price > @left { fail PurchaseRefusal.too_few_credits }

  report = run_test(kind, shape, current)
  @left -= kind.price
  @tests.push(Test { id, kind, price: kind.price, shape, ready_at, report })
}

pub type CorrectionRefusal = too_few_credits | already_back

// Makes the test at this place in the list that kind of test of that wing.
pub fn Account.correct(edit self, at: Int, kind: Kind, shape: Wing, current: Week, now: Moment) {
  require 0 <= at < @tests.size and current.is_open(now)
  spec was = (old @tests)[at]
  spec is_same = kind == was.kind and shape == was.shape

  claim if fails or is_same { identical(self, old self) }
  claim succeeds
    == (is_same
      or (kind.price <= old @left + was.price and now < was.ready_at and not was.is_final))

  // Nobody gets a second result, or credits back, for a test that they could have read.
  claim if was.report_at(now) is not none or was.is_final { identical(self, old self) }

  claim @granted == old @granted and @tests.size == (old @tests).size
  claim every i in 0..@tests.size { i == at or @tests[i] == (old @tests)[i] }
  claim @tests[at].id == was.id and @tests[at].ready_at == was.ready_at
  claim if succeeds { @tests[at].kind == kind and @tests[at].shape == shape }
  claim if succeeds and not is_same {
    @tests[at].price == kind.price
      and @left == old @left + was.price - kind.price
      and is_true_report(@tests[at].report, kind, shape, current)
  }

  mistaken = @tests[at]
  if kind == mistaken.kind and shape == mistaken.shape { return }

  difference = kind.price - mistaken.price
  if difference > @left { fail CorrectionRefusal.too_few_credits }

  // The team may have read this result, and would see the new one at once, without paying for both.
  if not mistaken.can_be_corrected(now) { fail CorrectionRefusal.already_back }

  report = run_test(kind, shape, current)
  @left -= difference
  @tests[at] = Test { ..mistaken, kind, price: kind.price, shape, report }
}

// Buying a test and correcting it leaves the account that the right order would have. Nothing
// calls this: it's here for its claim, which is proved for every input.
pub fn is_as_if_ordered(
  account: Account,
  id: Str,
  wrong: (Kind, Wing),
  right: (Kind, Wing),
  current: Week,
  bought_at: Moment,
  now: Moment,
) -> Bool {
  require current.is_open(now)
  claim result

  var corrected = copy account, ordered = copy account
  corrected.buy(id, wrong.0, wrong.1, current, bought_at) catch _ { return true }
  corrected.correct(account.tests.size, right.0, right.1, current, now) catch _ { return true }
  ordered.buy(id, right.0, right.1, current, bought_at) catch _ { return false }
  corrected == ordered
}

fn run_test(kind: Kind, shape: Wing, current: Week) -> Report {
  model = current.build(shape)
  match kind {
    :drag => :drag(reports.drag_report(model))
    :stall => :stall(reports.stall_report(model))
    :load => :load(reports.load_report(model))
  }
}

// It's that kind of report, on that wing in the materials that it would fly with, and the weather
// plays no part in it. The claims check `run_test` against this, so keep the two apart.
spec fn is_true_report(report: Report, kind: Kind, shape: Wing, current: Week) -> Bool {
  model = Glider(shape, current.hidden().batch)
  match kind {
    :drag => report is :drag(figures) and figures == reports.drag_report(model)
    :stall => report is :stall(figures) and figures == reports.stall_report(model)
    :load => report is :load(figures) and figures == reports.load_report(model)
  }
}

// When `finalize` next has something to do.
pub fn Account.next_due(self) -> Moment? {
  @tests.filter(bought => not bought.is_final).map(bought => bought.ready_at).min()
}

// Makes the tests that are back final.
pub fn Account.finalize(edit self, now: Moment) {
  claim (old self).may_finalize_to(self, now)
  claim every bought in @tests { bought.is_final or now < bought.ready_at }

  for edit bought in @tests {
    if bought.is_back(now) { bought.is_final = true }
  }
}

// What the tests that have come back say about the week's batch, whichever wings they were of.
pub fn Account.known_at(self, current: Week, now: Moment) -> Known {
  spec real = current.hidden().batch
  claim result.skin_drag_percent == if_tested(self, :drag, now, real.skin_drag_percent)
  claim result.spar_strength_percent == if_tested(self, :load, now, real.spar_strength_percent)
  claim result.max_lift_percent == if_tested(self, :stall, now, real.max_lift_percent)
  claim result.narrow_loss_percent == if_tested(self, :stall, now, real.narrow_loss_percent)

  batch = current.measure()
  var known = Known {}
  for bought in @tests {
    if not bought.is_back(now) { continue }
    match bought.kind {
      :drag => known.skin_drag_percent = batch.skin_drag_percent
      :load => known.spar_strength_percent = batch.spar_strength_percent
      :stall => {
        known.max_lift_percent = batch.max_lift_percent
        known.narrow_loss_percent = batch.narrow_loss_percent
      }
    }
  }

  known
}

pub spec fn Account.has_result(self, kind: Kind, now: Moment) -> Bool {
  any bought in @tests { bought.kind == kind and bought.ready_at <= now }
}

spec fn if_tested<T: Exact>(account: Account, kind: Kind, now: Moment, figure: T) -> T? {
  if account.has_result(kind, now) { figure } else { none }
}

// The rest is for the store's rules, which ask an account how it may change.

// More tests may be bought, some corrected that aren't back yet, and some made final that are.
pub fn Account.may_become(self, later: Account, now: Moment) -> Bool {
  later.granted == @granted
    and later.tests.size >= @tests.size
    and every i in 0..@tests.size { @tests[i].may_become(later.tests[i], now) }
}

// Tests that are back may be made final, and nothing else may change.
pub fn Account.may_finalize_to(self, later: Account, now: Moment) -> Bool {
  later.granted == @granted
    and later.left == @left
    and later.tests.size == @tests.size
    and every i in 0..@tests.size { @tests[i].may_finalize_to(later.tests[i], now) }
}

fn Test.may_become(self, later: Test, now: Moment) -> Bool {
  // A test that's final never changes, whatever the time.
  claim if result and @is_final { later == self }

  // All that can happen to one that's back is to be made final.
  claim if result and now >= @ready_at { later == self or later == Test { ..self, is_final: true } }

  @may_finalize_to(later, now)
    or (@can_be_corrected(now) and later.id == @id and later.ready_at == @ready_at)
}

fn Test.may_finalize_to(self, later: Test, now: Moment) -> Bool {
  claim if result and now < @ready_at { later == self }

  later == self or (@is_back(now) and later == Test { ..self, is_final: true })
}
