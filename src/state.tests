// These tests break each rule in `State.rules` on purpose. The routes never do, so nothing else
// would notice if a rule were weakened or removed.

import ./samples { first_friday, hook, second_friday, trainer }
import ./tunnel { Kind }

const deadline = first_friday.start_of_day() + 16h
const monday = deadline - 100h

// Returns whether the rules let `user_id` make this edit. Olga is the organizer, Ann is on the
// team "kites", and Bo is on "owls".
fn is_allowed(
  user_id: Str,
  make_edit: fn(edit State),
  now: Moment = monday,
  set_up: fn(edit State) = leave_alone,
) -> Bool {
  var before = State {}
  before.seats.put("ann", "kites")
  before.seats.put("bo", "owls")
  before.wings.put(("kites", "1"), Private("kites", trainer()))
  before.weeks.put(first_friday, Week.draw(deadline))
  before.accounts.put((first_friday, "kites"), Private("kites", account_with([:stall], before)))
  set_up(edit before)
  role = if user_id == "olga" { organizer_role } else { 0 }
  var after = copy before, tx = saved_state.fake_tx(user_id, now, role)
  make_edit(edit after)
  saved_state.run_rules(before, after, edit tx)
  tx.broken_rule is none
}

fn leave_alone(edit _state: State) {}

fn account_with(kinds: [Kind], state: State) -> Account {
  current = state.weeks.get(first_friday) else panic("the week is open")
  var account = Account()
  for kind in kinds { account.buy("", kind, trainer(), current, monday) }
  account
}

test "only an organizer changes the teams" {
  expect is_allowed("olga", state => state.teams.put("owls", Team { name: "Owls" }))
  expect not is_allowed(each("ann", ""), state => state.teams.put("owls", Team { name: "Owls" }))
}

test "only an organizer puts someone on a team" {
  expect is_allowed("olga", state => state.seats.put("bo", "kites"))
  expect is_allowed("bo", state => state.seats.remove("bo"))
  expect not is_allowed("bo", state => state.seats.put("bo", "kites"))
  expect not is_allowed("bo", state => state.seats.remove("ann"))
}

test "only a team changes its wings" {
  expect is_allowed("ann", state => state.wings.remove(("kites", "1")))
  expect not is_allowed(each("bo", "olga", ""), state => state.wings.remove(("kites", "1")))
  expect not is_allowed("ann", state => state.wings.put(("kites", "2"), Private("owls", trainer())))
}

fn close(edit state: State) { expect state.weeks.update(first_friday, row => row.close()) }

test "a week keeps its weather, and closes only at its deadline" {
  expect is_allowed("", state => close(edit state), deadline)
  expect not is_allowed("", state => close(edit state), deadline - 1ms)
  expect not is_allowed("olga", state => state.weeks.put(first_friday, Week.draw(deadline)))
  expect not is_allowed("olga", state => state.weeks.remove(first_friday), deadline)
}

test "a week can't begin closed, or be reopened" {
  var closed = Week.draw(deadline + 168h)
  closed.close()
  expect is_allowed("", state => state.weeks.put(second_friday, Week.draw(deadline + 168h)))
  expect not is_allowed("", state => state.weeks.put(second_friday, closed))

  open = Week.draw(deadline)
  expect not is_allowed("", state => state.weeks.put(first_friday, open), deadline, state => {
    state.weeks.put(first_friday, open)
    close(edit state)
  })
}

fn put_account(edit state: State, kinds: [Kind]) {
  state.accounts.put((first_friday, "kites"), Private("kites", account_with(kinds, state)))
}

test "only a team spends its credits" {
  expect is_allowed("ann", state => put_account(edit state, [:stall, :drag]))
  expect not is_allowed(each("bo", "olga", ""), state => put_account(edit state, [:stall, :drag]))
}

const tuesday_morning = monday + 18h

test "a test is never removed" {
  now = each(monday, tuesday_morning)
  expect not is_allowed("ann", state => put_account(edit state, []), now)
  expect not is_allowed("ann", state => state.accounts.remove((first_friday, "kites")), now)
}

test "a test changes only before it's back" {
  kinds: List<Kind> = each([:drag], [:load], [:drag, :drag])
  expect is_allowed("ann", state => put_account(edit state, kinds), tuesday_morning - 1ms)
  expect not is_allowed("ann", state => put_account(edit state, kinds), tuesday_morning)
  expect is_allowed("ann", state => put_account(edit state, [:stall, :drag]), tuesday_morning)
}

fn finalize(edit state: State, kinds: [Kind] = [:stall]) {
  var account = account_with(kinds, state)
  account.finalize(tuesday_morning)
  state.accounts.put((first_friday, "kites"), Private("kites", account))
}

test "a job may make a test final once it's back, and do nothing else to it" {
  expect is_allowed("", state => finalize(edit state), tuesday_morning)
  expect not is_allowed("", state => finalize(edit state), tuesday_morning - 1ms)
  expect not is_allowed("", state => finalize(edit state, [:drag]), tuesday_morning)
  expect not is_allowed("", state => finalize(edit state, [:stall, :drag]), tuesday_morning)
}

test "a test that's final never changes, whatever the time" {
  (now, kind) = (each(monday, tuesday_morning), each(Kind.stall, Kind.drag))
  expect not is_allowed(
    "ann",
    state => put_account(edit state, [kind]),
    now,
    state => finalize(edit state),
  )
  expect not is_allowed(
    "ann",
    state => finalize(edit state, [:load]),
    now,
    state => finalize(edit state),
  )
}

test "a test keeps its id and the time that it's due" {
  (id, bought_at) = each(("other", monday), ("", monday - 24h), ("", monday + 24h))
  expect not is_allowed("ann", state => {
    var account = Account()
    current = state.weeks.get(first_friday) else panic("the week is open")
    account.buy(id, :stall, trainer(), current, bought_at)
    state.accounts.put((first_friday, "kites"), Private("kites", account))
  })
}

fn enter(edit state: State, owner: Str = "kites") {
  state.entries.put((first_friday, "kites"), Private(owner, trainer()))
}

test "only a team changes its entry, and only before the deadline" {
  expect is_allowed("ann", state => enter(edit state), deadline - 1ms)
  expect not is_allowed("ann", state => enter(edit state), deadline)
  expect not is_allowed("ann", state => enter(edit state, owner: "owls"))
  expect not is_allowed(each("bo", "olga", ""), state => enter(edit state))
}

// Closes the week, and saves this wing's flight as that of "kites".
fn fly(edit state: State, shape: Wing, air: Week? = none) {
  close(edit state)
  closed = air else state.weeks.get(first_friday) else panic("the week is there")
  state.flights.put((first_friday, "kites"), Private("kites", closed.fly(shape)))
  state.runs.put((first_friday, "kites"), Run(closed.fly(shape)))
}

fn is_allowed_once_entered(make_edit: fn(edit State)) -> Bool {
  is_allowed("", make_edit, deadline, state => enter(edit state))
}

test "a flight is its entry's, through its week's air" {
  var other_air = Week.draw(deadline)
  other_air.close()
  expect is_allowed_once_entered(state => fly(edit state, trainer()))
  expect not is_allowed_once_entered(state => fly(edit state, hook()))
  expect not is_allowed_once_entered(state => fly(edit state, trainer(), other_air))
  expect not is_allowed("", state => fly(edit state, trainer()), deadline)
}

test "a flight never changes" {
  expect not is_allowed(
    "",
    state => state.flights.remove((first_friday, "kites")),
    deadline,
    state => {
      enter(edit state)
      fly(edit state, trainer())
    },
  )
}

test "a flight isn't replaced, even by its entry's true one" {
  expect not is_allowed("", state => fly(edit state, trainer()), deadline, state => {
    enter(edit state)
    fly(edit state, hook())
  })
}

test "a week closes only when every entry has flown" {
  expect not is_allowed_once_entered(state => close(edit state))
}

test "the standings have each flight's own times" {
  expect not is_allowed_once_entered(state => {
    fly(edit state, trainer())
    state.runs.put((first_friday, "kites"), Run { splits: [1] })
  })
}
