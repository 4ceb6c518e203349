// These tests break each rule in `State.rules` on purpose. The routes never do, so nothing else
// would notice if a rule were weakened or removed.

// Returns whether the rules let `user_id` make this edit. Olga is the organizer, Ann is on the
// team "kites", and Bo is on "owls".
fn is_allowed(user_id: Str, make_edit: fn(edit State)) -> Bool {
  var before = State {}
  before.seats.put("ann", "kites")
  before.seats.put("bo", "owls")
  role = if user_id == "olga" { organizer_role } else { 0 }
  var after = copy before, tx = saved_state.fake_tx(user_id, Moment.epoch(), role)
  make_edit(edit after)
  saved_state.run_rules(before, after, edit tx)
  tx.broken_rule is none
}

test "only an organizer changes the teams" {
  expect is_allowed("olga", state => state.teams.put("owls", Team { name: "Owls" }))
  expect not is_allowed(each("ann", ""), state => state.teams.put("owls", Team { name: "Owls" }))
}

test "only an organizer puts someone on a team" {
  expect is_allowed("olga", state => state.seats.put("bo", "kites"))
  expect is_allowed("bo", state => state.seats.remove("bo"))
  expect not is_allowed("bo", state => state.seats.put("bo", "kites"))
  expect not is_allowed("bo", state => state.seats.remove("ann"))
}
