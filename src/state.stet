// The stored data, and the rules that every change to it has to pass.
import time { Date }
import unicode
import server/private_rows { Private }
import server/saved_state { Tx }
import server/store
import ./flight_log { Flight }
import ./names { Name }
import ./scoring { Run }
import ./tunnel { Account }
import ./week { Week }
import ./wing { Wing }

// The role of those who make teams and seat the interns.
pub const organizer_role = 1

pub data Team { name: Name }
pub data TeamIndexes { name: store.Index<Text> }

pub TeamIndexes is store.Indexes<Text, Team> {
  fn add_keys(edit self, _id: Text, team: Team) { @name.add_unique(unicode.name_key(team.name)) }
}

pub data SeatIndexes { team: store.Index<Text> }

pub SeatIndexes is store.Indexes<Text, Text> {
  fn add_keys(edit self, _member: Text, team: Text) { @team.add(team) }
}

pub data WeekIndexes { closes: store.Due }

pub WeekIndexes is store.Indexes<Date, Week> {
  fn add_keys(edit self, _friday: Date, row: Week) {
    if not row.is_closed { @closes.add(row.closes_at) }
  }
}

pub data AccountIndexes { results: store.Due }

pub AccountIndexes is store.Indexes<(Date, Text), Private<Account>> {
  fn add_keys(edit self, _key: (Date, Text), row: Private<Account>) {
    due = row.read_for_index(@results).next_due()
    @results.add(due)
  }
}

pub type State {
  pub teams: store.Table<Text, Team, store.InMemory, TeamIndexes> = store.Table(),

  // Each member's team.
  pub seats: store.Table<Text, Text, store.InMemory, SeatIndexes> = store.Table(),

  pub weeks: store.Table<Date, Week, store.InMemory, WeekIndexes> = store.Table(),

  // By team and id. A `Private` row's owner is its team. Routes and jobs look inside one only
  // through access.stet. The rules below and `AccountIndexes` look inside for themselves.
  pub wings: store.Table<(Text, Text), Private<Wing>> = store.Table(),

  // By Friday and team.
  pub accounts: store.Table<(Date, Text), Private<Account>, store.InMemory, AccountIndexes> =
    store.Table(),
  pub entries: store.Table<(Date, Text), Private<Wing>> = store.Table(),
  pub flights: store.Table<(Date, Text), Private<Flight>> = store.Table(),
  pub runs: store.Table<(Date, Text), Run> = store.Table(),
}

pub State is store.Tables

pub const database = saved_state.Database<State>.new()

// README.md promises that a repeat is safe for eight days, so a key has a day to spare.
pub const store_options = saved_state.Options { idempotency_key_ttl: 9 * 24h }

pub fn State.team_name(self, id: Str) -> Text {
  (@teams.get(id) else panic("a team is never removed")).name
}

// Deletes a removed member's rows. The library calls it as that member. Their work is the team's,
// and stays.
pub fn State.remove_member(edit self, edit tx: Tx, _member_id: Str) {
  // A new table won't compile until it's listed here.
  State { teams: _, seats: _, weeks: _, wings: _, accounts: _, entries: _, flights: _, runs: _ } =
    self
  @seats.remove(tx.user_id)
}

pub State is saved_state.Stored {
  keeps_members = true

  // This runs after every change, whichever route or job made it. If a rule is broken, nothing is
  // saved.
  fn rules(before: State, after: State, edit tx: Tx) {
    // A new table won't compile until it's listed here.
    State { teams: _, seats: _, weeks: _, wings: _, accounts: _, entries: _, flights: _, runs: _ } =
      after

    kept_by_organizer =
      tx.keeps_rule("only an organizer changes the teams", by_organizer(before, after, tx))
    proved require kept_by_organizer

    kept_seated_by_organizer = tx.keeps_rule(
      "only an organizer puts someone on a team",
      seated_by_organizer(before, after, tx),
    )
    proved require kept_seated_by_organizer

    kept_own_wings = tx.keeps_rule("only a team changes its wings", own_wings(before, after, tx))
    proved require kept_own_wings

    kept_weeks_only_close = tx.keeps_rule(
      "a week keeps its weather, and closes only at its deadline",
      weeks_only_close(before, after, tx),
    )
    proved require kept_weeks_only_close

    kept_own_accounts =
      tx.keeps_rule("only a team spends its credits", own_accounts(before, after, tx))
    proved require kept_own_accounts

    kept_tests_stay = tx.keeps_rule(
      "a test is never removed, and changes only before it's back",
      tests_stay(before, after, tx),
    )
    proved require kept_tests_stay

    kept_own_entries = tx.keeps_rule(
      "only a team changes its entry, and only before the deadline",
      own_entries(before, after, tx),
    )
    proved require kept_own_entries

    kept_same_air = tx.keeps_rule(
      "a flight is its entry's, through its week's air, and never changes",
      same_air(before, after),
    )
    proved require kept_same_air

    kept_true_runs =
      tx.keeps_rule("the standings have each flight's own times", true_runs(before, after))
    proved require kept_true_runs

    // This one is only checked here, but `friday.fly_entries` is proved to leave none out.
    tx.guard_rule("a week closes only when every entry has flown", all_flown(before, after))
  }
}

fn by_organizer(before: State, after: State, tx: Tx) -> Bool {
  after.teams.all_changes(before.teams, (_, _, _) => tx.role >= organizer_role)
}

// A member who deletes their account gives up their own seat.
fn seated_by_organizer(before: State, after: State, tx: Tx) -> Bool {
  after.seats.all_changes(before.seats, (member, _, team) => {
    tx.role >= organizer_role or (member == tx.user_id and team is none)
  })
}

fn own_wings(before: State, after: State, tx: Tx) -> Bool {
  after.wings.all_changes(before.wings, ((team, _), _, wing) => {
    before.is_change_by(team, tx) and belongs_to(wing, team)
  })
}

fn weeks_only_close(before: State, after: State, tx: Tx) -> Bool {
  after.weeks.all_changes(before.weeks, (_, old_week, new_week) => {
    later = new_week else return false
    if old_week is some(earlier) { earlier.may_become(later, tx.now) } else { not later.is_closed }
  })
}

// The morning's job acts for no team, and a rule can't tell it from other code that does. So any
// change may make tests final once they're back, if it does nothing else to the account.
fn own_accounts(before: State, after: State, tx: Tx) -> Bool {
  after.accounts.all_changes(before.accounts, ((_, team), old_row, new_row) => {
    only_finalizes = contents(old_row, team) is some(earlier)
      and contents(new_row, team) is some(later)
      and earlier.may_finalize_to(later, tx.now)
    (before.is_change_by(team, tx) or only_finalizes) and belongs_to(new_row, team)
  })
}

// A team has no row for a week until it buys a test.
fn tests_stay(before: State, after: State, tx: Tx) -> Bool {
  after.accounts.all_changes(before.accounts, ((_, team), old_row, new_row) => {
    earlier = contents(old_row, team) else Account()
    contents(new_row, team) is some(later) and earlier.may_become(later, tx.now)
  })
}

fn own_entries(before: State, after: State, tx: Tx) -> Bool {
  after.entries.all_changes(before.entries, ((friday, team), _, entry) => {
    before.is_change_by(team, tx)
      and belongs_to(entry, team)
      and after.weeks.get(friday) is some(current)
      and current.is_open(tx.now)
  })
}

fn same_air(before: State, after: State) -> Bool {
  after.flights.all_changes(before.flights, ((friday, team), old_row, new_row) => {
    old_row is none
      and after.weeks.get(friday) is some(closed)
      and closed.is_closed
      and contents(after.entries.get((friday, team)), team) is some(shape)
      and new_row == some(Private(team, closed.fly(shape)))
  })
}

fn true_runs(before: State, after: State) -> Bool {
  after.runs.all_changes(before.runs, ((friday, team), _, run) => {
    contents(after.flights.get((friday, team)), team) is some(flight) and run == some(Run(flight))
  })
}

fn all_flown(before: State, after: State) -> Bool {
  after.weeks.all_changes(before.weeks, (friday, _, new_week) => {
    new_week?.is_closed != some(true)
      or after.runs.count_under(friday) == after.entries.count_under(friday)
  })
}

// What's in a team's row, or none if there's no row or it's another team's. It's for the rules
// alone.
fn contents<T>(row: Private<T>?, team: Str) -> read T? {
  if row is some(stored) { stored.read(private_rows.read_as(team)) } else { none }
}

fn State.is_change_by(self, team: Str, tx: Tx) -> Bool {
  @seats.get(tx.user_id) is some(seat) and seat == team
}

// A row's owner decides who can read it, so it has to be the team in its key.
fn belongs_to<T>(row: Private<T>?, team: Str) -> Bool {
  if row is some(stored) { stored.owner == team } else { true }
}
