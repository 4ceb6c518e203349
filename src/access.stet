// Who may see what. Handlers look inside a team's rows only through these functions.
import error
import time { Date }
import server/http
import server/private_rows { Private, Reader }
import server/saved_state { Tx }
import ./flight_log { Flight }
import ./scoring { Run }
import ./state { State }
import ./tunnel { Account }
import ./week { Week }
import ./wing { Wing }

// An intern, acting for the team that they're on now.
pub check Teammate { reader: Reader }

pub fn reader_for(state: State, caller: http.SignedIn<Text>) -> Teammate {
  claim if succeeds { state.seats.row(caller.id) == some(result.reader.owner) }

  Teammate { reader: private_rows.read_as(team_of(state, caller.id)) }
}

// Use this inside a change, so that a proof of the rules knows who it's for.
pub fn writer_for(state: State, tx: Tx) -> Teammate {
  claim if succeeds { state.seats.row(tx.user_id) == some(result.reader.owner) }

  Teammate { reader: private_rows.read_as(team_of(state, tx.user_id)) }
}

fn team_of(state: State, member: Str) -> Text {
  state.seats.get(member)
    else fail error.forbidden("ask an organizer to put you on a team", code: "no_team")
}

pub fn Teammate.team(self) -> Str { @reader.owner }

// Reads a row that was found under this team's key.
pub fn Teammate.open<T: Copy>(self, stored: Private<T>) -> T {
  claim stored.owner == @reader.owner

  stored.read(@reader) else panic("a row belongs to the team in its key")
}

// Another team's wing gets 404, as if it didn't exist.
pub fn Teammate.wing(self, state: State, id: Str) -> Wing {
  @open(error.found(state.wings.get((@team(), id))))
}

// A team has no row for a week until it buys a test.
pub fn Teammate.account(self, state: State, friday: Date) -> Account {
  if state.accounts.get((friday, @team())) is some(stored) { @open(stored) } else { Account() }
}

pub fn Teammate.entry(self, state: State, friday: Date) -> Wing {
  @open(error.found(state.entries.get((friday, @team()))))
}

pub fn Teammate.flight(self, state: State, friday: Date) -> Flight? {
  @open(try state.flights.get((friday, @team())))
}

// The morning's job acts for no team, and sees nothing of the account.
pub fn finalize_tests(team: Str, stored: Private<Account>, now: Moment) -> Private<Account> {
  found = stored.read(private_rows.read_as(team)) else panic("a row belongs to the team in its key")
  var account = copy found
  account.finalize(now)
  Private(team, account)
}

// Friday's job acts for no team. It never sees the wing, and of the flight only what's public.
pub fn fly_entry(closed: Week, team: Str, entry: Private<Wing>) -> (Private<Flight>, Run) {
  require closed.is_closed
  claim result.0.owner == entry.owner
  claim is_flight_of(closed, team, entry, result.0, result.1)

  shape = entry.read(private_rows.read_as(team)) else panic("a row belongs to the team in its key")
  flight = closed.fly(shape)
  (Private(team, flight), Run(flight))
}

// The flight is that of the team's entry through that week, and the run has its times.
pub spec fn is_flight_of(
  closed: Week,
  team: Str,
  entry: Private<Wing>,
  flight: Private<Flight>,
  run: Run,
) -> Bool {
  opaque
  reader = private_rows.read_as(team)
  closed.is_closed
    and entry.read(reader) is some(shape)
    and flight.read(reader) is some(flown)
    and closed.fly(shape) returns _
    and flight == Private(team, closed.fly(shape))
    and Run(flown) returns _
    and run == Run(flown)
}
