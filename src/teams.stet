// The routes for teams. Only an organizer makes them, since each comes with tunnel credits.
import error
import json { Json }
import server/http { Created, Request, Response, SignedIn, Staff }
import server/members { Members }
import server/saved_state { Tx }
import server/verbs { Verbs }
import ./access
import ./names { Name }
import ./state { database, State, Team }

pub fn add_routes(edit router: http.Router<Text>) {
  router.read("GET /team", show_own)
  router.read("GET /teams", list)
  router.write("POST /teams", create)
  router.write("PUT /teams/:id/members/:name", seat)
  router.write("DELETE /teams/:id/members/:name", unseat)
}

// A whole Friday is flown in one change, which has to stay short.
const max_teams = 500

data NewTeam is Json { name: Name }
data TeamResponse is Json { id: Text, name: Text, members: List<Text> }
data TeamsResponse is Json { teams: List<TeamResponse> }

fn describe(state: State, accounts: Members, id: Str) -> TeamResponse {
  seated = state.seats.all_with_key(it => it.team, id).keys()

  // A deleted account keeps its seat for a moment, until `remove_member` runs.
  names = seated.filter_map(member => accounts.get(member)?.name)
  TeamResponse { id, name: state.team_name(id), members: names.sorted() }
}

fn show_own(caller: SignedIn<Text>, request: Request) -> TeamResponse {
  accounts = database.members()
  database.read(
    request,
    state => describe(state, accounts, access.reader_for(state, caller).team()),
  )
}

fn list(_: Staff<Text>, request: Request) -> TeamsResponse {
  accounts = database.members()
  database.read(request, state => {
    TeamsResponse { teams: state.teams.all().keys().map(id => describe(state, accounts, id)) }
  })
}

fn create(organizer: Staff<Text>, request: Request, new: NewTeam) -> Response {
  database.write(request, organizer, (state, tx) => {
    (id, team) = (tx.new_id(), Team { name: new.name })
    if state.teams.size() >= max_teams { fail error.conflict("the league is full", code: "full") }
    if state.teams.has_conflict(id, team) {
      fail error.conflict("another team has that name", code: "name_taken")
    }

    state.teams.insert(id, team)
    Created(TeamResponse { id, name: new.name, members: [] }).respond()
  })
}

// An intern who's on another team is moved.
fn seat(organizer: Staff<Text>, request: Request, id: Str, name: Str) -> Response {
  database.write(request, organizer, (state, tx) => {
    _ = error.found(state.teams.get(id))
    member = error.found(tx.members.by_name(name)).id
    if state.seats.get(member) is some(team) and team != id { vacate(edit state, edit tx, member) }
    state.seats.put(member, id)
    http.empty(204)
  })
}

fn unseat(organizer: Staff<Text>, request: Request, id: Str, name: Str) -> Response {
  database.write(request, organizer, (state, tx) => {
    member = error.found(tx.members.by_name(name)).id
    if error.found(state.seats.get(member)) != id { fail error.not_found() }
    vacate(edit state, edit tx, member)
    http.empty(204)
  })
}

fn vacate(edit state: State, edit tx: Tx, member: Str) {
  state.seats.remove(member)
  tx.withhold_stored_responses(member)  // Or repeating a request would show the team's work.
}
