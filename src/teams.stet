// The routes for teams. Only an organizer makes them, since each comes with tunnel credits.
import error
import json { Json }
import server/http { Created, Request, Response, Staff }
import server/verbs { Verbs }
import ./names { Name }
import ./state { database, Team }

pub fn add_routes(edit router: http.Router<Text>) { router.write("POST /teams", create) }

// A whole Friday is flown in one change, which has to stay short.
const max_teams = 500

data NewTeam is Json { name: Name }
data TeamResponse is Json { id: Text, name: Text }

fn create(organizer: Staff<Text>, request: Request, new: NewTeam) -> Response {
  database.write(request, organizer, (state, tx) => {
    (id, team) = (tx.new_id(), Team { name: new.name })
    if state.teams.size() >= max_teams { fail error.conflict("the league is full", code: "full") }
    if state.teams.has_conflict(id, team) {
      fail error.conflict("another team has that name", code: "name_taken")
    }

    state.teams.insert(id, team)
    Created(TeamResponse { id, name: new.name }).respond()
  })
}
