// The routes for a team's saved wings.
import error
import json { Json }
import server/http { Created, Request, Response, SignedIn }
import server/private_rows { Private }
import server/verbs { Verbs }
import ./access
import ./names { Name }
import ./reports { Analysis }
import ./state { database }
import ./wing { Station, Stations, Wing }

pub fn add_routes(edit router: http.Router<Text>) {
  router.read("GET /wings", list)
  router.read("GET /wings/:id", show)
  router.read("GET /wings/:id/analysis", analyze_saved)
  router.read("POST /analysis", analyze_draft)
  router.write("POST /wings", create)
  router.write("DELETE /wings/:id", delete)
}

const max_wings = 1000

data NewWing is Json { name: Name, stations: Stations }
data WingResponse is Json { id: Text, name: Text, stations: List<Station> }
data WingsResponse is Json { wings: List<WingResponse> }

fn describe(id: Str, wing: Wing) -> WingResponse {
  WingResponse { id, name: wing.name, stations: wing.stations }
}

fn list(caller: SignedIn<Text>, request: Request) -> WingsResponse {
  database.read(request, state => {
    teammate = access.reader_for(state, caller)
    rows = state.wings.all().under(teammate.team()).to_list()
    WingsResponse { wings: rows.map((((_, id), stored)) => describe(id, teammate.open(stored))) }
  })
}

fn show(caller: SignedIn<Text>, request: Request, id: Str) -> WingResponse {
  database.read(request, state => describe(id, access.reader_for(state, caller).wing(state, id)))
}

fn analyze_saved(caller: SignedIn<Text>, request: Request, id: Str) -> Analysis {
  database.read(request, state => reports.analyze(access.reader_for(state, caller).wing(state, id)))
}

data Draft is Json { name: Name = "Draft", stations: Stations }

// For trying a shape without saving it.
fn analyze_draft(_: SignedIn<Text>, draft: Draft) -> Analysis {
  reports.analyze(Wing { name: draft.name, stations: draft.stations })
}

fn create(caller: SignedIn<Text>, request: Request, new: NewWing) -> Response {
  wing = Wing { name: new.name, stations: new.stations }
  database.write(request, caller, (state, tx) => {
    teammate = access.writer_for(state, tx)
    if state.wings.count_under(teammate.team()) >= max_wings {
      fail error.conflict("your team has too many wings, so delete one", code: "full")
    }

    id = tx.new_id()
    state.wings.insert((teammate.team(), id), Private(teammate.team(), wing))
    Created(describe(id, wing)).respond()
  })
}

fn delete(caller: SignedIn<Text>, request: Request, id: Str) -> Response {
  database.write(request, caller, (state, tx) => {
    teammate = access.writer_for(state, tx)
    _ = teammate.wing(state, id)
    state.wings.remove((teammate.team(), id))
    http.empty(204)
  })
}
