// The route for flying any of a team's wings through a Friday that's over. It only reads.
import format
import json { Json }
import time { Date }
import server/http { Request, SignedIn }
import server/verbs { Verbs }
import ./access
import ./flight_log { Causes }
import ./logbook
import ./scoring { Run }
import ./standings { Standing }
import ./state { database }
import ./weeks

pub fn add_routes(edit router: http.Router<Text>) {
  router.read("GET /weeks/:friday/replay/:wing_id", show)
}

data ReplayResponse is Json {
  page: format.Flat<logbook.Page>,
  standing: Standing,
  gained_s: Causes?,  // A team that didn't enter has nothing to gain on.
}

fn show(caller: SignedIn<Text>, request: Request, friday: Date, wing_id: Str) -> ReplayResponse {
  database.read(request, state => {
    teammate = access.reader_for(state, caller)
    replay = weeks.find_flown(state, friday).fly(teammate.wing(state, wing_id))
    ReplayResponse {
      page: format.Flat(logbook.write_up(replay)),
      standing: standings.had_it_flown(state, friday, teammate.team(), Run(replay)),
      gained_s: teammate.flight(state, friday).map(real => replay.gained_on(real)),
    }
  })
}
