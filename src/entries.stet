// The routes for a team's entry in a week's flight, and for its log afterward.
import error
import format
import json { Json }
import time { Date }
import server/http { Request, Response, SignedIn }
import server/private_rows { Private }
import server/verbs { Verbs }
import ./access
import ./logbook
import ./standings { Standing }
import ./state { database }
import ./weeks
import ./wing { Wing }

pub fn add_routes(edit router: http.Router<Text>) {
  router.read("GET /weeks/:friday/entry", show)
  router.write("PUT /weeks/:friday/entry", enter)
  router.write("DELETE /weeks/:friday/entry", withdraw)
  router.read("GET /weeks/:friday/log", show_log)
}

const closed_refusal: error.Sentence = "that week's entries have closed"

data NewEntry is Json { wing_id: Text }
data EntryResponse is Json { friday: Date, wing: Wing }

fn show(caller: SignedIn<Text>, request: Request, friday: Date) -> EntryResponse {
  database.read(request, state => {
    EntryResponse { friday, wing: access.reader_for(state, caller).entry(state, friday) }
  })
}

// This replaces any earlier entry.
fn enter(caller: SignedIn<Text>, request: Request, friday: Date, new: NewEntry) -> Response {
  database.write(request, caller, (state, tx) => {
    teammate = access.writer_for(state, tx)
    _ = weeks.find_open(state, friday, tx.now, closed_refusal)
    wing = teammate.wing(state, new.wing_id)
    state.entries.put((friday, teammate.team()), Private(teammate.team(), wing))
    http.json_of(200, EntryResponse { friday, wing })
  })
}

fn withdraw(caller: SignedIn<Text>, request: Request, friday: Date) -> Response {
  database.write(request, caller, (state, tx) => {
    teammate = access.writer_for(state, tx)
    _ = weeks.find_open(state, friday, tx.now, closed_refusal)
    _ = teammate.entry(state, friday)
    state.entries.remove((friday, teammate.team()))
    http.empty(204)
  })
}

data LogResponse is Json { page: format.Flat<logbook.Page>, standing: Standing }

fn show_log(caller: SignedIn<Text>, request: Request, friday: Date) -> LogResponse {
  database.read(request, state => {
    teammate = access.reader_for(state, caller)
    page = logbook.write_up(error.found(teammate.flight(state, friday)))
    field = standings.of_week(state, friday)
    standing = field.get(teammate.team()) else panic("each flight is in the standings")
    LogResponse { page: format.Flat(page), standing }
  })
}
