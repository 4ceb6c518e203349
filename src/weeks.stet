// The routes that announce each week, and how any route finds the week in its path or refuses it.
import error
import format
import json { Json }
import time { Date }
import server/http { Request, SignedIn }
import server/verbs { Verbs }
import ./materials { Materials }
import ./state { database, State }
import ./weather { Leg, Outline }
import ./week { Week }

pub fn add_routes(edit router: http.Router<Text>) {
  router.read("GET /weeks", list)
  router.read("GET /weeks/:friday", show)
}

pub fn find(state: State, friday: Date) -> Week { error.found(state.weeks.get(friday)) }

// `refusal` tells the caller what has closed.
pub fn find_open(state: State, friday: Date, now: Moment, refusal: error.Sentence) -> Week {
  found = find(state, friday)
  if not found.is_open(now) { fail error.conflict(refusal, code: "too_late") }
  found
}

pub fn find_flown(state: State, friday: Date) -> Week {
  claim if succeeds { result.is_closed }

  found = find(state, friday)
  if not found.is_closed {
    fail error.new(404, "that week hasn't been flown yet", code: "not_flown")
  }

  found
}

data Announcement is Json { friday: Date, closes_at: Moment, is_flown: Bool, outline: Outline }
data WeeksResponse is Json { weeks: List<Announcement> }

fn announce(friday: Date, found: Week) -> Announcement {
  Announcement {
    friday,
    closes_at: found.closes_at,
    is_flown: found.is_closed,
    outline: found.outline(),
  }
}

// The newest comes first.
fn list(_: SignedIn<Text>, request: Request) -> WeeksResponse {
  database.read(request, state => {
    rows = state.weeks.all().reversed().to_list()
    WeeksResponse { weeks: rows.map(((friday, found)) => announce(friday, found)) }
  })
}

data WeekResponse is Json {
  announced: format.Flat<Announcement>,
  course: List<Leg>?,
  materials: Materials?,
}

fn show(_: SignedIn<Text>, request: Request, friday: Date) -> WeekResponse {
  database.read(request, state => describe(friday, find(state, friday)))
}

fn describe(friday: Date, found: Week) -> WeekResponse {
  // What's shown after the deadline is what the entries flew through.
  claim if found.is_closed {
    result.course == some(found.hidden().course) and result.materials == some(found.hidden().batch)
  }

  revealed = found.revealed()
  WeekResponse {
    announced: format.Flat(announce(friday, found)),
    course: revealed?.course,
    materials: revealed?.batch,
  }
}

// Until they close, two weeks with the same deadline and outline are listed and shown alike,
// whatever their exact weather and materials.
pub proof fn open_weeks_look_alike(friday: Date, one: Week, other: Week) {
  require not one.is_closed and not other.is_closed
  require one.closes_at == other.closes_at and one.outline() == other.outline()
  claim identical(announce(friday, one), announce(friday, other))
  claim identical(describe(friday, one), describe(friday, other))
}
