// The routes that announce each week.
import error
import format
import json { Json }
import time { Date }
import server/http { Request, SignedIn }
import server/verbs { Verbs }
import ./materials { Materials }
import ./state { database }
import ./weather { Leg, Outline }
import ./week { Week }

pub fn add_routes(edit router: http.Router<Text>) {
  router.read("GET /weeks", list)
  router.read("GET /weeks/:friday", show)
}

data Announcement is Json { friday: Date, closes_at: Moment, is_flown: Bool, outline: Outline }
data WeeksResponse is Json { weeks: List<Announcement> }

fn announce(friday: Date, found: Week) -> Announcement {
  Announcement {
    friday,
    closes_at: found.closes_at,
    is_flown: found.is_closed,
    outline: found.outline(),
  }
}

// The newest comes first.
fn list(_: SignedIn<Text>, request: Request) -> WeeksResponse {
  database.read(request, state => {
    rows = state.weeks.all().reversed().to_list()
    WeeksResponse { weeks: rows.map(((friday, found)) => announce(friday, found)) }
  })
}

data WeekResponse is Json {
  announced: format.Flat<Announcement>,
  course: List<Leg>?,
  materials: Materials?,
}

fn show(_: SignedIn<Text>, request: Request, friday: Date) -> WeekResponse {
  database.read(request, state => {
    found = error.found(state.weeks.get(friday))
    revealed = found.revealed()
    WeekResponse {
      announced: format.Flat(announce(friday, found)),
      course: revealed?.course,
      materials: revealed?.batch,
    }
  })
}
