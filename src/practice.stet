// The routes for flying a team's wings through an open week's trials. They only read.
import error
import format
import json { Json }
import time { Date }
import server/http { Request, SignedIn }
import server/verbs { Verbs }
import ./access { Teammate }
import ./logbook
import ./materials { Materials }
import ./pilot
import ./state { database, State }
import ./trials { Briefing, Trial, TrialNumber }
import ./weather { Leg }
import ./wing { Wing }

pub fn add_routes(edit router: http.Router<Text>) {
  router.read("GET /weeks/:friday/practice/:wing_id/:trial", show_trial)
}

fn briefing_for(teammate: Teammate, state: State, friday: Date, now: Moment) -> Briefing {
  current = error.found(state.weeks.get(friday))
  if not current.is_open(now) {
    fail error.conflict("that week's practice has closed", code: "too_late")
  }

  Briefing(friday, current, teammate.account(state, friday), now)
}

pub data TrialResponse is Json {
  course: List<Leg>,
  materials: Materials,
  page: format.Flat<logbook.Page>,
}

pub fn show_trial(
  caller: SignedIn<Text>,
  request: Request,
  friday: Date,
  wing_id: Str,
  trial: Int,
) -> TrialResponse {
  now = Clock.now()
  database.read(request, state => {
    teammate = access.reader_for(state, caller)
    briefing = briefing_for(teammate, state, friday, now)
    describe(briefing.trial(error.found(TrialNumber.of(trial))), teammate.wing(state, wing_id))
  })
}

fn describe(trial: Trial, shape: Wing) -> TrialResponse {
  // It's the log that a Friday with the course and materials shown would give.
  claim result.page.value == logbook.write_up(pilot.fly(shape, result.materials, result.course))

  page = logbook.write_up(trial.fly(shape))
  TrialResponse { course: trial.course, materials: trial.batch, page: format.Flat(page) }
}
