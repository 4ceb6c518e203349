// The routes for flying a team's wings through an open week's trials. They only read.
import error
import format
import json { Json }
import time { Date }
import server/http { Request, SignedIn }
import server/verbs { Verbs }
import ./access { Teammate }
import ./logbook
import ./materials { Known, Materials }
import ./pilot
import ./state { database, State }
import ./tally { Tally }
import ./trials { Briefing, Trial, TrialNumber }
import ./turns
import ./weather { Leg }
import ./weeks
import ./wing { Wing }

pub fn add_routes(edit router: http.Router<Text>) {
  router.read("GET /weeks/:friday/practice/:wing_id/:trial", show_trial)

  // Four wings take about 100 ms, which is too near the usual limit on a slow, busy machine.
  router.with(http.Options { cpu: 2s }, group => {
    group.read("POST /weeks/:friday/practice", compare_wings)
  })
}

fn briefing_for(teammate: Teammate, state: State, friday: Date, now: Moment) -> Briefing {
  current = weeks.find_open(state, friday, now, "that week's practice has closed")
  Briefing(friday, current, teammate.account(state, friday), now)
}

type WingIds = List<Text>
  where 1 <= it.size <= 4 and Set.of(it).size == it.size, "must be one to four different wings"

data Lineup is Json { wing_ids: WingIds }
data WingTally is Json { id: Text, name: Text, tally: format.Flat<Tally> }
data PracticeResponse is Json { known: Known, wings: List<WingTally> }

fn compare_wings(
  caller: SignedIn<Text>,
  request: Request,
  friday: Date,
  lineup: Lineup,
) -> PracticeResponse {
  now = turns.settled_now(caller)
  (briefing, shapes) = database.read(request, state => {
    teammate = access.reader_for(state, caller)
    briefing = briefing_for(teammate, state, friday, now)
    (briefing, lineup.wing_ids.map(id => teammate.wing(state, id)))
  })

  // Up to 400 flights would hold up everyone else on this core.
  tallies = request.compute(() => tally.compare(shapes, briefing.trials()))
  PracticeResponse {
    known: briefing.known,
    wings: List.filled_by(shapes.size, i => {
      WingTally { id: lineup.wing_ids[i], name: shapes[i].name, tally: format.Flat(tallies[i]) }
    }),
  }
}

data TrialResponse is Json {
  course: List<Leg>,
  materials: Materials,
  page: format.Flat<logbook.Page>,
}

fn show_trial(
  caller: SignedIn<Text>,
  request: Request,
  friday: Date,
  wing_id: Str,
  trial: Int,
) -> TrialResponse {
  now = turns.settled_now(caller)
  database.read(request, state => {
    teammate = access.reader_for(state, caller)
    briefing = briefing_for(teammate, state, friday, now)
    describe(briefing.trial(error.found(TrialNumber.of(trial))), teammate.wing(state, wing_id))
  })
}

fn describe(trial: Trial, shape: Wing) -> TrialResponse {
  // It's the log that a Friday with the course and materials shown would give.
  claim result.page.value == logbook.write_up(pilot.fly(shape, result.materials, result.course))

  page = logbook.write_up(trial.fly(shape))
  TrialResponse { course: trial.course, materials: trial.batch, page: format.Flat(page) }
}
