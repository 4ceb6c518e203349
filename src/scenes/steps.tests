// The steps that scenes share. One that only a single subject needs is in that subject's file.
import json
import time
import server/scenarios { Reply, TestClient, anonymous, as_user, wait }
import ../logbook
import ../materials { Known, Materials }
import ../pilot
import ../samples { broad, hourglass, trainer }
import ../weather { Leg }
import ../wing { Wing }

// Time

pub const this_week: Str = "/weeks/2027-03-05"
pub const next_week: Str = "/weeks/2027-03-12"

pub fn clock_time() -> Moment { Moment.from_ms(scenarios.checkpoint().at) }

pub fn wait_until(utc: Str) {
  wait((time.parse("{utc}Z") else panic("that's a time")) - clock_time())
}

// Replies

pub fn is_refusal(reply: Reply, status: Int, code: Str) -> Bool {
  reply.status() == status and reply.text_at("error") == code
}

pub fn bodies(replies: [Reply]) -> List<Text> { replies.map(reply => reply.body) }

pub fn batch_of(reply: Reply) -> Materials { json.decode<Materials>(reply.json_at("materials")) }

pub fn course_of(reply: Reply) -> List<Leg> { json.decode<List<Leg>>(reply.json_at("course")) }

pub fn known_of(reply: Reply) -> Known { json.decode<Known>(reply.json_at("known")) }

pub fn page_of(reply: Reply) -> logbook.Page { json.decode<logbook.Page>(reply.body) }

// People and teams

pub fn sign_up(name: Str) -> TestClient {
  as_user(name).with_login(anonymous().post("/join", "name={name}&password={name}+password", :form))
}

pub fn log_in(name: Str) -> TestClient {
  as_user(name)
    .with_login(anonymous().post("/login", "name={name}&password={name}+password", :form))
}

pub fn add_team(organizer: TestClient, name: Str) -> Reply {
  organizer.post("/teams", json.object().put("name", name).finish())
}

// Returns the team's id.
pub fn team_of(intern: TestClient) -> Text { intern.get("/team").text_at("id") }

pub fn seat(organizer: TestClient, team: Str, name: Str) {
  expect organizer.put("/teams/{team}/members/{name}", "").status() == 204
}

// Signs up an intern, and puts them on a new team with the same name.
pub fn new_team(name: Str) -> TestClient {
  (olga, intern) = (log_in("olga"), sign_up(name))
  seat(olga, add_team(olga, name).text_at("id"), name)
  intern
}

// Signs up an intern, and puts them on the same team as `intern`.
pub fn add_teammate(intern: TestClient, name: Str) -> TestClient {
  (teammate, team) = (sign_up(name), team_of(intern))
  seat(log_in("olga"), team, name)
  teammate
}

// Makes all the teams that a league can have. The intern with this name is seated on each in turn,
// and `act` is then given its id.
pub fn fill_league(organizer: TestClient, name: Str, act: fn(Text)) {
  for i in 0..500 {
    team = add_team(organizer, "{i}").text_at("id")
    seat(organizer, team, name)
    act(team)
  }
}

// Wings and tunnel tests

// Returns the wing's id.
pub fn save_wing(intern: TestClient, design: Wing) -> Text {
  intern.post("/wings", json.encode(design)).text_at("id")
}

pub fn analyze(intern: TestClient, design: Wing) -> Reply {
  intern.post("/analysis", json.encode(design))
}

pub fn order_json(wing_id: Str, kind: Str) -> Text {
  json.object().put("wing_id", wing_id).put("kind", kind).finish()
}

pub fn buy(intern: TestClient, wing_id: Str, kind: Str, week_path: Str = this_week) -> Reply {
  intern.post("{week_path}/tests", order_json(wing_id, kind))
}

pub fn correct(
  intern: TestClient,
  test_id: Str,
  wing_id: Str,
  kind: Str,
  week_path: Str = this_week,
) -> Reply {
  intern.put("{week_path}/tests/{test_id}", order_json(wing_id, kind))
}

pub fn credits(intern: TestClient) -> Int { intern.get("{this_week}/tests").int_at("credits_left") }

// Flying

pub fn enter(intern: TestClient, wing_id: Str, week_path: Str = this_week) -> Reply {
  intern.put("{week_path}/entry", json.object().put("wing_id", wing_id).finish())
}

pub fn practice_with(intern: TestClient, wing_ids: [Text], week_path: Str = this_week) -> Reply {
  intern.post("{week_path}/practice", json.object().put("wing_ids", wing_ids).finish())
}

pub fn get_trial(
  intern: TestClient,
  wing_id: Str,
  number: Int,
  week_path: Str = this_week,
) -> Reply {
  intern.get("{week_path}/practice/{wing_id}/{number}")
}

pub fn replay(intern: TestClient, wing_id: Str, week_path: Str = this_week) -> Reply {
  intern.get("{week_path}/replay/{wing_id}")
}

// Flies the wing again, through the course and with the materials that the week has revealed.
pub fn has_true_log(intern: TestClient, design: Wing) -> Bool {
  (flown, log) = (intern.get(this_week), intern.get("{this_week}/log"))
  page_of(log) == logbook.write_up(pilot.fly(design, batch_of(flown), course_of(flown)))
}

// Teams that are ready to use

pub fn team_flying(name: Str, design: Wing) -> TestClient {
  intern = new_team(name)
  expect enter(intern, save_wing(intern, design)).status() == 200
  intern
}

// A team that has saved Trainer, entered it and bought a drag test of it.
pub fn busy_team(name: Str) -> TestClient {
  intern = new_team(name)
  id = save_wing(intern, trainer())
  expect enter(intern, id).status() == 200 and buy(intern, id, "drag").status() == 201
  intern
}

// A team, and the ids under which it has saved the sample wings of the same names.
pub data Hangar { intern: TestClient, trainer: Text, broad: Text, hourglass: Text }

pub fn new_hangar(name: Str) -> Hangar {
  intern = new_team(name)
  Hangar {
    intern,
    trainer: save_wing(intern, trainer()),
    broad: save_wing(intern, broad()),
    hourglass: save_wing(intern, hourglass()),
  }
}

// Buys a test of Trainer, and returns its id.
pub fn Hangar.order(self, kind: Str) -> Text { buy(@intern, @trainer, kind).text_at("test.id") }

pub fn Hangar.tests(self) -> Reply { @intern.get("{this_week}/tests") }

pub fn Hangar.kinds(self) -> List<Text> {
  listed = @tests()
  List.filled_by(listed.int_at("tests.size"), i => listed.text_at("tests.{i}.kind"))
}

pub fn Hangar.practice(self, week_path: Str = this_week) -> Reply {
  practice_with(@intern, [@trainer], week_path)
}
