// These tests run the real server on a simulated network, disk and clock. It starts on Monday
// 2027-03-01, just after 09:00 UTC.
import json
import time
import server/access_test { Customer }
import server/request_search
import server/scenarios { Reply, TestClient, anonymous, as_user, day, kill, start, wait }
import ./samples { trainer }
import ./wing { Wing }

with scenarios

const this_week: Str = "/weeks/2027-03-05"

fn wait_until(utc: Str) {
  wait(
    (time.parse("{utc}Z") else panic("that's a time")) - Moment.from_ms(scenarios.checkpoint().at)
  )
}

fn with_server(scene: fn()) {
  scenarios.run(main, settings: ["ORGANIZER_NAME=olga", "ORGANIZER_PASSWORD=olga password"], scene)
}

fn sign_up(name: Str) -> TestClient {
  as_user(name).with_login(anonymous().post("/join", "name={name}&password={name}+password", :form))
}

fn log_in(name: Str) -> TestClient {
  as_user(name)
    .with_login(anonymous().post("/login", "name={name}&password={name}+password", :form))
}

fn add_team(organizer: TestClient, name: Str) -> Reply {
  organizer.post("/teams", json.object().put("name", name).finish())
}

// Signs up an intern, and puts them on a new team with the same name.
fn new_team(name: Str) -> TestClient {
  (olga, intern) = (log_in("olga"), sign_up(name))
  team = add_team(olga, name).text_at("id")
  expect olga.put("/teams/{team}/members/{name}", "").status() == 204
  intern
}

// Returns the wing's id.
fn save_wing(intern: TestClient, design: Wing) -> Text {
  intern.post("/wings", json.encode(design)).text_at("id")
}

test "only an organizer makes teams, and no two have the same name" {
  with_server(() => {
    olga = log_in("olga")
    expect add_team(sign_up("ann"), "Kites").status() == 403
    expect add_team(olga, " ").status() == 400
    expect add_team(olga, "Kites").status() == 201

    kill()
    start([])
    expect add_team(olga, "KITES ").status() == 409
  })
}

test "an organizer seats, moves and removes an intern" {
  with_server(() => {
    (olga, ann, bo) = (log_in("olga"), new_team("ann"), sign_up("bo"))
    (anns, owls) = (ann.get("/team").text_at("id"), add_team(olga, "Owls").text_at("id"))
    expect bo.get("/team").status() == 403
    expect bo.put("/teams/{anns}/members/bo", "").status() == 403
    expect olga.put("/teams/{anns}/members/nobody", "").status() == 404
    expect olga.put("/teams/nowhere/members/bo", "").status() == 404

    expect olga.put("/teams/{anns}/members/bo", "").status() == 204
    expect bo.get("/team").json_at("members") == `["ann","bo"]`
    expect olga.put("/teams/{owls}/members/bo", "").status() == 204
    expect olga.get("/teams").json_at("teams.0.members") == `["ann"]`

    expect olga.delete("/teams/{anns}/members/bo").status() == 404
    expect olga.delete("/teams/{owls}/members/bo").status() == 204
    expect bo.get("/team").status() == 403
  })
}

test "a team's wings are saved for that team alone" {
  with_server(() => {
    (ann, bo) = (new_team("ann"), new_team("bo"))
    id = save_wing(ann, trainer())
    expect ann.post("/wings", `{"name":"Nothing","stations":[]}`).status() == 400

    kill()
    start([])
    expect ann.get("/wings/{id}").json_at("stations") == json.encode(trainer().stations)
    expect bo.get("/wings").int_at("wings.size") == 0
    expect bo.get("/wings/{id}").status() == 404 and bo.delete("/wings/{id}").status() == 404
    expect bo.get("/wings/{id}/analysis").status() == 404
    expect ann.delete("/wings/{id}").status() == 204
    expect ann.get("/wings").int_at("wings.size") == 0
  })
}

test "a wing gets the same analysis as a draft and once it's saved" {
  with_server(() => {
    ann = new_team("ann")
    saved = ann.get("/wings/{save_wing(ann, trainer())}/analysis")
    expect saved.json_at("span_m") == "16.00" and saved.int_at("lift_spread.size") == 48
    expect ann.post("/analysis", json.encode(trainer())).body == saved.body
  })
}

test "a week shows only its outline until Friday, and then the next one opens" {
  with_server(() => {
    ann = sign_up("ann")
    announced = ann.get(this_week)
    expect announced.text_at("closes_at").starts_with("2027-03-05T16:00:00")
    expect not announced.contains("course") and not announced.contains("materials")
    expect ann.get("/weeks/2027-03-12").status() == 404

    start([])
    wait_until("2027-03-05T15:59:50")
    expect ann.get(this_week).body == announced.body

    wait(20s)
    flown = ann.get(this_week)
    expect flown.json_at("outline") == announced.json_at("outline")
    expect flown.int_at("course.size") == 8 and flown.contains("spar_strength_percent")
    expect ann.get("/weeks").text_at("weeks.0.friday") == "2027-03-12"
  })
}

test "an old session needs the password to delete the account" {
  with_server(() => {
    ann = sign_up("ann")
    wait(day)
    expect ann.delete("/me").status() == 403
    expect ann.call("DELETE", "/me", `{"password":"ann password"}`).status() == 204
  })
}

// Creates one team. The tests that use this find each route by themselves.
fn set_up_customer(name: Str) -> Customer {
  (olga, intern, spare) = (log_in("olga"), new_team(name), sign_up("{name}2"))
  seat = "/teams/{intern.get("/team").text_at("id")}/members/{name}2"
  _ = olga.put(seat, "")
  _ = intern.post("/analysis", json.encode(trainer()))
  _ = save_wing(intern, trainer("{name}'s wing"))
  Customer {
    people: [intern],
    staff: [olga],
    staff_only: ["/teams/*"],
    leavers: [(spare, olga.new_request("DELETE", seat, ""))],
  }
}

test "each route keeps teams apart" {
  set_time_limit(5m)
  access_test.run(with_server, set_up_customer, [
    :shared("GET /weeks"),
    :shared("GET /weeks/:friday"),
  ])
}

// This fails if a request breaks a rule in state.stet, causes a panic or gets a 500.
test "no sequence of requests breaks a rule" (seed: request_search.Seed) {
  request_search.run(with_server, seed, set_up_customer)
}
