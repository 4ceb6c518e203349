// These tests run the real server on a simulated network, disk and clock. It starts on Monday
// 2027-03-01, just after 09:00 UTC.
import json
import server/access_test { Customer }
import server/request_search
import server/scenarios { Reply, TestClient, anonymous, as_user, day, kill, start, wait }

with scenarios

fn with_server(scene: fn()) {
  scenarios.run(main, settings: ["ORGANIZER_NAME=olga", "ORGANIZER_PASSWORD=olga password"], scene)
}

fn sign_up(name: Str) -> TestClient {
  as_user(name).with_login(anonymous().post("/join", "name={name}&password={name}+password", :form))
}

fn log_in(name: Str) -> TestClient {
  as_user(name)
    .with_login(anonymous().post("/login", "name={name}&password={name}+password", :form))
}

fn add_team(organizer: TestClient, name: Str) -> Reply {
  organizer.post("/teams", json.object().put("name", name).finish())
}

test "only an organizer makes teams, and no two have the same name" {
  with_server(() => {
    olga = log_in("olga")
    expect add_team(sign_up("ann"), "Kites").status() == 403
    expect add_team(olga, " ").status() == 400
    expect add_team(olga, "Kites").status() == 201

    kill()
    start([])
    expect add_team(olga, "KITES ").status() == 409
  })
}

test "an old session needs the password to delete the account" {
  with_server(() => {
    ann = sign_up("ann")
    wait(day)
    expect ann.delete("/me").status() == 403
    expect ann.call("DELETE", "/me", `{"password":"ann password"}`).status() == 204
  })
}

// Creates one team. The tests that use this find each route by themselves.
fn set_up_customer(name: Str) -> Customer {
  olga = log_in("olga")
  _ = add_team(olga, name)
  Customer { people: [sign_up(name)], staff: [olga], staff_only: ["POST /teams"] }
}

test "each route keeps teams apart" {
  set_time_limit(5m)
  access_test.run(with_server, set_up_customer)
}

// This fails if a request breaks a rule in state.stet, causes a panic or gets a 500.
test "no sequence of requests breaks a rule" (seed: request_search.Seed) {
  request_search.run(with_server, seed, set_up_customer)
}
