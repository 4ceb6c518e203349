// Signing up and leaving, and the organizer's teams.
import json
import server/scenarios { Reply, anonymous, day, kill, start, wait }
import ../main { with_server }
import ../samples { trainer }
import ./steps {
  add_team, add_teammate, busy_team, credits, has_true_log, log_in, new_team, sign_up, team_of,
  this_week, wait_until,
}

with scenarios

fn join_as(name: Str) -> Reply {
  anonymous()
    .post("/join", json.object().put("name", name).put("password", "lift over drag").finish())
}

test "an email address is refused as a name, since nobody can confirm it" {
  with_server(() => {
    refusal = join_as("ann@center.example")
    expect refusal.status() == 400 and refusal.text_at("error") == "bad_name"
    expect join_as("Ann Lee").text_at("name") == "Ann Lee"
  })
}

test "logging out ends just that session, and the health check needs none" {
  with_server(() => {
    _ = new_team("ann")
    (first, second) = (log_in("ann"), log_in("ann"))
    expect first.post("/logout", "").status() == 204
    expect first.get("/team").status() == 401 and second.get("/team").status() == 200
    expect anonymous().get("/healthz").status() == 200
    expect anonymous().get("/league").status() == 401
  })
}

test "an old session needs the password to delete the account" {
  with_server(() => {
    ann = sign_up("ann")
    wait(day)
    expect ann.delete("/me").status() == 403
    expect ann.call("DELETE", "/me", `{"password":"ann password"}`).status() == 204
  })
}

test "an intern who deletes their account leaves the team's work and charges as they were" {
  with_server(() => {
    ann = busy_team("ann")
    amy = add_teammate(ann, "amy")
    expect ann.delete("/me").status() == 204
    wait(1m)
    expect amy.get("/team").json_at("members") == `["amy"]` and credits(amy) == 4

    // Whoever takes the name next isn't on the team.
    expect sign_up("ann").get("{this_week}/tests").status() == 403
    wait_until("2027-03-05T16:00:10")
    expect has_true_log(amy, trainer())
  })
}

test "the last organizer is replaced by a restart with a name that's new" {
  with_server(() => {
    ann = busy_team("ann")
    expect log_in("olga").delete("/me").status() == 204

    start(["ORGANIZER_NAME=olga", "ORGANIZER_PASSWORD=olga password"])
    expect anonymous().post("/login", "name=olga&password=olga+password", :form).status() == 401
    start(["ORGANIZER_NAME=ann", "ORGANIZER_PASSWORD=ann password"])
    expect add_team(log_in("ann"), "Owls").status() == 403

    start(["ORGANIZER_NAME=otto", "ORGANIZER_PASSWORD=otto password"])
    expect add_team(log_in("otto"), "Owls").status() == 201 and credits(ann) == 4
  })
}

test "only an organizer makes teams, and no two have the same name" {
  with_server(() => {
    olga = log_in("olga")
    expect add_team(sign_up("ann"), "Kites").status() == 403
    expect add_team(olga, " ").status() == 400
    expect add_team(olga, "Kites").status() == 201

    kill()
    start([])
    expect add_team(olga, "KITES ").status() == 409
  })
}

test "an organizer seats, moves and removes an intern" {
  with_server(() => {
    (olga, ann, bo) = (log_in("olga"), new_team("ann"), sign_up("bo"))
    (anns, owls) = (team_of(ann), add_team(olga, "Owls").text_at("id"))
    expect bo.get("/team").status() == 403
    expect bo.put("/teams/{anns}/members/bo", "").status() == 403
    expect olga.put("/teams/{anns}/members/nobody", "").status() == 404
    expect olga.put("/teams/nowhere/members/bo", "").status() == 404

    expect olga.put("/teams/{anns}/members/bo", "").status() == 204
    expect bo.get("/team").json_at("members") == `["ann","bo"]`
    expect olga.put("/teams/{owls}/members/bo", "").status() == 204
    expect olga.get("/teams").json_at("teams.0.members") == `["ann"]`

    expect olga.delete("/teams/{anns}/members/bo").status() == 404
    expect olga.delete("/teams/{owls}/members/bo").status() == 204
    expect bo.get("/team").status() == 403
  })
}

// Names may be refused, but one that's accepted mustn't leave its owner without a team.
fn check_seating(names: [Text]) {
  olga = log_in("olga")
  team = add_team(olga, "Kites").text_at("id")
  for name in names {
    joined = join_as(name)
    if joined.status() is 400 | 409 { continue }

    (intern, path) =
      (anonymous().with_login(joined), "/teams/{team}/members/{name.percent_encode()}")
    expect olga.put(path, "").status() == 204 and team_of(intern) == team
    expect olga.delete(path).status() == 204 and intern.get("/team").status() == 403
  }
}

test "whoever can sign up can be seated and removed by that name" (names: [Text; 3]) {
  with_server(() => check_seating(names))
}

test "so can someone with any punctuation in their name" {
  marks = `!"#$%&'()*+,-./:;<=>?@[\]^_{|}~ é`.char_list()
  with_server(() => check_seating(marks.flat_map(mark => ["{mark}a", "a{mark}b", "a{mark}"])))
}
