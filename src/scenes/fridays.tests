// A week from its outline to its standings: entering, flying and scoring.
import json
import server/scenarios { Reply, day, kill, start, wait }
import ../main { with_moderate_weather, with_server }
import ../samples { hook, hourglass, trainer, wasp }
import ../wing { Wing }
import ./steps {
  buy, correct, enter, fill_league, get_trial, has_true_log, is_refusal, log_in, new_hangar,
  new_team, next_week, practice_with, replay, save_wing, sign_up, team_flying, this_week,
  wait_until,
}

with scenarios

test "a week shows only its outline until Friday, and then the next one opens" {
  with_server(() => {
    ann = sign_up("ann")
    announced = ann.get(this_week)
    expect announced.text_at("closes_at").starts_with("2027-03-05T16:00:00")
    expect not announced.contains("course") and not announced.contains("materials")
    expect ann.get(next_week).status() == 404

    start([])
    wait_until("2027-03-05T15:59:50")
    expect ann.get(this_week).body == announced.body

    wait(20s)
    flown = ann.get(this_week)
    expect flown.json_at("outline") == announced.json_at("outline")
    expect flown.int_at("course.size") == 8 and flown.contains("spar_strength_percent")
    expect ann.get("/weeks").text_at("weeks.0.friday") == "2027-03-12"
  })
}

test "an entry can be replaced or withdrawn until the deadline" {
  with_server(() => {
    (ann, bo) = (new_team("ann"), new_team("bo"))
    (first, second) = (save_wing(ann, trainer("First")), save_wing(ann, trainer("Second")))
    expect enter(bo, first).status() == 404
    expect enter(ann, first).status() == 200
    expect ann.delete("{this_week}/entry").status() == 204
    expect ann.get("{this_week}/entry").status() == 404

    wait_until("2027-03-05T15:59:50")
    expect enter(ann, first).status() == 200 and enter(ann, second).status() == 200
    wait(20s)
    expect enter(ann, first).status() == 409 and ann.delete("{this_week}/entry").status() == 409
    expect ann.get("{this_week}/entry").text_at("wing.name") == "Second"
    expect bo.get("{this_week}/entry").status() == 404

    // The weather is out now, so setting the clock back mustn't reopen the week.
    scenarios.move_clock(-48h)
    expect enter(ann, first).status() == 409 and buy(ann, first, "drag").status() == 409
  })
}

fn is_too_late(reply: Reply, words: Str) -> Bool {
  is_refusal(reply, 409, "too_late") and reply.text_at("message") == words
}

test "once a week has flown, each route refuses it in its own words" {
  with_server(() => {
    kites = new_hangar("kites")
    (ann, id) = (kites.intern, kites.order("drag"))
    wait_until("2027-03-05T16:00:10")
    expect is_too_late(
      buy(ann, kites.trainer, "drag"),
      "the result wouldn't be back before the flight",
    )
    expect is_refusal(buy(ann, "nothing", "drag"), 404, "not_found")
    expect is_too_late(ann.delete("{this_week}/entry"), "that week's entries have closed")

    // These look at the week before the wing.
    for wing_id in [kites.trainer, "nothing"] {
      expect is_too_late(correct(ann, id, wing_id, "load"), "that week's tests have closed")
      expect is_too_late(enter(ann, wing_id), "that week's entries have closed")
      expect is_too_late(practice_with(ann, [wing_id]), "that week's practice has closed")
      expect is_too_late(get_trial(ann, wing_id, 1), "that week's practice has closed")
    }
  })
}

test "on Friday every entry flies through the course that's revealed" {
  with_server(() => {
    designs = [trainer(), hook(), wasp()]
    interns = designs.map(design => team_flying(design.name.lower_ascii(), design))
    absent = new_team("absent")
    expect interns[0].get("{this_week}/log").status() == 404

    wait_until("2027-03-05T16:00:10")
    for i, intern in interns { expect has_true_log(intern, designs[i]) }

    expect interns[2].get("{this_week}/log").json_at("faults.0.part.worst_at_m") == "3.00"
    expect absent.get("{this_week}/log").status() == 404
  })
}

test "a flight that's missed while the server is down is made when it starts" {
  with_server(() => {
    _ = team_flying("ann", trainer())
    kill()
    wait(15 * day)
    start([])
    wait(10s)
    again = log_in("ann")
    expect has_true_log(again, trainer())
    expect again.get("/weeks").int_at("weeks.size") == 2
    expect again.get("/weeks").text_at("weeks.0.friday") == "2027-03-19"
  })
}

test "whatever fails around the deadline, the wing that flies is the last one accepted" {
  with_server(() => {
    (ann, bo) = (team_flying("ann", trainer()), team_flying("bo", trainer()))
    late = save_wing(ann, hook())
    wait_until("2027-03-05T15:59:59.999")
    reply = simulate(() => {
      sent = enter(ann, late)
      wait(1s)
      sent
    })

    wait(2m)
    entered = json.decode<Wing>(ann.get("{this_week}/entry").json_at("wing"))
    if reply.end is :status(200) { expect entered == hook() }
    if reply.end is :status(409) { expect entered == trainer() }
    expect has_true_log(ann, entered)
    expect has_true_log(bo, trainer())
  })
}

test "the standings rank each Friday, and the league adds them up" {
  with_server(() => {
    (ann, bo) = (team_flying("ann", wasp()), team_flying("bo", trainer()))
    expect ann.get("{this_week}/standings").status() == 404
    wait_until("2027-03-05T16:00:10")
    first = ann.get("{this_week}/standings")
    expect first.text_at("standings.0.team") == "bo" and first.int_at("standings.0.points") == 1000
    expect first.json_at("standings.0.time_s") == bo.get("{this_week}/log").json_at("time_s")
    expect first.json_at("standings.1") == ann.get("{this_week}/log").json_at("standing")
    expect first.int_at("standings.1.points") == 0 and not first.contains("Wasp")

    for intern in [ann, bo] { _ = enter(intern, save_wing(intern, trainer()), next_week) }

    wait_until("2027-03-12T16:00:10")
    expect ann.get("{next_week}/standings").int_at("standings.1.place") == 1
    expect ann.get("{this_week}/standings").body == first.body
    expect ann.get("/league").json_at("teams")
      == `[{"place":1,"team":"bo","points":2000,"flights":2},{"place":2,"team":"ann","points":1000,"flights":2}]`
  })
}

data Placing is json.Json { team: Text, place: Int, points: Int }

test "a tie is listed by name, a deleted wing still flies, and a withdrawn one doesn't" {
  with_moderate_weather(() => {
    _ = team_flying("Owls", trainer())
    kites = new_hangar("Kites")
    expect enter(kites.intern, kites.trainer).status() == 200
    expect kites.intern.delete("/wings/{kites.trainer}").status() == 204
    _ = team_flying("Larks", hourglass())
    wrens = team_flying("Wrens", trainer())
    expect wrens.delete("{this_week}/entry").status() == 204
    expect wrens.delete("{this_week}/entry").status() == 404

    wait_until("2027-03-05T16:00:10")
    for (path, list) in [("{this_week}/standings", "standings"), ("/league", "teams")] {
      rows = json.decode<List<Placing>>(wrens.get(path).json_at(list))
      expect rows.map(row => (row.team, row.place, row.points))
        == [("Kites", 1, 1000), ("Owls", 1, 1000), ("Larks", 3, 0)]
    }

    expect json.decode<Wing>(kites.intern.get("{this_week}/entry").json_at("wing")) == trainer()
    expect replay(kites.intern, kites.trainer).status() == 404
    expect kites.intern.get("{next_week}/entry").status() == 404
  })
}

test "a full league flies on one Friday" {
  set_time_limit(5m)
  with_server(() => {
    (olga, ann) = (log_in("olga"), sign_up("ann"))
    fill_league(olga, "ann", _ => { expect enter(ann, save_wing(ann, trainer())).status() == 200 })

    // They all flew the same wing, so they all tie.
    wait_until("2027-03-05T16:00:10")
    expect ann.get("{this_week}/standings").int_at("standings.499.place") == 1
    expect ann.get("/league").int_at("teams.499.points") == 1000
    expect replay(ann, save_wing(ann, wasp())).int_at("standing.place") == 500
  })
}
