// These tests find each route by themselves, so they cover any that are added later.
import server/access_test { Customer }
import server/request_search
import server/scenarios { TestClient, day, wait }
import ../main { with_server }
import ../samples { trainer }
import ./steps {
  analyze, buy, correct, enter, get_trial, log_in, new_team, practice_with, replay, save_wing, seat,
  sign_up, team_of,
}

with scenarios

fn newest_week(intern: TestClient) -> Text {
  "/weeks/{intern.get("/weeks").text_at("weeks.0.friday")}"
}

// Creates one team, and has it use the routes that need a working request to copy.
fn set_up_customer(name: Str) -> Customer {
  (olga, intern, spare) = (log_in("olga"), new_team(name), sign_up("{name}2"))
  team = team_of(intern)
  seat(olga, team, "{name}2")
  _ = analyze(intern, trainer())
  id = save_wing(intern, trainer("{name}'s wing"))

  // One week is flown, and the next is left open.
  flown = newest_week(intern)
  _ = enter(intern, id, flown)
  _ = buy(intern, id, "load", flown)
  wait(7 * day, jumps: 4)
  _ = replay(intern, id, flown)
  _ = enter(intern, id, newest_week(intern))
  _ = intern.delete("{newest_week(intern)}/entry")
  _ = enter(intern, id, newest_week(intern))
  _ = sign_up("{name}3").delete("/me")
  for kind in ["drag", "stall"] {
    bought = buy(intern, id, "load", newest_week(intern)).text_at("test.id")
    _ = correct(intern, bought, id, kind, newest_week(intern))
  }

  _ = practice_with(intern, [id], newest_week(intern))
  _ = get_trial(intern, id, 1, newest_week(intern))

  Customer {
    people: [intern],
    staff: [olga],
    staff_only: ["/teams/*"],
    leavers: [(spare, olga.new_request("DELETE", "/teams/{team}/members/{name}2", ""))],
  }
}

test "each route keeps teams apart" {
  set_time_limit(5m)
  access_test.run(with_server, set_up_customer, [
    :shared_input("/weeks/*", "friday"),  // A week is everyone's.
    :shared("GET /weeks"),
    :shared("GET /weeks/:friday"),
    :shared("GET /weeks/:friday/standings"),
    :shared("GET /league"),
    :outlives_removal("GET /weeks/:friday"),  // These need an account, but no team.
    :outlives_removal("GET /weeks/:friday/standings"),
  ])
}

// This fails if a request breaks a rule in state.stet, causes a panic or gets a 500.
test "no sequence of requests breaks a rule" (seed: request_search.Seed) {
  set_time_limit(5m)
  request_search.run(with_server, seed, set_up_customer)
}
