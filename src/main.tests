// These tests run the real server on a simulated network, disk and clock. It starts on Monday
// 2027-03-01, just after 09:00 UTC.
import json
import server/access_test { Customer }
import server/http { Request, SignedIn }
import server/request_search
import server/scenarios { Reply, TestClient, anonymous, day, start, wait }
import server/two_worlds
import server/verbs { Verbs }
import ./dice { Bias, LoadedDice }
import ./samples { first_friday, hook, second_friday, tiny, trainer, wasp }
import ./scenes/steps {
  analyze, busy_team, buy, correct, enter, get_trial, log_in, new_team, next_week, practice_with,
  replay, save_wing, seat, sign_up, team_of, this_week, wait_until,
}

with scenarios

const organizer_settings: List<Str> = ["ORGANIZER_NAME=olga", "ORGANIZER_PASSWORD=olga password"]

pub fn with_server(scene: fn()) { scenarios.run(main, settings: organizer_settings, scene) }

fn loaded_dice() -> LoadedDice {
  LoadedDice { bias: Bias.from_name(Env.get("DICE") else "fair") else panic("DICE names a bias") }
}

// two_worlds tries every combination of words in a route's inputs, and with more than one input
// that outgrows the test runner. So it gets the same handlers at paths that leave just the wing to
// guess.
fn add_short_paths(edit router: http.Router<Text>) {
  add_league_routes(edit router)
  router.read("GET /first-practice/:id", (caller: SignedIn<Text>, request: Request, id: Str) => {
    practice.compare_wings(caller, request, first_friday, practice.Lineup { wing_ids: [id] })
  })

  router.read("GET /second-practice/:id", (caller: SignedIn<Text>, request: Request, id: Str) => {
    practice.compare_wings(caller, request, second_friday, practice.Lineup { wing_ids: [id] })
  })

  router.read("GET /first-trial/:id", (caller: SignedIn<Text>, request: Request, id: Str) => {
    practice.show_trial(caller, request, first_friday, id, 1)
  })

  router.read("GET /second-trial/:id", (caller: SignedIn<Text>, request: Request, id: Str) => {
    practice.show_trial(caller, request, second_friday, id, 1)
  })

  router.read("GET /first-replay/:id", (caller: SignedIn<Text>, request: Request, id: Str) => {
    replays.show(caller, request, first_friday, id)
  })

  router.read("GET /second-replay/:id", (caller: SignedIn<Text>, request: Request, id: Str) => {
    replays.show(caller, request, second_friday, id)
  })
}

fn main_with_short_paths() -> u8 {
  with Random = loaded_dice(),
      saved_state.Store = (database.open(store_options) catch _ { return 1 }) {
    serve("127.0.0.1", 8090, add_short_paths) catch _ { return 1 }
  }

  0
}

fn with_short_paths(scene: fn()) {
  scenarios.run(main_with_short_paths, settings: organizer_settings, scene)
}

test "no other team can tell that a test was bought, or a wing entered" {
  set_time_limit(5m)
  two_worlds.run(with_short_paths, worlds => {
    (ann, bo) = (new_team("ann"), new_team("bo"))
    id = save_wing(ann, trainer())
    _ = worlds.secretly(owner: ann, outsiders: [bo, log_in("olga"), anonymous()], () => {
      expect enter(ann, id).status() == 200
      buy(ann, id, "load")
    })

    // This one tries every write, so it can't have a wing to analyze. See `costly_writes`.
    _ = ann.delete("/wings/{id}")
    wait(day, jumps: 4)
  })
}

// two_worlds tries each figure of an analysis in each input, and with these routes that outgrows
// the test runner's memory. So a scene that keeps a wing leaves them out, and sends its own
// corrections.
const costly_writes: List<Str> = [
  "POST /join",
  "POST /login",
  "POST /logout",
  "DELETE /me",
  "POST /teams",
  "PUT /teams/:id/members/:name",
  "DELETE /teams/:id/members/:name",
  "PUT /weeks/:friday/tests/:id",
]

test "no outsider can tell that a team has a wing, an entry or a result" {
  set_time_limit(5m)
  two_worlds.run(with_short_paths, except: costly_writes, worlds => {
    (ann, bo, olga) = (new_team("ann"), busy_team("bo"), log_in("olga"))
    saved = worlds.secretly(owner: ann, outsiders: [bo, olga, anonymous()], () => {
      reply = ann.post("/wings", json.encode(hook()))
      expect enter(ann, reply.text_at("id")).status() == 200
      expect buy(ann, reply.text_at("id"), "load").status() == 201
      reply
    })

    // Bo has learned its id, and guessed its name and its shape.
    bos_test = bo.get("{this_week}/tests").text_at("tests.0.id")
    _ = correct(bo, bos_test, saved.text_at("id"), "load")
    wait(day, jumps: 4)
    _ = enter(bo, saved.text_at("id"))
    _ = buy(bo, saved.text_at("id"), "load")
    _ = save_wing(bo, hook())
    for outsider in [bo, olga, anonymous()] { _ = analyze(outsider, hook()) }
  })
}

test "no outsider can tell that a test was corrected, even by trying to correct it" {
  set_time_limit(5m)
  two_worlds.run(with_short_paths, except: costly_writes, worlds => {
    (ann, bo, olga) = (new_team("ann"), busy_team("bo"), log_in("olga"))
    corrected = worlds.secretly(owner: ann, outsiders: [bo, olga, anonymous()], () => {
      id = buy(ann, save_wing(ann, trainer()), "drag").text_at("test.id")
      correct(ann, id, save_wing(ann, hook()), "load")
    })

    // They try while it's pending, and again once it's back.
    guess = save_wing(bo, hook())
    for _ in 0..2 {
      for outsider in [bo, olga, anonymous()] {
        for kind in ["drag", "load"] {
          _ = correct(outsider, corrected.text_at("test.id"), guess, kind)
        }
      }

      wait(day, jumps: 4)
    }

    for outsider in [bo, olga, anonymous()] { _ = analyze(outsider, hook()) }
  })
}

// Each wing breaks on the first leg, in a different place, so the public times are the same.
test "no outsider can tell which wing a team flew, or what its log says" {
  set_time_limit(5m)
  two_worlds.run(with_short_paths, except: costly_writes, worlds => {
    (ann, bo, olga) = (new_team("ann"), busy_team("bo"), log_in("olga"))
    _ = worlds.secretly_either(
      owner: ann,
      outsiders: [bo, olga, anonymous()],
      () => enter(ann, save_wing(ann, wasp())),
      () => enter(ann, save_wing(ann, tiny())),
    )

    wait_until("2027-03-05T16:00:10")
    expect ann.get("{this_week}/log").int_at("standing.legs_flown") == 0
    expect enter(bo, save_wing(bo, wasp()), next_week).status() == 200
    for outsider in [bo, olga, anonymous()] { _ = analyze(outsider, wasp()) }
  })
}

// Makes next week's exact weather and materials the secret. Only Cy may tell them apart, by a test
// that has come back.
fn draw_next_week(edit worlds: two_worlds.Worlds, outsiders: [TestClient]) {
  cy = new_team("cy")
  id = save_wing(cy, trainer())
  _ = worlds.secretly_either(
    owner: cy,
    outsiders,
    () => open_next_week(:low, cy, id),
    () => open_next_week(:high, cy, id),
  )
}

fn open_next_week(bias: Bias, buyer: TestClient, wing_id: Str) -> Reply {
  start(["DICE={bias.name}"])
  wait_until("2027-03-05T16:00:10")
  start(["DICE=fair"])
  buy(buyer, wing_id, "drag", next_week)
}

test "nobody can tell a week's exact weather or materials before its deadline" {
  set_time_limit(5m)
  two_worlds.run(with_short_paths, except: costly_writes, worlds => {
    (ann, olga) = (busy_team("ann"), log_in("olga"))
    draw_next_week(edit worlds, [ann, olga, anonymous()])

    // A refusal mustn't tell her that a wing would break or stall, either.
    for design in [wasp(), hook()] { _ = enter(ann, save_wing(ann, design), next_week) }
    wait_until("2027-03-12T15:00:00")
    _ = buy(ann, save_wing(ann, trainer()), "load", next_week)
    for outsider in [ann, olga, anonymous()] { _ = analyze(outsider, hook()) }
  })
}

test "a team can tell nothing of a result before it's due" {
  set_time_limit(5m)
  two_worlds.run(with_short_paths, except: costly_writes, worlds => {
    (ann, bo) = (new_team("ann"), new_team("bo"))
    draw_next_week(edit worlds, [ann, bo])

    wait_until("2027-03-06T09:00:00")
    for (intern, kind) in [(ann, "drag"), (ann, "stall"), (bo, "load")] {
      id = save_wing(intern, hook())
      expect buy(intern, id, kind, next_week).status() == 201
      expect enter(intern, id, next_week).status() == 200
    }

    // Nor does correcting it, to each kind of test of a wing that breaks.
    wait_until("2027-03-07T05:00:00")
    (pending, frail) = (bo.get("{next_week}/tests").text_at("tests.0.id"), save_wing(bo, wasp()))
    for kind in ["drag", "stall", "load"] {
      expect correct(bo, pending, frail, kind, next_week).status() == 200
    }

    for intern in [ann, bo] { _ = analyze(intern, hook()) }
  })
}

fn main_with_dice() -> u8 {
  with Random = loaded_dice() { main() }
}

pub fn with_dice(bias: Bias, scene: fn()) {
  scenarios.run(main_with_dice, settings: organizer_settings + ["DICE={bias.name}"], scene)
}

// The thermals are moderate, so that a sound wing always finishes.
pub fn with_moderate_weather(scene: fn()) { with_dice(:moderate, scene) }

fn open_week(intern: TestClient) -> Text {
  "/weeks/{intern.get("/weeks").text_at("weeks.0.friday")}"
}

// Creates one team. The tests that use this find each route by themselves.
fn set_up_customer(name: Str) -> Customer {
  (olga, intern, spare) = (log_in("olga"), new_team(name), sign_up("{name}2"))
  team = team_of(intern)
  seat(olga, team, "{name}2")
  _ = analyze(intern, trainer())
  id = save_wing(intern, trainer("{name}'s wing"))

  // One week is flown, and the next is left open.
  flown = open_week(intern)
  _ = enter(intern, id, flown)
  _ = buy(intern, id, "load", flown)
  wait(7 * day, jumps: 4)
  _ = replay(intern, id, flown)
  _ = enter(intern, id, open_week(intern))
  _ = intern.delete("{open_week(intern)}/entry")
  _ = enter(intern, id, open_week(intern))
  _ = sign_up("{name}3").delete("/me")
  for kind in ["drag", "stall"] {
    bought = buy(intern, id, "load", open_week(intern)).text_at("test.id")
    _ = correct(intern, bought, id, kind, open_week(intern))
  }

  _ = practice_with(intern, [id], open_week(intern))
  _ = get_trial(intern, id, 1, open_week(intern))

  Customer {
    people: [intern],
    staff: [olga],
    staff_only: ["/teams/*"],
    leavers: [(spare, olga.new_request("DELETE", "/teams/{team}/members/{name}2", ""))],
  }
}

test "each route keeps teams apart" {
  set_time_limit(5m)
  access_test.run(with_server, set_up_customer, [
    :shared_input("/weeks/*", "friday"),  // A week is everyone's.
    :shared("GET /weeks"),
    :shared("GET /weeks/:friday"),
    :shared("GET /weeks/:friday/standings"),
    :shared("GET /league"),
    :outlives_removal("GET /weeks/:friday"),  // These need an account, but no team.
    :outlives_removal("GET /weeks/:friday/standings"),
  ])
}

// This fails if a request breaks a rule in state.stet, causes a panic or gets a 500.
test "no sequence of requests breaks a rule" (seed: request_search.Seed) {
  set_time_limit(5m)
  request_search.run(with_server, seed, set_up_customer)
}
