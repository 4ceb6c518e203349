// The ways to start the real server on a simulated network, disk and clock, on Monday 2027-03-01
// just after 09:00 UTC. The scenes that use them are in src/scenes/, with a file for each subject.
import server/http { Request, SignedIn }
import server/scenarios
import server/verbs { Verbs }
import ./dice { Bias, LoadedDice }
import ./samples { first_friday, second_friday }

with scenarios

const organizer_settings: List<Str> = ["ORGANIZER_NAME=olga", "ORGANIZER_PASSWORD=olga password"]

pub fn with_server(scene: fn()) { scenarios.run(main, settings: organizer_settings, scene) }

fn loaded_dice() -> LoadedDice {
  LoadedDice { bias: Bias.from_name(Env.get("DICE") else "fair") else panic("DICE names a bias") }
}

fn main_with_dice() -> u8 {
  with Random = loaded_dice() { main() }
}

pub fn with_dice(bias: Bias, scene: fn()) {
  scenarios.run(main_with_dice, settings: organizer_settings + ["DICE={bias.name}"], scene)
}

// The thermals are moderate, so that a sound wing always finishes.
pub fn with_moderate_weather(scene: fn()) { with_dice(:moderate, scene) }

// two_worlds tries every combination of words in a route's inputs, and with more than one input
// that outgrows the test runner. So it gets the same handlers at paths that leave just the wing to
// guess.
fn add_short_paths(edit router: http.Router<Text>) {
  add_league_routes(edit router)
  router.read("GET /first-practice/:id", (caller: SignedIn<Text>, request: Request, id: Str) => {
    practice.compare_wings(caller, request, first_friday, practice.Lineup { wing_ids: [id] })
  })

  router.read("GET /second-practice/:id", (caller: SignedIn<Text>, request: Request, id: Str) => {
    practice.compare_wings(caller, request, second_friday, practice.Lineup { wing_ids: [id] })
  })

  router.read("GET /first-trial/:id", (caller: SignedIn<Text>, request: Request, id: Str) => {
    practice.show_trial(caller, request, first_friday, id, 1)
  })

  router.read("GET /second-trial/:id", (caller: SignedIn<Text>, request: Request, id: Str) => {
    practice.show_trial(caller, request, second_friday, id, 1)
  })

  router.read("GET /first-replay/:id", (caller: SignedIn<Text>, request: Request, id: Str) => {
    replays.show(caller, request, first_friday, id)
  })

  router.read("GET /second-replay/:id", (caller: SignedIn<Text>, request: Request, id: Str) => {
    replays.show(caller, request, second_friday, id)
  })
}

fn main_with_short_paths() -> u8 {
  with Random = loaded_dice(),
      saved_state.Store = (database.open(store_options) catch _ { return 1 }) {
    serve("127.0.0.1", 8090, add_short_paths) catch _ { return 1 }
  }

  0
}

pub fn with_short_paths(scene: fn()) {
  scenarios.run(main_with_short_paths, settings: organizer_settings, scene)
}
