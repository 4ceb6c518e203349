// The ways to start the real server on a simulated network, disk and clock, on Monday 2027-03-01
// just after 09:00 UTC. The scenes that use them are in src/scenes/, with a file for each subject.
import server/scenarios
import ./dice { Bias, LoadedDice }

with scenarios

const organizer_settings: List<Str> = ["ORGANIZER_NAME=olga", "ORGANIZER_PASSWORD=olga password"]

pub fn with_server(scene: fn()) { scenarios.run(main, settings: organizer_settings, scene) }

fn loaded_dice() -> LoadedDice {
  LoadedDice { bias: Bias.from_name(Env.get("DICE") else "fair") else panic("DICE names a bias") }
}

fn main_with_dice() -> u8 {
  with Random = loaded_dice() { main() }
}

pub fn with_dice(bias: Bias, scene: fn()) {
  scenarios.run(main_with_dice, settings: organizer_settings + ["DICE={bias.name}"], scene)
}

// The thermals are moderate, so that a sound wing always finishes.
pub fn with_moderate_weather(scene: fn()) { with_dice(:moderate, scene) }

// two_worlds tries every combination of words in a route's inputs, and with more than one input
// that outgrows the test runner. So it gets the handlers of practice and replays at paths that
// leave just the wing to guess.
fn add_short_paths(edit router: http.Router<Text>) {
  practice.add_short_paths(edit router)
  replays.add_short_paths(edit router)
}

fn main_with_short_paths() -> u8 {
  with Random = loaded_dice(),
      saved_state.Store = (database.open(store_options) catch _ { return 1 }) {
    serve("127.0.0.1", 8090, add_short_paths) catch _ { return 1 }
  }

  0
}

pub fn with_short_paths(scene: fn()) {
  scenarios.run(main_with_short_paths, settings: organizer_settings, scene)
}

// If this fails for a new route, give that a short path too, and then list it here.
test "the scenes of secrets skip only the routes that have short paths" {
  var skipped = List<(Text, Text)>()
  with_server(() => skipped = scenarios.served_routes())
  with_short_paths(() => skipped.retain(route => not scenarios.served_routes().has(route)))
  expect skipped == [
    ("GET", "/weeks/:friday/practice/:wing_id/:trial"),
    ("POST", "/weeks/:friday/practice"),
    ("GET", "/weeks/:friday/replay/:wing_id"),
  ]
}
