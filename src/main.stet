// Glider Wing League. NOTES.md lists the rules that must always hold, and README.md says how each
// is checked.
import cores
import net
import settings
import system
import server/auth
import server/config
import server/http
import server/jobs
import server/members
import server/private_rows
import server/rules
import server/saved_state
import server/slots
import ./access
import ./accounts
import ./bookings
import ./entries
import ./friday
import ./practice
import ./replays
import ./standings
import ./state { database, organizer_role, store_options }
import ./teams
import ./tunnel
import ./week { Week }
import ./weeks
import ./wings

// A team's rows can only be read for someone who's on that team now, by Friday's job or the
// morning's, or by the rules.
claim never uses private_rows.read_as except [
  access.reader_for,
  access.writer_for,
  access.fly_entry,
  access.finalize_tests,
  state.State.rules,
]

// A closed week shows its weather, so no route may close one, even a copy.
claim never uses Week.close except [friday.close_week]
claim never uses access.fly_entry except [friday.close_week]

// Only the morning's job and its index may open any team's account.
claim never uses access.finalize_tests except [bookings.finalize]
claim never uses private_rows.Private.read_for_index except [state.AccountIndexes.add_keys]

// Only a test that's paid for is built from the week's real materials.
claim never uses Week.build except [tunnel.Account.buy, tunnel.Account.correct]
claim never uses Week.measure except [tunnel.Account.known_at]

// Any other route could buy with a new account that it never saves, or ask for tomorrow's report.
claim never uses tunnel.Account.buy except [bookings.buy]
claim never uses tunnel.Account.correct except [bookings.correct]
claim never uses tunnel.Test.report_at except [bookings.describe]
claim never uses tunnel.Account.known_at except [practice.briefing_for]

// A new route goes here, so that the scenes of secrets try it too.
fn add_routes(edit router: http.Router<Text>) {
  accounts.add_routes(edit router)
  teams.add_routes(edit router)
  wings.add_routes(edit router)
  weeks.add_routes(edit router)
  bookings.add_routes(edit router)
  entries.add_routes(edit router)
  standings.add_routes(edit router)
  router.health("/healthz", () => true)
}

// The scenes in src/scenes/secrets.tests never try these routes, which have too many inputs for
// their search. They call the same handlers at shorter paths, which src/main.tests sets up.
fn add_practice_and_replays(edit router: http.Router<Text>) {
  practice.add_routes(edit router)
  replays.add_routes(edit router)
}

// Friday's job flies each week, another opens any that's missing, and the morning's job makes the
// tests that are back final.
fn add_jobs(edit router: http.Router<Text>) {
  router.background(() => {
    jobs.when_due(database, state => state.weeks.times(it => it.closes), friday.close_week)
  })

  router.background(() => friday.open_missing_weeks())
  router.background(() => {
    jobs.when_due(database, state => state.accounts.times(it => it.results), bookings.finalize)
  })
}

fn sign_in(request: http.SignInRequest) -> auth.SignIn<Text> {
  members.identify_caller(request, database.members())
}

const http_config = http.Config { max_body: 65_536, staff_role: organizer_role }

// HOSTS lists the names that the server answers to, and DATA is the folder for its data.
fn main() {
  system.private_file_modes()  // so that this machine's other users can't read what it saves
  host = settings.host("HOST") else "127.0.0.1"
  port = settings.port("PORT") else 8080

  // Check the settings first, since opening the data may upgrade it, and that can't be undone.
  http_config.validate(host)

  // There's one table of slots, so that a team's turns hold across the cores.
  with saved_state.Store = database.open(store_options), slots.Slots = slots.SlotTable.new() {
    serve(host, port, add_practice_and_replays)
  }
}

// This is apart from `main` so that a test can pass its own stand-in for
// `add_practice_and_replays`.
fn serve(host: Host, port: net.Port, add_other_routes: readonly fn(edit http.Router<Text>)) {
  members.add_admin_from_env("ORGANIZER_NAME", "ORGANIZER_PASSWORD", database, organizer_role)
  database.change(rules.no_caller(), (state, tx) => friday.open_week(edit state, tx.now))
  cores.each(config.core_count(port), _ => {
    http.serve(host, port, http_config, sign_in, http.coded_errors, router => {
      add_routes(edit router)
      add_other_routes(edit router)
      add_jobs(edit router)
    }, store: database.upkeep())
  })
}
