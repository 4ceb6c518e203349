// Tries the built server at its largest sizes, with real sockets and files. It runs on any day of
// the week, so tunnel tests and flights are left to src/scenes/.
import exec
import json { Json }
import settings
import tasks
import web

data Login is Json { name: Text, password: Text }
data Session is Json { token: Text }
data Saved is Json { id: Text }
data Wings is Json { wings: List<Saved> }
data Teams is Json { teams: List<Saved> }
data Announcement is Json { friday: Text }
data Weeks is Json { weeks: List<Announcement> }
data Tally is Json { finished: Int, came_down: List<Int> }
data Practice is Json { wings: List<Tally> }

// Starts the server, and waits until it says that it's ready.
fn start() -> exec.Child {
  program = settings.program("PROGRAM") else panic("PROGRAM isn't set")
  options = exec.Start {
    output: :pipe,
    overrides: exec.any_environment(),
    settings: [
      exec.EnvVar { name: "ORGANIZER_NAME", value: "olga" },
      exec.EnvVar { name: "ORGANIZER_PASSWORD", value: "a long password" },
    ],
  }

  :started(server) = exec.start(program, options) else panic("the server didn't start")
  if Exec.stream(server, :output)?.next() is none { panic("the server didn't start") }
  server
}

fn signed_in(name: Str, is_new: Bool) -> web.Client {
  url = settings.url("URL") else panic("URL isn't set")
  var api = web.Client { site: web.site(url) }
  login = json.encode(Login { name, password: "a long password" })
  session = api.post_json<Session>(if is_new { "/join" } else { "/login" }, login)
  api.auth = web.bearer_from_secret(copy session.token, url)
  api
}

fn largest_wing() -> Text {
  stations = List.filled_by(12, i => {
    json.object()
      .put("at_m", if i == 11 { 15 } else { i })
      .put("width_m", 2.5)
      .put("twist_deg", -6)
      .finish()
  })

  "\{\"name\":\"{"é".repeat(80)}\",\"stations\":[{stations.join(",")}]}"
}

fn is_refused(api: web.Client, path: Url, body: Str) -> Bool {
  api.send(path, web.Request { method: "POST", body: :json(body) }).status() == some(409)
}

// It stalls in most thermals and flies on, which is the most work for the pilot.
const stalling_wing: Str = `
  {"name":"Hook","stations":[
    {"at_m":0,"width_m":1.4,"twist_deg":0},
    {"at_m":4,"width_m":1.15,"twist_deg":0},
    {"at_m":8,"width_m":0.5,"twist_deg":4}]}
  `

fn practice(api: web.Client, friday: Str, wing_ids: [Text]) {
  lineup = json.object().put("wing_ids", wing_ids).finish()
  wings = api.post_json<Practice>("/weeks/{friday}/practice", lineup).wings
  if wings.count(it => it.finished + it.came_down.size == 100) != 4 { panic("a trial is lost") }
}

fn main() {
  var server = start()
  (olga, ann) = (signed_in("olga", is_new: false), signed_in("ann", is_new: true))

  var team = ""
  for i in 0..500 {
    team = olga.post_json<Saved>("/teams", json.object().put("name", "{i}").finish()).id
  }

  if not is_refused(olga, "/teams", `{"name":"one more"}`) { panic("there are too many teams") }
  _ = olga.request("/teams/{team}/members/ann", web.Request { method: "PUT" })

  stalling = List.filled_by(4, _ => ann.post_json<Saved>("/wings", stalling_wing).id)
  largest = List.filled_by(996, _ => ann.post_json<Saved>("/wings", largest_wing()).id)
  wing = largest[995]
  if not is_refused(ann, "/wings", largest_wing()) { panic("there are too many wings") }
  _ = ann.get("/wings/{wing}/analysis")

  friday = ann.get_json<Weeks>("/weeks").weeks[0].friday
  entry = json.object().put("wing_id", wing).finish()
  _ = ann.request("/weeks/{friday}/entry", web.Request { method: "PUT", body: :json(entry) })

  // The fastest of several tries is timed, since other scripts and tests share the machine.
  for lineup in [stalling[..], largest[..4]] {
    times = List.filled_by(5, _ => {
      began = Clock.monotonic()
      practice(ann, friday, lineup)
      Clock.monotonic() - began
    })

    if times.all(time => time > 1s) { panic("practice takes over a second") }
  }

  _ = tasks.map_index(12, _ => practice(ann, friday, stalling))
  _ = ann.get("/weeks/{friday}/practice/{wing}/100")

  // It's all really on the disk.
  _ = exec.stop(server, :kill, 0s)
  server = start()
  if olga.get_json<Teams>("/teams").teams.size != 500 { panic("a team is lost") }
  if ann.get_json<Wings>("/wings").wings.size != 1000 { panic("a wing is lost") }
  _ = ann.get("/weeks/{friday}/entry")
  if exec.stop(server, :term, 10s) is not :exited(0) { panic("the server didn't stop cleanly") }
}
