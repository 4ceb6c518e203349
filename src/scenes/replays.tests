// Replaying a week that's been flown.
import json
import tasks
import server/scenarios { Reply, TestClient, day, wait }
import ../flight_log { Causes }
import ../main { with_moderate_weather, with_server }
import ../samples { hook, trainer, wasp }
import ./steps {
  Hangar, bodies, buy, enter, get_trial, is_refusal, new_hangar, next_week, page_of, practice_with,
  replay, save_wing, sign_up, team_flying, this_week, wait_until,
}

with scenarios

fn place_and_points(reply: Reply) -> (Int, Int) {
  (reply.int_at("standing.place"), reply.int_at("standing.points"))
}

const no_gain: Str = `{"cruising":0.0,"wind":0.0,"induced_drag":0.0,"profile_drag":0.0,"fuselage_drag":0.0,"sinking_air":0.0,"circling":0.0,"stalls":0.0}`

// Kites enter their Hourglass and Owls their Trainer, and the week is flown.
fn fly_kites_and_owls() -> (Hangar, Hangar) {
  (kites, owls) = (new_hangar("kites"), new_hangar("owls"))
  expect enter(kites.intern, kites.hourglass).status() == 200
  expect enter(owls.intern, owls.trainer).status() == 200
  wait_until("2027-03-05T16:00:10")
  (kites, owls)
}

test "a replay shows what another wing would have earned, and earns nothing" {
  with_moderate_weather(() => {
    (kites, owls) = fly_kites_and_owls()
    (replayed, owls_log) = (replay(kites.intern, kites.trainer), owls.intern.get("{this_week}/log"))
    expect page_of(replayed) == page_of(owls_log) and place_and_points(replayed) == (1, 1000)
    expect replayed.text_at("standing.team") == "kites"
    expect replayed.json_at("standing.leg_times_s") == owls_log.json_at("standing.leg_times_s")
    expect replayed.json_at("standing.behind_winner_s") == "[0.0,0.0,0.0,0.0,0.0,0.0,0.0,0.0]"
    expect replayed.json_at("gained_s") == no_gain

    expect kites.intern.get("{this_week}/standings").int_at("standings.1.points") == 0
    expect kites.intern.get("/league").json_at("teams.1")
      == `{"place":2,"team":"kites","points":0,"flights":1}`

    larks = new_hangar("larks")
    late = replay(larks.intern, larks.hourglass)
    expect place_and_points(late) == (2, 0) and not late.contains("gained_s")
    expect larks.intern.get("{this_week}/standings").int_at("standings.size") == 2
  })
}

test "a replay takes the place of the team's entry, and says where it gained on it" {
  with_moderate_weather(() => {
    (_, owls) = fly_kites_and_owls()
    (log, same) = (owls.intern.get("{this_week}/log"), replay(owls.intern, owls.trainer))
    expect page_of(same) == page_of(log) and same.json_at("standing") == log.json_at("standing")
    expect same.json_at("gained_s") == no_gain

    // Hook is slower than Trainer in any weather, so it would come second if that still counted.
    for id in [owls.broad, save_wing(owls.intern, hook())] {
      other = replay(owls.intern, id)
      expect place_and_points(other) == (1, 1000)
      expect json.decode<Causes>(other.json_at("gained_s")).total()
        == page_of(log).time_s - page_of(other).time_s
    }
  })
}

test "a replay has the log and standing that the wing gets if it's entered" {
  with_server(() => {
    designs = [trainer(), hook(), wasp()]
    interns = designs.map(design => team_flying(design.name.lower_ascii(), design))
    wait_until("2027-03-12T16:00:10")
    for i, intern in interns {
      (log, again) = (intern.get("{this_week}/log"), replay(intern, save_wing(intern, designs[i])))
      expect page_of(again) == page_of(log) and again.json_at("standing") == log.json_at("standing")
    }

    // Nobody entered the second week.
    expect replay(interns[0], save_wing(interns[0], hook()), next_week).int_at("standing.place")
      == 1
  })
}

test "a replay is refused before the flight, for an unknown week or wing, and with no team" {
  with_server(() => {
    (kites, owls, cy) = (new_hangar("kites"), new_hangar("owls"), sign_up("cy"))
    (ann, id) = (kites.intern, kites.trainer)
    wait_until("2027-03-05T15:59:59")
    expect is_refusal(replay(ann, id), 404, "not_flown")
    expect is_refusal(replay(ann, id, next_week), 404, "not_found")

    wait(10s)
    expect replay(ann, id).status() == 200 and is_refusal(replay(cy, id), 403, "no_team")
    expect is_refusal(replay(ann, id, next_week), 404, "not_flown")
    expect is_refusal(replay(ann, "nothing"), 404, "not_found")
    expect replay(ann, owls.trainer).body == replay(ann, "nothing").body
  })
}

// All that a team can read of its credits, entries, logs, standings and points.
fn records(intern: TestClient) -> List<Text> {
  paths = [this_week, next_week].flat_map(path => {
    ["", "/tests", "/entry", "/log", "/standings"].map(page => "{path}{page}")
  })

  (paths + ["/league", "/wings"]).map(path => intern.get(path).body)
}

fn Hangar.try_wings(self) -> List<Text> {
  bodies([
    practice_with(@intern, [@hourglass], next_week),
    get_trial(@intern, @broad, 1, next_week),
    replay(@intern, @broad),
  ])
}

test "teams that practice and replay at the same time get their own answers, and change nothing" {
  set_time_limit(2m)
  with_moderate_weather(() => {
    (kites, owls) = fly_kites_and_owls()
    expect buy(kites.intern, kites.hourglass, "load", next_week).status() == 201
    expect enter(owls.intern, owls.trainer, next_week).status() == 200
    wait(day)

    teams = [kites, owls]
    before = teams.map(team => records(team.intern))
    alone = teams.map(team => team.try_wings())
    together = simulate(only: [], () => tasks.map_index(4, i => teams[i % 2].try_wings()))
    expect together == alone + alone
    expect teams.map(team => records(team.intern)) == before
  })
}
