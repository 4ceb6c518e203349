// Each of these scenes is played twice, with a secret that differs, and outsiders have to be sent
// the same bytes both times. two_worlds then tries the routes of `with_short_paths` by itself.
import json
import server/scenarios { Reply, TestClient, anonymous, day, start, wait }
import server/two_worlds
import ../dice { Bias }
import ../main { with_short_paths }
import ../samples { hook, tiny, trainer, wasp }
import ./steps {
  analyze, busy_team, buy, correct, enter, log_in, new_team, next_week, save_wing, this_week,
  wait_until,
}

with scenarios

test "no other team can tell that a test was bought, or a wing entered" {
  set_time_limit(5m)
  two_worlds.run(with_short_paths, worlds => {
    (ann, bo) = (new_team("ann"), new_team("bo"))
    id = save_wing(ann, trainer())
    _ = worlds.secretly(owner: ann, outsiders: [bo, log_in("olga"), anonymous()], () => {
      expect enter(ann, id).status() == 200
      buy(ann, id, "load")
    })

    // This one tries every write, so it can't have a wing to analyze. See `costly_writes`.
    _ = ann.delete("/wings/{id}")
    wait(day, jumps: 4)
  })
}

// two_worlds tries each figure of an analysis in each input, and with these routes that outgrows
// the test runner's memory. So a scene that keeps a wing leaves them out, and sends its own
// corrections. Its outsider is a `busy_team`, so that the search knows a request for each route.
const costly_writes: List<Str> = [
  "POST /join",
  "POST /login",
  "POST /logout",
  "DELETE /me",
  "POST /teams",
  "PUT /teams/:id/members/:name",
  "DELETE /teams/:id/members/:name",
  "PUT /weeks/:friday/tests/:id",
]

test "no outsider can tell that a team has a wing, an entry or a result" {
  set_time_limit(5m)
  two_worlds.run(with_short_paths, except: costly_writes, worlds => {
    (ann, bo, olga) = (new_team("ann"), busy_team("bo"), log_in("olga"))
    saved = worlds.secretly(owner: ann, outsiders: [bo, olga, anonymous()], () => {
      reply = ann.post("/wings", json.encode(hook()))
      expect enter(ann, reply.text_at("id")).status() == 200
      expect buy(ann, reply.text_at("id"), "load").status() == 201
      reply
    })

    // Bo has learned its id, and guessed its name and its shape.
    bos_test = bo.get("{this_week}/tests").text_at("tests.0.id")
    _ = correct(bo, bos_test, saved.text_at("id"), "load")
    wait(day, jumps: 4)
    _ = enter(bo, saved.text_at("id"))
    _ = buy(bo, saved.text_at("id"), "load")
    _ = save_wing(bo, hook())
    for outsider in [bo, olga, anonymous()] { _ = analyze(outsider, hook()) }
  })
}

test "no outsider can tell that a test was corrected, even by trying to correct it" {
  set_time_limit(5m)
  two_worlds.run(with_short_paths, except: costly_writes, worlds => {
    (ann, bo, olga) = (new_team("ann"), busy_team("bo"), log_in("olga"))
    corrected = worlds.secretly(owner: ann, outsiders: [bo, olga, anonymous()], () => {
      id = buy(ann, save_wing(ann, trainer()), "drag").text_at("test.id")
      correct(ann, id, save_wing(ann, hook()), "load")
    })

    // They try while it's pending, and again once it's back.
    guess = save_wing(bo, hook())
    for _ in 0..2 {
      for outsider in [bo, olga, anonymous()] {
        for kind in ["drag", "load"] {
          _ = correct(outsider, corrected.text_at("test.id"), guess, kind)
        }
      }

      wait(day, jumps: 4)
    }

    for outsider in [bo, olga, anonymous()] { _ = analyze(outsider, hook()) }
  })
}

// Each wing breaks on the first leg, in a different place, so the public times are the same.
test "no outsider can tell which wing a team flew, or what its log says" {
  set_time_limit(5m)
  two_worlds.run(with_short_paths, except: costly_writes, worlds => {
    (ann, bo, olga) = (new_team("ann"), busy_team("bo"), log_in("olga"))
    _ = worlds.secretly_either(
      owner: ann,
      outsiders: [bo, olga, anonymous()],
      () => enter(ann, save_wing(ann, wasp())),
      () => enter(ann, save_wing(ann, tiny())),
    )

    wait_until("2027-03-05T16:00:10")
    expect ann.get("{this_week}/log").int_at("standing.legs_flown") == 0
    expect enter(bo, save_wing(bo, wasp()), next_week).status() == 200
    for outsider in [bo, olga, anonymous()] { _ = analyze(outsider, wasp()) }
  })
}

// Makes next week's exact weather and materials the secret. Only Cy may tell them apart, by a test
// that has come back.
fn draw_next_week(edit worlds: two_worlds.Worlds, outsiders: [TestClient]) {
  cy = new_team("cy")
  id = save_wing(cy, trainer())
  _ = worlds.secretly_either(
    owner: cy,
    outsiders,
    () => open_next_week(:low, cy, id),
    () => open_next_week(:high, cy, id),
  )
}

fn open_next_week(bias: Bias, buyer: TestClient, wing_id: Str) -> Reply {
  start(["DICE={bias.name}"])
  wait_until("2027-03-05T16:00:10")
  start(["DICE=fair"])
  buy(buyer, wing_id, "drag", next_week)
}

test "nobody can tell a week's exact weather or materials before its deadline" {
  set_time_limit(5m)
  two_worlds.run(with_short_paths, except: costly_writes, worlds => {
    (ann, olga) = (busy_team("ann"), log_in("olga"))
    draw_next_week(edit worlds, [ann, olga, anonymous()])

    // A refusal mustn't tell her that a wing would break or stall, either.
    for design in [wasp(), hook()] { _ = enter(ann, save_wing(ann, design), next_week) }
    wait_until("2027-03-12T15:00:00")
    _ = buy(ann, save_wing(ann, trainer()), "load", next_week)
    for outsider in [ann, olga, anonymous()] { _ = analyze(outsider, hook()) }
  })
}

test "a team can tell nothing of a result before it's due" {
  set_time_limit(5m)
  two_worlds.run(with_short_paths, except: costly_writes, worlds => {
    (ann, bo) = (new_team("ann"), new_team("bo"))
    draw_next_week(edit worlds, [ann, bo])

    wait_until("2027-03-06T09:00:00")
    for (intern, kind) in [(ann, "drag"), (ann, "stall"), (bo, "load")] {
      id = save_wing(intern, hook())
      expect buy(intern, id, kind, next_week).status() == 201
      expect enter(intern, id, next_week).status() == 200
    }

    // Nor does correcting it, to each kind of test of a wing that breaks.
    wait_until("2027-03-07T05:00:00")
    (pending, frail) = (bo.get("{next_week}/tests").text_at("tests.0.id"), save_wing(bo, wasp()))
    for kind in ["drag", "stall", "load"] {
      expect correct(bo, pending, frail, kind, next_week).status() == 200
    }

    for intern in [ann, bo] { _ = analyze(intern, hook()) }
  })
}
