// Correcting tunnel tests. Idempotency keys are in repeats.tests, and a wrong clock in clock.tests.
import json
import tasks
import server/scenarios { TestClient, kill, start, wait }
import ../glider { Glider }
import ../main { with_server }
import ../materials { Known }
import ../reports
import ../wing { Wing }
import ./steps {
  add_teammate, batch_of, buy, correct, credits, get_trial, is_refusal, known_of, new_hangar,
  next_week, practice_with, sign_up, this_week, wait_until,
}

with scenarios

test "a corrected test is as if it had been ordered that way" {
  with_server(() => {
    (kites, owls) = (new_hangar("kites"), new_hangar("owls"))
    bought = buy(kites.intern, kites.trainer, "drag")
    wait(1h)
    reply = correct(kites.intern, bought.text_at("test.id"), kites.broad, "load")
    expect reply.status() == 200 and reply.int_at("credits_left") == 2
    for field in ["test.id", "test.ready_at"] {
      expect reply.text_at(field) == bought.text_at(field)
    }

    expect reply.text_at("test.kind") == "load" and reply.int_at("test.price") == 3
    expect reply.text_at("test.wing.name") == "Broad" and not reply.contains("result")
    expect kites.tests().json_at("tests") == "[{reply.json_at("test")}]"
    expect buy(owls.intern, owls.broad, "load").json_at("test.wing") == reply.json_at("test.wing")

    wait_until("2027-03-02T06:00:00")
    expect kites.tests().json_at("tests.0.result") == owls.tests().json_at("tests.0.result")
    known = known_of(kites.practice())
    expect known.spar_strength_percent is some(real)
      and known == Known { spar_strength_percent: real }
    expect kites.practice().json_at("known") == owls.practice().json_at("known")
  })
}

test "a test that's corrected to a cheaper kind keeps its place, and frees the difference" {
  with_server(() => {
    kites = new_hangar("kites")
    (load, _) = (kites.order("load"), kites.order("stall"))
    expect credits(kites.intern) == 0
    expect correct(kites.intern, load, kites.trainer, "drag").int_at("credits_left") == 2
    expect kites.kinds() == ["drag", "stall"]
    expect buy(kites.intern, kites.trainer, "stall").int_at("credits_left") == 0
  })
}

test "a correction needs credits for just the difference" {
  with_server(() => {
    (kites, owls) = (new_hangar("kites"), new_hangar("owls"))
    (_, _, kites_drag) = (kites.order("stall"), kites.order("stall"), kites.order("drag"))
    before = kites.tests()
    expect before.int_at("credits_left") == 0
    expect is_refusal(
      correct(kites.intern, kites_drag, kites.broad, "load"),
      402,
      "too_few_credits",
    )
    expect kites.tests().body == before.body

    (_, owls_drag) = (owls.order("stall"), owls.order("drag"))
    expect credits(owls.intern) == 2
    expect correct(owls.intern, owls_drag, owls.broad, "load").int_at("credits_left") == 0
    expect owls.kinds() == ["stall", "load"]
  })
}

test "a correction can be sent twice, and outlasts its wing and a restart" {
  with_server(() => {
    kites = new_hangar("kites")
    (ann, id) = (kites.intern, kites.order("stall"))
    design = json.decode<Wing>(ann.get("/wings/{kites.broad}").body)
    first = correct(ann, id, kites.broad, "stall")
    second = correct(ann, id, kites.broad, "stall")
    expect first.status() == 200 and second.status() == 200
    expect first.body == second.body and first.int_at("credits_left") == 3
    for wing_id in [kites.trainer, kites.broad] {
      expect ann.delete("/wings/{wing_id}").status() == 204
    }

    kill()
    start([])
    wait_until("2027-03-02T06:00:00")
    stall = json.decode<reports.StallReport>(kites.tests().json_at("tests.0.result.stall"))
    wait_until("2027-03-05T16:00:10")
    expect stall == reports.stall_report(Glider(design, batch_of(ann.get(this_week))))
  })
}

test "teammates who correct at the same time can't spend a credit twice" {
  with_server(() => {
    kites = new_hangar("kites")
    team = [kites.intern, add_teammate(kites.intern, "amy")]
    ids = [kites.order("drag"), kites.order("drag")]
    statuses = simulate(only: [], () => {
      tasks.map_index(2, i => correct(team[i], ids[i], kites.trainer, "load").status())
    })

    expect statuses.sorted() == [200, 402] and credits(kites.intern) == 1
    expect kites.kinds().map(kind => if kind == "load" { 200 } else { 402 }) == statuses
    expect kites.kinds().sorted() == ["drag", "load"]
  })
}

test "a correction is refused for the first thing that's wrong, and changes nothing" {
  with_server(() => {
    (kites, owls, cy) = (new_hangar("kites"), new_hangar("owls"), sign_up("cy"))
    (ann, id, wing_id) = (kites.intern, kites.order("drag"), kites.broad)
    before = kites.tests()
    expect before.int_at("credits_left") == 4

    unknown = correct(owls.intern, "nothing", owls.trainer, "load")
    expect is_refusal(unknown, 404, "not_found")
    expect correct(owls.intern, id, owls.trainer, "load").body == unknown.body
    for other in [owls.trainer, "nothing"] {
      expect correct(ann, id, other, "load").body == unknown.body
    }

    expect correct(ann, id, wing_id, "load", next_week).status() == 404
    expect is_refusal(correct(cy, id, wing_id, "load"), 403, "no_team")
    expect is_refusal(correct(cy, id, wing_id, "load", next_week), 403, "no_team")
    for intern in [ann, cy] {
      expect correct(intern, id, wing_id, "smoke").status() == 400
      for body in [`{"kind":"load"}`, json.object().put("wing_id", wing_id).finish()] {
        expect intern.put("{this_week}/tests/{id}", body).status() == 400
      }
    }

    expect kites.tests().body == before.body and credits(owls.intern) == 5

    wait_until("2027-03-05T15:59:59")
    back = kites.tests()
    expect correct(ann, id, kites.trainer, "drag").status() == 200
    wait_until("2027-03-05T16:00:00")
    expect is_refusal(correct(ann, id, wing_id, "load"), 409, "too_late")
    expect is_refusal(correct(ann, id, kites.trainer, "drag"), 409, "too_late")
    expect is_refusal(correct(ann, "nothing", "nothing", "load"), 409, "too_late")
    wait(10s)
    expect correct(ann, id, wing_id, "load", next_week).status() == 404
    expect kites.tests().body == back.body
    expect kites.kinds() == ["drag"] and credits(ann) == 4
  })
}

test "an unknown wing or too few credits is refused as such, even once the result is back" {
  with_server(() => {
    kites = new_hangar("kites")
    (id, _) = (kites.order("stall"), kites.order("load"))
    wait_until("2027-03-02T06:00:00")
    expect correct(kites.intern, id, "nothing", "load").status() == 404
    expect is_refusal(correct(kites.intern, id, kites.broad, "load"), 402, "too_few_credits")
  })
}

test "a result that's back can't be traded for another, or for credits" {
  with_server(() => {
    kites = new_hangar("kites")
    wait_until("2027-03-04T23:00:00")
    (ann, id, _) = (kites.intern, kites.order("load"), kites.order("stall"))
    wait_until("2027-03-05T05:59:59")
    expect correct(ann, id, kites.trainer, "stall").int_at("credits_left") == 1

    wait_until("2027-03-05T06:00:00")
    (back, known) = (kites.tests(), kites.practice().json_at("known"))
    for (wing_id, kind) in [
      (kites.trainer, "drag"),
      (kites.trainer, "load"),
      (kites.broad, "stall"),
    ] {
      expect is_refusal(correct(ann, id, wing_id, kind), 409, "already_back")
    }

    expect correct(ann, id, kites.trainer, "stall").json_at("test") == back.json_at("tests.0")
    expect kites.tests().body == back.body and kites.practice().json_at("known") == known
  })
}

// Each way to see a test's result or its figures.
type View = list | practice | trial

fn View.seen_by(self, intern: TestClient, wing_id: Str) -> Text {
  match self {
    :list => intern.get("{this_week}/tests").json_at("tests")
    :practice => practice_with(intern, [wing_id]).json_at("known")
    :trial => get_trial(intern, wing_id, 1).json_at("materials")
  }
}

// The correction is in time, but the disk is still saving it at 06:00.
test "a correction at the last moment doesn't let a teammate see the old result too" {
  view = each(View.all)
  with_server(() => {
    kites = new_hangar("kites")
    (ann, amy, id) = (kites.intern, add_teammate(kites.intern, "amy"), kites.order("load"))
    wait_until("2027-03-02T05:59:59")
    scenarios.set_disk_fault(:slow(3s))
    (corrected, seen) = tasks.all(
      () => correct(ann, id, kites.trainer, "drag"),
      () => {
        wait(2s)
        view.seen_by(amy, kites.trainer)
      },
    )

    scenarios.set_disk_fault(:ok)
    expect corrected.status() == 200 and seen == view.seen_by(amy, kites.trainer)
  })
}

test "a correction that's slow to save keeps its own team waiting, and no other" {
  with_server(() => {
    (kites, owls) = (new_hangar("kites"), new_hangar("owls"))
    (amy, id) = (add_teammate(kites.intern, "amy"), kites.order("load"))
    scenarios.set_disk_fault(:slow(15s))
    (corrected, (amys, others)) = tasks.all(
      () => correct(kites.intern, id, kites.trainer, "drag"),
      () => {
        wait(1s)
        tasks.all(() => amy.get("{this_week}/tests"), () => owls.tests())
      },
    )

    scenarios.set_disk_fault(:ok)
    expect is_refusal(amys, 503, "busy") and others.status() == 200 and corrected.status() == 200
    expect kites.kinds() == ["drag"] and credits(amy) == 4
  })
}
