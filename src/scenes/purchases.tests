// Buying tunnel tests, and reading their results. Idempotency keys are in repeats.tests.
import json
import tasks
import server/scenarios { wait }
import ../glider { Glider }
import ../main { with_server }
import ../reports
import ../samples { hook, trainer, wasp }
import ./steps {
  add_teammate, analyze, batch_of, buy, credits, new_team, next_week, save_wing, this_week,
  wait_until,
}

with scenarios

test "a test is charged at once, and comes back next morning to that team alone" {
  with_server(() => {
    (ann, bo) = (new_team("ann"), new_team("bo"))
    (amy, id) = (add_teammate(ann, "amy"), save_wing(ann, trainer()))
    receipt = buy(ann, id, "load")
    expect receipt.int_at("credits_left") == 2 and not receipt.contains("result")

    // None of these is charged.
    expect buy(amy, id, "load").status() == 402 and buy(amy, id, "smoke").status() == 400
    expect buy(amy, "nothing", "drag").status() == 404 and buy(bo, id, "drag").status() == 404
    expect credits(amy) == 2 and credits(bo) == 5

    expect ann.delete("/wings/{id}").status() == 204
    wait_until("2027-03-02T05:59:50")
    expect not amy.get("{this_week}/tests").contains("result")
    wait(20s)
    expect amy.get("{this_week}/tests").int_at("tests.0.result.load.speeds.size") == 8
    expect bo.get("{this_week}/tests").int_at("tests.size") == 0
  })
}

test "a result has the figures of that wing in the week's batch, and not the handbook's" {
  with_server(() => {
    (ann, bo) = (new_team("ann"), new_team("bo"))
    expect buy(ann, save_wing(ann, trainer()), "drag").status() == 201
    expect buy(ann, save_wing(ann, hook()), "stall").status() == 201
    expect buy(bo, save_wing(bo, wasp()), "load").status() == 201
    wait_until("2027-03-02T06:00:10")
    (anns, bos) = (ann.get("{this_week}/tests"), bo.get("{this_week}/tests"))
    drag = json.decode<reports.DragReport>(anns.json_at("tests.0.result.drag"))
    stall = json.decode<reports.StallReport>(anns.json_at("tests.1.result.stall"))
    load = json.decode<reports.LoadReport>(bos.json_at("tests.0.result.load"))

    wait_until("2027-03-05T16:00:10")
    batch = batch_of(ann.get(this_week))
    expect drag == reports.drag_report(Glider(trainer(), batch))
    expect stall == reports.stall_report(Glider(hook(), batch))
    expect load == reports.load_report(Glider(wasp(), batch))
    expect ann.get("{this_week}/tests").body == anns.body

    // The free analysis stays with the handbook.
    expect analyze(ann, trainer()).json_at("drag") != json.encode(drag)
    expect analyze(ann, hook()).json_at("stall") != json.encode(stall)
    expect analyze(ann, wasp()).json_at("load") != json.encode(load)
  })
}

test "Friday is too late for a test, and the next week brings new credits" {
  with_server(() => {
    ann = new_team("ann")
    id = save_wing(ann, trainer())
    expect buy(ann, id, "drag").status() == 201
    wait_until("2027-03-05T00:00:01")
    expect buy(ann, id, "drag").status() == 409 and credits(ann) == 4
    wait_until("2027-03-05T16:00:10")
    expect buy(ann, id, "drag").status() == 409
    expect buy(ann, id, "stall", next_week).int_at("credits_left") == 3
  })
}

test "teammates who buy at the same time can't spend a credit twice" {
  with_server(() => {
    ann = new_team("ann")
    (team, id) = ([ann, add_teammate(ann, "amy")], save_wing(ann, trainer()))
    statuses =
      simulate(only: [], () => tasks.map_index(4, i => buy(team[i % 2], id, "stall").status()))
    expect statuses.sorted() == [201, 201, 402, 402] and credits(ann) == 1
  })
}
