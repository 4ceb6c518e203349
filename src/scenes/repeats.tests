// Purchases and corrections that are sent again with the same Idempotency-Key.
import tasks
import server/scenarios { Reply, day, kill, start, wait }
import ../main { with_server }
import ../samples { trainer }
import ../tunnel { Kind }
import ./steps {
  Hangar, add_teammate, buy, correct, credits, is_refusal, log_in, new_hangar, new_team, order_json,
  save_wing, seat, team_of, this_week, wait_until,
}

with scenarios

test "a purchase that's sent again on a later day gets its first receipt" {
  with_server(() => {
    kites = new_hangar("kites")
    keyed = kites.intern.with_header("idempotency-key", "k1")
    first = buy(keyed, kites.trainer, "stall")
    for when in ["03-02T10:00", "03-04T10:00", "03-06T10:00", "03-09T09:01"] {
      wait_until("2027-{when}:00")
      if when == "03-04T10:00" { start([]) }
      again = buy(keyed, kites.trainer, "stall")
      expect again.status() == 201 and again.body == first.body
      expect kites.kinds() == ["stall"] and credits(kites.intern) == 3
    }
  })
}

test "a refused purchase is tried afresh, and once it's accepted its key is used up" {
  with_server(() => {
    kites = new_hangar("kites")
    (load, _) = (kites.order("load"), kites.order("stall"))
    keyed = kites.intern.with_header("idempotency-key", "k1")
    expect is_refusal(buy(keyed, kites.trainer, "drag"), 402, "too_few_credits")
    expect correct(kites.intern, load, kites.trainer, "drag").status() == 200

    accepted = buy(keyed, kites.trainer, "drag")
    expect accepted.status() == 201 and accepted.int_at("credits_left") == 1
    again = buy(keyed, kites.trainer, "drag")
    expect again.status() == 201 and again.body == accepted.body
    expect is_refusal(buy(keyed, kites.broad, "drag"), 409, "key_reused")
    expect kites.kinds() == ["drag", "stall", "drag"] and credits(kites.intern) == 1
  })
}

test "teammates who happen to use the same key each buy a test" {
  with_server(() => {
    kites = new_hangar("kites")
    team = [kites.intern, add_teammate(kites.intern, "amy")]
    receipts = team.map(it => buy(it.with_header("idempotency-key", "k1"), kites.trainer, "stall"))
    expect receipts.all(receipt => receipt.status() == 201)
    expect receipts[0].text_at("test.id") != receipts[1].text_at("test.id")
    expect kites.kinds() == ["stall", "stall"] and credits(kites.intern) == 1
  })
}

test "a late repeat of a correction doesn't undo a newer one" {
  with_server(() => {
    kites = new_hangar("kites")
    wait_until("2027-03-02T01:00:00")
    (keyed, id) = (kites.intern.with_header("idempotency-key", "k1"), kites.order("drag"))
    first = correct(keyed, id, kites.trainer, "load")
    expect correct(kites.intern, id, kites.trainer, "stall").status() == 200
    wait_until("2027-03-03T02:00:00")
    again = correct(keyed, id, kites.trainer, "load")
    expect kites.kinds() == ["stall"] and credits(kites.intern) == 3
    expect again.status() == 200 and again.body == first.body
  })
}

test "an intern who changes teams leaves the old team's tests behind" {
  with_server(() => {
    (ann, bo) = (new_team("ann"), new_team("bo"))
    (keyed, id) = (ann.with_header("idempotency-key", "a"), save_wing(ann, trainer("Secret")))
    expect buy(keyed, id, "stall").contains("Secret")
    seat(log_in("olga"), team_of(bo), "ann")
    expect ann.get("{this_week}/tests").int_at("tests.size") == 0
    expect not buy(keyed, id, "stall").contains("Secret")
  })
}

test "an intern who has moved and repeats a purchase days later sees nothing, and pays nothing" {
  with_server(() => {
    (ann, bo) = (new_team("ann"), new_team("bo"))
    (amy, id) = (add_teammate(ann, "amy"), save_wing(ann, trainer("Secret")))
    keyed = amy.with_header("idempotency-key", "k1")
    expect buy(keyed, id, "stall").contains("Secret")
    seat(log_in("olga"), team_of(bo), "amy")
    for when in ["03-03T09:00", "03-09T09:01"] {
      wait_until("2027-{when}:00")
      again = buy(keyed, id, "stall")
      expect is_refusal(again, 409, "already_done") and not again.contains("Secret")
      expect credits(ann) == 3 and credits(bo) == 5
    }
  })
}

test "whatever fails, a test is charged just if it's kept, and a retry isn't charged again" {
  with_server(() => {
    ann = new_team("ann")
    id = save_wing(ann, trainer())
    keyed = [ann.with_header("idempotency-key", "a"), ann.with_header("idempotency-key", "b")]
    replies = simulate(() => tasks.map_index(2, i => buy(keyed[i], id, "stall")))

    saved = ann.get("{this_week}/tests")
    expect saved.int_at("credits_left") == 5 - 2 * saved.int_at("tests.size")
    for reply in replies {
      if reply.end is :status(201) { expect saved.contains(reply.text_at("test.id")) }
    }

    for client in keyed { expect buy(client, id, "stall").status() == 201 }
    expect credits(ann) == 1
  })
}

test "whatever fails, a correction happens whole or not at all, and a retry isn't charged again" {
  with_server(() => {
    kites = new_hangar("kites")
    (keyed, id) = (kites.intern.with_header("idempotency-key", "a"), kites.order("drag"))
    before = kites.tests()
    reply = simulate(() => correct(keyed, id, kites.broad, "load"))
    saved = kites.tests()

    expect correct(keyed, id, kites.broad, "load").int_at("credits_left") == 2
    after = kites.tests()
    expect after.int_at("credits_left") == 2 and kites.kinds() == ["load"]
    expect saved.body == after.body or (saved.body == before.body and reply.end is not :status(200))
  })
}

type HoursBetweenOrders = Int where 0 <= it <= 40

// After a wait, and perhaps a crash, it buys a test or corrects the team's first.
data KeyedOrder { wait: HoursBetweenOrders, crashes: Bool, is_correction: Bool, kind: Kind }

fn Hangar.check_repeats(self, accepted: [(scenarios.Call, Reply)]) {
  before = @tests()
  for (request, first) in accepted {
    again = request.send()
    expect again.status() == first.status() and again.body == first.body
  }

  expect @tests().body == before.body
}

test "for eight days, any repeat gets its first reply and changes nothing" (
  orders: [KeyedOrder; 4],
) {
  set_time_limit(2m)
  with_server(() => {
    kites = new_hangar("kites")
    id = kites.order("drag")
    var accepted = List<(scenarios.Call, Reply)>()
    for i, order in orders {
      wait(1h * order.wait, jumps: 2)
      if order.crashes {
        kill()
        start([])
      }

      keyed = kites.intern.with_header("idempotency-key", "{i}")
      body = order_json(kites.trainer, order.kind.name)
      request = if order.is_correction {
        keyed.new_request("PUT", "{this_week}/tests/{id}", body)
      } else {
        keyed.new_request("POST", "{this_week}/tests", body)
      }

      reply = request.send()
      if reply.status() is 200 | 201 { accepted.push((request, reply)) }
      kites.check_repeats(accepted)
    }

    wait(8 * day - 1h * orders.sum(order => order.wait), jumps: 4)
    kites.check_repeats(accepted)
  })
}
