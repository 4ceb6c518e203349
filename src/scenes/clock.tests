// A server whose clock is wrong. The league has to go on, and a result has to stay final.
import server/scenarios { day, start, wait }
import ../calendar
import ../main { with_server }
import ../materials { Known }
import ../samples { trainer, wasp }
import ./steps {
  buy, clock_time, correct, credits, enter, fill_league, has_true_log, is_refusal, known_of, log_in,
  new_hangar, new_team, next_week, save_wing, seat, sign_up, team_flying, this_week, wait_until,
}

with scenarios

type HoursBeforeSlip = Int where 0 <= it <= 168
type HoursWrong = Int where -1000 <= it <= 1000
type Trouble = nothing | restart | full_disk

// After a wait, the clock is wrong for two minutes, during which there may be other trouble.
data Slip { after: HoursBeforeSlip, by: HoursWrong, trouble: Trouble }

fn Slip.happen(self) {
  wait(1h * @after, jumps: 2)
  if @trouble is :full_disk { scenarios.set_disk_fault(:full) }
  scenarios.move_clock(1h * @by)
  if @trouble is :restart { start([]) }
  wait(2m)
  scenarios.move_clock(1h * -@by)
  scenarios.set_disk_fault(:ok)
}

test "after the clock has run ahead, the weeks that it skipped open and fly in turn" {
  with_server(() => {
    _ = team_flying("kites", trainer())
    Slip { after: 0, by: 30 * 24, trouble: :nothing }.happen()
    ann = log_in("kites")  // Her session ended too.
    (log, april) = (ann.get("{this_week}/log"), ann.get("/weeks/2027-04-02"))
    expect has_true_log(ann, trainer())
    id = save_wing(ann, trainer())
    expect enter(ann, id).status() == 409 and enter(ann, id, "/weeks/2027-04-02").status() == 200

    wait_until("2027-03-05T16:01:00")
    expect ann.get(next_week).status() == 200
    bought = buy(ann, id, "load", next_week).text_at("test.id")
    expect correct(ann, bought, id, "drag", next_week).int_at("credits_left") == 4

    for friday in ["2027-03-12", "2027-03-19", "2027-03-26"] {
      expect enter(ann, id, "/weeks/{friday}").status() == 200
      wait_until("{friday}T16:01:00")
      expect ann.get("/weeks/{friday}/log").status() == 200
    }

    wait_until("2027-04-02T15:59:50")
    again = log_in("kites")
    expect again.get("/weeks/2027-04-02").body == april.body
    wait(20s)
    expect again.get("/weeks/2027-04-02").json_at("outline") == april.json_at("outline")
    expect again.get("/weeks/2027-04-02/log").status() == 200
    expect again.get("/league").int_at("teams.0.flights") == 5
    expect again.get("{this_week}/log").body == log.body
  })
}

test "a week that opens while the clock is set back flies and counts once it's put right" {
  with_server(() => {
    kites = new_hangar("kites")
    scenarios.move_clock(-7 * day)
    wait(1m)
    expect enter(kites.intern, kites.trainer, "/weeks/2027-02-26").status() == 200

    scenarios.move_clock(7 * day)
    wait(1m)
    listed = kites.intern.get("/weeks")
    expect listed.int_at("weeks.size") == 2
    expect listed.text_at("weeks.0.friday") == "2027-03-05"
      and listed.json_at("weeks.0.is_flown") == "false"
    expect listed.text_at("weeks.1.friday") == "2027-02-26"
      and listed.json_at("weeks.1.is_flown") == "true"
    league = kites.intern.get("/league")
    expect league.text_at("teams.0.team") == "kites" and league.int_at("teams.0.flights") == 1
  })
}

test "once a wrong clock is put right, every later week opens and flies" (slips: [Slip; 2]) {
  set_time_limit(2m)
  with_server(() => {
    id = save_wing(new_team("ann"), wasp())
    for slip in slips { slip.happen() }
    wait(1m)

    // It goes on past any week that could have opened early.
    for _ in 0..7 {
      friday = calendar.next_friday(clock_time())
      (ann, path) = (log_in("ann"), "/weeks/{friday}")
      announced = ann.get(path)
      expect announced.status() == 200
      closed_early = announced.json_at("is_flown") == "true"
      expect enter(ann, id, path).status() == if closed_early { 409 } else { 200 }

      wait(calendar.deadline(friday) + 1m - clock_time(), jumps: 2)
      expect ann.get(path).json_at("outline") == announced.json_at("outline")
      expect ann.get("{path}/log").status() == if closed_early { 404 } else { 200 }
    }
  })
}

test "setting the clock back doesn't let a result be traded" {
  with_server(() => {
    kites = new_hangar("kites")
    (ann, id) = (kites.intern, kites.order("load"))
    wait_until("2027-03-02T06:01:00")
    back = kites.tests()
    expect back.int_at("tests.0.result.load.speeds.size") == 8

    scenarios.move_clock(-5m)
    expect is_refusal(correct(ann, id, kites.trainer, "drag"), 409, "already_back")
    start([])
    expect is_refusal(correct(ann, id, kites.trainer, "drag"), 409, "already_back")
    wait_until("2027-03-02T06:00:00")
    expect kites.tests().body == back.body and credits(ann) == 2

    wait_until("2027-03-02T07:00:00")
    corrected = correct(ann, kites.order("drag"), kites.trainer, "stall")
    expect corrected.status() == 200 and corrected.int_at("credits_left") == 0
  })
}

test "while the clock is set back, a final result is hidden, and it's the same afterward" {
  with_server(() => {
    kites = new_hangar("kites")
    (ann, id) = (kites.intern, kites.order("load"))
    wait_until("2027-03-02T06:01:00")
    (back, known) = (kites.tests(), known_of(kites.practice()))
    expect back.contains("result") and known != Known {}

    scenarios.move_clock(-5m)
    expect not kites.tests().contains("result") and known_of(kites.practice()) == Known {}
    same = correct(ann, id, kites.trainer, "load")
    expect same.status() == 200 and not same.contains("result") and same.int_at("credits_left") == 2
    expect is_refusal(correct(ann, id, kites.broad, "load"), 409, "already_back")

    wait_until("2027-03-02T06:00:00")
    expect kites.tests().body == back.body and known_of(kites.practice()) == known
  })
}

// Nothing at all can be saved on this full disk, so the minute starts once it has room.
test "a result that came back while the disk was full can't be traded either" {
  with_server(() => {
    kites = new_hangar("kites")
    id = kites.order("load")
    wait_until("2027-03-02T05:59:00")
    scenarios.set_disk_fault(:full)
    wait(2m)
    expect kites.tests().contains("result")
    scenarios.set_disk_fault(:ok)
    wait(1m)
    scenarios.move_clock(-5m)
    expect is_refusal(correct(kites.intern, id, kites.trainer, "drag"), 409, "already_back")
  })
}

test "a full league's results are all final within a minute, even on a slow disk" {
  set_time_limit(5m)
  with_server(() => {
    (olga, ann) = (log_in("olga"), sign_up("ann"))
    var booked = List<(Text, Text, Text)>()
    fill_league(olga, "ann", team => {
      id = save_wing(ann, trainer())
      booked.push((team, id, buy(ann, id, "stall").text_at("test.id")))
    })

    wait_until("2027-03-02T05:59:59")
    scenarios.set_disk_fault(:slow(200ms))
    wait(61s)
    scenarios.move_clock(-1h)
    scenarios.set_disk_fault(:ok)
    for (team, wing_id, test_id) in booked {
      seat(olga, team, "ann")
      expect is_refusal(correct(ann, test_id, wing_id, "drag"), 409, "already_back")
    }
  })
}

// The clock is set to any hour from Monday morning to Thursday morning.
type HoursSinceStart = Int where 0 <= it <= 72
type TunnelStep = set_clock(HoursSinceStart) | buy | correct | crash

// It's a drag test, so only its wing is corrected, and credits never stand in the way.
data Booked { id: Text, is_broad: Bool = false, result: Text? = none }

test "whatever the clock does, a test can be corrected just until its result has been back" (
  steps: [TunnelStep; 8],
) {
  set_time_limit(2m)
  with_server(() => {
    kites = new_hangar("kites")
    var booked: List<Booked> = [Booked { id: kites.order("drag") }], hour = 0
    for step in steps[..] + [TunnelStep.set_clock(0), :correct, :set_clock(72)] {
      match step {
        :set_clock(to) => {
          scenarios.move_clock(1h * (to - hour))
          hour = to
        }
        :buy => if booked.size < 5 { booked.push(Booked { id: kites.order("drag") }) }
        :correct => for edit test in booked {
          other = if test.is_broad { kites.trainer } else { kites.broad }
          reply = correct(kites.intern, test.id, other, "drag")
          if test.result is none {
            expect reply.status() == 200
            test.is_broad = not test.is_broad
          } else {
            expect is_refusal(reply, 409, "already_back")
          }
        }
        :crash => {
          scenarios.power_loss()
          start([])
        }
      }

      // Each test only ever shows one result.
      wait(1m)
      listed = kites.tests()
      for i, edit test in booked {
        shown = listed.json_at("tests.{i}")
        if not shown.contains("result") { continue }
        expect shown == (test.result else shown)
        test.result = shown
      }
    }
  })
}
