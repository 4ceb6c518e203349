// Practicing on an open week's trials.
import json
import server/scenarios { Reply, kill, start, wait }
import ../dice { Bias }
import ../flight_log { Seconds }
import ../logbook
import ../main { with_dice, with_moderate_weather, with_server }
import ../materials { Known, Materials }
import ../pilot
import ../samples { first_friday, trainer, wasp, wing_of }
import ../tally
import ../trials { Briefing }
import ../weather { Outline }
import ./steps {
  Hangar, batch_of, bodies, buy, course_of, credits, get_trial, is_refusal, known_of, new_hangar,
  new_team, next_week, page_of, practice_with, save_wing, sign_up, this_week, wait_until,
}

with scenarios

fn outline_of(reply: Reply) -> Outline { json.decode<Outline>(reply.json_at("outline")) }

fn first_tally_of(reply: Reply) -> tally.Tally {
  json.decode<tally.Tally>(reply.json_at("wings.0"))
}

fn Hangar.trainer_trials(self) -> List<Reply> {
  List.filled_by(100, i => get_trial(@intern, @trainer, i + 1))
}

test "practice tallies each wing, in the order asked, and costs nothing" {
  with_moderate_weather(() => {
    Hangar { intern, trainer: sound, hourglass: frail, .. } = new_hangar("kites")
    reply = practice_with(intern, [frail, sound])
    expect reply.status() == 200 and reply.json_at("known") == "\{}"
    expect reply.int_at("wings.size") == 2

    every_trial = json.encode(List.filled_by(100, i => i + 1))
    expect reply.json_at("wings.0")
      == `{"id":"`
        + frail
        + `","name":"Hourglass","finished":0,"came_down":`
        + every_trial
        + `,"mean_points":0.00,"faults":[`
        + `{"kind":"overload","from_station":2,"to_station":3,"trials":100,"first_trial":1}]}`

    expect reply.text_at("wings.1.id") == sound and reply.text_at("wings.1.name") == "Trainer"
    expect reply.int_at("wings.1.finished") == 100 and reply.json_at("wings.1.came_down") == "[]"
    expect reply.json_at("wings.1.mean_points") == "1000.00"
    expect credits(intern) == 5 and intern.get("{this_week}/entry").status() == 404
  })
}

test "a wing's trials, read one by one, give its mean time and its faults" {
  set_time_limit(2m)
  stalls_sometimes = wing_of([(0, 1.5, 0), (8, 0.4, 0.5)])
  design = each(trainer(), stalls_sometimes)
  with_moderate_weather(() => {
    ann = new_team("ann")
    id = save_wing(ann, design)
    tallied = first_tally_of(practice_with(ann, [id]))
    pages = List.filled_by(100, i => page_of(get_trial(ann, id, i + 1)))
    expect tallied.mean_time_s is some(mean)
      and (100 * mean.units - pages.sum(page => page.time_s.units)).abs() <= 50

    expect tallied.faults.is_empty() == pages.all(page => page.faults.is_empty())
    expect design.name == "Trainer" or 0 < tallied.faults[0].trials < 100
    for row in tallied.faults {
      is_named = pages.map(page => {
        page.faults.any(
          line => line.kind == row.kind and line.part.from_station == row.from_station
        )
      })

      expect row.trials == is_named.count(it => it)
      expect is_named.find(true) == some(row.first_trial - 1)
    }
  })
}

test "a trial is a flight within the outline, and is the same for every team after a restart" {
  set_time_limit(2m)
  with_moderate_weather(() => {
    (kites, owls) = (new_hangar("kites"), new_hangar("owls"))
    outline = outline_of(kites.intern.get(this_week))
    trials = kites.trainer_trials()
    for trial in trials {
      course = course_of(trial)
      expect course.size == 8 and course.all(leg => outline.covers(leg))
      expect page_of(trial) == logbook.write_up(pilot.fly(trainer(), batch_of(trial), course))
      expect not trial.contains("standing")
    }

    for field in ["course", "materials"] {
      expect trials.any(trial => trial.json_at(field) != trials[0].json_at(field))
      expect get_trial(kites.intern, kites.hourglass, 7).json_at(field) == trials[6].json_at(field)
    }

    kill()
    start([])
    expect bodies(owls.trainer_trials()) == bodies(trials)
  })
}

test "once a load test is back, that team's trials have the real strength" {
  set_time_limit(2m)
  with_moderate_weather(() => {
    (kites, owls) = (new_hangar("kites"), new_hangar("owls"))
    before = kites.trainer_trials()
    (kites_before, owls_before) = (kites.practice(), owls.practice())
    expect buy(kites.intern, kites.hourglass, "load").status() == 201
    wait_until("2027-03-02T05:59:00")
    expect kites.practice().body == kites_before.body
    expect bodies(kites.trainer_trials()) == bodies(before)

    wait_until("2027-03-02T06:00:00")
    (known, after) = (kites.practice().json_at("known"), kites.trainer_trials())
    expect owls.practice().body == owls_before.body
    expect bodies(owls.trainer_trials()) == bodies(before)

    wait_until("2027-03-05T16:00:10")
    spar_strength_percent = batch_of(kites.intern.get(this_week)).spar_strength_percent
    expect known == json.object().put("spar_strength_percent", spar_strength_percent).finish()
    expect kites.practice(next_week).json_at("known") == "\{}"
    for i, trial in after {
      expect batch_of(trial) == Materials { ..batch_of(before[i]), spar_strength_percent }
      expect trial.json_at("course") == before[i].json_at("course")
    }
  })
}

test "a stall test and a drag test give three figures, and leave the strength to vary" {
  set_time_limit(2m)
  with_moderate_weather(() => {
    owls = new_hangar("owls")
    for kind in ["stall", "drag"] { expect buy(owls.intern, owls.broad, kind).status() == 201 }
    expect owls.intern.delete("/wings/{owls.broad}").status() == 204
    wait_until("2027-03-02T06:00:00")
    (practiced, trials) = (owls.practice(), owls.trainer_trials())
    total = trials.sum(trial => page_of(trial).time_s.units)
    mean = json.decode<Seconds>(practiced.json_at("wings.0.mean_time_s"))
    expect (100 * mean.units - total).abs() <= 50

    wait_until("2027-03-05T16:00:10")
    real = batch_of(owls.intern.get(this_week))
    expect known_of(practiced) == Known {
      max_lift_percent: real.max_lift_percent,
      skin_drag_percent: real.skin_drag_percent,
      narrow_loss_percent: real.narrow_loss_percent,
    }

    batches = trials.map(trial => batch_of(trial))
    expect batches.all(
      it => it == Materials { ..real, spar_strength_percent: it.spar_strength_percent }
    )
    expect batches.any(it => it != batches[0])
  })
}

// The dice put every hidden figure at one end of its range or the other.
test "practice follows from the date, the outline and the team's own results alone" {
  bias = each(Bias.low, Bias.high)
  with_dice(bias, () => {
    (kites, owls) = (new_hangar("kites"), new_hangar("owls"))
    expect buy(kites.intern, kites.hourglass, "load").status() == 201
    expect buy(owls.intern, owls.hourglass, "drag").status() == 201
    wait_until("2027-03-02T06:00:00")
    expect buy(kites.intern, kites.hourglass, "stall").status() == 201

    outline = outline_of(kites.intern.get(this_week))
    known = Known { spar_strength_percent: if bias is :low { 80 } else { 120 } }
    expected = Briefing { friday: first_friday, outline, known }.trials()
    (practiced, last) = (kites.practice(), get_trial(kites.intern, kites.trainer, 100))
    expect practiced.json_at("known") == json.encode(known)
    expect first_tally_of(practiced) == tally.compare([trainer()], expected)[0]
    expect last.json_at("course") == json.encode(expected[99].course)
    expect batch_of(last) == expected[99].batch
  })
}

test "practice takes one to four of the team's own wings, until the deadline" {
  with_server(() => {
    (kites, owls, cy) = (new_hangar("kites"), new_hangar("owls"), sign_up("cy"))
    (ann, id) = (kites.intern, kites.hourglass)
    five = List.filled_by(5, _ => save_wing(ann, wasp()))
    for ids in [[], five, [kites.trainer, id, kites.trainer]] {
      expect practice_with(ann, ids).status() == 400
    }

    expect practice_with(ann, five[..4]).int_at("wings.size") == 4
    unknown = practice_with(ann, [id, "nothing"])
    expect unknown.status() == 404 and practice_with(ann, [id, owls.hourglass]).body == unknown.body
    expect practice_with(ann, [id], next_week).status() == 404
    expect is_refusal(practice_with(cy, [id]), 403, "no_team")

    wait_until("2027-03-05T15:59:59")
    expect practice_with(ann, [id]).status() == 200
    wait_until("2027-03-05T16:00:00")
    expect is_refusal(practice_with(ann, [id]), 409, "too_late")
  })
}

test "a trial is refused for an unknown week, number or wing, with no team, or from the deadline" {
  with_server(() => {
    (kites, owls, cy) = (new_hangar("kites"), new_hangar("owls"), sign_up("cy"))
    (ann, id) = (kites.intern, kites.trainer)
    for number in [-1, 0, 101] { expect get_trial(ann, id, number).status() == 404 }
    expect ann.get("{this_week}/practice/{id}/first").status() == 404
    expect get_trial(ann, id, 1, next_week).status() == 404
    expect get_trial(ann, "nothing", 1).status() == 404
    expect get_trial(ann, owls.trainer, 1).body == get_trial(ann, "nothing", 1).body
    expect is_refusal(get_trial(cy, id, 1), 403, "no_team")

    wait_until("2027-03-05T15:59:59")
    expect get_trial(ann, id, 1).status() == 200
    wait_until("2027-03-05T16:00:00")
    expect is_refusal(get_trial(ann, id, 1), 409, "too_late")
    wait(10s)
    expect get_trial(ann, id, 1, next_week).status() == 200
    scenarios.move_clock(-48h)
    expect is_refusal(get_trial(ann, id, 1), 409, "too_late")
  })
}
