import ./flight_log { Causes, Ending, Fault, FlownLeg, Stall }
import ./materials { Materials, handbook }
import ./pilot
import ./samples {
  Sketch, blustery, fair, first_friday, hook, paddle, slender, trainer, wasp, wing_of,
}
import ./weather { Leg }
import ./wing { Part }

fn fault_from(from_station: Int) -> Fault {
  part = Part { from_station, to_station: from_station + 1, from_m: 0, to_m: 1, worst_at_m: 0 }
  Fault { phase: :circling, asked: 2, limit: 1, part }
}

// It flies a leg for each stall, at the part that starts from that station.
fn outing(stalls: [Int], ending: Ending, each_leg: Seconds = 100, points: Int = 0) -> Outing {
  leg = pilot.fly(trainer(), handbook, [fair]).legs[0]
  legs = stalls.map(station => FlownLeg {
    ..leg,
    stall: Stall { fault: fault_from(station), height_lost_m: 20 },
    causes: Causes { cruising: each_leg },
  })

  Outing { flight: Flight { legs, ending }, points }
}

test "faults count once a trial, and go by frequency, then from the root, then stall first" {
  tally = add_up([
    outing([], :overloaded(fault_from(2))),
    outing([2, 2, 2], :overloaded(fault_from(1))),
    outing([3], :finished),
    outing([], :stalled_and_overloaded(fault_from(3), fault_from(4))),
  ])

  expect tally.faults.map(row => (row.kind, row.from_station, row.trials, row.first_trial)) == [
    (:stall, 3, 2, 3),
    (:overload, 1, 1, 2),
    (:stall, 2, 1, 2),
    (:overload, 2, 1, 1),
    (:overload, 4, 1, 4),
  ]
}

test "the mean time is of the finishes alone, to the nearest tenth" {
  (down, quick) =
    (outing([1], :no_climb, 900, points: 50), outing([1], :finished, 100, points: 1000))
  slow = outing([1], :finished, 100.1, points: 999)
  tally = add_up([quick, down, slow, slow])
  expect tally.finished == 3 and tally.came_down == [2] and tally.mean_points == 762
  expect tally.mean_time_s == some(100.1)
  expect add_up([quick, quick, slow]).mean_time_s == some(100.0)
  expect add_up([quick, slow]).mean_time_s == some(100.0)
  expect add_up([down]).mean_time_s is none
}

// Works each tally out again from the logs, by the rules in README.md.
fn check_tallies(shapes: [Wing], series: [Trial]) {
  logs = shapes.map(shape => {
    series.map(trial => logbook.write_up(pilot.fly(shape, trial.batch, trial.course)))
  })

  tallies = compare(shapes, series)
  expect tallies.size == shapes.size
  numbers = List.filled_by(series.size, i => i + 1)
  for w, tally in tallies {
    expect tally.came_down == numbers.filter(n => not logs[w][n - 1].is_finished)
    expect tally.finished == series.size - tally.came_down.size

    var points = 0
    for t, page in logs[w] {
      best = logs.filter(log => log[t].is_finished).map(log => log[t].time_s.units).min()
      points += if page.is_finished and best is some(time) {
        500 + 500 * time / page.time_s.units
      } else {
        50 * page.legs.size
      }
    }

    expect tally.mean_points.units * series.size == 100 * points

    var rows = Set<(FaultKind, Int, Int, Int, Int)>()
    for kind in FaultKind.all {
      for from in 1..12 {
        met = numbers.filter(n => {
          logs[w][n - 1].faults.any(line => line.kind == kind and line.part.from_station == from)
        })

        if met.first() is some(first) { rows.add((kind, from, from + 1, met.size, first)) }
      }
    }

    expect tally.faults.size == rows.size
    expect tally.faults.all(row => {
      rows.has((row.kind, row.from_station, row.to_station, row.trials, row.first_trial))
    })
  }
}

test "a tally agrees with the logs of its trials" (
  sketch: Sketch,
  drawn: [([Leg; 8], Materials); 4],
) {
  series = drawn.map(((course, batch)) => Trial { course: copy course[..], batch })
  check_tallies([sketch.wing(), hook(), slender(), trainer()], series)
}

test "so does one of a wing that finishes only some of a week's trials" {
  briefing = trials.Briefing { friday: first_friday, outline: blustery }

  series = List.filled_by(20, i => briefing.trial(i + 1))
  marginal = wing_of([(0, 1.15, 0), (4, 0.9, 0), (9, 0.4, 0)])
  expect 0 < compare([marginal], series)[0].finished < 20
  check_tallies([marginal, hook(), paddle(), wasp()], series)
}
