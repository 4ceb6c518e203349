// How some wings did against each other over a run of trials.
import json { Json }
import ./figures { Hundredths }
import ./flight_log { Flight, Seconds }
import ./logbook { FaultKind }
import ./scoring { Run }
import ./trials { Trial }
import ./wing { Wing }

pub data Tally is Json {
  finished: Int,
  came_down: List<Int>,   // The trials' numbers, from 1.
  mean_time_s: Seconds?,  // Over those that it finished.
  mean_points: Hundredths,
  faults: List<FaultRow>,
}

pub data FaultRow is Json {
  kind: FaultKind,
  from_station: Int,
  to_station: Int,
  trials: Int,
  first_trial: Int,
}

// One wing in one trial.
data Outing { flight: Flight, points: Int }

// Returns a tally for each wing, in the same order.
pub fn compare(shapes: [Wing], series: [Trial]) -> List<Tally> uses nothing {
  require not series.is_empty()

  var by_wing = List.filled(shapes.size, List<Outing>())
  for trial in series {
    flights = shapes.map(shape => trial.fly(shape))
    scores = scoring.score(flights.map(flight => Run(flight)))
    for i, flight in flights { by_wing[i].push(Outing { flight, points: scores[i].points }) }
  }

  by_wing.map(outings => add_up(outings))
}

fn add_up(outings: [Outing]) -> Tally {
  var times = List<Seconds>(), came_down = List<Int>()
  for i, outing in outings {
    if outing.flight.ending is :finished {
      times.push(outing.flight.time())
    } else {
      came_down.push(i + 1)
    }
  }

  points = Hundredths.units(100 * outings.sum(outing => outing.points))
  Tally {
    finished: times.size,
    came_down,
    mean_time_s: if times.is_empty() { none } else { times.sum().div(times.size, :half_even) },
    mean_points: points.div(outings.size, :half_even),  // With 100 trials, this is exact.
    faults: count_faults(outings),
  }
}

fn count_faults(outings: [Outing]) -> List<FaultRow> {
  var rows = Map<(FaultKind, Int, Int), FaultRow>()
  for i, outing in outings {
    // A fault counts once in a trial, on however many legs it happens.
    named = Set.of(logbook.list_faults(outing.flight)
      .map(line => { (line.kind, line.part.from_station, line.part.to_station) }))

    for key in named {
      (kind, from_station, to_station) = key
      unseen = FaultRow { kind, from_station, to_station, trials: 0, first_trial: i + 1 }
      rows.get_or_insert(key, unseen).trials += 1
    }
  }

  rows.values().sorted_by(row => (-row.trials, row.from_station, row.kind is :overload))
}
