// Places and points for one Friday.
import ./flight_log { Flight, Seconds, exact_total }
import ./weather { leg_count }

// The public side of a flight: its time for each leg that it completed.
pub data Run { splits: List<Seconds> } where splits.size <= leg_count

pub fn Run.new(flight: Flight) -> Run {
  // The standings have the same times as the team's log.
  claim result.splits.size == flight.legs.size
  claim every i, leg in flight.legs { result.splits[i].units == exact_total(leg.causes) }

  Run { splits: flight.legs.map(leg => leg.causes.total()) }
}

pub fn Run.is_finished(self) -> Bool { @splits.size == leg_count }
pub fn Run.time(self) -> Seconds { @splits.sum() }

// Lower is better: more legs, and then less time.
fn Run.rank(self) -> (Int, Int) { (-@splits.size, @time().units) }

pub data Score {
  place: Int,  // Runs that tie share one.
  points: Int,
  behind_winner: List<Seconds>,  // The time lost to the winner on each leg.
}

// Returns a score for each run, in the same order.
pub fn score(runs: [Run]) -> List<Score> {
  winner = runs.min_by(run => run.rank()) else return []
  ranks = runs.map(run => run.rank()).sorted()
  runs.map(run => Score {
    place: 1 + ranks.partition_point(rank => rank < run.rank()),
    points: points(run.splits.size, run.time(), winner.time()),
    behind_winner: List.filled_by(run.splits.size, leg => run.splits[leg] - winner.splits[leg]),
  })
}

// Finishing is worth 500, and speed up to 500 more. Otherwise it's 50 for each leg.
fn points(legs: Int, time: Seconds, winning_time: Seconds) -> Int {
  require 0 <= legs <= leg_count
  require legs < leg_count or 0 < winning_time <= time
  claim if legs == leg_count { 500 <= result <= 1000 } else { 0 <= result < 500 }
  claim if legs == leg_count { (result == 1000) == (time == winning_time) }

  if legs < leg_count { 50 * legs } else { 500 + 500 * winning_time.units / time.units }
}

pub proof fn faster_never_scores_less(winning_time: Seconds, faster: Seconds, slower: Seconds) {
  require 0 < winning_time <= faster <= slower
  claim points(leg_count, faster, winning_time) >= points(leg_count, slower, winning_time)
}
