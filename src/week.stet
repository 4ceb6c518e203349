// One week of the league. Its weather and materials are drawn when it opens, and are private to
// this module until it closes.
import server/store
import ./chance
import ./flight_log { Flight }
import ./glider { Glider }
import ./materials { Materials }
import ./pilot
import ./weather { Leg, Outline, Weather }
import ./wing { Wing }

pub type Week {
  pub readonly closes_at: Moment,
  pub readonly is_closed: Bool = false,
  air: Weather,
  batch: Materials,
}

pub Week is store.Row

pub fn Week.draw(closes_at: Moment) -> Week {
  var dice = chance.Fresh {}
  Week { closes_at, air: weather.draw(), batch: materials.draw(edit dice) }
}

pub fn Week.outline(self) -> Outline { @air.outline }

// Both are tested, since the flights can run late, and the clock can be set back after them.
pub fn Week.is_open(self, now: Moment) -> Bool {
  // Nobody acts on weather that's been revealed, or after the deadline.
  claim if result { @revealed() is none and now < @closes_at }

  // And nobody is turned away sooner.
  claim if @revealed() is none and now < @closes_at { result }

  not @is_closed and now < @closes_at
}

pub fn Week.close(edit self) { @is_closed = true }

// Builds a wing from this week's materials, which its figures give away. It's for the tunnel alone.
pub fn Week.build(self, shape: Wing) -> Glider { Glider(shape, @batch) }

// The real batch, whatever the time. This too is for the tunnel alone.
pub fn Week.measure(self) -> Materials { @batch }

// Only a closed week can be flown, or the flight would give its weather away.
pub fn Week.fly(self, shape: Wing) -> Flight {
  require @is_closed

  // Whatever the wing, it meets the one course and batch that the week shows to everyone.
  claim @revealed() is some(shown) and result == pilot.fly(shape, shown.batch, shown.course)

  pilot.fly(shape, @batch, @air.legs)
}

pub data Revealed { course: List<Leg>, batch: Materials }

// What the week will reveal. Only a claim can ask before it has closed.
pub spec fn Week.hidden(self) -> Revealed { Revealed { course: @air.legs, batch: @batch } }

pub fn Week.revealed(self) -> Revealed? {
  claim (result is none) == not @is_closed
  claim if result is some(shown) { shown == @hidden() }

  if @is_closed { Revealed { course: @air.legs, batch: @batch } } else { none }
}

// Closing is the only thing that ever happens to a week.
pub fn Week.may_become(self, later: Week, now: Moment) -> Bool {
  later == self or (now >= @closes_at and later == Week { ..self, is_closed: true })
}
