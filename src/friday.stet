// What happens at each week's deadline.
import tasks
import time { Date }
import server/rules
import server/saved_state { Tx }
import ./access
import ./calendar
import ./state { database, State }
import ./week { Week }

// Opens the week that it is now, unless that's been done. Weeks that passed while the server was
// down are skipped, since nobody could have entered them.
pub fn open_week(edit state: State, now: Moment) {
  friday = calendar.next_friday(now)
  if not state.weeks.has(friday) {
    state.weeks.insert(friday, Week.draw(calendar.deadline(friday)))
  }
}

// Closing a week opens the next, but not the right one if the clock is wrong. So this keeps looking
// for a week that's missing. It saves no time for its next turn, which a wrong clock could put off.
pub fn open_missing_weeks() {
  loop {
    if not database.state().weeks.has(calendar.next_friday(Clock.now())) {
      database.change(rules.no_caller(), (state, tx) => open_week(edit state, tx.now))
    }

    if tasks.sleep(10s) is not :woke { return }
  }
}

// This is one change, so either every entry has flown or none has, whenever the server stops.
pub fn close_week(edit state: State, edit tx: Tx, friday: Date) {
  var due = state.weeks.get(friday) else panic("a week that's due is there")
  if tx.now < due.closes_at { panic("a week is closed only once it's due") }

  due.close()
  fly_entries(edit state, friday, due)
  state.weeks.put(friday, due)
  open_week(edit state, tx.now)
}

fn fly_entries(edit state: State, friday: Date, closed: Week) {
  require closed.is_closed

  // It saves only this week's flights and runs, and replaces none.
  claim identical(state, State { ..old state, flights: state.flights, runs: state.runs })
  claim every key: (Date, Text) {
    is_untouched(old state, state, key)
      or (key.0 == friday and is_flown(old state, state, key, closed))
  }

  // Nobody's entry is left out.
  claim every team: Text {
    if state.entries.row((friday, team)) is not none {
      is_flown(old state, state, (friday, team), closed)
    }
  }

  entries = state.entries.all().under(friday).to_list()
  prove every (key, entry) in entries { identical(state.entries.row(key), some(entry)) }
  prove every (key, _) in entries { key.0 == friday }
  prove every team: Text {
    if state.entries.row((friday, team)) is not none {
      any (key, _) in entries { key == (friday, team) }
    }
  }

  for done, (key, entry) in entries {
    invariant every other: (Date, Text) {
      is_untouched(old state, state, other)
        or (other.0 == friday and is_flown(old state, state, other, closed))
    }

    invariant every i in 0..done { is_flown(old state, state, entries[i].0, closed) }

    (flight, run) = access.fly_entry(closed, key.1, entry)
    state.flights.insert(key, flight)
    state.runs.insert(key, run)
    prove is_flown(old state, state, key, closed)
  }
}

spec fn is_untouched(before: State, after: State, key: (Date, Text)) -> Bool {
  identical(after.flights.row(key), before.flights.row(key))
    and identical(after.runs.row(key), before.runs.row(key))
}

// The entry under this key had no flight before, and now has its own, and its run.
spec fn is_flown(before: State, after: State, key: (Date, Text), closed: Week) -> Bool {
  before.flights.row(key) is none
    and before.entries.row(key) is some(entry)
    and after.flights.row(key) is some(flight)
    and after.runs.row(key) is some(run)
    and access.is_flight_of(closed, key.1, entry, flight, run)
}
