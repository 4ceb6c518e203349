// What happens at each week's deadline.
import time { Date }
import server/saved_state { Tx }
import ./access
import ./calendar
import ./state { State }
import ./week { Week }

// Opens the week that it is now, unless that's been done. Weeks that passed while the server was
// down are skipped, since nobody could have entered them.
pub fn open_week(edit state: State, now: Moment) {
  friday = calendar.next_friday(now)
  if not state.weeks.has(friday) {
    state.weeks.insert(friday, Week.draw(calendar.deadline(friday)))
  }
}

// This is one change, so either every entry has flown or none has, whenever the server stops.
pub fn close_week(edit state: State, edit tx: Tx, friday: Date) {
  var due = state.weeks.get(friday) else panic("a week that's due is there")
  if tx.now < due.closes_at { panic("a week is closed only once it's due") }

  due.close()
  for ((_, team), entry) in state.entries.all().under(friday).to_list() {
    (flight, run) = access.fly_entry(due, entry)
    state.flights.insert((friday, team), flight)
    state.runs.insert((friday, team), run)
  }

  state.weeks.put(friday, due)
  open_week(edit state, tx.now)
}
