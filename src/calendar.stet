// The league's timetable, in UTC. A week is named by its Friday.
import time { Date }

// When entries close and the gliders fly.
pub fn deadline(friday: Date) -> Moment { friday.start_of_day() + 16h }

// The Friday of the next deadline. At the deadline itself, that's a week away.
pub fn next_friday(now: Moment) -> Date {
  friday = days_after(time.date(now).monday(), 4)
  if now < deadline(friday) { friday } else { days_after(friday, 7) }
}

// When a tunnel test that's bought now comes back.
pub fn next_morning(now: Moment) -> Moment {
  // It's 06:00 on the next day.
  claim if 0 <= now.ms() < 253_402_300_800_000 {
    result.ms() == (now.ms() / 86_400_000 + 1) * 86_400_000 + 6 * 3_600_000
  }

  time.date(now).start_of_day() + 30h
}

fn days_after(date: Date, days: Int) -> Date {
  date.plus_days(days) else panic("the clock is before the year 9999")
}
