fn at(text: Str) -> Moment { time.parse(text) else panic("that's a time") }

test "a week runs up to Friday at 16:00" {
  expect "{next_friday(at("2027-01-08T15:59:59.999Z"))}" == "2027-01-08"
  expect "{next_friday(at("2027-01-08T16:00:00Z"))}" == "2027-01-15"
  expect "{next_friday(at("2027-12-31T23:00:00Z"))}" == "2028-01-07"
}

test "the next deadline is always on a Friday, within a week" (seconds: u32) {
  now = Moment.from_seconds(seconds)
  expect next_friday(now).weekday() == 5
  expect now < deadline(next_friday(now)) <= now + 168h
}
