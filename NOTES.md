# Notes

## Rules that must always hold
1. **Same air.** Every entry meets the same rising air and wind, and it's within the outline that was
   announced.
2. **No peeking.** Nobody learns the exact weather until entries have closed, or a test's result before
   the next morning. Practice tells a team nothing of the real weather, and of the real batch only what
   its own tests have brought back.
3. **One price, one result.** A team pays a test's price once, gets one result for it, and never spends
   more than its credits. A correction happens whole or not at all, and leaves the result and the credits
   that ordering the test that way at first would have. A purchase or a correction that's refused changes
   nothing, and for eight days neither does a repeat, with the same key, of one that was accepted. A test
   can't be corrected while its result is back. Once a running server has had the result back for a minute,
   the test never changes, whatever the clock says later.
4. **Private work.** Only those on a team see its test results, wings and flight logs. The organizer is
   trusted: she can seat herself or a spare account on any team and leave again, and the team isn't told.
5. **An honest log.** The causes in a log add up to its time. If the wing stalls or is overloaded, the log
   names the responsible part of its span. If it stalls in a thermal and can't climb, the log says so if it
   couldn't have climbed anyway.
6. **One flight.** The wing that a team had entered at the deadline flies once, and its result never
   changes, even when the rules do.
7. **One way to fly.** A trial or a replay is flown just as Friday's flight is: the same wing, course and
   materials give the same log under today's rules.
8. **Looking is free.** Practicing and replaying change no credits, entries, logs, standings or league points.
9. **The league goes on.** A wrong clock that's been put right doesn't stop later weeks from opening and flying.

## Other rules

### Teams and wings
- Nothing checks that a name is its owner's, so the organizer should ask an intern for theirs.
- An intern is on one team at most, and seating them on another moves them. The team keeps its work.
- Team names are unique, ignoring case. There are at most 500 teams, and a team is never removed.
- A saved wing can't be edited, only deleted. A team keeps at most 1,000.
- A test or an entry keeps its own copy of the wing, so deleting the wing doesn't affect it.

### Tunnel tests
- A correction is refused for the first of these that applies: a missing field or an unknown kind (400), no
  team (403 `no_team`), an unknown week (404), from the deadline on (409 `too_late`), an unknown test or
  wing, or another team's (404), a difference that's more than the credits left (402 `too_few_credits`),
  and a change to a test whose result is back, whether or not anyone has read it (409 `already_back`).
- From the deadline on, buying a test of an unknown wing is still 404, but entering one is 409 `too_late`.
- A correction to the kind and wing that a test already has changes nothing, even once its result is back.
  The wing has to be one that's still saved, and it's the same wing if its name and stations are.
- Whether a result is back goes by the server's clock. If that's set back to before its `ready_at`, the
  result is hidden until then, even if the test is final.
- While a team's correction is being saved, its list of tests, its practice and its other corrections wait
  for that. After 10 s they get 503 `busy`.

### Weeks and standings
- A team has one entry a week, and it doesn't carry over to the next.
- If the server is down at a deadline, the entries fly when it starts. A week that passes entirely
  while it's down is skipped.
- The server can't tell that its clock is wrong. If that's set back into a week that never opened, the week
  opens, and it flies and counts like any other when the clock is put right.
- Every member can see each team's time for each leg once a week is flown. Wings stay private for good.
- Gliders that come down are placed after the finishers, by legs flown and then by time. Ties share a place.

### Flights
- The pilot circles at the same lift on every wing, and wider only after a stall, even if a very stubby
  wing would climb better that way.
- A stall or an overload at a station is in the part that's outboard of it. The root is a station too.
- A leg that ends the flight has no times in the log. If the wing both stalled and was overloaded on it,
  the log names both.
- The spar has to bear every load from level flight up to the gust's or the turn's. Gusts are upward
  only. A breaking load of 0 means that the wing gives way even in level flight at that speed.
- A report's stalling and breaking gusts are rounded down, and so is the limit in a log's fault.

### Practice and replays
- A week's trials follow from its date and outline alone, so they're the same for every wing, team and
  request, and after a restart, apart from the figures that a team has measured.
- Practice's mean time is rounded to the nearest tenth, with a tie going to the even one.
- Practice counts a fault once in a trial, on however many legs it happens. The most frequent is listed
  first, then the nearer the root, then stall before overload.
- A replay may fly any wing that the team has now, even one saved after that Friday.
- Practice and replays are refused for the first of these that applies: a bad list of wings (400), no team
  (403 `no_team`), an unknown week (404), practice from the deadline on (409 `too_late`) or a replay
  before the flight (404 `not_flown`), and an unknown trial or wing, or another team's wing (404).
