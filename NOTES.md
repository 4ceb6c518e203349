# Notes

## Open questions
1. **Should a refusal be repeated too?** The ticket says that a repeat gets the first reply. A purchase or a
   correction that was refused saved nothing, so for now its repeat is tried afresh, and may then succeed.

## Rules that must always hold
1. **Same air.** Every entry meets the same rising air and wind, and it's within the outline that was
   announced.
2. **No peeking.** Nobody learns the exact weather until entries have closed, or a test's result
   before the next morning.
3. **Exact charges.** We pay a test's price once, and get one result for it. For eight days, a repeat with
   the same key changes nothing. A test that's refused costs nothing, and no team spends more than its
   credits. A corrected test costs its new kind's price, and gives just that result.
4. **Private work.** Only my team sees our test results, wings and flight logs.
5. **Named faults.** If my wing stalls or is overloaded, the log names the responsible part of its span.
   If it stalls in a thermal and can't climb, the log says so if it couldn't have climbed anyway.
6. **One flight.** The wing that we had entered at the deadline flies once, and its result never changes.
7. **An honest log.** The causes in my log add up to my time.
8. **Practice gives nothing away.** It tells us nothing of the real weather, and of the real batch only
   what our own tests have brought back.
9. **One way to fly.** A trial or a replay is flown just as Friday's flight is: the same wing, course and
   materials give the same log under today's rules.
10. **Looking is free.** Practicing and replaying change no credits, entries, logs, standings or league points.
11. **Whole corrections.** A correction happens whole or not at all. One that's refused changes nothing.
12. **As if ordered that way.** A corrected test leaves us with the result and the credits that we'd have
    had by ordering it that way in the first place.
13. **The league goes on.** A wrong clock that's been put right doesn't stop later weeks from opening and flying.
14. **A result is final.** Once a running server has had a result back for a minute, the test never changes,
    whatever the clock says later.

## Settled by the owner
- A test can't be corrected once its result is back. A team that wants another result buys another test.
- The organizer is trusted. She can seat herself or a spare account on any team, read its results and
  leave, and the team isn't told.
- Saved results, logs and standings stay as they are when the rules change. A replay flies by today's
  rules, so it can differ from an earlier version's log.

## Other rules
- Only an organizer makes teams and seats the interns, since a spare team would mean spare tunnel tests.
- The last organizer can delete her account like anyone else. Her name can't be an organizer's again.
- Nobody signs up by email address, since no mail is sent to confirm one. Other names aren't checked, so
  the organizer should ask an intern for theirs.
- All times are UTC, wherever the center is.
- Tests are bought with credits, and every team gets the same number each week.
- A correction is refused for the first of these that applies: a missing field or an unknown kind (400), no
  team (403 `no_team`), an unknown week (404), from the deadline on (409 `too_late`), an unknown test or
  wing, or another team's (404), a difference that's more than the credits left (402 `too_few_credits`),
  and a change to a test whose result is back, whether or not anyone has read it (409 `already_back`).
- A correction to the kind and wing that a test already has changes nothing, even once its result is back.
  The wing has to be one that's still saved, and it's the same wing if its name and stations are.
- A test that was bought on Thursday can be corrected until 06:00 on Friday, though none can be bought then.
- Whether a result is back goes by the server's clock. If that's set back to before its `ready_at`, the
  result is hidden until then, even if the test is final.
- While a team's correction is being saved, its list of tests, its practice and its other corrections wait
  for that. After 10 s they get 503 `busy`.
- The analysis uses the handbook's materials. The tunnel and the flight use the week's batch.
- A stall or an overload at a station is in the part that's outboard of it. The root is a station too.
- The pilot circles at the same lift on every wing, and wider only after a stall, even if a very stubby
  wing would climb better that way.
- An intern is on one team at most, and seating them on another moves them. The team keeps its work.
- Team names are unique, ignoring case. There are at most 500 teams, and a team is never removed.
- A saved wing can't be edited, only deleted. A team keeps at most 1,000.
- If the server is down at a deadline, the entries fly when it starts. A week that passes entirely
  while it's down is skipped.
- The server can't tell that its clock is wrong. If that's set back into a week that never opened, the week
  opens, and it flies and counts like any other when the clock is put right.
- A test or an entry keeps its own copy of the wing, so deleting the wing doesn't affect it.
- A team has one entry a week, and it doesn't carry over to the next.
- Every member can see each team's time for each leg once a week is flown. Wings stay private for good.
- Gliders that come down are placed after the finishers, by legs flown and then by time. Ties share a place.
- A leg that ends the flight has no times in the log. If the wing both stalled and was overloaded on it,
  the log names both.
- A stall in a glide, or one that's followed by an overload, says nothing of whether the wing could have climbed.
- The spar has to bear every load from level flight up to the gust's or the turn's. Gusts are upward
  only. A breaking load of 0 means that the wing gives way even in level flight at that speed.
- A report's stalling and breaking gusts are rounded down, and so is the limit in a log's fault.
- A week's trials follow from its date and outline alone, so they're the same for every wing, team and
  request, and after a restart. A team's tests replace only the figures that they measure.
- Practice's mean time is rounded to the nearest tenth, with a tie going to the even one.
- Practice counts a fault once in a trial, on however many legs it happens. The most frequent is listed
  first, then the nearer the root, then stall before overload.
- A replay may fly any wing that the team has now, even one saved after that Friday.
- Practice and replays are refused for the first of these that applies: a bad list of wings (400), no team
  (403 `no_team`), an unknown week (404), practice from the deadline on (409 `too_late`) or a replay
  before the flight (404 `not_flown`), and an unknown trial or wing, or another team's wing (404).
