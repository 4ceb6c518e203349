# Notes

## Open questions
- **Who makes the teams?** The spec doesn't say. If anyone could, a spare team would mean spare
  tunnel tests, so an organizer makes them and seats the interns.
- **Whose night, and whose Friday?** All times are UTC. A center far from Greenwich will want its own
  time zone.
- **What are tests bought with?** Credits, of which every team gets the same number each week.
- **What can a tunnel tell that the free analysis can't?** Each week's wings are built from a batch of
  materials that differs from the handbook. The analysis uses the handbook. The tunnel and the flight
  use the batch.
- **Should the organizer be kept out of the teams?** She can seat herself or a spare account on any team,
  read its results and leave, and the team isn't told. For now she's trusted.
- **Should the last organizer be able to leave?** She can delete her account like anyone else. Nobody can
  then make teams until the server is started with a new `ORGANIZER_NAME`, since the old one isn't reused.
- **Should interns sign up by email address?** That would need mail, to confirm the address. Without it a
  stranger could pass for its owner, so addresses are refused. Other names aren't checked either, so the
  organizer should ask an intern for theirs.
- **May a stall save time?** The pilot circles at the same lift on every wing, and wider only after a
  stall. A very stubby wing can climb better that way, so its stall may give time back (135 s of a
  4,785 s leg, in one case), or be what keeps it up. A pilot who chose the lift too would end that, but
  would change every wing's times.

## Rules that must always hold
1. **Same air.** Every entry meets the same rising air and wind, and it's within the outline that was
   announced.
2. **No peeking.** Nobody learns the exact weather until entries have closed, or a test's result
   before the next morning.
3. **Exact charges.** A test costs its price, once. A test that's refused costs nothing, and no team
   spends more than its credits.
4. **Private work.** Only my team sees our test results, wings and flight logs.
5. **Named faults.** If my wing stalls or is overloaded, the log names the responsible part of its span.
6. **One flight.** The wing that we had entered at the deadline flies once, and its result never changes.
7. **An honest log.** The causes in my log add up to my time.

## Other rules
- An intern is on one team at most, and seating them on another moves them. The team keeps its work.
- Team names are unique, ignoring case. There are at most 500 teams, and a team is never removed.
- A saved wing can't be edited, only deleted. A team keeps at most 1,000.
- If the server is down at a deadline, the entries fly when it starts. A week that passes entirely
  while it's down is skipped.
- A test or an entry keeps its own copy of the wing, so deleting the wing doesn't affect it.
- A team has one entry a week, and it doesn't carry over to the next.
- Every member can see each team's time for each leg once a week is flown. Wings stay private for good.
- Gliders that come down are placed after the finishers, by legs flown and then by time. Ties share a place.
- A leg that ends the flight has no times in the log. If the wing both stalled and was overloaded on it,
  the log names both.
- The spar has to bear every load from level flight up to the gust's or the turn's. Gusts are upward
  only. A breaking load of 0 means that the wing gives way even in level flight at that speed.
- A report's stalling and breaking gusts are rounded down, and so is the limit in a log's fault.
