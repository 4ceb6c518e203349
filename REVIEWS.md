# Reviews

## 2027-01-08, at f833525

**No bug found.**

### What was tried
On the built server:
- Strangers, other teams' ids, odd names, numbers and dates, and keys that were repeated, reused, or
  repeated after a move to another team.
- 2,000 purchases and corrections from 50 clients on one team. The credits always added up, and were the
  same after a kill. 300 practices from 150 clients were all answered.
- 1,500 random wings, about half of them extreme, through analysis, practice and a trial. None panicked.
  The slowest was entered for 500 teams, and their Friday was flown in under a second. A copy of the program
  set that week's deadline early, and the real one flew it.
- The mass, stall and breaking load of 2,000 wings, against a separate model of 400 horseshoe vortices.
  Trainer and Broad agree with it to the last digit shown, apart from where they stall, which is within
  10 cm. For sharply kinked wings, see 2 below.
- A second server on the same data, which is refused. With the data file cut short, the server drops a
  torn last line and says so, and refuses to start if more is missing.

In scenes, with a simulated clock and disk:
- Corrections across 06:00, with a full disk, a failing one, syncs of 3 to 200 s, and a second correction
  queued behind a teammate's read. Nobody saw two results for one test.
- A full disk at Friday's deadline. The weather stayed hidden, and the entry flew once there was room.
- The clock set back, and set forward and then put right. See 4 and 5.

A league with years of flown weeks wasn't tried.

### For the owner to decide
1. **A test can't be corrected once its result is back,** though the ticket says any test in an open week.
   Buy a load test on Monday and correct it at 06:01 on Tuesday, and the reply is 409 `already_back`. It's
   NOTES.md's open question. The refusal seems right, since one credit would otherwise buy every result.
2. **A sharp waist can hide a stall, or get it blamed on another part.** Stalls are looked for at 48 places,
   which needn't include the stations. The answer is the same for every team, and "a simple lifting-line
   model" may allow it, but it could mislead a designer. These are from `POST /analysis`, with stations as
   (at, width, twist):
   - (0, 1.64, 0), (0.66, 1.5, 0), (1.16, 0.92, 0), (1.66, 1.28, 0), (6, 0.34, -1.5) has a `max_lift` of
     1.240, and stands a gust of 4.5 m/s. With its three middle stations 11 cm further out, it has 1.135,
     and stalls in every thermal. The finer model gives 1.13 for both.
   - (0, 1.49, 0), (0.85, 1.35, 0), (1.35, 1.04, 0), (1.85, 1.18, 0), (7, 0.33, -1.5) is said to stall at
     1.370, 5.62 m from the root. The finer model has it stall at 1.318, in the waist at 1.35 m.
3. **The organizer can read any team's results unnoticed.** She seated herself on a team, read its load
   test and left, and `GET /team` showed no trace. NOTES.md says that she's trusted, while SPEC.md says that
   results stay private to the team.
4. **Setting the clock back past 06:00 gives a second result and a refund.** A team read its load test at
   06:01, the clock went back five minutes, and it corrected the test to drag. It then had both results, and
   4 credits. NOTES.md names this gap.
5. **A clock that runs ahead for a minute can stop the league until a restart.** On Monday 1 March it was
   set forward 30 days, and then put right. The week of 5 March closed for good, and that of 2 April opened.
   On 8 March there was still no week of 12 March (404), until the server was restarted. No page says so.

## 2027-01-09, at ed30470

**One small bug found.** This review looked where the one above didn't, whose five questions still stand.

### Bug
1. **A purchase that's sent again after a day is charged again, despite its `Idempotency-Key`.** This was
   seen in a scene, with a simulated clock.
   - Input: on Monday at 09:00, buy a stall test with `Idempotency-Key: k1`, which leaves 3 credits. Send
     the same request, with the same key, on Tuesday at 10:00.
   - The right answer: no second charge, so one test and 3 credits. README.md says that with a key "it's
     safe to send it again", and gives no time limit. NOTES.md's rule 3 says that a test costs its price once.
   - What it did: 201, with no warning. The team has two stall tests and 1 credit. A repeat after 23 hours
     is answered rightly, even after a restart or a new login.
   - Corrections have it too. On Tuesday at 01:00, buy a drag test, correct it to load with a key, and then
     to stall with none. Repeat the first correction on Wednesday at 02:00. It should still be a stall test,
     with 3 credits left, but it's a load test, with 2.

### What was tried
On the built server. Past and future weeks were written into its data by an altered copy of the program.
- Ten years of 500 teams, each with an entry and two tests every week. It starts in 1.2 s, in 240 MB, and
  `GET /league` takes 0.06 s. 300 of those at once were all answered. Every week's places and points, and
  the league's totals, agree with a separate count.
- A deadline on that data, with 40 clients practicing and reading, and an entry being changed up to the last
  moment. The last one accepted flew, within half a second.
- Kills at 24 moments while it starts up with a missed Friday of 500 teams. The standings were always the same.
- Data saved by earlier versions. 400 teams' logs, tests and standings from 3dcea30 read back unchanged. A
  purchase from 594313f can be repeated and corrected, and practice is as it was. For replays, see 2 below.
- The drag of 200 wings, and the times of 3,055 legs, against a separate model of 240 horseshoe vortices.
  Drag agrees to 0.1 N and times to 0.1%. Those wings' finishes and faults in practice agree with their trials.
- 800 wings with every width and twist at a limit. None panicked.
- Breeding a wing by practice for each of the 54 outlines. Each got an ordinary tapered wing that finishes
  all 100 trials, so no outline is unflyable, and no freak shape turned up.
- Look-alike and odd names, over-long ids, a flood of keyed writes from one intern, and password guessing.
  The last two are held off, and another team could work after the flood.

In scenes: Thursday's midnight, 43 weeks of downtime, and the weeks across New Year and a leap day.

### For the owner to decide
1. **The log blames a stall for a landing that would have happened without it.** Take the wing (0, 1.5, 0),
   (6, 0.5, 0), in a thermal of 1.8 m/s and 114 m with a gust of 6.1 m/s, and a batch with 95% lift, 91% skin
   drag and 24% narrow loss. Its log says "Stalled 4.82 m from the root, and came down on leg 1". Twist the
   tip to -3 and the stall is cured, but the log says "Couldn't climb in the thermal of leg 1". In four weak,
   narrow weeks, 59 of the first wing's trials ended in a stall, and by the separate model it couldn't have
   climbed anyway in 50. The stall is real and has to be named, but the designer is sent after the wrong thing.
2. **A week that was flown by an earlier version can replay differently,** though NOTES.md's rule 9 says that
   the same wing, course and materials give the same log. Enter (0, 1.2, 0), (4, 0.9, 1), (8, 0.47, -2.5),
   (12, 0.37, -5.5) under 3dcea30, and upgrade. In a strong, wide week its log says "Overloaded 8.00 m from
   the root", for 0 points, and the replay of that same wing finishes, for 1,000. Nothing tells the team why.
   The replay is the right one, since 333d13e mended the spar and chose to leave saved flights alone. Among
   800 other entries, no replay had another ending or standing. It matters only if a league ran before that
   commit, or when the physics next changes.
