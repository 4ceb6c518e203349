# Reviews

## 2027-01-08, at f833525

**No bug found.**

### What was tried
On the built server:
- Strangers, other teams' ids, odd names, numbers and dates, and keys that were repeated, reused, or
  repeated after a move to another team.
- 2,000 purchases and corrections from 50 clients on one team. The credits always added up, and were the
  same after a kill. 300 practices from 150 clients were all answered.
- 1,500 random wings, about half of them extreme, through analysis, practice and a trial. None panicked.
  The slowest was entered for 500 teams, and their Friday was flown in under a second. A copy of the program
  set that week's deadline early, and the real one flew it.
- The mass, stall and breaking load of 2,000 wings, against a separate model of 400 horseshoe vortices.
  Trainer and Broad agree with it to the last digit shown, apart from where they stall, which is within
  10 cm. For sharply kinked wings, see 2 below.
- A second server on the same data, which is refused. With the data file cut short, the server drops a
  torn last line and says so, and refuses to start if more is missing.

In scenes, with a simulated clock and disk:
- Corrections across 06:00, with a full disk, a failing one, syncs of 3 to 200 s, and a second correction
  queued behind a teammate's read. Nobody saw two results for one test.
- A full disk at Friday's deadline. The weather stayed hidden, and the entry flew once there was room.
- The clock set back, and set forward and then put right. See 4 and 5.

A league with years of flown weeks wasn't tried.

### For the owner to decide
1. **A test can't be corrected once its result is back,** though the ticket says any test in an open week.
   Buy a load test on Monday and correct it at 06:01 on Tuesday, and the reply is 409 `already_back`. It's
   NOTES.md's open question. The refusal seems right, since one credit would otherwise buy every result.
2. **A sharp waist can hide a stall, or get it blamed on another part.** Stalls are looked for at 48 places,
   which needn't include the stations. The answer is the same for every team, and "a simple lifting-line
   model" may allow it, but it could mislead a designer. These are from `POST /analysis`, with stations as
   (at, width, twist):
   - (0, 1.64, 0), (0.66, 1.5, 0), (1.16, 0.92, 0), (1.66, 1.28, 0), (6, 0.34, -1.5) has a `max_lift` of
     1.240, and stands a gust of 4.5 m/s. With its three middle stations 11 cm further out, it has 1.135,
     and stalls in every thermal. The finer model gives 1.13 for both.
   - (0, 1.49, 0), (0.85, 1.35, 0), (1.35, 1.04, 0), (1.85, 1.18, 0), (7, 0.33, -1.5) is said to stall at
     1.370, 5.62 m from the root. The finer model has it stall at 1.318, in the waist at 1.35 m.
3. **The organizer can read any team's results unnoticed.** She seated herself on a team, read its load
   test and left, and `GET /team` showed no trace. NOTES.md says that she's trusted, while SPEC.md says that
   results stay private to the team.
4. **Setting the clock back past 06:00 gives a second result and a refund.** A team read its load test at
   06:01, the clock went back five minutes, and it corrected the test to drag. It then had both results, and
   4 credits. NOTES.md names this gap.
5. **A clock that runs ahead for a minute can stop the league until a restart.** On Monday 1 March it was
   set forward 30 days, and then put right. The week of 5 March closed for good, and that of 2 April opened.
   On 8 March there was still no week of 12 March (404), until the server was restarted. No page says so.
