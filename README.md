# Glider Wing League

This is an HTTP service for a weekly glider design league. Teams of interns describe a wing by its width and
twist at a few points along its span, and the service works out its lift, drag and weight. Each week's weather
is announced only in outline, and a team can buy a few tunnel tests to learn about that week's materials. On
Friday every glider flies the same course, and each team gets a log of where it lost time. A team can
practice before Friday, and replay the flight with another wing afterward.

All times are UTC, wherever the league is played.

## Your first wing

These steps work on any day. Build the server, and start it with a name and a password for the organizer,
who makes the teams:

    stet build
    ORGANIZER_NAME=olga ORGANIZER_PASSWORD='a long password' tmp/main

In another terminal, running bash, Ann signs up, and Olga puts her on a team. `field` picks one value out
of a reply.

    api=127.0.0.1:8080
    field() { grep -o "\"$1\":\"[^\"]*" | head -1 | cut -d'"' -f4; }
    ann="Authorization: Bearer $(curl -s $api/join --json '{"name":"ann","password":"lift over drag"}' | field token)"
    olga="Authorization: Bearer $(curl -s $api/login --json '{"name":"olga","password":"a long password"}' | field token)"
    team=$(curl -s $api/teams -H "$olga" --json '{"name":"Kites"}' | field id)
    curl -s -X PUT $api/teams/$team/members/ann -H "$olga"

Ann saves a wing, and asks for its analysis. A line that starts with `#` shows part of the reply.

    wing=$(curl -s $api/wings -H "$ann" --json '{"name":"Trainer","stations":[
      {"at_m":0,"width_m":1.4,"twist_deg":0},
      {"at_m":4,"width_m":1.15,"twist_deg":0},
      {"at_m":8,"width_m":0.6,"twist_deg":-1.5}]}' | field id)
    curl -s $api/wings/$wing/analysis -H "$ann"
    # {"span_m":16.00,"area_m2":17.20,"aspect_ratio":14.9,"wing_mass_kg":282.7, …
    #  "stall":{"max_lift":1.449,"stalling_gust_m_s":14.9, …

A week is named by the date of its Friday. She reads the outline of the coming one. The weather is drawn at
random, so your dates and figures will differ from here on.

    friday=$(curl -s $api/weeks -H "$ann" | field friday)
    curl -s $api/weeks/$friday -H "$ann"
    # {"friday":"2027-01-15","closes_at":"2027-01-15T16:00:00.000Z","is_flown":false,
    #  "outline":{"thermal_m_s":{"called":"weak","from":1.8,"to":2.6}, …

She practices on 100 made-up flights, called trials, reads the log of the first, and enters the wing:

    curl -s $api/weeks/$friday/practice -H "$ann" --json "{\"wing_ids\":[\"$wing\"]}"
    # … "name":"Trainer","finished":100,"came_down":[],"mean_time_s":8966.7, …
    curl -s $api/weeks/$friday/practice/$wing/1 -H "$ann"
    # … "summary":"Finished in 10447.2 s. The wing lost most to circling: 6151.6 s.", …
    curl -s -X PUT $api/weeks/$friday/entry -H "$ann" --json "{\"wing_id\":\"$wing\"}"
    # {"friday":"2027-01-15","wing":{"name":"Trainer", …

## Steps that depend on the day

These carry on in the same terminal.

**Until the end of Thursday,** Ann can buy a tunnel test. Here she buys a drag test, and corrects it to a load
test. A result comes back at 06:00 the next day, so on the week's Friday a purchase gets 409 `too_late`.

    test=$(curl -s $api/weeks/$friday/tests -H "$ann" --json "{\"wing_id\":\"$wing\",\"kind\":\"drag\"}" | field id)
    curl -s -X PUT $api/weeks/$friday/tests/$test -H "$ann" --json "{\"wing_id\":\"$wing\",\"kind\":\"load\"}"
    # {"credits_left":2,"test":{ … "kind":"load","price":3, … "ready_at":"2027-01-10T06:00:00.000Z"}}

**From 06:00 the next morning,** the test has its `result`, and her practice uses the real strength of the
week's spars.

    curl -s $api/weeks/$friday/tests -H "$ann"
    # … "result":{"load":{"speeds":[{"speed_m_s":22,"breaking_load_g":9.59, …

**On Friday at 16:00,** entries close and fly, and the next week opens. She can then read her log and the
standings, and replay the flight to see whether a broader wing would have done better. Until then, these three
get 404.

    curl -s $api/weeks/$friday/log -H "$ann"
    # {"summary":"Finished in 4453.2 s. The wing lost most to circling: 1002.1 s.", …
    curl -s $api/weeks/$friday/standings -H "$ann"
    # … "standings":[{"place":1,"team":"Kites","points":1000,"legs_flown":8, …
    broad=$(curl -s $api/wings -H "$ann" --json '{"name":"Broad","stations":[
      {"at_m":0,"width_m":1.6,"twist_deg":0},
      {"at_m":4,"width_m":1.35,"twist_deg":0},
      {"at_m":8,"width_m":0.8,"twist_deg":-1.5}]}' | field id)
    curl -s $api/weeks/$friday/replay/$broad -H "$ann"
    # {"summary":"Finished in 4602.1 s. … "gained_s":{"cruising":6.8, … "circling":-141.0,"stalls":0.0}}

## The game

**A wing** is 2 to 12 stations along one half, at least 0.5 m apart, from the root at 0 to a tip at 3 to
15 m. Each has a width of 0.15 to 2.5 m and a twist of up to 6° either way, to two decimal places. A
long wing has less induced drag, but is much heavier. A narrow part is light, but weak, and stalls sooner.

Stalls are looked for at each station, and in the 48 strips that the analysis lists in `lift_spread`. Those
are up to half a meter long, so a sharp kink is inexact. On a tapered wing with one station that's up to 40%
narrower than it is half a meter to either side, and has up to 3° more twist, `max_lift` is within 0.05 of a
finer model's. That's 2.5 m/s of gust. In the worst wings that we could find, whose width and twist swing from
limit to limit, it's about 0.35 too high or too low. If two places stall within the error of each other, either
may be named.

**The tunnel.** The free analysis uses the handbook's materials, which never vary. The tunnel and the flight
use the week's real materials, called its batch. That has up to 20% more or less strength, 15% more or less skin
drag, and stalls a little sooner or later. Every team has 5 credits a week, which don't carry over. A `drag`
test costs 1, a `stall` test 2 and a `load` test 3.

Anyone on the team can correct a test to another wing or kind, as often as they like, until its result is
back, even early on a Friday. It keeps its `id`, its `ready_at` and its place in the list, and the team pays the
difference in price or gets it back. After that, a change is refused with 409 `already_back`, and a team that
wants another result buys another test. Once a running server has had the result back for a minute, the test
is final: it never changes, even if the server's clock is set back or it's restarted. The server has to save
that fact, so time in which its disk takes no writes doesn't count toward the minute.

**The flight** is eight legs, each a glide of 8 to 15 km and a climb in a thermal. The same pilot flies
every glider, at the fastest speed (22 to 50 m/s) and bank for it, with no regard for its limits.
- If a leg's gust is over the wing's `stalling_gust_m_s`, it stalls in the thermal. That costs 20 m of
  height at the root and up to 100 m at the tip, and then it has to circle wider. A very stubby wing
  can climb better that way, so a stall can give it time back, or even be what keeps it up.
- If the gust is over its `breaking_gust_m_s` at the speed flown, it's overloaded, and the flight ends.
  Strong thermals mean fast glides. A steep turn can overload it too, and so can its twist at speed.
- The flight also ends if it stalls in a glide, loses 1,200 m before a thermal, or can't climb in one.

**The log** splits each leg's time into cruising, wind, three kinds of drag, sinking air, circling and
stalls, and says how much was lost to the winner on each leg. Its `faults` name the part of the span.
If a wing stalls in a thermal and can't climb there, and the pilot's usual circle wouldn't have climbed
either, the log names the stall, and says that it couldn't have climbed anyway.

**Points.** A finisher gets 500, plus 500 times the winner's time over their own. Others get 50 a leg.

**Practice** is free until the deadline. A week has 100 trials, numbered from 1. Each is a course within
the outline and a batch of materials, spread as real ones are, but owing nothing to the week's real ones.
Once a team's test is back, the real figure replaces the trial's in all of that team's trials that week.
A `drag` test gives `skin_drag_percent`, a `load` test `spar_strength_percent`, and a `stall` test
`max_lift_percent` and `narrow_loss_percent`. The reply has those figures in `known`, and for each wing,
in the order asked:
- how many trials it `finished`, the numbers of those in which it `came_down`, and its `mean_time_s` over
  the finishes, if it had any.
- its `mean_points`, with each trial scored as a Friday on which just these wings were entered.
- its `faults`, by `kind` and part, with how many `trials` had each, and the `first_trial` that did.

**A replay** is free too, and flies any saved wing through a flown week's real course and batch. Its
`standing` is what the wing would have earned in place of the team's entry, against the other teams' real
results. If the team entered, `gained_s` has for each cause the real flight's time less the replay's,
over the legs that both completed. Saved results, logs and standings stay as they are when the server is
upgraded. A replay flies by today's rules, so it can differ from an earlier version's log of the same wing.

## The routes

| Route | Who | What |
|-|-|-|
| `POST /join`, `POST /login` | Anyone | Get a token, with a `name` that isn't an email address, and a `password` |
| `POST /logout`, `DELETE /me` | Members | End the session, or delete the account |
| `GET /weeks`, `GET /weeks/:friday` | Members | The outline, and after the flight the exact course and materials |
| `GET /weeks/:friday/standings`, `GET /league` | Members | Places and points, for a week or for all of them |
| `POST /analysis` | Members | Analyze some `stations` without saving them |
| `GET /team` | A team | Its name and members |
| `GET`, `POST /wings`; `GET`, `DELETE /wings/:id` | A team | Its saved wings |
| `GET /wings/:id/analysis` | A team | Lift along the span, drag, weight, and where it stalls and breaks |
| `GET`, `POST /weeks/:friday/tests` | A team | Its credits and tunnel tests |
| `PUT /weeks/:friday/tests/:id` | A team | Correct a test's `wing_id` and `kind`, until its result is back |
| `POST /weeks/:friday/practice` | A team | How one to four `wing_ids` do in an open week's trials |
| `GET /weeks/:friday/practice/:wing_id/:trial` | A team | One trial's `course` and `materials`, and the wing's log |
| `GET`, `PUT`, `DELETE /weeks/:friday/entry` | A team | Its entry |
| `GET /weeks/:friday/log` | A team | Its flight log |
| `GET /weeks/:friday/replay/:wing_id` | A team | The log and standing that a wing would have had in a flown week |
| `GET`, `POST /teams`; `PUT`, `DELETE /teams/:id/members/:name` | The organizer | Teams and who's on them |
| `GET /healthz` | Anyone | Whether the server is up |

Send an `Idempotency-Key` header with a purchase or a correction, and it's safe to send it again for
eight days. The repeat gets the first reply and changes nothing, or gets 409 `already_done` if the intern has
since left that team. A request that was refused saved nothing, so its repeat is tried afresh. Each intern's
keys are their own, and one that's used again for a different request gets 409 `key_reused`. A key is
forgotten once the server's clock says that it's nine days old, even if that clock is wrong.

## Looking after a server

The server listens on `HOST` and `PORT` (127.0.0.1:8080), and keeps its data in `DATA` (data/). If it's
called by a domain name, list that in `HOSTS`.

To replace the last organizer, if she has deleted her account or lost its password, restart the server
with a new `ORGANIZER_NAME` and `ORGANIZER_PASSWORD`. The name has to be one that no member has and no
organizer has had. The teams and their work stay as they were.

If the server's clock has been wrong, just put it right. With no restart, the coming Friday's week is there
within a minute, and so is the next after each Friday's 16:00. A week that closed early stays closed, with its
results. One that opened early stays open until its own deadline, so several can be open at once, and the
first in `GET /weeks` may not be the next to fly. People may have to log in again.

## How sure it is

Something is *proved* if `stet prove` shows that it holds for every input, and *only tested* if `stet test`
tries it on some. The proofs say nothing of a call that stops with an internal error, and they take the
library's code for storage and sign-in on trust.

### Proved of the whole server

These hold for every route, and for the jobs that the server runs by itself.

- A saved flight is its entry's wing, flown leg by leg through the course and with the batch that its week
  reveals, by the rules when it was flown. It never changes, and the times saved for the standings are its own.
- A week's weather and materials never change, and it closes no sooner than its deadline.
- A team's credits left and spent add up to what it was granted.
- A test is never removed, and keeps its `id` and `ready_at`. While the server's clock says that its result is
  back, all that can happen to it is that it's made final. After that it never changes, whatever the time.
  That it's made final within a minute is only tested.
- Only a team changes its wings, tests and entry, except that the server makes tests final. A team changes its
  entry only before the deadline.
- A team's wings, tests, entries and logs are read only for someone on that team, or by the server itself in
  order to fly Friday's entries, to find the tests that are back and make them final, or to check a change
  before it's saved. That an intern who has left can't get an old reply again, by repeating its
  `Idempotency-Key`, is only tested.
- Only an organizer puts people on teams. She's trusted not to put a spy on one.
- Practice and replays save nothing, which the compiler checks.

Those that say what may be saved are also checked each time that the server saves a change. One more rule is
checked in that way, but isn't proved: a week closes only when every entry has flown.

### Proved of the game's rules

These are proved of the code that applies each rule, and they share one gap. It's only tested that each route
gives that code the right team, week, wing, test and time, saves what it changes, and sends its answer.

- **Weather.** Every leg's thermal, wind and gust are within the announced outline. Until they close, two
  weeks with the same deadline and outline are listed and shown alike.
- **Buying.** A test takes exactly its price, and a refusal takes nothing. The tunnel refuses only for too
  few credits or too little time.
- **Correcting.** A correction takes or gives back exactly the difference in price, and touches no other
  test. One that's refused, or that names what the test already is, changes nothing. In an open week, the
  tunnel refuses it only for too few credits or a result that's back or final. Buying a test and then
  correcting it leaves the same credits and tests as ordering it that way at first. The same for longer runs
  of orders, and that corrections stop at the deadline, are only tested.
- **Results.** A result is the kind of report that was last ordered, on that wing built from the week's
  batch. It's due at 06:00 the day after it was bought, and until then a test looks the same whatever its
  result. The figures in a report are only tested.
- **Friday.** The job that flies a week leaves no entry out. That it runs is only tested.
- **Faults.** At the speed and bank that the pilot chose, a leg records each stall and overload and makes
  none up, even if it ends the flight. A glider that reaches the thermal, has a circle that climbs and
  isn't overloaded carries on. If it stalls there and can't climb, the flight's ending blames the stall just
  if the usual circle would have climbed. Each recorded fault is in the log with its leg and its part, which
  is the two stations on either side of a place on the wing. That this is the worst place, that the log
  lists no other faults, and the log's words are only tested. So are the pilot's choices, whether a circle
  climbs, the loads and the wing's limits.
- **Times.** The log's causes add up to its times, and its legs to the whole. A replay's gains add up to
  the difference in time over the legs that both flights completed. A time is just the sum of its causes,
  so that it's the right time, and each cause's share, are only tested.
- **Points.** The formula for points gives a finisher more than anyone who came down, and a faster one no
  fewer than a slower.
- **Practice.** A team learns the real batch's figures for just the kinds of test that have come back to
  it, and nothing else that's hidden in a week affects its trials. A trial has eight legs within the
  outline, and any known figures that it's given. That it's given the week's outline and all that the
  team has learned is only tested.
- **One way to fly.** A trial's log is the one that Friday's pilot gives for the course and materials
  shown with it. That practice's totals and a replay come from the same flying is only tested.

### Only tested

- The physics is compared with Glauert's published figures for a rectangular wing, with a second method of
  working out lift (horseshoe vortices) and with hand calculations. Where and when a kinked wing stalls is
  compared with a finer model (src/fine_wing.tests).
- Each leg's speed, bank, faults and ending are compared with a plain model of the rules (src/rulebook.tests).
- A wing stalls or breaks just when the gust is over its report's, and a spar is said to give way only where
  and when it would.
- No reply, count or refusal gives a secret away. To test that, the server is run twice with a different
  secret, and has to send outsiders the same bytes both times. The secrets are another team's wings, entry,
  tests and log, a week's hidden weather and materials, and a result that isn't back. These tests have limits:
  - The routes that change accounts and teams are tried only with an entry and a test as the secret.
  - Practice and replays aren't called at their real addresses, but at simpler ones that run the same code,
    with one wing at a time and only the first trial.
  - Corrections are mostly tried with chosen requests, and not with every input.
  - How long a reply takes isn't compared.
- Nobody sees a test's old result while a last-moment correction is being saved.
- Trials are spread as real weeks are, and stay the same. Practice's totals agree with the trials' logs, and
  four wings practice within a second. A replay's standing is the one that the wing would have had.
- Whoever can sign up can be put on a team.
- Every later week opens and flies once a wrong clock has been put right.
- The deadline falls on the right day and time, and places and league totals are right.
- Despite crashes, simultaneous requests and eight days of repeats, a test or a correction is charged once, and
  each entry flies once.
