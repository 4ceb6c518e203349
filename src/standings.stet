// The routes for each Friday's standings, and for the league table. Every member may see these.
import json { Json }
import time { Date }
import server/http { Request, SignedIn }
import server/verbs { Verbs }
import ./flight_log { Seconds }
import ./scoring { Run }
import ./state { database, State }
import ./weeks

pub fn add_routes(edit router: http.Router<Text>) {
  router.read("GET /weeks/:friday/standings", show_week)
  router.read("GET /league", show_league)
}

pub data Standing is Json {
  place: Int,
  team: Text,
  points: Int,
  legs_flown: Int,
  time_s: Seconds?,  // Only a finisher has one.
  leg_times_s: List<Seconds>,
  behind_winner_s: List<Seconds>,
}

// Each team's id and its standing, in no useful order.
pub fn of_week(state: State, friday: Date) -> Map<Text, Standing> {
  rank(state, state.runs.all().under(friday).to_list())
}

// What a run would have earned in place of the team's own, if it had one, against the others'.
pub fn had_it_flown(state: State, friday: Date, team: Str, run: Run) -> Standing {
  var rows = state.runs.all().under(friday).to_list()
  rows.retain((((_, other), _)) => other != team)
  rows.push(((friday, team), run))

  // They go in the table's order, which decides whose legs count as the winner's after a tie.
  rows.sort_by((((_, id), _)) => id[..])
  rank(state, rows).get(team) else panic("each run is ranked")
}

fn rank(state: State, rows: [((Date, Text), Run)]) -> Map<Text, Standing> {
  scores = scoring.score(rows.map(((_, run)) => run))
  var by_team = Map<Text, Standing>()
  for i, ((_, team), run) in rows {
    by_team[team] = Standing {
      place: scores[i].place,
      team: state.team_name(team),
      points: scores[i].points,
      legs_flown: run.splits.size,
      time_s: if run.is_finished() { run.time() } else { none },
      leg_times_s: run.splits,
      behind_winner_s: scores[i].behind_winner,
    }
  }

  by_team
}

data WeekStandings is Json { friday: Date, standings: List<Standing> }

fn show_week(_: SignedIn<Text>, request: Request, friday: Date) -> WeekStandings {
  database.read(request, state => {
    _ = weeks.find_flown(state, friday)
    standings = of_week(state, friday).values().sorted_by(it => (it.place, it.team[..]))
    WeekStandings { friday, standings }
  })
}

data LeagueRow is Json { place: Int = 0, team: Text, points: Int = 0, flights: Int = 0 }
data League is Json { teams: List<LeagueRow> }

fn show_league(_: SignedIn<Text>, request: Request) -> League {
  database.read(request, state => {
    var totals = Map<Text, LeagueRow>()
    for friday in state.weeks.all().keys() {
      for team, standing in of_week(state, friday) {
        edit total = totals.get_or_insert(team, LeagueRow { team: standing.team })
        total.points += standing.points
        total.flights += 1
      }
    }

    rows = totals.values().sorted_by(row => (-row.points, row.team[..]))
    teams = rows.map(row => {
      LeagueRow { ..row, place: 1 + rows.partition_point(other => other.points > row.points) }
    })

    League { teams }
  })
}
