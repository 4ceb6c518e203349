import ./samples { first_friday, second_friday }
import ./state { Team }

type Split = Seconds where 100 <= it <= 100.1
type TeamId = owls | kites | larks

fn run_of(splits: [Split]) -> Run { Run { splits: splits.map(split => Seconds(split)) } }

// The times are so close that many runs tie, with different legs.
test "a replay's standing is what the week would show if that run were saved" (
  field: List<(TeamId, [Split; 8])>,
  team: TeamId,
  splits: [Split; 8],
) {
  var state = State {}
  for id in TeamId.all { state.teams.put(id.name, Team { name: id.name }) }
  for (id, theirs) in field { state.runs.put((first_friday, id.name), run_of(theirs)) }
  state.runs.put((second_friday, "owls"), run_of([100; 8]))

  run = run_of(splits[..each(0, 7, 8)])
  supposed = had_it_flown(state, first_friday, team.name, run)
  state.runs.put((first_friday, team.name), run)
  expect of_week(state, first_friday).get(team.name) == some(supposed)
}
