// A team's corrections take turns with its looks at results.
//
// A read sees only what has reached the disk. So if a correction made just before 06:00 were still
// being saved just after, a teammate could read the old result, and then the new one.
import error
import server/http { SignedIn }
import server/slots
import ./access
import ./state { database }

pub fn in_turn<R>(caller: SignedIn<Text>, work: fn() -> R fails error.Error) -> R {
  state = database.state()
  teammate = access.reader_for(state, caller)
  key = "tests of {teammate.team()}"
  slots.run_when_free(key, () => 1, 10s, work)
    else fail error.new(503, "your team's correction is still being saved", code: "busy")
}

// The time to show results by. Every correction that the team made before it has been saved.
pub fn settled_now(caller: SignedIn<Text>) -> Moment { in_turn(caller, () => Clock.now()) }
