// The routes for buying and correcting tunnel tests and reading their results, and the job that
// makes those final.
import error
import json { Json }
import time { Date }
import server/http { Created, Request, Response, SignedIn }
import server/private_rows { Private }
import server/saved_state { Tx }
import server/verbs { Verbs }
import ./access
import ./state { database, State }
import ./tunnel { Kind, Report, Test }
import ./turns
import ./weeks
import ./wing { Wing }

pub fn add_routes(edit router: http.Router<Text>) {
  router.read("GET /weeks/:friday/tests", list)
  router.write("POST /weeks/:friday/tests", buy)
  router.write("PUT /weeks/:friday/tests/:id", correct)
}

data TestResponse is Json {
  id: Text,
  kind: Kind,
  price: Int,
  wing: Wing,
  ready_at: Moment,
  result: Report?,
}

fn describe(bought: Test, now: Moment) -> TestResponse {
  TestResponse {
    id: bought.id,
    kind: bought.kind,
    price: bought.price,
    wing: bought.shape,
    ready_at: bought.ready_at,
    result: bought.report_at(now),
  }
}

// Until they're due, two tests that differ only in their results are shown alike.
pub proof fn pending_tests_look_alike(one: Test, other: Test, now: Moment) {
  require one.id == other.id and one.kind == other.kind and one.price == other.price
  require one.shape == other.shape and now < one.ready_at == other.ready_at
  claim describe(one, now) == describe(other, now)
}

data TestsResponse is Json { credits_left: Int, prices: Map<Text, Int>, tests: List<TestResponse> }

fn list(caller: SignedIn<Text>, request: Request, friday: Date) -> TestsResponse {
  now = turns.settled_now(caller)
  database.read(request, state => {
    teammate = access.reader_for(state, caller)
    _ = weeks.find(state, friday)
    account = teammate.account(state, friday)
    TestsResponse {
      credits_left: account.left,
      prices: Map.of(Kind.all, kind => (copy kind.name, Int(kind.price))),
      tests: account.tests.map(bought => describe(bought, now)),
    }
  })
}

data Order is Json { wing_id: Text, kind: Kind }
data Receipt is Json { credits_left: Int, test: TestResponse }

// The balance is read and written in one change, so two teammates can't spend the same credit.
fn buy(caller: SignedIn<Text>, request: Request, friday: Date, order: Order) -> Response {
  database.write(request, caller, (state, tx) => {
    teammate = access.writer_for(state, tx)
    current = weeks.find(state, friday)
    shape = teammate.wing(state, order.wing_id)
    var account = teammate.account(state, friday)
    account.buy(tx.new_id(), order.kind, shape, current, tx.now) catch refusal {
      fail match refusal {
        :too_late =>
          error.conflict("the result wouldn't be back before the flight", code: "too_late")
        :too_few_credits => too_few_credits()
      }
    }

    state.accounts.put((friday, teammate.team()), Private(teammate.team(), account))
    bought = account.tests[account.tests.size - 1]
    Created(Receipt { credits_left: account.left, test: describe(bought, tx.now) }).respond()
  })
}

fn correct(
  caller: SignedIn<Text>,
  request: Request,
  friday: Date,
  id: Str,
  order: Order,
) -> Response {
  turns.in_turn(caller, () => {
    database.write(request, caller, (state, tx) => {
      teammate = access.writer_for(state, tx)
      current = weeks.find_open(state, friday, tx.now, "that week's tests have closed")
      var account = teammate.account(state, friday)
      at = error.found(account.tests.find_where(bought => bought.id == id))
      shape = teammate.wing(state, order.wing_id)
      account.correct(at, order.kind, shape, current, tx.now) catch refusal {
        fail match refusal {
          :too_few_credits => too_few_credits()
          :already_back =>
            error.conflict("that test's result is already back", code: "already_back")
        }
      }

      state.accounts.put((friday, teammate.team()), Private(teammate.team(), account))
      corrected = describe(account.tests[at], tx.now)
      http.json_of(200, Receipt { credits_left: account.left, test: corrected })
    })
  })
}

// The morning's job, for a week and a team whose results have come back.
pub fn finalize(edit state: State, edit tx: Tx, key: (Date, Text)) {
  tx.allow_when_full()  // Results can still be read while the disk is full.
  stored = state.accounts.get(key) else panic("an account that's due is there")
  state.accounts.put(key, access.finalize_tests(key.1, stored, tx.now))
}

fn too_few_credits() -> error.Error {
  error.new(402, "your team has too few credits left", code: "too_few_credits")
}
