// How a write waits for its turn at a notebook. All notebooks share a few database connections, and
// a write that's waiting for a lock holds one. So few writes may wait there, and none for long.
import error
import server/db { Tx }
import server/http
import server/slots
import ./sign_in { User }

const patience = 5s

fn gave_up() -> error.Error {
  error.with_retry_after(error.unavailable("a write waited too long for its notebook"), 1s)
}

// Runs the statements that take a write's locks, and fails with 503 if one of them takes too long.
// The work that follows has no such limit. Postgres's lock_timeout wouldn't do, since it starts
// again as a waiter reaches the front of a row's queue.
pub inline fn wait_for<R>(edit tx: Tx, lock: fn(edit Tx) -> R fails error.Error) -> R {
  limit_statements(edit tx, patience.ms())
  locked = lock(edit tx)
  limit_statements(edit tx, none)
  locked
}

// This lasts until the transaction ends. Given none, it goes back to the connection's own limit.
fn limit_statements(edit tx: Tx, ms: Int?) {
  _ = tx.one<Text>("select set_config('statement_timeout', {ms}::bigint::text, true)")
}

// Lets each caller's writes to a notebook reach the database one at a time, and is otherwise the
// usual order of a request. So a stuck notebook holds at most four connections: one for each of its
// people, and the admin's. If they shared one queue, a stranger could join it, and time its length.
pub data Queued { max_body: Size }

pub Queued is http.Order<User> {
  fn answer(self, edit arrived: http.Arrived<User>, steps: http.OrderSteps<User>) -> http.Response {
    arrived.require_path()
    route = arrived.require_route()
    if not route.writes { return arrived.run(steps, route) }
    arrived.require_caller()

    // A body that's slow to arrive mustn't hold up the queue. And if a large one is left unread,
    // the library admits its caller in a transaction that can't lock.
    arrived.read_body(steps, @max_body)

    notebook_id = notebook_in(arrived.values(route)) else return arrived.run(steps, route)
    caller = arrived.caller() else return arrived.run(steps, route)
    queue = "{caller.account_id} at {notebook_id}"
    slots.run_when_free(queue, () => 1, patience, () => arrived.run(steps, route))
      else fail gave_up()
  }
}

fn notebook_in(path: [(Str, Str)]) -> Int? {
  path.first_where(((name, _)) => name == "notebook_id")?.1.to_int()
}
