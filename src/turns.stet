// Writes take turns, across all copies of the server. Each holds one database lock from its
// admission until it commits, and they get it in the order that they asked. So what a handler has
// read is still true when it's saved, no token ends while its write is under way, and short writes
// can't keep undoing a long one. Reads don't wait.
//
// The office's callers in src/access.stet take their turns as they're admitted. Anything else that
// writes, such as a job, has to call `take_alone` itself.
import error
import sql
import server/db { Tx }
import server/http
import server/slots
import ./access { Credential }

// ## The lock

const lock: Sql = "hashtext(current_schema() || '.turn')"

// A write has to see what was saved while it waited for the lock. A serializable one wouldn't,
// since its snapshot would be from before the wait.
pub fn isolation() -> db.Isolation { db.all_read_committed() }

// src/main.stet claims that no other kind of request writes.
pub fn is_write(request: http.Request) -> Bool { request.method is not "GET" | "HEAD" }

pub fn take_alone(edit tx: Tx) {
  _ = tx.one<Int>("select 1 from pg_advisory_xact_lock({lock})")
}

// Writes that share a turn overlap each other, and no other kind. So each has to lock the rows that
// another of them could change.
pub fn share(edit tx: Tx) {
  _ = tx.one<Int>("select 1 from pg_advisory_xact_lock_shared({lock})")
}

// ## How long a turn takes

const longest_turn = 2m

// For the routes whose work grows with the whole diocese.
pub const long_work = http.Options { cpu: 5s, time_limit: longest_turn }

// Any other request has time to wait out the longest turn, and then to take its own.
pub const time_limit = longest_turn + 1m

// ## The queue

// A write holds a connection to the database while it waits for the lock. So each server lets only
// this many in at once, and the rest wait in a Queue, which leaves connections for reads. A server
// has 16 unless SQL_POOL is set, and two of those can't hold a transaction, so it needs at
// least 11.
const max_writes = 8

// `max_body` is the server's limit on a request's body.
pub data Queue { max_body: Size }

pub Queue is http.Order<Credential> {
  fn answer(
    self,
    edit arrived: http.Arrived<Credential>,
    steps: http.OrderSteps<Credential>,
  ) -> http.Response {
    arrived.require_path()
    route = arrived.require_route()
    if not is_write(arrived.request()) or arrived.caller() is none {
      return arrived.run(steps, route)
    }

    // A body that's slow to arrive mustn't hold a place. If it's too large, `run` refuses it.
    arrived.read_body(steps, @max_body) catch error.Error { status: 413, .. } {}
    slots.run_when_free("writes", () => max_writes, forever, () => arrived.run(steps, route))
      else fail error.new(503, "too many writes are waiting")
  }
}
