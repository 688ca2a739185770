// A write holds a connection to the database while it waits for its turn. So only a few are let in
// at once, and the rest wait here, which leaves connections for reads.
import error
import server/http
import server/slots
import ./access { Credential }

pub const max_body = 65_536

// Half of the connections that a server has by default.
const max_writes = 8

pub data WriteQueue {}

pub WriteQueue is http.Order<Credential> {
  fn answer(
    self,
    edit arrived: http.Arrived<Credential>,
    steps: http.OrderSteps<Credential>,
  ) -> http.Response {
    arrived.require_path()
    route = arrived.require_route()
    if not access.takes_a_turn(arrived.request()) or arrived.caller() is none {
      return arrived.run(steps, route)
    }

    // A body that's slow to arrive mustn't hold a place. If it's too large, `run` refuses it.
    arrived.read_body(steps, max_body) catch error.Error { status: 413, .. } {}
    slots.run_when_free("writes", () => max_writes, forever, () => arrived.run(steps, route))
      else fail error.new(503, "too many writes are waiting")
  }
}
