// A change holds a database connection while it waits for its turn (see access.stet). So only a few
// are let in at once, and the others wait here, which leaves connections for the reports.
import error
import server/http
import server/slots

pub type Queue = batches | other_changes

// Together the queues take at most 8 of the 14 connections that transactions have by default.
const let_in_at_once = 4

// Waits for as long as the request's time limit allows.
pub fn wait_in<R, E>(queue: Queue, change: fn() -> R fails E) -> R {
  slots.run_when_free(queue.name, () => let_in_at_once, forever, change)
    else fail error.new(503, "It didn't get its turn in time.")
}

// Has each change wait for up to 30 s before its route runs. Accounts need no turn. A batch waits
// in its route instead, where it has been uploaded and has longer.
pub data ChangesWait {}

pub ChangesWait is http.Order<Text> {
  fn answer(self, edit arrived: http.Arrived<Text>, steps: http.OrderSteps<Text>) -> http.Response {
    arrived.require_path()
    route = arrived.require_route()
    (method, path) = (arrived.request().method, arrived.request().path)
    if method is "GET" | "HEAD" or path.starts_with("/accounts") or path == "/batches" {
      return arrived.run(steps, route)
    }

    // Neither a stranger nor a slow sender gets to hold a place.
    arrived.require_caller()
    arrived.read_body(steps, max_body)
    wait_in(:other_changes, () => arrived.run(steps, route))
  }
}

// For any request but a batch.
pub const max_body = 65_536
