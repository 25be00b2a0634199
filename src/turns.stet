// A class's writes wait for one lock, and each holds one of the database's connections meanwhile.
// So only a few of its requests run at once. The rest wait here, where they hold none.
import error
import server/http
import server/slots
import ./access { TokenOwner }

const most_at_once = 4
pub const longest_wait = 30s

// Fails with 503 if the caller's turn hasn't come within `longest_wait`.
pub fn run_in_turn(
  caller: TokenOwner,
  run: fn() -> http.Response fails error.Error,
) -> http.Response {
  // No one person can fill the class's queue. Teachers don't wait behind their pupils.
  deadline = Clock.monotonic() + longest_wait
  in_queue("person {caller.id}", deadline, () => {
    in_queue("class {caller.class_id} {caller.role}", deadline, run)
  })
}

fn in_queue(
  queue: Str,
  deadline: MonotonicTime,
  run: fn() -> http.Response fails error.Error,
) -> http.Response {
  slots.run_when_free(queue, () => most_at_once, deadline - Clock.monotonic(), run)
    else fail error.with_retry_after(error.unavailable(code: "busy"), 5s)
}
