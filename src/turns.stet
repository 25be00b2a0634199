// A class's writes wait for one lock, and each holds one of the database's connections meanwhile.
// So only a few of its requests run at once. The rest wait here, where they hold none.
import error
import server/http
import server/slots
import ./access { Bearer }
import ./queries

pub data ByClass { max_body: Size }

pub ByClass is http.Order<Bearer> {
  fn answer(
    self,
    edit arrived: http.Arrived<Bearer>,
    steps: http.OrderSteps<Bearer>,
  ) -> http.Response {
    arrived.require_path()
    route = arrived.require_route()
    if route.writes { queries.require_none(edit arrived) }
    some(:person(bearer)) = arrived.caller() else return arrived.run(steps, route)

    // This comes first, so that a slow sender doesn't use up a turn.
    arrived.read_body(steps, @max_body)

    // No one person can fill the class's queue. Teachers don't wait behind their pupils.
    deadline = Clock.monotonic() + longest_wait
    in_turn("person {bearer.id}", deadline, () => {
      in_turn("class {bearer.class_id} {bearer.role}", deadline, () => arrived.run(steps, route))
    })
  }
}

const most_at_once = 4
pub const longest_wait = 30s

fn in_turn(
  queue: Str,
  deadline: MonotonicTime,
  run: fn() -> http.Response fails error.Error,
) -> http.Response {
  slots.run_when_free(queue, () => most_at_once, deadline - Clock.monotonic(), run)
    else fail error.with_retry_after(error.unavailable(code: "busy"), 5s)
}
