// A class's writes wait for one lock, and each holds one of the database's connections meanwhile.
// So only a few of its requests run at once. The rest wait here, where they hold none.
import error
import server/http
import server/slots
import ./access { Bearer }

pub data ByClass { max_body: Size }

pub ByClass is http.Order<Bearer> {
  fn answer(
    self,
    edit arrived: http.Arrived<Bearer>,
    steps: http.OrderSteps<Bearer>,
  ) -> http.Response {
    arrived.require_path()
    route = arrived.require_route()
    some(:person(bearer)) = arrived.caller() else return arrived.run(steps, route)

    // This comes first, so that a slow sender doesn't use up a turn.
    arrived.read_body(steps, @max_body)

    // No one person can fill the class's queue. Teachers don't wait behind their pupils.
    in_turn("person {bearer.id}", () => {
      in_turn("class {bearer.class_id} {bearer.role}", () => arrived.run(steps, route))
    })
  }
}

const most_at_once = 4

fn in_turn(queue: Str, run: fn() -> http.Response fails error.Error) -> http.Response {
  slots.run_when_free(queue, () => most_at_once, 30s, run)
    else fail error.with_retry_after(error.unavailable(code: "busy"), 5s)
}
