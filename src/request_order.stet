// The order of the checks that every request goes through, before its route's own.
import error
import url
import server/http
import ./access { Bearer }
import ./turns

pub data RequestOrder { max_body: Size }

pub RequestOrder is http.Order<Bearer> {
  fn answer(
    self,
    edit arrived: http.Arrived<Bearer>,
    steps: http.OrderSteps<Bearer>,
  ) -> http.Response {
    arrived.require_path()
    route = arrived.require_route()
    if route.writes { refuse_query_parameters(edit arrived) }
    some(:person(bearer)) = arrived.caller() else return arrived.run(steps, route)

    // This comes first, so that a slow sender doesn't use up a turn.
    arrived.read_body(steps, @max_body)
    turns.run_in_turn(bearer, () => arrived.run(steps, route))
  }
}

// A write takes its settings from its body. The library would ignore one that's in the address, and
// so save something other than what was meant. This fails with 400 if the request has a query
// parameter, or with 401 if it also has no valid token.
fn refuse_query_parameters(edit arrived: http.Arrived<Bearer>) {
  (_, query) = arrived.request().target().cut('?')
  [first, ..] = url.parse_query(query else return) else return
  arrived.require_caller()
  fail error.with_field(error.bad_request("a write can't have a query parameter"), first.name)
}
