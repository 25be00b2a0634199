// A write takes its settings from its body. The library would ignore one that's in the address, and
// so save something other than what was meant.
import error
import url
import server/http
import ./access { Bearer }

// Fails with 400 if the request has a query parameter, or with 401 if it also has no valid token.
pub fn require_none(edit arrived: http.Arrived<Bearer>) {
  (_, query) = arrived.request().target().cut('?')
  [first, ..] = url.parse_query(query else return) else return
  arrived.require_caller()
  fail error.with_field(error.bad_request("a write can't have a query parameter"), first.name)
}
