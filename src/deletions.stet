// The library ignores a query parameter that a route doesn't read. In a DELETE it was probably
// meant to narrow what's deleted, so ignoring it would delete too much.
import error
import url
import server/http

// The query parameters that each DELETE route takes.
table parameters_of(route: Str) -> [Str] {
  "/rotations/:rotation/swaps" => ["id"]
  "/rotations/:rotation/pages" => ["id"]
  else                         => []
}

// Fails with 400 if it's a DELETE with any other parameter.
pub fn check_query(request: http.Request) {
  claim succeeds or request.method == "DELETE"

  if request.method != "DELETE" { return }
  (_, query) = request.target().cut('?')
  for sent in url.parse_query(query else return) {
    if not parameters_of(request.route()).has(sent.name) {
      fail error.with_field(error.bad_request("isn't a parameter of this route"), sent.name)
    }
  }
}
