// The library ignores a query parameter that a route doesn't read. In a DELETE it was probably
// meant to narrow what's deleted, so ignoring it would delete too much.
import error
import format
import url
import server/http

// The parameters of a route that reads a Q from its query.
pub const parameters_of<Q: http.Query>: List<Str> = format.names_of<Q, http.InQuery>()

// Fails with 400 if it's a DELETE with any parameter but these.
pub fn check_query(request: http.Request, parameters: [Str] = []) {
  claim succeeds or request.method == "DELETE"

  if request.method != "DELETE" { return }
  (_, query) = request.target().cut('?')
  for sent in url.parse_query(query else return) {
    if not parameters.has(sent.name) {
      fail error.with_field(error.bad_request("isn't a parameter of this route"), sent.name)
    }
  }
}
