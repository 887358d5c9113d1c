// What the uploads of shifts, swaps and pages have in common.
import error
import time
import server/db { Tx }
import server/http
import ./access
import ./names { Label }

// This is room for over 30,000 pages at once.
pub const options = http.Options { max_body: 4 << 20, cpu: 2s }

// Names a swap or a page in the query string, since some ids wouldn't be allowed in a path.
pub data Which is http.Query { id: Label }

// One item of an upload, by which an error says where it is.
pub data Place { list: Literal, index: Int }

pub fn Place.invalid(self, field: Literal, take reason: error.Sentence) -> error.Error {
  error.with_field(error.bad_request(reason), "{@list}[{@index}].{field}")
}

const first_moment = time.parse("0001-01-01T00:00:00Z") else panic("it's a time")
const last_moment = time.parse("9999-12-31T23:59:59.999999Z") else panic("it's a time")

// Times are sent back in UTC, and an offset can move one into a year that RFC 3339 can't write. The
// tables have no such limit, and may have times outside it.
pub fn check_years(place: Place, start: Moment, end: Moment) {
  reason: error.Sentence = "must be in the years 0001 to 9999, in UTC"
  if not first_moment <= start <= last_moment { fail place.invalid("start", reason) }
  if not first_moment <= end <= last_moment { fail place.invalid("end", reason) }
}

// Checks a shift or a swap. Each minute has one holder, so a turn can't begin or end inside one.
pub fn check_turn(place: Place, engineers: Set<Text>, engineer: Str, start: Moment, end: Moment) {
  if not engineers.has(engineer) { fail place.invalid("engineer", "isn't a known engineer") }
  check_years(place, start, end)
  if start != start.round_down(1m) { fail place.invalid("start", "must be on a whole minute") }
  if end != end.round_down(1m) { fail place.invalid("end", "must be on a whole minute") }
  if end <= start { fail place.invalid("end", "must be after start") }
}

pub fn check_new_id(place: Place, edit seen: Set<Text>, id: Str) {
  if seen.has(id) { fail place.invalid("id", "is in this upload twice") }
  seen.add(id)
}

pub fn known_engineers(edit tx: Tx, lead: access.Lead) -> Set<Text> {
  Set.of(tx.all<Text>("select name from {access.engineers(lead)}"))
}

// Fails with 404 if there's no such rotation.
pub fn check_rotation(edit tx: Tx, rotation: Str) {
  _ = error.found(tx.one<Text>("select name from {access.rotations()} where name = {rotation}"))
}
