// What the uploads of shifts, swaps and pages have in common.
import error
import time
import server/db { Tx }
import server/http
import ./access

// This is room for over 30,000 pages at once.
pub const options = http.Options { max_body: 4 << 20, cpu: 2s }

// One item of an upload, by which an error says where it is.
pub data Place { list: Literal, index: Int }

pub fn Place.invalid(self, field: Literal, take reason: error.Sentence) -> error.Error {
  error.with_field(error.bad_request(reason), "{@list}[{@index}].{field}")
}

const first_moment = time.parse("0001-01-01T00:00:00Z") else panic("it's a time")
const last_moment = time.parse("9999-12-31T23:59:59.999999Z") else panic("it's a time")

// Times are sent back in UTC, and an offset can move one into a year that RFC 3339 can't write. The
// tables have no such limit, and may have times outside it.
pub fn check_years(place: Place, start: Moment, end: Moment) {
  reason: error.Sentence = "must be in the years 0001 to 9999, in UTC"
  if not first_moment <= start <= last_moment { fail place.invalid("start", reason) }
  if not first_moment <= end <= last_moment { fail place.invalid("end", reason) }
}

// Checks a shift or a swap. Each minute has one holder, so a turn can't begin or end inside one.
pub fn check_turn(place: Place, engineers: Set<Text>, engineer: Str, start: Moment, end: Moment) {
  if not engineers.has(engineer) { fail place.invalid("engineer", "isn't a known engineer") }
  check_years(place, start, end)
  if start != start.round_down(1m) { fail place.invalid("start", "must be on a whole minute") }
  if end != end.round_down(1m) { fail place.invalid("end", "must be on a whole minute") }
  if end <= start { fail place.invalid("end", "must be after start") }
}

// A longer swap or page is taken for a mistyped date, which would take over the rotation, or break
// every night that it spans. The table of pages has this limit too, and reports rely on that. The
// table of swaps doesn't, and may have longer ones.
pub const max_length = 24h * 31

pub fn check_length(place: Place, start: Moment, end: Moment) {
  claim succeeds == (end - start <= 24h * 31)

  if end - start > max_length { fail place.invalid("end", "must be within 31 days of start") }
}

pub fn check_new_id(place: Place, edit seen: Set<Text>, id: Str) {
  if seen.has(id) { fail place.invalid("id", "is in this upload twice") }
  seen.add(id)
}

pub fn known_engineers(edit tx: Tx, lead: access.Lead) -> Set<Text> {
  Set.of(tx.all<Text>("select name from {access.engineers(lead)}"))
}
