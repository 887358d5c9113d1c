// The names by which requests and uploads refer to things.
import server/http

// An engineer's or a rotation's name. It has one spelling, and needs no escaping in a path.
pub type Name = Text
  where is_name(it), "must be 1 to 100 of a-z, 0-9 and .-_@+, and begin with a letter or a digit"

// The uploader's own id for a swap or a page, or a system's name. It's compared as it's spelled.
// Postgres can't store a NUL.
pub type Label = Text
  where 1 <= it.char_count() <= 200 and not it.has(0), "must be 1 to 200 characters, with no NUL"

// Names a swap or a page in the query string, since some ids wouldn't be allowed in a path.
pub data Which is http.Query { id: Label }

fn is_name(text: Str) -> Bool {
  first = text.get(0) else return false
  text.size <= 100 and is_plain(first) and text.bytes.all(b => is_plain(b) or ".-_@+".has(b))
}

fn is_plain(byte: u8) -> Bool { byte is 'a'..='z' | '0'..='9' }

expect is_name("ann") and is_name("ann.lee+ops@example.com") and is_name("2nd-line")
expect not is_name(each("", "Ann", "..", "ann lee", "a/b", ":admin"))
