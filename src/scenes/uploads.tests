// The rules that several kinds of upload share: their ids, their lengths and their years.
import time
import server/scenarios { Reply }
import server/test_db
import ../main { with_server }
import ../names { Label }
import ./helpers/fixtures { set_up_team, with_anns_year }
import ./helpers/replies { is_refused, moment, times_in }
import ./helpers/requests {
  add_engineer, admin, as_offset, page, post_pages, post_swaps, put_shifts, shift, swap,
}
import ./helpers/tables { is_accepted, stored }

with scenarios

test "any text that a Label allows is stored as it's spelled" {
  set_time_limit(5m)
  with_server(() => {
    _ = (add_engineer("ann"), put_shifts([]))
    codes = List.filled_by(256, code => code) + [0x2028, 0xfeff, 0xfffd, 0xffff, 0x10_ffff]
    longest = codes.map(code => "{Char.of(u32(code)) else panic("it's a character")}".repeat(200))
    labels = longest.filter(text => Label.of(text) is not none)
    expect labels.size >= codes.size - 1

    expect post_swaps(labels.map(id => swap(id, "ann", "02T00:00", "03T00:00"))).status() == 204
    expect post_pages(labels.map(id => page(id, id, "02T03:00", "02T03:10"))).status() == 204
    expect stored("select id from swap order by position") == labels
    expect stored("select id from page where system = id").sorted() == labels
  })
}

test "an item with several faults is refused for the first, and an unknown rotation before any" {
  with_anns_year(() => {
    (new_year, half_a_minute_on) = ("01-01T00:00", "2026-01-01T00:00:30Z")
    to_nobody = swap("s", "nobody", half_a_minute_on, "03-01T00:00")
    inside_a_minute = swap("s", "bo", half_a_minute_on, "03-01T00:00")
    long_swap = swap("s", "bo", new_year, "03-01T00:00")
    expect is_refused(post_swaps([to_nobody]), "swaps[0].engineer")
    expect is_refused(post_swaps([inside_a_minute]), "swaps[0].start")
    expect post_swaps([long_swap]).text_at("error")
      == "swaps[0].end: must be within 31 days of start"

    unfinished = page("p", "db", new_year, "2126-01-01T00:00:00Z")
    long_page = page("p", "db", new_year, "03-01T00:00")
    expect post_pages([unfinished]).text_at("error") == "pages[0].end: can't be in the future"
    expect post_pages([long_page]).text_at("error")
      == "pages[0].end: must be within 31 days of start"

    for bad in [to_nobody, inside_a_minute, long_swap] {
      expect post_swaps([bad], "unknown").status() == 404
    }

    for bad in [unfinished, long_page] { expect post_pages([bad], "unknown").status() == 404 }
  })
}

// ## Lengths

type Dated = shifts | swaps | pages

// Uploads a good item, and then one with these times. A page corrects one that's stored, and so
// does a swap if one has been sent before.
fn Dated.send(self, start: Str, end: Str) -> Reply {
  match self {
    :shifts => put_shifts([shift("ann", "01T09:00", "02T09:00"), shift("bo", start, end)])
    :swaps => post_swaps([swap(start, "bo", "01T09:00", "02T09:00"), swap("s", "bo", start, end)])
    :pages => post_pages([page(start, "db", "01T09:00", "01T09:10"), page("p1", "db", start, end)])
  }
}

test "only a shift lasts over 31 days, whichever part of a date is mistyped" {
  set_time_limit(5m)
  list = each(Dated.all)
  (start, end) = ("2026-10-04T18:00:00Z", "2026-11-04T19:00:00+01:00")  // It's just 31 days.
  slips: List<(Text, Text)> = [
    ("2026-10", "2025-10"),
    ("2026-10", "2016-10"),
    ("2026-10", "0226-10"),
    ("2026-10", "2026-01"),
    ("10-04", "10-03"),
    ("T18:00", "T17:59"),
    ("Z", "+00:01"),
    ("2026-11", "2026-12"),
    ("11-04", "11-14"),
    ("T19:00", "T19:01"),
    ("+01:00", "-01:00"),
  ]
  with_anns_year(() => {
    // Each slip is tried before the item has been sent right, and after.
    for _ in 0..2 {
      for (meant, typed) in slips {
        before = test_db.read_rows()
        reply = list.send(start.replace(meant, typed), end.replace(meant, typed))
        if list == :shifts {
          expect reply.status() == 204
        } else {
          expect is_refused(reply, "{list.name}[1].end") and test_db.read_rows() == before
        }
      }

      expect list.send(start, end).status() == 204
    }
  })
}

test "the database refuses part of a minute in a turn, and a page of over 31 days" {
  with_server(() => {
    _ = (set_up_team(), post_swaps([swap("1", "bo", "02T00:00", "03T00:00")]))
    expect not is_accepted("update shift set starts_at = starts_at + interval '1 ms'")
    expect not is_accepted("update shift set ends_at = ends_at - interval '1 s'")
    expect not is_accepted("update swap set starts_at = starts_at + interval '1 s'")
    expect not is_accepted("update swap set ends_at = ends_at + interval '1 ms'")
    expect is_accepted("update swap set ends_at = ends_at + interval '1 minute'")

    expect post_pages([page("1", "db", "2027-01-02T03:00:00Z", "02T03:00")]).status() == 204
    expect not is_accepted("update page set ends_at = ends_at + interval '1 ms'")
    expect is_accepted("update page set ends_at = ends_at - interval '1 ms'")
  })
}

// ## Years

test "an offset can't take a time outside the years 0001 to 9999" {
  with_anns_year(() => {
    endless = shift("ann", "01-01T00:00", "9999-12-31T23:59:00-12:00")
    expect is_refused(put_shifts([endless]), "shifts[0].end")
    expect put_shifts([endless.replace("-12:00", "Z")]).status() == 204
    expect admin().get("/rotations/primary").text_at("shifts.0.end") == "9999-12-31T23:59:00.000Z"

    late = swap("s", "bo", "9999-12-31T12:00:00-08:00", "9999-12-31T20:00:00-08:00")
    expect is_refused(post_swaps([late]), "swaps[0].end")

    early = page("p", "db", "0001-01-01T13:50:00+14:00", "0001-01-01T14:10:00+14:00")
    expect is_refused(post_pages([early]), "pages[0].start")
    expect is_refused(post_pages([early.replace("0001-01-01T1", "0000-01-01T0")]), "pages[0].start")
    just_before = page("p", "db", "0000-12-31T23:59:59.9999999Z", "0001-01-01T00:10:00Z")
    expect is_refused(post_pages([just_before]), "pages[0].start")
    expect post_pages([page("p", "db", "0001-01-01T00:00:00Z", "0001-01-01T00:10:00Z")]).status()
      == 204
  })
}

// As a clock that's this many minutes ahead of UTC shows it.
fn at_offset(at: Moment, minutes: Int) -> Text {
  "{at + 1m * minutes}".replace("Z", as_offset(minutes))
}

test "a time at either end of the calendar is refused by name, or comes back as RFC 3339" {
  set_time_limit(5m)
  (list, offset) = (each(Dated.all), each(-1439, -720, -1, 0, 1, 840, 1439))
  (first, last) = (moment("0001-01-01T00:00:00Z"), moment("9999-12-31T23:59:00Z"))
  (inside, outside) = ([first, last], [first - 24h * 366 - 1m, first - 1m, last + 1m, last + 12h])
  with_anns_year(() => {
    before = test_db.read_rows()
    for at in outside {
      bad = at_offset(at, offset)
      expect is_refused(list.send(bad, at_offset(at + 1m, offset)), "{list.name}[1].start")
      for good in inside.map(each => "{each}") {
        expect is_refused(list.send(bad, good), "{list.name}[1].start")
        expect is_refused(list.send(good, bad), "{list.name}[1].end")
      }
    }

    expect test_db.read_rows() == before

    // A page can't be in the future, and no time can be written with a year past 9999.
    for start in [first, last - 24h] {
      end = start + 24h
      if start > first and (list == :pages or offset > 0) { continue }
      expect list.send(at_offset(start, offset), at_offset(end, offset)).status() == 204

      day = time.date(start)
      shown = times_in([
        "/rotations/primary",
        "/rotations/primary/swaps",
        "/rotations/primary/pages",
        "/rotations/primary/pages/cost?id=p1",
        "/engineers/bo/report?from={day}&to={time.date(end)}",
      ])
      expect shown.has(start) and shown.has(end)
    }
  })
}
