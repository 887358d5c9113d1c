// Reads what a report needs from the database, and puts it in whole minutes.
import sql { Row }
import server/db { Tx }
import ./access
import ./burden { Period }
import ./charges { Page }
import ./pages
import ./policy { Policy }
import ./roster { Roster, Turn }
import ./spans { Minute, Span, minutes_per_day }
import ./workload { Assigned }

// What happens this near a period can change its report. A night can begin a day before its date
// and a weekend ends a day after its Saturday. Add up to 14 hours of offset, and a merge gap.
const margin_days = 3

data StoredTurn is Row { rotation: Text, engineer: Text, starts_at: Moment, ends_at: Moment }

data StoredPage is Row {
  rotation: Text,
  id: Text,
  system: Text,
  starts_at: Moment,
  ends_at: Moment,
}

pub type History {
  pub readonly policy: Policy,
  rotations: List<Text>,
  shifts: List<StoredTurn>,
  swaps: List<StoredTurn>,
  pages: List<StoredPage>,
  elapsed: Span?,  // The period and its margins, as far as the present minute.
}

pub fn load(edit tx: Tx, period: Period) -> History {
  from = moment_of((period.first - margin_days) * minutes_per_day)
  to = moment_of((period.end + margin_days) * minutes_per_day)
  fired = tx.all<StoredPage>("""
    select * from {access.pages()}
    where starts_at >= {from - pages.longest_page} and starts_at < {to} and ends_at >= {from}
    order by starts_at, rotation collate "C", id collate "C"
    """)

  // Blame goes by when each page reached its holder, which may be well before the period.
  since = min(from, fired.first()?.starts_at else from)
  History {
    policy: policy.load(edit tx),
    rotations: tx.all<Text>("select name from {access.rotations()}"),
    shifts: tx.all<StoredTurn>(
      "select * from {access.shifts()} where starts_at < {to} and ends_at > {since}"
    ),
    swaps: tx.all<StoredTurn>("""
      select * from {access.swaps()} where starts_at < {to} and ends_at > {since} order by position
      """),
    pages: fired,
    elapsed: Span.between(minute_of(from), min(minute_of(to), minute_of(Clock.now()) + 1)),
  }
}

pub fn History.assign(self) -> Assigned {
  (shifts, swaps) = (by_rotation(@shifts), by_rotation(@swaps))
  var rosters = Map<Text, Roster>()
  for name in @rotations {
    rosters[name] = Roster(shifts.get(name) else [], swaps.get(name) else [])
  }

  fired = @pages.map(page => Page {
    rotation: page.rotation,
    id: page.id,
    system: page.system,
    span: minutes_touched(page.starts_at, page.ends_at),
  })

  workload.assign(rosters, fired, @elapsed, @policy.merge_gap_minutes)
}

fn by_rotation(stored: [StoredTurn]) -> Map<Text, List<Turn>> {
  var turns = Map<Text, List<Turn>>()
  for turn in stored {
    span = minutes_touched(turn.starts_at, turn.ends_at)
    turns.get_or_insert(turn.rotation, []).push(Turn { engineer: turn.engineer, span })
  }

  turns
}

// A minute that's begun counts in full. A page that ends as it fires still woke someone, so it has
// the minute that it's in.
fn minutes_touched(start: Moment, end: Moment) -> Span {
  first = minute_of(start)
  Span { start: first, end: max(first + 1, end.micros().ceil_div(micros_per_minute)) }
}

const micros_per_minute = 60_000_000

fn minute_of(moment: Moment) -> Minute { moment.micros().floor_div(micros_per_minute) }

pub fn moment_of(minute: Minute) -> Moment { Moment.from_seconds(minute * 60) }
