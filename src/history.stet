// Reads what a report needs from the database, and puts it in whole minutes.
import sql { Row }
import server/db { Tx }
import ./access
import ./calendar { Calendar, Day }
import ./charges { PageInMinutes, Rosters }
import ./dates { Period }
import ./interruptions { Gap }
import ./policy { Policy }
import ./roster { Roster, Turn }
import ./spans { Minute, Span, minutes_per_day }
import ./uploads
import ./workload { Assigned }

// What happens this near a period can change its report. A night can begin a day before its date
// and a weekend ends a day after its Saturday. Add up to 14 hours of offset, and a merge gap.
const margin_days = 3

fn with_margins(period: Period) -> Span {
  Span {
    start: (period.first - margin_days) * minutes_per_day,
    end: (period.end + margin_days) * minutes_per_day,
  }
}

// Whatever someone's calendar, the margins have room for a day's night, for the day and the next,
// and for the pages that could merge across those.
pub proof fn the_margins_are_enough(period: Period, calendar: Calendar, day: Day, gap: Gap) {
  require period.first <= day < period.end, day + 2 <= 1 << 24

  spec first = with_margins(period).start + gap + 1
  spec end = with_margins(period).end - gap - 1
  claim if calendar.night(day) is some(night) { first < night.start and night.end < end }
  claim first < calendar.start_of(day) and calendar.start_of(day + 2) < end
}

data StoredTurn is Row { rotation: Text, engineer: Text, starts_at: Moment, ends_at: Moment }

data StoredPage is Row {
  rotation: Text,
  id: Text,
  system: Text,
  starts_at: Moment,
  ends_at: Moment,
}

pub type History {
  pub readonly policy: Policy,
  rotations: List<Text>,
  shifts: List<StoredTurn>,
  swaps: List<StoredTurn>,
  pages: List<StoredPage>,
  elapsed: Span?,  // The period and its margins, as far as the present minute.
}

pub fn load(edit tx: Tx, period: Period, policy: Policy) -> History {
  window = with_margins(period)
  (from, to) = (moment_of(window.start), moment_of(window.end))
  fired = tx.all<StoredPage>("""
    select * from {access.pages()}
    where starts_at >= {from - uploads.max_length} and starts_at < {to} and ends_at >= {from}
    order by starts_at, rotation collate "C", id collate "C"
    """)

  // Blame goes by when each page reached its holder, which may be well before the period.
  since = min(from, fired.first()?.starts_at else from)
  History {
    policy,
    rotations: tx.all<Text>("select name from {access.rotations()}"),
    shifts: tx.all<StoredTurn>(
      "select * from {access.shifts()} where starts_at < {to} and ends_at > {since}"
    ),
    swaps: tx.all<StoredTurn>("""
      select * from {access.swaps()} where starts_at < {to} and ends_at > {since} order by position
      """),
    pages: fired,
    elapsed: Span.between(window.start, min(window.end, minute_of(Clock.now()) + 1)),
  }
}

pub fn History.assign(self) -> Assigned {
  workload.assign(@rosters(), @fired(), @elapsed, @policy.merge_gap_minutes)
}

pub fn History.rosters(self) -> Rosters {
  (shifts, swaps) = (by_rotation(@shifts), by_rotation(@swaps))
  var rosters = Map<Text, Roster>()
  for name in @rotations {
    rosters[name] = Roster(shifts.get(name) else [], swaps.get(name) else [])
  }

  rosters
}

// The pages, in the order that they fired.
pub fn History.fired(self) -> List<PageInMinutes> {
  @pages.map(page => PageInMinutes {
    rotation: page.rotation,
    id: page.id,
    system: page.system,
    span: minutes_touched(page.starts_at, page.ends_at),
  })
}

fn by_rotation(stored: [StoredTurn]) -> Map<Text, List<Turn>> {
  var turns = Map<Text, List<Turn>>()
  for turn in stored {
    span = minutes_touched(turn.starts_at, turn.ends_at)
    turns.get_or_insert(turn.rotation, []).push(Turn { engineer: turn.engineer, span })
  }

  turns
}

// A minute that's begun counts in full. A page that ends as it fires still woke someone, so it has
// the minute that it's in.
pub fn minutes_touched(start: Moment, end: Moment) -> Span {
  claim every minute: Minute {
    begins = minute * 60_000_000
    result.has(minute)
      == (start.micros() < begins + 60_000_000
        and (begins < end.micros() or begins <= start.micros()))
  }

  first = minute_of(start)
  Span { start: first, end: max(first + 1, end.micros().ceil_div(micros_per_minute)) }
}

const micros_per_minute = 60_000_000

fn minute_of(moment: Moment) -> Minute { moment.micros().floor_div(micros_per_minute) }

pub fn moment_of(minute: Minute) -> Moment { Moment.from_seconds(minute * 60) }
