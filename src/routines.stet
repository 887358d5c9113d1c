// Engineers record their time offsets and sleeping hours. Each record is dated, so that a move or
// daylight saving time doesn't change how earlier nights are judged.
import error
import json { Json }
import sql { Row }
import time { Date }
import server/db { Tx }
import server/row
import server/verbs { Verbs }
import ./access { Lead, SelfOrLead, Teammate }
import ./calendar { Calendar, MinuteOfDay, Offset, Routine }
import ./dates { StoredDate }

pub fn add_routes(edit router: access.Router) {
  router.query("GET /engineers/:name/routines", list_routines)
  router.change("PUT /engineers/:name/routines/:from", put_routine)
  router.change("DELETE /engineers/:name/routines/:from", delete_routine)
}

const max_routines_per_engineer = 1000

// A longer night is taken for a time on the 12-hour clock. The table has no such limit, and may
// have longer ones.
const max_sleep_minutes = 14 * 60

// Written as 23:30.
data ClockTime { minute: MinuteOfDay }

ClockTime is Shown, FromText {
  misfit = "must be a time from 00:00 to 23:59"
  fn text(self) -> Text { hours_and_minutes(@minute) }
  fn read(text: Str) -> ClockTime? { ClockTime { minute: try parse_hours_and_minutes(text) } }
}

// Written as +05:30 or -08:00.
data UtcOffset { minutes: Offset }

UtcOffset is Shown, FromText {
  misfit = "must be an offset from -12:00 to +14:00"

  fn text(self) -> Text {
    sign = if @minutes < 0 { "-" } else { "+" }
    "{sign}{hours_and_minutes(@minutes.abs())}"
  }

  fn read(text: Str) -> UtcOffset? {
    minutes: Int = if text.strip_prefix("-") is some(behind) {
      -(try parse_hours_and_minutes(behind))
    } else {
      try parse_hours_and_minutes(try text.strip_prefix("+"))
    }

    UtcOffset { minutes: try Offset.of(minutes) }
  }
}

fn hours_and_minutes(minutes: Int) -> Text {
  "{(minutes / 60).zero_pad(2)}:{(minutes % 60).zero_pad(2)}"
}

fn parse_hours_and_minutes(text: Str) -> MinuteOfDay? {
  if text.size != 5 { return none }
  shown = try time.TimeOfDay.parse(text)
  shown.hour * 60 + shown.minute
}

data Hours is Json { utc_offset: UtcOffset, bedtime: ClockTime, wake_time: ClockTime }

data Recorded is Json {
  from: Date,
  utc_offset: UtcOffset,
  bedtime: ClockTime,
  wake_time: ClockTime,
}

Recorded is Row { from as "from_day" }

fn Recorded.routine(self) -> Routine {
  Routine {
    from: @from.day_number(),
    offset: @utc_offset.minutes,
    bedtime: @bedtime.minute,
    wake_time: @wake_time.minute,
  }
}

// Returns none if they have recorded nothing.
pub fn calendar_of(edit tx: Tx, caller: SelfOrLead) -> Calendar? {
  Calendar.of(
    tx.all<Recorded>("select * from {access.routines(caller)}").map(each => each.routine())
  )
}

data RoutineRow is Row { engineer: Text, recorded: Recorded }

// By name, for those who have recorded a routine.
pub fn all_calendars(edit tx: Tx, lead: Lead) -> Map<Text, Calendar> {
  by_engineer(tx.all<RoutineRow>("select * from {access.all_routines(lead)}"))
}

// The same, for those whose routines the caller may see.
pub fn visible_calendars(edit tx: Tx, caller: Teammate) -> Map<Text, Calendar> {
  by_engineer(tx.all<RoutineRow>("select * from {access.visible_routines(caller)}"))
}

fn by_engineer(stored: [RoutineRow]) -> Map<Text, Calendar> {
  var calendars = Map<Text, Calendar>()
  for engineer, theirs in stored.group_by(each => copy each.engineer) {
    calendars[engineer] =
      Calendar.of(theirs.map(each => each.recorded.routine())) else panic("a group isn't empty")
  }

  calendars
}

data Routines is Json { routines: List<Recorded> }

fn list_routines(caller: SelfOrLead, edit tx: Tx) -> Routines {
  Routines {
    routines: tx.all<Recorded>("select * from {access.routines(caller)} order by from_day"),
  }
}

fn put_routine(caller: SelfOrLead, edit tx: Tx, from: StoredDate, hours: Hours) -> Recorded {
  // They're up for at least ten hours a day.
  claim if succeeds {
    (bedtime, wake_time) = (hours.bedtime.minute, hours.wake_time.minute)
    wake_time + 10 * 60 <= if wake_time < bedtime { bedtime } else { bedtime + 24 * 60 }
  }

  hours.check()
  check_quota(edit tx, caller, from)
  save(edit tx, caller, from, hours)
  Recorded {
    from,
    utc_offset: hours.utc_offset,
    bedtime: hours.bedtime,
    wake_time: hours.wake_time,
  }
}

fn Hours.check(self) {
  claim succeeds == (0 < calendar.sleep_minutes(@bedtime.minute, @wake_time.minute) <= 14 * 60)

  if @bedtime == @wake_time { fail invalid_wake_time("can't be the same as bedtime") }
  if calendar.sleep_minutes(@bedtime.minute, @wake_time.minute) > max_sleep_minutes {
    fail invalid_wake_time(
      "must be within 14 hours after bedtime, and times are on the 24-hour clock"
    )
  }
}

fn invalid_wake_time(take reason: error.Sentence) -> error.Error {
  error.with_field(error.bad_request(reason), "wake_time")
}

// A routine that replaces another needs no more room.
fn check_quota(edit tx: Tx, caller: SelfOrLead, from: StoredDate) {
  others = row.required(
    tx.one<Int>("select count(*) from {access.routines(caller)} where from_day <> {from}")
  )
  if others >= max_routines_per_engineer {
    fail error.conflict("This engineer has too many routines.", code: "too_many_routines")
  }
}

fn save(edit tx: Tx, caller: SelfOrLead, from: StoredDate, hours: Hours) {
  tx.execute("""
    insert into {access.routines(caller)} (engineer, from_day, utc_offset, bedtime, wake_time)
    values ({caller.engineer}, {from}, {hours.utc_offset}, {hours.bedtime}, {hours.wake_time})
    on conflict (engineer, from_day) do update
    set utc_offset = excluded.utc_offset, bedtime = excluded.bedtime, wake_time = excluded.wake_time
    """)
}

fn delete_routine(caller: SelfOrLead, edit tx: Tx, from: StoredDate) {
  tx.must_change("delete from {access.routines(caller)} where from_day = {from}")
}
