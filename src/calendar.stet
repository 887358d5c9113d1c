// One person's local days and nights, as spans of UTC.
import ./spans { Minute, Span, minutes_per_day }

// Days since 1970-01-01, by a local calendar. The range has room for all years up to 9999.
pub type Day = Int where -(1 << 24) <= it <= 1 << 24

// Minutes ahead of UTC. The world's clocks run from -12:00 to +14:00.
pub type Offset = Int where -12 * 60 <= it <= 14 * 60

pub type MinuteOfDay = Int where 0 <= it < minutes_per_day

// A person's offset and sleeping hours, from one day until their next routine.
pub data Routine { from: Day, offset: Offset, bedtime: MinuteOfDay, wake_time: MinuteOfDay }
  where bedtime != wake_time

// From bedtime to wake time, on a night when the clocks don't change.
pub fn sleep_minutes(bedtime: MinuteOfDay, wake_time: MinuteOfDay) -> MinuteOfDay {
  (wake_time - bedtime).floor_mod(minutes_per_day)
}

pub type Calendar { routines: List<Routine> }
  claim @routines.size > 0
  claim every j in 0..@routines.size {
    every i in 0..j { @routines[i].from <= @routines[j].from }
  }

// Returns none if there are no routines, since nobody's hours are guessed.
pub fn Calendar.of(routines: [Routine]) -> Calendar? {
  claim match result {
    some(calendar) => is_permutation(calendar.routines, routines)
    none => routines.is_empty()
  }

  if routines.is_empty() { return none }
  Calendar { routines: routines.sorted_by(routine => routine.from) }
}

// The latest routine to have begun. The first also covers all the days before it, so that pages
// from before someone signed up can be judged.
fn Calendar.routine_on(self, day: Int) -> Routine {
  claim @routines.has(result)
  claim every other in @routines {
    if other.from <= day { other.from <= result.from <= day } else { result.from <= other.from }
  }

  begun = @routines.partition_point(routine => routine.from <= day)
  @routines[if begun == 0 { 0 } else { begun - 1 }]
}

// The offset at this many minutes from the day's midnight, which is negative on the evening before.
// A change of up to an hour is taken for daylight saving, which comes at 02:00. A larger one is a
// move, and they're taken to have spent the whole night in the new place.
fn Calendar.offset_at(self, day: Int, time_of_day: Int) -> Offset {
  (before, after) = (@routine_on(day - 1).offset, @routine_on(day).offset)
  if (after - before).abs() <= 60 and time_of_day < 2 * 60 { before } else { after }
}

// The minute at which the person's clock shows this time of this day.
spec fn Calendar.local(self, day: Int, time_of_day: Int) -> Int {
  day * 1440 + time_of_day - @offset_at(day, time_of_day)
}

// They set their clock forward by over a day as this day began, and so missed the one before.
spec fn Calendar.skips_to(self, day: Int) -> Bool {
  @offset_at(day, 0) - @offset_at(day - 1, 0) > 1440
}

// Bedtime is on the evening before, unless it's between midnight and waking.
spec fn Calendar.bedtime(self, day: Int) -> Int {
  routine = @routine_on(day)
  @local(
    day,
    if routine.bedtime < routine.wake_time { routine.bedtime } else { routine.bedtime - 1440 },
  )
}

spec fn Calendar.wake_time(self, day: Int) -> Int { @local(day, @routine_on(day).wake_time) }

fn Calendar.minute_at(self, day: Int, time_of_day: Int) -> Minute {
  day * minutes_per_day + time_of_day - @offset_at(day, time_of_day)
}

// Someone who crosses the date line can have a midnight that comes before the previous day's. That
// day then has no minutes, and the next begins when it would have.
pub fn Calendar.start_of(self, day: Day) -> Minute {
  claim result == @local(if @skips_to(day) { day - 1 } else { day }, 0)

  max(@minute_at(day - 1, 0), @minute_at(day, 0))
}

// The days from `first` up to `end`, which isn't one of them.
pub fn Calendar.days(self, first: Day, end: Day) -> Span? {
  claim every minute: Int {
    (result is some(span) and span.has(minute)) == (@start_of(first) <= minute < @start_of(end))
  }

  claim if not @skips_to(first) and not @skips_to(end) {
    every minute: Int {
      (result is some(span) and span.has(minute)) == (@local(first, 0) <= minute < @local(end, 0))
    }
  }

  Span.between(@start_of(first), @start_of(end))
}

// Returns none if they're so short that daylight saving skips them.
fn Calendar.sleeping_hours(self, day: Int) -> Span? {
  routine = @routine_on(day)
  length = sleep_minutes(routine.bedtime, routine.wake_time)
  Span.between(@minute_at(day, routine.wake_time - length), @minute_at(day, routine.wake_time))
}

// The first minute, from this one on, that comes after the day's sleeping hours.
fn Calendar.when_up(self, day: Int, minute: Minute) -> Minute {
  max(minute, @sleeping_hours(day)?.end else minute)
}

// The sleeping hours that end on this day. After a change of routine they could reach back into an
// earlier night, so they're cut short there, and may have no minutes left.
pub fn Calendar.night(self, day: Day) -> Span? {
  // It has just the minutes of that day's sleeping hours, by their clock, that come after they got
  // up on the days before, if they slept then.
  claim every minute: Int {
    (result is some(night) and night.has(minute))
      == (@bedtime(day) <= minute < @wake_time(day)
        and every earlier in day - 3..day { @wake_time(earlier) <= max(minute, @bedtime(earlier)) })
  }

  // The person's own clock shows their wake time on this day as the night ends. Unless their
  // routine has just changed, it shows their bedtime as the night begins.
  claim if result is some(night) {
    routine = @routine_on(day)
    night.end + @offset_at(day, routine.wake_time) == day * minutes_per_day + routine.wake_time
      and night.minutes() < minutes_per_day + 60
  }

  claim if every earlier in day - 3..day { @routine_on(earlier) == @routine_on(day) } {
    routine = @routine_on(day)
    result is some(night)
      and (night.start + routine.offset).floor_mod(minutes_per_day) == routine.bedtime
  }

  hours = try @sleeping_hours(day)

  // Offsets differ by 26 hours at most, so no night before these three can end late enough.
  start = @when_up(day - 1, @when_up(day - 2, @when_up(day - 3, hours.start)))
  Span.between(start, hours.end)
}

// However often someone moves or changes their hours, no minute is in two nights or two days.
pub proof fn nights_are_apart(calendar: Calendar, earlier: Day, later: Day) {
  require earlier < later
  claim if calendar.night(earlier) is some(first) and calendar.night(later) is some(second) {
    first.end <= second.start
  }
}

// A night leaves out a minute of its sleeping hours only if an earlier night ends after that.
pub proof fn a_night_is_only_cut_by_another(calendar: Calendar, day: Day, minute: Int) {
  require day - 6 >= -(1 << 24)  // The days before it have to be Days too.
  require calendar.bedtime(day) <= minute < calendar.wake_time(day)
  claim (calendar.night(day) is some(night) and night.has(minute)) or any earlier in day - 6..day {
    calendar.night(earlier) is some(other) and minute < other.end
  }
}

// After a move, the day and the whole of its night go by the new clock, unless that's ahead by more
// than the hours for which they're up.
pub proof fn a_move_goes_by_the_new_clock(calendar: Calendar, day: Day, minute: Int) {
  spec after = calendar.routine_on(day)

  require (after.offset - calendar.routine_on(day - 1).offset).abs() > 60
  require every earlier in day - 4..day {
    before = calendar.routine_on(earlier)
    before.wake_time == after.wake_time
      and after.offset - before.offset <= (after.bedtime - after.wake_time).floor_mod(1440)
  }

  spec shown = minute + after.offset - day * 1440
  spec length = (after.wake_time - after.bedtime).floor_mod(1440)
  claim (calendar.start_of(day) <= minute) == (0 <= shown)
  claim (calendar.night(day) is some(night) and night.has(minute))
    == (after.wake_time - length <= shown < after.wake_time)
}

// When daylight saving begins or ends, people still go by the clock on the wall, which is changed
// as it shows 02:00. Times from 01:00 to 03:00 are left out, since it skips or repeats some of
// those.
pub proof fn daylight_saving_goes_by_the_wall_clock(calendar: Calendar, day: Day, minute: Int) {
  spec before = calendar.routine_on(day - 1)
  spec after = calendar.routine_on(day)

  require every earlier in day - 4..day { calendar.routine_on(earlier) == before }
  require before.bedtime == after.bedtime, before.wake_time == after.wake_time
  require -60 <= after.offset - before.offset <= 60

  // These are in minutes from the day's midnight, so the evening before is negative.
  spec unchanged = minute + before.offset - day * 1440
  spec shown = if unchanged < 120 { unchanged } else { minute + after.offset - day * 1440 }
  spec bedtime = if after.bedtime < after.wake_time { after.bedtime } else { after.bedtime - 1440 }

  claim (calendar.start_of(day) <= minute) == (0 <= shown)
  claim if not 60 < bedtime < 180 and not 60 < after.wake_time < 180 {
    (calendar.night(day) is some(night) and night.has(minute))
      == (bedtime <= shown < after.wake_time)
  }
}

pub proof fn days_are_apart(calendar: Calendar, earlier: Day, later: Day, end: Day) {
  require earlier < later
  claim calendar.start_of(earlier) <= calendar.start_of(later)
  claim if calendar.days(earlier, earlier + 1) is some(first)
      and calendar.days(later, end) is some(second) {
    first.end <= second.start
  }
}

// Day 0 was a Thursday.
pub fn is_monday(day: Day) -> Bool { day.floor_mod(7) == 4 }
pub fn is_saturday(day: Day) -> Bool { day.floor_mod(7) == 2 }
