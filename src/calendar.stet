// One person's local days and nights, as spans of UTC.
import ./spans { Minute, Span, minutes_per_day }

// Days since 1970-01-01, by a local calendar. The range has room for all years up to 9999.
pub type Day = Int where -(1 << 24) <= it <= 1 << 24

// Minutes ahead of UTC. The world's clocks run from -12:00 to +14:00.
pub type Offset = Int where -12 * 60 <= it <= 14 * 60

pub type MinuteOfDay = Int where 0 <= it < minutes_per_day

// A person's offset and sleeping hours, from one day until their next routine.
pub data Routine { from: Day, offset: Offset, bedtime: MinuteOfDay, wake_time: MinuteOfDay }
  where bedtime != wake_time

pub type Calendar { routines: List<Routine> }
  claim @routines.size > 0
  claim every j in 0..@routines.size {
    every i in 0..j { @routines[i].from <= @routines[j].from }
  }

// Returns none if there are no routines, since nobody's hours are guessed.
pub fn Calendar.of(routines: [Routine]) -> Calendar? {
  claim match result {
    some(calendar) => is_permutation(calendar.routines, routines)
    none => routines.is_empty()
  }

  if routines.is_empty() { return none }
  Calendar { routines: routines.sorted_by(routine => routine.from) }
}

// The latest routine to have begun. The first also covers all the days before it, so that pages
// from before someone signed up can be judged.
fn Calendar.routine_on(self, day: Int) -> Routine {
  claim @routines.has(result)
  claim every other in @routines {
    if other.from <= day { other.from <= result.from <= day } else { result.from <= other.from }
  }

  begun = @routines.partition_point(routine => routine.from <= day)
  @routines[if begun == 0 { 0 } else { begun - 1 }]
}

fn Calendar.midnight(self, day: Int) -> Minute { day * minutes_per_day - @routine_on(day).offset }

// Someone who crosses the date line can have a midnight that comes before the previous day's. That
// day then has no minutes, and the next begins when it would have.
pub fn Calendar.start_of(self, day: Day) -> Minute { max(@midnight(day - 1), @midnight(day)) }

// The days from `first` up to `end`, which isn't one of them.
pub fn Calendar.days(self, first: Day, end: Day) -> Span? {
  Span.between(@start_of(first), @start_of(end))
}

fn Calendar.waking(self, day: Int) -> Minute { @midnight(day) + @routine_on(day).wake_time }

// The sleeping hours that end on this day. After a change of routine they could reach back into an
// earlier night, so they're cut short there, and may have no minutes left.
pub fn Calendar.night(self, day: Day) -> Span? {
  // The person's own clock shows their wake time on this day as the night ends. Unless their
  // routine has just changed, it shows their bedtime as the night begins.
  claim if result is some(night) {
    routine = @routine_on(day)
    night.end + routine.offset == day * minutes_per_day + routine.wake_time
      and night.minutes() < minutes_per_day
  }

  claim if every earlier in day - 3..day { @routine_on(earlier) == @routine_on(day) } {
    routine = @routine_on(day)
    result is some(night)
      and (night.start + routine.offset).floor_mod(minutes_per_day) == routine.bedtime
  }

  routine = @routine_on(day)
  length = (routine.wake_time - routine.bedtime).floor_mod(minutes_per_day)

  // Offsets differ by 26 hours at most, so no night before these three can end late enough.
  last_waking = max(@waking(day - 1), max(@waking(day - 2), @waking(day - 3)))
  Span.between(max(@waking(day) - length, last_waking), @waking(day))
}

// However often someone moves or changes their hours, no minute is in two nights or two days.
pub proof fn nights_are_apart(calendar: Calendar, earlier: Day, later: Day) {
  require earlier < later
  claim if calendar.night(earlier) is some(first) and calendar.night(later) is some(second) {
    first.end <= second.start
  }
}

pub proof fn days_are_apart(calendar: Calendar, earlier: Day, later: Day, end: Day) {
  require earlier < later
  claim calendar.start_of(earlier) <= calendar.start_of(later)
  claim if calendar.days(earlier, earlier + 1) is some(first)
      and calendar.days(later, end) is some(second) {
    first.end <= second.start
  }
}

// Day 0 was a Thursday.
pub fn is_monday(day: Day) -> Bool { day.floor_mod(7) == 4 }
pub fn is_saturday(day: Day) -> Bool { day.floor_mod(7) == 2 }
