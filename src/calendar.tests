import time

fn routine(from: Day, hours_ahead: Int, bed_hour: Int, wake_hour: Int) -> Routine {
  Routine { from, offset: hours_ahead * 60, bedtime: bed_hour * 60, wake_time: wake_hour * 60 }
}

fn calendar_of(routines: [Routine]) -> Calendar {
  Calendar.of(routines) else panic("there's a routine")
}

// In hours since day 0 began in UTC.
fn hours(start: Int, end: Int) -> Span { Span { start: start * 60, end: end * 60 } }

test "a night is dated by the day on which it ends" {
  expect calendar_of([routine(0, 0, 23, 7)]).night(0) == hours(-1, 7)
  expect calendar_of([routine(0, 0, 1, 9)]).night(0) == hours(1, 9)
  expect calendar_of([routine(0, 0, 16, 0)]).night(0) == hours(-8, 0)
  expect calendar_of([routine(0, 9, 23, 7)]).night(0) == hours(-10, -2)
  expect calendar_of([routine(0, -8, 23, 7)]).night(0) == hours(7, 15)
}

test "a new routine leaves earlier days alone, and the first covers the past" {
  moved = calendar_of([routine(2, 2, 23, 7), routine(1, 0, 23, 7)])
  expect moved.night(-1) == hours(-25, -17)
  expect moved.night(1) == hours(23, 31)
  expect moved.night(2) == hours(45, 53)
  expect moved.days(1, 2) == hours(24, 46)
}

test "daylight saving takes an hour from one night and day, and gives it back to another" {
  (bed_hour, day) = (each(23, 0, 1), each(9..24))
  seasons = calendar_of([
    routine(0, 0, bed_hour, 7),
    routine(10, 1, bed_hour, 7),
    routine(20, 0, bed_hour, 7),
  ])
  gained = if day == 10 { -1 } else if day == 20 { 1 } else { 0 }
  expect seasons.night(day)?.minutes() == ((7 - bed_hour).floor_mod(24) + gained) * 60
  expect seasons.days(day, day + 1)?.minutes() == (24 + gained) * 60
}

test "sleeping hours that daylight saving skips are no night, and cut no other short" {
  skipped = calendar_of([routine(0, 0, 1, 2), routine(1, 1, 1, 2), routine(2, 1, 1, 0)])
  expect skipped.night(1) is none and skipped.night(2) == hours(24, 47)
}

test "new hours that reach back into the last night start when it ends" {
  expect calendar_of([routine(0, 0, 14, 22), routine(1, 0, 20, 4)]).night(1) == hours(22, 28)
}

test "crossing the date line skips a day and a night" {
  moved = calendar_of([routine(0, -12, 23, 7), routine(1, 14, 23, 7)])
  expect moved.days(0, 1) is none and moved.days(1, 2) == hours(12, 34)
  expect moved.night(0) == hours(11, 19) and moved.night(1) is none
}

test "weekdays agree with the library's" {
  day = each(-10..10)
  weekday = time.date(Moment.epoch() + 24h * day).weekday()
  expect is_monday(day) == (weekday == 1) and is_saturday(day) == (weekday == 6)
}
