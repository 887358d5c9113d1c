import ./calendar { Routine }
import ./charges { PageInMinutes }
import ./roster { Roster, Turn }

const monday = 4
const saturday = 9
const fortnight = Period { first: monday, end: monday + 14 }

// Some minutes from this hour of this day in UTC.
fn at(day: Int, hour: Int, minutes: Int) -> Span {
  start = (day * 24 + hour) * 60
  Span { start, end: start + minutes }
}

// She sleeps from 23:00 to 07:00, and is on call for two weeks from midnight on Monday in UTC.
fn ann(hours_ahead: Int, paged: [Span]) -> Engineer {
  shift = at(monday, 0, 2 * minutes_per_week)
  var rosters = Map<Text, Roster>()
  rosters["primary"] = Roster([Turn { engineer: "ann", span: shift }], [])
  pages = paged.map(span => PageInMinutes { rotation: "primary", id: "", system: "db", span })
  routine = Routine { from: 0, offset: hours_ahead * 60, bedtime: 23 * 60, wake_time: 7 * 60 }
  Engineer {
    calendar: Calendar.of([routine]) else panic("there's a routine"),
    workload: workload.assign(rosters, pages, shift, 15).workloads.get("ann")
      else panic("she's on call"),
    policy: Policy { rest_threshold_minutes: 360, merge_gap_minutes: 15, lost_weekend_minutes: 60 },
  }
}

test "five pages at noon cost no sleep, and one at three in the morning breaks the night" {
  noon = ann(0, List.filled(5, at(monday, 12, 5))).burden(fortnight)
  expect noon
    == Burden { on_call_minutes: 20_160, pages: 5, interruptions: 1, interrupted_minutes: 5 }

  night = ann(0, [at(monday + 1, 3, 5)]).burden(fortnight)
  expect night == Burden {
    ..noon,
    pages: 1,
    disturbed_nights: 1,
    broken_nights: 1,
    sleep_lost_minutes: 5,
    recovery_minutes: 120,
  }
}

test "noon in UTC is three in the morning nine hours west" {
  expect ann(-9, [at(monday + 1, 12, 5)]).burden(fortnight).recovery_minutes == 120
}

test "a weekend is local, and is lost once its interruptions add up to the limit" {
  expect ann(0, [at(saturday, 12, 30), at(saturday + 1, 12, 29)]).burden(fortnight).lost_weekends
    == 0
  expect ann(0, [at(saturday, 12, 30), at(saturday + 1, 12, 30)]).burden(fortnight).lost_weekends
    == 1

  late_on_friday = [at(saturday - 1, 22, 90)]
  expect ann(0, late_on_friday).burden(fortnight).weekend_minutes == 0
  expect ann(1, late_on_friday).burden(fortnight).weekend_minutes == 30
}

test "rates are for each 168 hours on call" {
  burden = ann(0, [at(monday + 1, 3, 5)]).burden(fortnight)
  expect burden.weeks_on_call() == 2.0
  expect burden.weekly_rates() is some(rates)
    and rates.broken_nights == 0.5
    and rates.recovery_minutes == 60.0
  expect Burden {}.weekly_rates() is none
}
