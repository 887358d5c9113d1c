// What a page's cost should be, and why all the pages' costs add up to a report. None of this runs.
part of page_cost

import ./burden { Engineer }
import ./calendar { Day }
import ./charges { are_fair, holds }

// ## The terms of the claims

// The page's dates in UTC and two more on either side, from the first up to the second. This is
// what `dates_around` is checked against, so it mustn't call that.
spec fn days_near(page: Span) -> (Int, Int) {
  (page.start.floor_div(1440) - 2, page.end.floor_div(1440) + 3)
}

spec fn was_reached(rosters: Rosters, page: PageInMinutes, name: Str) -> Bool {
  any minute in page.span.start..page.span.end { holds(rosters, page, name, minute) }
}

// How many of someone's minutes are blamed on the page at this position.
spec fn blamed_minutes(theirs: Interruptions, position: Int, page: Span, gap: Int) -> Int {
  theirs.page_minutes(position, page.start - gap, page.end)
}

// How many of those are in the night that ends on this day.
spec fn blamed_in_night(theirs: Interruptions, position: Int, calendar: Calendar, day: Int) -> Int {
  date = Day.of(day) else return 0
  night = calendar.night(date) else return 0
  theirs.page_minutes(position, night.start, night.end)
}

// How many of those are in any night.
spec fn blamed_sleep(theirs: Interruptions, position: Int, page: Span, calendar: Calendar) -> Int {
  (first, end) = days_near(page)
  range_list(first, end).sum(day => blamed_in_night(theirs, position, calendar, day))
}

// The cost has the minutes and the sleep that are blamed on the page at this position.
spec fn matches_blame(
  cost: Cost,
  theirs: Interruptions,
  position: Int,
  page: Span,
  gap: Int,
  calendars: Map<Text, Calendar>,
) -> Bool {
  cost.interrupted_minutes == blamed_minutes(theirs, position, page, gap)
    and match calendars.get(cost.name) {
      some(calendar) => cost.sleep_lost_minutes is some(lost)
        and lost == blamed_sleep(theirs, position, page, calendar)
      none => cost.sleep_lost_minutes is none
    }
}

// How many of the minutes are in the night that ends on this day.
spec fn minutes_in_night(minutes: Timeline, calendar: Calendar, day: Int) -> Int {
  date = Day.of(day) else return 0
  night = calendar.night(date) else return 0
  minutes.minutes_between(night.start, night.end)
}

// ## Adding up

// What all the pages cost someone is what's in their report, if that has all of the pages' dates.
pub proof fn costs_add_up(
  engineer: Engineer,
  name: Str,
  rosters: Rosters,
  pages: [PageInMinutes],
  gap: Gap,
  period: Period,
) {
  spec theirs = engineer.workload.interruptions
  spec calendar = engineer.calendar
  spec positions = range_list(0, pages.size)

  require are_fair(theirs, rosters, pages, gap, name)
  require every page in pages { has_dates_of(period, page.span) }

  claim positions.sum(at => blamed_minutes(theirs, at, pages[at].span, gap))
    == engineer.burden(period).interrupted_minutes
  claim positions.sum(at => blamed_sleep(theirs, at, pages[at].span, calendar))
    == engineer.burden(period).sleep_lost_minutes

  // A page that doesn't list them has no part in that.
  claim every at, page in pages {
    every minute: Int {
      if theirs.blames_page(at, minute) { was_reached(rosters, page, name) }
    }
  }

  blame_stays_near(theirs, name, rosters, pages, gap)
  minutes_add_up(engineer, pages, gap, period)
  sleep_adds_up(engineer, pages, gap, period)
}

spec fn has_dates_of(period: Period, page: Span) -> Bool {
  (first, end) = days_near(page)
  period.first <= first and end <= period.end
}

// Each minute is blamed on one of the pages, and is in that page or in the gap before it.
spec fn stays_near(theirs: Interruptions, pages: [PageInMinutes], gap: Int) -> Bool {
  every at: Int {
    every minute: Int {
      if theirs.blames_page(at, minute) {
        0 <= at < pages.size and pages[at].span.start - gap <= minute < pages[at].span.end
      }
    }
  }
}

proof fn blame_stays_near(
  theirs: Interruptions,
  name: Str,
  rosters: Rosters,
  pages: [PageInMinutes],
  gap: Gap,
) {
  require are_fair(theirs, rosters, pages, gap, name)
  claim stays_near(theirs, pages, gap)
  claim every at, page in pages {
    every minute: Int {
      if theirs.blames_page(at, minute) { was_reached(rosters, page, name) }
    }
  }

  interruptions.blame_is_undivided(theirs)
}

proof fn minutes_add_up(engineer: Engineer, pages: [PageInMinutes], gap: Gap, period: Period) {
  spec theirs = engineer.workload.interruptions
  spec start = engineer.calendar.start_of(period.first)
  spec end = engineer.calendar.start_of(period.end)

  require stays_near(theirs, pages, gap), every page in pages { has_dates_of(period, page.span) }

  claim range_list(0, pages.size).sum(at => blamed_minutes(theirs, at, pages[at].span, gap))
    == theirs.timeline.minutes_between(start, end)

  prove every at in 0..pages.size {
    blamed_minutes(theirs, at, pages[at].span, gap) == theirs.page_minutes(at, start, end)
  } by {
    range_list_join(start, pages[at].span.start - gap, end)
    range_list_join(pages[at].span.start - gap, pages[at].span.end, end)
  }

  calendar.days_are_apart(engineer.calendar, period.first, period.end, period.end)
  interruptions.pages_add_up(theirs, pages.size, start, end)
  sum_same(
    range_list(0, pages.size),
    at => blamed_minutes(theirs, at, pages[at].span, gap),
    at => theirs.page_minutes(at, start, end),
  )
}

proof fn sleep_adds_up(engineer: Engineer, pages: [PageInMinutes], gap: Gap, period: Period) {
  spec theirs = engineer.workload.interruptions
  spec calendar = engineer.calendar

  require stays_near(theirs, pages, gap), every page in pages { has_dates_of(period, page.span) }

  claim range_list(0, pages.size).sum(at => blamed_sleep(theirs, at, pages[at].span, calendar))
    == period.days().sum(day => engineer.rest_on(day).lost_minutes)

  prove every at in 0..pages.size {
    blamed_sleep(theirs, at, pages[at].span, calendar)
      == period.days().sum(day => blamed_in_night(theirs, at, calendar, day))
  } by {
    other_nights_cost_nothing(theirs, at, pages[at].span, gap, calendar, period)
  }

  prove every day in period.first..period.end {
    engineer.rest_on(day).lost_minutes
      == range_list(0, pages.size).sum(at => blamed_in_night(theirs, at, calendar, day))
  } by {
    a_night_adds_up(engineer, pages, gap, day)
  }

  sum_by_rows_or_columns(
    range_list(0, pages.size),
    period.days(),
    (at, day) => blamed_in_night(theirs, at, calendar, day),
    at => period.days().sum(day => blamed_in_night(theirs, at, calendar, day)),
    day => engineer.rest_on(day).lost_minutes,
  )
}

proof fn a_night_adds_up(engineer: Engineer, pages: [PageInMinutes], gap: Gap, day: Day) {
  spec theirs = engineer.workload.interruptions
  spec calendar = engineer.calendar

  require stays_near(theirs, pages, gap)

  claim engineer.rest_on(day).lost_minutes
    == range_list(0, pages.size).sum(at => blamed_in_night(theirs, at, calendar, day))

  match calendar.night(day) {
    some(night) => {
      interruptions.pages_add_up(theirs, pages.size, night.start, night.end)
      sum_same(
        range_list(0, pages.size),
        at => blamed_in_night(theirs, at, calendar, day),
        at => theirs.page_minutes(at, night.start, night.end),
      )
    }
    none =>
      sum_bounds(range_list(0, pages.size), at => blamed_in_night(theirs, at, calendar, day), 0, 0)
  }
}

proof fn other_nights_cost_nothing(
  theirs: Interruptions,
  at: Int,
  page: Span,
  gap: Gap,
  calendar: Calendar,
  period: Period,
) {
  require has_dates_of(period, page)
  require every minute: Int {
    if theirs.blames_page(at, minute) { page.start - gap <= minute < page.end }
  }

  claim blamed_sleep(theirs, at, page, calendar)
    == period.days().sum(day => blamed_in_night(theirs, at, calendar, day))

  spec first = days_near(page).0
  spec end = days_near(page).1

  sum_bounds(
    range_list(period.first, first),
    day => blamed_in_night(theirs, at, calendar, day),
    0,
    0,
  )
  sum_bounds(range_list(end, period.end), day => blamed_in_night(theirs, at, calendar, day), 0, 0)
}
