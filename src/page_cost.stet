// What one page cost each engineer whom it reached.
import json { Json }
import ./burden { Engineer }
import ./calendar { Calendar, Day }
import ./charges { PageInMinutes, Rosters, are_fair, holds }
import ./dates { Period }
import ./interruptions { Gap, Interruptions }
import ./spans { Span, minutes_per_day }
import ./timeline { Timeline }

pub data Cost { name: Text, interrupted_minutes: Int, sleep_lost_minutes: Int? }
pub Cost is Json { writes_null = true }

// Whatever someone's calendar, these dates have every day and night that the page can cost. Its
// merged gap may begin a day before it, and a night may be two dates later than its minutes in UTC.
pub fn dates_around(page: Span) -> Period {
  Period {
    first: page.start.floor_div(minutes_per_day) - 2,
    end: page.end.floor_div(minutes_per_day) + 3,
  }
}

spec fn was_reached(rosters: Rosters, page: PageInMinutes, name: Str) -> Bool {
  any minute in page.span.start..page.span.end { holds(rosters, page, name, minute) }
}

// How many of someone's minutes are blamed on the page at this position.
spec fn minutes_to(theirs: Interruptions, position: Int, page: Span, gap: Int) -> Int {
  theirs.page_minutes(position, page.start - gap, page.end)
}

// How many of those are in the night that ends on this day.
spec fn night_to(theirs: Interruptions, position: Int, calendar: Calendar, day: Int) -> Int {
  date = Day.of(day) else return 0
  night = calendar.night(date) else return 0
  theirs.page_minutes(position, night.start, night.end)
}

// How many of those are in any night.
spec fn sleep_to(theirs: Interruptions, position: Int, page: Span, calendar: Calendar) -> Int {
  range_list(page.start.floor_div(1440) - 2, page.end.floor_div(1440) + 3)
    .sum(day => night_to(theirs, position, calendar, day))
}

// Lists those who held the page at this position, by name. Lost sleep is none for anyone who isn't
// in `calendars`.
pub fn by_engineer(
  rosters: Rosters,
  pages: [PageInMinutes],
  position: Size,
  gap: Gap,
  calendars: Map<Text, Calendar>,
) -> List<Cost> {
  require position < pages.size

  // Everyone who held any minute of it is listed once, and nobody else is.
  claim every name: Text {
    result.count(cost => cost.name == name)
      == if was_reached(rosters, pages[position], name) { 1 } else { 0 }
  }

  claim every cost in result {
    charges.by_engineer(rosters, pages, gap).get(cost.name) is some(theirs)
      and is_right(cost, theirs, position, pages[position].span, gap, calendars)
  }

  page = pages[position]
  charged = charges.by_engineer(rosters, pages, gap)

  var costs = List<Cost>()
  for name in holders(rosters, page) {
    theirs = charged.get(name) else panic("whoever held a page was paged")
    costs.push(cost_to(name, theirs, position, page.span, gap, calendars))
  }

  costs.sorted_by(cost => cost.name[..])
}

fn holders(rosters: Rosters, page: PageInMinutes) -> Set<Text> {
  claim every name: Text { result.has(name) == was_reached(rosters, page, name) }

  rotation = rosters.get(page.rotation) else panic("every page's rotation has a roster")
  Set.of(rotation.divide(page.span).map(part => copy part.engineer))
}

spec fn is_right(
  cost: Cost,
  theirs: Interruptions,
  position: Int,
  page: Span,
  gap: Int,
  calendars: Map<Text, Calendar>,
) -> Bool {
  cost.interrupted_minutes == minutes_to(theirs, position, page, gap)
    and match calendars.get(cost.name) {
      some(calendar) =>
        cost.sleep_lost_minutes is some(lost) and lost == sleep_to(theirs, position, page, calendar)
      none => cost.sleep_lost_minutes is none
    }
}

fn cost_to(
  name: Str,
  theirs: Interruptions,
  position: Size,
  page: Span,
  gap: Gap,
  calendars: Map<Text, Calendar>,
) -> Cost {
  claim result.name == name and is_right(result, theirs, position, page, gap, calendars)

  blamed = theirs.blamed_on(position)
  Cost {
    name,
    interrupted_minutes: blamed.minutes_in(Span { start: page.start - gap, end: page.end }),
    sleep_lost_minutes: calendars.get(name)
      .map(calendar => sleep_lost(blamed, calendar, dates_around(page))),
  }
}

spec fn in_night(minutes: Timeline, calendar: Calendar, day: Int) -> Int {
  date = Day.of(day) else return 0
  night = calendar.night(date) else return 0
  minutes.minutes_between(night.start, night.end)
}

fn sleep_lost(blamed: Timeline, calendar: Calendar, period: Period) -> Int {
  claim result == period.days().sum(day => in_night(blamed, calendar, day))

  var lost = 0
  for day in period.first..period.end {
    invariant lost == range_list(period.first, day).sum(each => in_night(blamed, calendar, each))

    lost += blamed.minutes_in(calendar.night(day) else continue)
  }

  lost
}

// ## Adding up

// What all the pages cost someone is what's in their report, if that has all of the pages' dates.
pub proof fn costs_add_up(
  engineer: Engineer,
  name: Str,
  rosters: Rosters,
  pages: [PageInMinutes],
  gap: Gap,
  period: Period,
) {
  spec theirs = engineer.workload.interruptions
  spec calendar = engineer.calendar
  spec positions = range_list(0, pages.size)

  require are_fair(theirs, rosters, pages, gap, name)
  require every page in pages { has_dates_of(period, page.span) }

  claim positions.sum(at => minutes_to(theirs, at, pages[at].span, gap))
    == engineer.burden(period).interrupted_minutes
  claim positions.sum(at => sleep_to(theirs, at, pages[at].span, calendar))
    == engineer.burden(period).sleep_lost_minutes

  // A page that doesn't list them has no part in that.
  claim every at, page in pages {
    every minute: Int {
      if theirs.blames_page(at, minute) { was_reached(rosters, page, name) }
    }
  }

  blame_stays_near(theirs, name, rosters, pages, gap)
  minutes_add_up(engineer, pages, gap, period)
  sleep_adds_up(engineer, pages, gap, period)
}

// The period has the page's dates in UTC, and two more on either side.
spec fn has_dates_of(period: Period, page: Span) -> Bool {
  period.first <= page.start.floor_div(1440) - 2 and page.end.floor_div(1440) + 3 <= period.end
}

// Each minute is blamed on one of the pages, and is in that page or in the gap before it.
spec fn stays_near(theirs: Interruptions, pages: [PageInMinutes], gap: Int) -> Bool {
  every at: Int {
    every minute: Int {
      if theirs.blames_page(at, minute) {
        0 <= at < pages.size and pages[at].span.start - gap <= minute < pages[at].span.end
      }
    }
  }
}

proof fn blame_stays_near(
  theirs: Interruptions,
  name: Str,
  rosters: Rosters,
  pages: [PageInMinutes],
  gap: Gap,
) {
  require are_fair(theirs, rosters, pages, gap, name)
  claim stays_near(theirs, pages, gap)
  claim every at, page in pages {
    every minute: Int {
      if theirs.blames_page(at, minute) { was_reached(rosters, page, name) }
    }
  }

  interruptions.blame_is_undivided(theirs)
}

proof fn minutes_add_up(engineer: Engineer, pages: [PageInMinutes], gap: Gap, period: Period) {
  spec theirs = engineer.workload.interruptions
  spec start = engineer.calendar.start_of(period.first)
  spec end = engineer.calendar.start_of(period.end)

  require stays_near(theirs, pages, gap), every page in pages { has_dates_of(period, page.span) }

  claim range_list(0, pages.size).sum(at => minutes_to(theirs, at, pages[at].span, gap))
    == theirs.timeline.minutes_between(start, end)

  prove every at in 0..pages.size {
    minutes_to(theirs, at, pages[at].span, gap) == theirs.page_minutes(at, start, end)
  } by {
    range_list_join(start, pages[at].span.start - gap, end)
    range_list_join(pages[at].span.start - gap, pages[at].span.end, end)
  }

  calendar.days_are_apart(engineer.calendar, period.first, period.end, period.end)
  interruptions.pages_add_up(theirs, pages.size, start, end)
  sum_same(
    range_list(0, pages.size),
    at => minutes_to(theirs, at, pages[at].span, gap),
    at => theirs.page_minutes(at, start, end),
  )
}

proof fn sleep_adds_up(engineer: Engineer, pages: [PageInMinutes], gap: Gap, period: Period) {
  spec theirs = engineer.workload.interruptions
  spec own = engineer.calendar

  require stays_near(theirs, pages, gap), every page in pages { has_dates_of(period, page.span) }

  claim range_list(0, pages.size).sum(at => sleep_to(theirs, at, pages[at].span, own))
    == period.days().sum(day => engineer.rest_on(day).lost_minutes)

  prove every at in 0..pages.size {
    sleep_to(theirs, at, pages[at].span, own)
      == period.days().sum(day => night_to(theirs, at, own, day))
  } by {
    other_nights_cost_nothing(theirs, at, pages[at].span, gap, own, period)
  }

  prove every day in period.first..period.end {
    engineer.rest_on(day).lost_minutes
      == range_list(0, pages.size).sum(at => night_to(theirs, at, own, day))
  } by {
    a_night_adds_up(engineer, pages, gap, day)
  }

  sum_by_rows_or_columns(
    range_list(0, pages.size),
    period.days(),
    (at, day) => night_to(theirs, at, own, day),
    at => period.days().sum(day => night_to(theirs, at, own, day)),
    day => engineer.rest_on(day).lost_minutes,
  )
}

proof fn a_night_adds_up(engineer: Engineer, pages: [PageInMinutes], gap: Gap, day: Day) {
  spec theirs = engineer.workload.interruptions
  spec own = engineer.calendar

  require stays_near(theirs, pages, gap)

  claim engineer.rest_on(day).lost_minutes
    == range_list(0, pages.size).sum(at => night_to(theirs, at, own, day))

  match own.night(day) {
    some(night) => {
      interruptions.pages_add_up(theirs, pages.size, night.start, night.end)
      sum_same(
        range_list(0, pages.size),
        at => night_to(theirs, at, own, day),
        at => theirs.page_minutes(at, night.start, night.end),
      )
    }
    none => sum_bounds(range_list(0, pages.size), at => night_to(theirs, at, own, day), 0, 0)
  }
}

proof fn other_nights_cost_nothing(
  theirs: Interruptions,
  at: Int,
  page: Span,
  gap: Gap,
  own: Calendar,
  period: Period,
) {
  require has_dates_of(period, page)
  require every minute: Int {
    if theirs.blames_page(at, minute) { page.start - gap <= minute < page.end }
  }

  claim sleep_to(theirs, at, page, own) == period.days().sum(day => night_to(theirs, at, own, day))

  spec first = page.start.floor_div(1440) - 2
  spec end = page.end.floor_div(1440) + 3

  sum_bounds(range_list(period.first, first), day => night_to(theirs, at, own, day), 0, 0)
  sum_bounds(range_list(end, period.end), day => night_to(theirs, at, own, day), 0, 0)
}
