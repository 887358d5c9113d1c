// What one page cost each engineer whom it reached. page_cost_proofs.stet defines the terms of
// these claims, and proves that the costs add up.
part page_cost_proofs

import json { Json }
import ./calendar { Calendar }
import ./charges { PageInMinutes, Rosters }
import ./dates { Period }
import ./interruptions { Gap, Interruptions }
import ./spans { Span, minutes_per_day }
import ./timeline { Timeline }

pub data Cost { name: Text, interrupted_minutes: Int, sleep_lost_minutes: Int? }
pub Cost is Json { writes_null = true }

// Whatever someone's calendar, these dates have every day and night that the page can cost. Its
// merged gap may begin a day before it, and a night may be two dates later than its minutes in UTC.
pub fn dates_around(page: Span) -> Period {
  Period {
    first: page.start.floor_div(minutes_per_day) - 2,
    end: page.end.floor_div(minutes_per_day) + 3,
  }
}

// Lists those who held the page at this position, by name. Lost sleep is none for anyone who isn't
// in `calendars`.
pub fn by_engineer(
  rosters: Rosters,
  pages: [PageInMinutes],
  position: Size,
  gap: Gap,
  calendars: Map<Text, Calendar>,
) -> List<Cost> {
  require position < pages.size

  // Everyone who held any minute of it is listed once, and nobody else is.
  claim every name: Text {
    result.count(cost => cost.name == name)
      == if was_reached(rosters, pages[position], name) { 1 } else { 0 }
  }

  claim every cost in result {
    charges.by_engineer(rosters, pages, gap).get(cost.name) is some(theirs)
      and matches_blame(cost, theirs, position, pages[position].span, gap, calendars)
  }

  page = pages[position]
  charged = charges.by_engineer(rosters, pages, gap)

  var costs = List<Cost>()
  for name in holders(rosters, page) {
    theirs = charged.get(name) else panic("whoever held a page was paged")
    costs.push(cost_to(name, theirs, position, page.span, gap, calendars))
  }

  costs.sorted_by(cost => cost.name[..])
}

fn holders(rosters: Rosters, page: PageInMinutes) -> Set<Text> {
  claim every name: Text { result.has(name) == was_reached(rosters, page, name) }

  rotation = rosters.get(page.rotation) else panic("every page's rotation has a roster")
  Set.of(rotation.divide(page.span).map(part => copy part.engineer))
}

fn cost_to(
  name: Str,
  theirs: Interruptions,
  position: Size,
  page: Span,
  gap: Gap,
  calendars: Map<Text, Calendar>,
) -> Cost {
  claim result.name == name and matches_blame(result, theirs, position, page, gap, calendars)

  blamed = theirs.blamed_on(position)
  Cost {
    name,
    interrupted_minutes: blamed.minutes_in(Span { start: page.start - gap, end: page.end }),
    sleep_lost_minutes: calendars.get(name)
      .map(calendar => sleep_lost(blamed, calendar, dates_around(page))),
  }
}

fn sleep_lost(blamed: Timeline, calendar: Calendar, period: Period) -> Int {
  claim result == period.days().sum(day => minutes_in_night(blamed, calendar, day))

  var lost = 0
  for day in period.first..period.end {
    invariant lost
      == range_list(period.first, day).sum(each => minutes_in_night(blamed, calendar, each))

    lost += blamed.minutes_in(calendar.night(day) else continue)
  }

  lost
}
