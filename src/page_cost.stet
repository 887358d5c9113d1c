// What one page cost each engineer whom it reached.
import json { Json }
import ./burden { Period }
import ./calendar { Calendar }
import ./charges { Page, Rosters }
import ./interruptions { Gap }
import ./spans { Span, minutes_per_day }
import ./timeline { Timeline }

pub data Cost { name: Text, interrupted_minutes: Int, sleep_lost_minutes: Int? }
pub Cost is Json { writes_null = true }

// Whatever someone's calendar, these dates have every day and night that the page can cost. Its
// merged gap may begin a day before it, and a night may be two dates later than its minutes in UTC.
pub fn dates_around(page: Span) -> Period {
  Period {
    first: page.start.floor_div(minutes_per_day) - 2,
    end: page.end.floor_div(minutes_per_day) + 3,
  }
}

// Lists those who held the page at this position, by name. Lost sleep is none for anyone who isn't
// in `calendars`.
pub fn by_engineer(
  rosters: Rosters,
  pages: [Page],
  position: Size,
  gap: Gap,
  calendars: Map<Text, Calendar>,
) -> List<Cost> {
  page = pages[position]
  rotation = rosters.get(page.rotation) else panic("every page's rotation has a roster")
  charged = charges.by_engineer(rosters, pages, gap)

  var costs = List<Cost>()
  for name in Set.of(rotation.divide(page.span).map(part => copy part.engineer)) {
    theirs = charged.get(name) else panic("whoever held a page was paged")
    costs.push(cost_to(name, theirs.blamed_on(position), page.span, gap, calendars.get(name)))
  }

  costs.sorted_by(cost => cost.name[..])
}

fn cost_to(name: Str, blamed: Timeline, page: Span, gap: Gap, calendar: read Calendar?) -> Cost {
  Cost {
    name,
    interrupted_minutes: blamed.minutes_in(Span { start: page.start - gap, end: page.end }),
    sleep_lost_minutes: calendar.map(known => sleep_lost(blamed, known, dates_around(page))),
  }
}

fn sleep_lost(blamed: Timeline, calendar: Calendar, period: Period) -> Int {
  var lost = 0
  for day in period.first..period.end {
    lost += blamed.minutes_in(calendar.night(day) else continue)
  }

  lost
}
