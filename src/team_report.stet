// The leads' report: each engineer's burden, the systems behind it, and what couldn't be judged.
import json { Json }
import ./burden { Burden, Engineer, Period }
import ./calendar { Calendar }
import ./history { History }
import ./personal_report { Summary }
import ./policy { Policy }
import ./spans { Span, minutes_per_day }

// A night counts for each system that's blamed for a minute of it.
pub data System is Json {
  name: Text,
  sleep_lost_minutes: Int = 0,
  broken_nights: Int = 0,
  disturbed_nights: Int = 0,
  pages: Int = 0,
}

// Someone who was on call but has recorded no routine, so their nights aren't known.
pub data Unjudged is Json { name: Text, on_call_minutes: Int, pages: Int }

// The pages that fired while nobody held their rotation.
pub data Uncovered is Json { count: Int, first: List<PageName> }
pub data PageName is Json { rotation: Text, id: Text }

const uncovered_pages_named = 100

pub data Report is Json {
  policy: Policy,
  engineers: List<Summary>,
  systems: List<System>,
  engineers_without_routine: List<Unjudged>,
  uncovered_pages: Uncovered,
}

pub fn make(calendars: Map<Text, Calendar>, past: History, period: Period) -> Report {
  assigned = past.assign()

  // This stands in for the period where there's no one's calendar to go by.
  utc_days = Span { start: period.first * minutes_per_day, end: period.end * minutes_per_day }

  var engineers = List<Summary>(), unjudged = List<Unjudged>(), systems = Systems {}
  for name, workload in assigned.workloads {
    calendar = calendars.get(name) else {
      fired = workload.pages_in(utc_days)
      for page in fired { systems.count_page(page.system) }
      on_call_minutes = workload.on_call.minutes_in(utc_days)
      if on_call_minutes > 0 {
        unjudged.push(Unjudged { name, on_call_minutes, pages: fired.size })
      }

      continue
    }

    engineer = Engineer { calendar, workload, policy: past.policy }
    total = engineer.burden(period)
    if total != Burden {} { engineers.push(Summary(name, total)) }
    systems.count_burden(engineer, period)
  }

  uncovered = assigned.uncovered.filter(page => utc_days.has(page.span.start))
  for page in uncovered { systems.count_page(page.system) }

  engineers.sort_by(
    each => (-each.total.recovery_minutes, -each.total.sleep_lost_minutes, each.name[..])
  )
  unjudged.sort_by(each => each.name[..])
  Report {
    policy: past.policy,
    engineers,
    systems: systems.ranked(),
    engineers_without_routine: unjudged,
    uncovered_pages: Uncovered {
      count: uncovered.size,
      first: uncovered.first_items(uncovered_pages_named)
        .map(page => PageName { rotation: page.rotation, id: page.id }),
    },
  }
}

type Systems { by_name: Map<Text, System> = Map() }

fn Systems.count_page(edit self, name: Str) {
  @by_name.get_or_insert(name, System { name }).pages += 1
}

fn Systems.count_burden(edit self, engineer: Engineer, period: Period) {
  if engineer.calendar.days(period.first, period.end) is some(days) {
    for page in engineer.workload.pages_in(days) { @count_page(page.system) }
  }

  for night in engineer.nights(period) {
    for name, minutes in engineer.workload.interruptions.blame_in(night.span) {
      edit system = @by_name.get_or_insert(name, System { name })
      system.sleep_lost_minutes += minutes
      system.disturbed_nights += 1
      if night.rest.is_broken() { system.broken_nights += 1 }
    }
  }
}

fn Systems.ranked(self) -> List<System> {
  @by_name.values()
    .sorted_by(each => (-each.sleep_lost_minutes, -each.broken_nights, -each.pages, each.name[..]))
}
