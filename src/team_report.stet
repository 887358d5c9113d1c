// The leads' report: each engineer's burden, the systems behind it, and what couldn't be judged.
import json { Json }
import ./burden { Burden, Engineer, Summary }
import ./calendar { Calendar }
import ./dates { Period }
import ./history { History }
import ./policy { Policy }
import ./spans { Span, minutes_per_day }
import ./workload { Workload }

// A night counts for each system that's blamed for a minute of it.
pub data System is Json {
  name: Text,
  sleep_lost_minutes: Int = 0,
  broken_nights: Int = 0,
  disturbed_nights: Int = 0,
  pages: Int = 0,
}

// Someone who was on call but has recorded no routine, so their nights aren't known.
pub data Unjudged is Json { name: Text, on_call_minutes: Int, pages: Int }

// The pages that fired while nobody held their rotation.
pub data Uncovered is Json { count: Int, first: List<PageName> }
pub data PageName is Json { rotation: Text, id: Text }

const uncovered_pages_named = 100

pub data Report is Json {
  policy: Policy,
  engineers: List<Summary>,
  systems: List<System>,
  engineers_without_routine: List<Unjudged>,
  uncovered_pages: Uncovered,
}

// It's none for someone who has no routine, or was never on call.
pub spec fn burden_of(
  name: Str,
  calendars: Map<Text, Calendar>,
  workloads: Map<Text, Workload>,
  policy: Policy,
  period: Period,
) -> Burden? {
  calendar = calendars.get(name) else return none
  workload = workloads.get(name) else return none
  Engineer { calendar, workload, policy }.burden(period)
}

pub fn make(calendars: Map<Text, Calendar>, past: History, period: Period) -> Report {
  // The sleep that's blamed on systems adds up to the sleep that people lost.
  claim result.systems.sum(system => system.sleep_lost_minutes)
    == result.engineers.sum(each => each.total.sleep_lost_minutes)

  // Each row is that engineer's own workload, by their own calendar, and no burden is left out.
  spec workloads = past.assign().workloads
  claim every each in result.engineers {
    each.total == burden_of(each.name, calendars, workloads, past.policy, period)
  }

  claim every name, _ in workloads {
    if burden_of(name, calendars, workloads, past.policy, period) is some(total)
        and total != Burden {} {
      any each in result.engineers { each.name == name }
    }
  }

  // Nobody is listed twice, which would also double what their pages cost each system.
  claim every name: Text { result.engineers.count(each => each.name == name) <= 1 }

  assigned = past.assign()

  // This stands in for the period where there's no one's calendar to go by.
  utc_days = Span { start: period.first * minutes_per_day, end: period.end * minutes_per_day }

  var engineers = List<Summary>(), unjudged = List<Unjudged>(), systems = Systems {}
  for name, workload in assigned.workloads {
    invariant systems.sleep_lost() == engineers.sum(each => each.total.sleep_lost_minutes)
    invariant every each in engineers {
      each.total == burden_of(each.name, calendars, workloads, past.policy, period)
    }

    invariant every other: Text {
      engineers.count(each => each.name == other) <= if _rest.has(other) { 0 } else { 1 }
    }

    invariant every done, _ in workloads {
      if not _rest.has(done)
          and burden_of(done, calendars, workloads, past.policy, period) is some(total)
          and total != Burden {} {
        any each in engineers { each.name == done }
      }
    }

    calendar = calendars.get(name) else {
      fired = workload.pages_in(utc_days)
      for page in fired { systems.count_page(page.system) }
      on_call_minutes = workload.on_call.minutes_in(utc_days)
      if on_call_minutes > 0 {
        unjudged.push(Unjudged { name, on_call_minutes, pages: fired.size })
      }

      continue
    }

    engineer = Engineer { calendar, workload, policy: past.policy }
    total = engineer.burden(period)
    if total != Burden {} { engineers.push(Summary(name, total)) }
    systems.count_burden(engineer, period)
  }

  uncovered = assigned.uncovered.filter(page => utc_days.has(page.span.start))
  for page in uncovered { systems.count_page(page.system) }

  engineers.sort_by(
    each => (-each.total.recovery_minutes, -each.total.sleep_lost_minutes, each.name[..])
  )
  unjudged.sort_by(each => each.name[..])
  Report {
    policy: past.policy,
    engineers,
    systems: systems.ranked(),
    engineers_without_routine: unjudged,
    uncovered_pages: Uncovered {
      count: uncovered.size,
      first: uncovered.first_items(uncovered_pages_named)
        .map(page => PageName { rotation: page.rotation, id: page.id }),
    },
  }
}

type Systems { by_name: Map<Text, System> = Map() }

spec fn Systems.sleep_lost(self) -> Int {
  @by_name.values().sum(system => system.sleep_lost_minutes)
}

fn Systems.count_page(edit self, name: Str) {
  claim @sleep_lost() == (old self).sleep_lost()

  @by_name.get_or_insert(name, System { name }).pages += 1
}

fn Systems.count_burden(edit self, engineer: Engineer, period: Period) {
  claim @sleep_lost()
    == (old self).sleep_lost() + engineer.nights(period).sum(night => night.rest.lost_minutes)

  if engineer.calendar.days(period.first, period.end) is some(days) {
    for page in engineer.workload.pages_in(days) { @count_page(page.system) }
  }

  nights = engineer.nights(period)
  for at, night in nights {
    invariant @sleep_lost()
      == (old self).sleep_lost() + nights[..at].sum(each => each.rest.lost_minutes)

    @count_night(engineer.workload.interruptions.blame_in(night.span), night.rest.is_broken())
  }
}

fn Systems.count_night(edit self, blame: Map<Text, Int>, is_broken: Bool) {
  claim @sleep_lost() == (old self).sleep_lost() + blame.values().sum()

  for name, minutes in blame {
    edit system = @by_name.get_or_insert(name, System { name })
    system.sleep_lost_minutes += minutes
    system.disturbed_nights += 1
    if is_broken { system.broken_nights += 1 }
  }
}

fn Systems.ranked(self) -> List<System> {
  @by_name.values()
    .sorted_by(each => (-each.sleep_lost_minutes, -each.broken_nights, -each.pages, each.name[..]))
}
