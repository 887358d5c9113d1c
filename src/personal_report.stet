// One engineer's report: their totals, each week on call, and each night.
import json { Json }
import time { Date }
import ./burden { Burden, Engineer, Night, Summary }
import ./calendar { Calendar }
import ./dates { Period }
import ./history { History }
import ./policy { Policy }
import ./workload { Workload }

pub data Week is Json { from: Date, to: Date, total: Burden }

pub data ShownNight is Json {
  date: Date,
  start: Moment,
  end: Moment,
  longest_rest_minutes: Int,
  sleep_lost_minutes: Int,
  recovery_minutes: Int,
  sleep_lost_by_system: Map<Text, Int>,
}

pub data Report is Json {
  policy: Policy,
  engineer: Summary,
  weeks: List<Week>,
  nights: List<ShownNight>,
}

pub fn make(name: Str, calendar: Calendar, past: History, period: Period) -> Report {
  // The totals are those of this engineer's own workload, by their own calendar.
  spec own = past.assign().workloads.get(name) else Workload.idle(past.policy.merge_gap_minutes)
  claim result.engineer.total
    == Engineer { calendar, workload: own, policy: past.policy }.burden(period)

  // The nights that are shown add up to them, and each night's systems to its lost sleep.
  claim result.engineer.total.recovery_minutes == result.nights.sum(night => night.recovery_minutes)
  claim result.engineer.total.sleep_lost_minutes
    == result.nights.sum(night => night.sleep_lost_minutes)
  claim every night in result.nights {
    night.sleep_lost_by_system.values().sum() == night.sleep_lost_minutes
  }

  workload = past.assign().workloads.get(name) else Workload.idle(past.policy.merge_gap_minutes)
  engineer = Engineer { calendar, workload, policy: past.policy }
  weeks = period.weeks().map(week => Week {
    from: week.first_date(),
    to: week.last_date(),
    total: engineer.burden(week),
  })

  Report {
    policy: past.policy,
    engineer: Summary(name, engineer.burden(period)),
    weeks: weeks.filter(week => week.total != Burden {}),
    nights: show_nights(engineer, period),
  }
}

fn show_nights(engineer: Engineer, period: Period) -> List<ShownNight> {
  claim result.sum(night => night.recovery_minutes)
    == engineer.nights(period).sum(night => night.rest.recovery_minutes)
  claim result.sum(night => night.sleep_lost_minutes)
    == engineer.nights(period).sum(night => night.rest.lost_minutes)
  claim every night in result {
    night.sleep_lost_by_system.values().sum() == night.sleep_lost_minutes
  }

  var shown = List<ShownNight>()
  nights = engineer.nights(period)
  for at, night in nights {
    invariant shown.sum(each => each.recovery_minutes)
      == nights[..at].sum(each => each.rest.recovery_minutes)
    invariant shown.sum(each => each.sleep_lost_minutes)
      == nights[..at].sum(each => each.rest.lost_minutes)
    invariant every each in shown {
      each.sleep_lost_by_system.values().sum() == each.sleep_lost_minutes
    }

    shown.push(ShownNight {
      date: Date.from_day_number(night.day),
      start: history.moment_of(night.span.start),
      end: history.moment_of(night.span.end),
      longest_rest_minutes: night.rest.longest_minutes,
      sleep_lost_minutes: night.rest.lost_minutes,
      recovery_minutes: night.rest.recovery_minutes,
      sleep_lost_by_system: engineer.workload.interruptions.blame_in(night.span),
    })
  }

  shown
}
