// One engineer's report: their totals, each week on call, and each night.
import json { Json }
import time { Date }
import ./burden { Burden, Engineer, Night, Period, Rate, WeeklyRates }
import ./calendar { Calendar, Day }
import ./history { History }
import ./policy { Policy }
import ./workload { Workload }

pub data Summary { name: Text, weeks_on_call: Rate, total: Burden, per_week_on_call: WeeklyRates? }
pub Summary is Json { writes_null = true }

pub fn Summary.new(name: Str, total: Burden) -> Summary {
  Summary {
    name,
    weeks_on_call: total.weeks_on_call(),
    total,
    per_week_on_call: total.weekly_rates(),
  }
}

pub data Week is Json { from: Date, to: Date, total: Burden }

pub data ShownNight is Json {
  date: Date,
  start: Moment,
  end: Moment,
  longest_rest_minutes: Int,
  sleep_lost_minutes: Int,
  recovery_minutes: Int,
  sleep_lost_by_system: Map<Text, Int>,
}

pub data Report is Json {
  policy: Policy,
  engineer: Summary,
  weeks: List<Week>,
  nights: List<ShownNight>,
}

pub fn make(name: Str, calendar: Calendar, past: History, period: Period) -> Report {
  workload = past.assign().workloads.get(name) else Workload.idle(past.policy.merge_gap_minutes)
  engineer = Engineer { calendar, workload, policy: past.policy }
  weeks = period.weeks().map(week => Week {
    from: date_of(week.first),
    to: date_of(week.end - 1),
    total: engineer.burden(week),
  })

  Report {
    policy: past.policy,
    engineer: Summary(name, engineer.burden(period)),
    weeks: weeks.filter(week => week.total != Burden {}),
    nights: engineer.nights(period).map(night => show(night, engineer.workload)),
  }
}

fn show(night: Night, workload: Workload) -> ShownNight {
  ShownNight {
    date: date_of(night.day),
    start: history.moment_of(night.span.start),
    end: history.moment_of(night.span.end),
    longest_rest_minutes: night.rest.longest_minutes,
    sleep_lost_minutes: night.rest.lost_minutes,
    recovery_minutes: night.rest.recovery_minutes,
    sleep_lost_by_system: workload.interruptions.blame_in(night.span),
  }
}

fn date_of(day: Day) -> Date { Date.from_day_number(day) }
