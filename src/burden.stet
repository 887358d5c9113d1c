// Judges one engineer's workload by their own calendar.
import json { Json }
import ./calendar { Calendar, Day }
import ./dates { Period }
import ./policy { Policy }
import ./rest { Rest }
import ./spans { Span }
import ./workload { Workload }

pub data Burden is Json {
  on_call_minutes: Int = 0,
  pages: Int = 0,
  interruptions: Int = 0,
  interrupted_minutes: Int = 0,
  disturbed_nights: Int = 0,
  broken_nights: Int = 0,
  sleep_lost_minutes: Int = 0,
  recovery_minutes: Int = 0,
  weekend_minutes: Int = 0,
  lost_weekends: Int = 0,
}

pub data Night { day: Day, span: Span, rest: Rest }

pub data Engineer { calendar: Calendar, workload: Workload, policy: Policy }

// The night that ends on this day. If there's none, it costs nothing.
pub spec fn Engineer.rest_on(self, day: Int) -> Rest {
  no_night = Rest { longest_minutes: 0, lost_minutes: 0, recovery_minutes: 0 }
  date = Day.of(day) else return no_night
  span = @calendar.night(date) else return no_night
  rest.of_night(span, @workload.interruptions.timeline, @policy.rest_threshold_minutes)
}

// The interrupted minutes of this day and the next, if it's a Saturday.
spec fn Engineer.weekend_from(self, day: Int) -> Int {
  saturday = Day.of(day) else return 0
  monday = Day.of(day + 2) else return 0
  if not calendar.is_saturday(saturday) { return 0 }
  @workload.interruptions.timeline.minutes_between(
    @calendar.start_of(saturday),
    @calendar.start_of(monday),
  )
}

// The nights for any part of which they were on call or awake.
pub fn Engineer.nights(self, period: Period) -> List<Night> {
  claim every night in result {
    period.first <= night.day < period.end
      and @calendar.night(night.day) == night.span
      and night.rest == @rest_on(night.day)
  }

  // Those that are left out cost nothing, and none is listed twice.
  claim result.sum(night => night.rest.recovery_minutes)
    == period.days().sum(day => @rest_on(day).recovery_minutes)
  claim result.sum(night => night.rest.lost_minutes)
    == period.days().sum(day => @rest_on(day).lost_minutes)
  claim result.count(night => night.rest.recovery_minutes > 0)
    == period.days().count(day => @rest_on(day).recovery_minutes > 0)
  claim result.count(night => night.rest.lost_minutes > 0)
    == period.days().count(day => @rest_on(day).lost_minutes > 0)

  var nights = List<Night>()
  for day in period.first..period.end {
    invariant nights.sum(night => night.rest.recovery_minutes)
      == range_list(period.first, day).sum(each => @rest_on(each).recovery_minutes)
    invariant nights.sum(night => night.rest.lost_minutes)
      == range_list(period.first, day).sum(each => @rest_on(each).lost_minutes)
    invariant nights.count(night => night.rest.recovery_minutes > 0)
      == range_list(period.first, day).count(each => @rest_on(each).recovery_minutes > 0)
    invariant nights.count(night => night.rest.lost_minutes > 0)
      == range_list(period.first, day).count(each => @rest_on(each).lost_minutes > 0)

    span = @calendar.night(day) else continue
    slept = rest.of_night(span, @workload.interruptions.timeline, @policy.rest_threshold_minutes)
    if slept.lost_minutes > 0 or @workload.on_call.minutes_in(span) > 0 {
      nights.push(Night { day, span, rest: slept })
    }
  }

  nights
}

pub fn Engineer.burden(self, period: Period) -> Burden {
  claim result.recovery_minutes == period.days().sum(day => @rest_on(day).recovery_minutes)
  claim result.sleep_lost_minutes == period.days().sum(day => @rest_on(day).lost_minutes)
  claim result.broken_nights == period.days().count(day => @rest_on(day).recovery_minutes > 0)
  claim result.disturbed_nights == period.days().count(day => @rest_on(day).lost_minutes > 0)

  claim result.weekend_minutes == period.days().sum(day => @weekend_from(day))
  claim result.lost_weekends
    == period.days().count(day => @weekend_from(day) >= @policy.lost_weekend_minutes)

  spec start = @calendar.start_of(period.first)
  spec stop = @calendar.start_of(period.end)
  claim result.on_call_minutes == @workload.on_call.minutes_between(start, stop)
  claim result.interrupted_minutes == @workload.interruptions.timeline.minutes_between(start, stop)
  claim result.interruptions
    == @workload.interruptions.timeline.spans.count(span => start <= span.start < stop)
  claim result.pages == @workload.pages.count(page => start <= page.at < stop)

  interrupted = @workload.interruptions.timeline
  var burden = Burden {}
  if @calendar.days(period.first, period.end) is some(days) {
    burden.on_call_minutes = @workload.on_call.minutes_in(days)
    burden.pages = @workload.pages_in(days).size
    burden.interruptions = interrupted.starts_in(days)
    burden.interrupted_minutes = interrupted.minutes_in(days)
  }

  nights = @nights(period)
  burden.disturbed_nights = nights.count(night => night.rest.lost_minutes > 0)
  burden.broken_nights = nights.count(night => night.rest.is_broken())
  burden.sleep_lost_minutes = nights.sum(night => night.rest.lost_minutes)
  burden.recovery_minutes = nights.sum(night => night.rest.recovery_minutes)

  (burden.weekend_minutes, burden.lost_weekends) = @weekends(period)
  burden
}

// Returns the weekends' interrupted minutes, and how many weekends were lost.
fn Engineer.weekends(self, period: Period) -> (Int, Int) {
  spec limit = @policy.lost_weekend_minutes
  claim result.0 == period.days().sum(day => @weekend_from(day))
  claim result.1 == period.days().count(day => @weekend_from(day) >= limit)

  var total = 0, lost = 0
  for day in period.first..period.end {
    invariant total == range_list(period.first, day).sum(each => @weekend_from(each))
    invariant lost == range_list(period.first, day).count(each => @weekend_from(each) >= limit)

    if not calendar.is_saturday(day) { continue }
    minutes =
      @workload.interruptions.timeline.minutes_in(@calendar.days(day, day + 2) else continue)
    total += minutes
    if minutes >= @policy.lost_weekend_minutes { lost += 1 }
  }

  (total, lost)
}

pub type Rate = Decimal(2)

// A burden for each 168 hours on call, by which people with unequal shifts can be compared.
pub data WeeklyRates is Json {
  pages: Rate,
  interruptions: Rate,
  interrupted_minutes: Rate,
  broken_nights: Rate,
  sleep_lost_minutes: Rate,
  recovery_minutes: Rate,
  lost_weekends: Rate,
}

const minutes_per_week = 7 * spans.minutes_per_day

fn ratio(amount: Int, divisor: Int) -> Rate {
  Rate.from_ratio(amount, divisor, :half_even)
    else panic("a period's totals are far too small to overflow")
}

pub fn Burden.weeks_on_call(self) -> Rate { ratio(@on_call_minutes, minutes_per_week) }

fn Burden.per_week(self, amount: Int) -> Rate { ratio(amount * minutes_per_week, @on_call_minutes) }

// Returns none if they weren't on call.
pub fn Burden.weekly_rates(self) -> WeeklyRates? {
  if @on_call_minutes == 0 { return none }
  WeeklyRates {
    pages: @per_week(@pages),
    interruptions: @per_week(@interruptions),
    interrupted_minutes: @per_week(@interrupted_minutes),
    broken_nights: @per_week(@broken_nights),
    sleep_lost_minutes: @per_week(@sleep_lost_minutes),
    recovery_minutes: @per_week(@recovery_minutes),
    lost_weekends: @per_week(@lost_weekends),
  }
}

// One engineer's figures for a period, as both kinds of report show them.
pub data Summary { name: Text, weeks_on_call: Rate, total: Burden, per_week_on_call: WeeklyRates? }
pub Summary is Json { writes_null = true }

pub fn Summary.new(name: Str, total: Burden) -> Summary {
  Summary {
    name,
    weeks_on_call: total.weeks_on_call(),
    total,
    per_week_on_call: total.weekly_rates(),
  }
}
