// Runs of dates. A request names one by its `Dates`, and everywhere else it's a `Period`.
import error
import sql { Row }
import time { Date }
import server/http
import ./calendar { Day }

// The local days from `first` up to `end`, which isn't one of them. A night belongs to the day on
// which it ends and a weekend to its Saturday, so the burdens of adjoining periods add up.
pub data Period { first: Day, end: Day } where first < end

// The columns in which a closing keeps its period.
pub Period is Row {
  first as "first_day"
  end as "end_day"
}

pub fn Period.first_date(self) -> Date { Date.from_day_number(@first) }
pub fn Period.last_date(self) -> Date { Date.from_day_number(@end - 1) }

pub spec fn Period.days(self) -> [Int] { range_list(@first, @end) }

// Cuts the period at each Monday.
pub fn Period.weeks(self) -> List<Period> {
  claim result.size > 0 and result[0].first == @first and result[result.size - 1].end == @end
  claim every at in 1..result.size {
    result[at].first == result[at - 1].end and calendar.is_monday(result[at].first)
  }

  claim every week in result {
    every day in week.first + 1..week.end { not calendar.is_monday(day) }
  }

  var weeks = List<Period>(), first = @first
  for end in @first + 1..=@end {
    if end < @end and not calendar.is_monday(end) { continue }
    weeks.push(Period { first, end })
    first = end
  }

  weeks
}

// ## In requests

const max_days = 3660

// Both are in the period.
pub data Dates is http.Query { from: Date, to: Date }

pub fn Dates.period(self) -> Period {
  if @to < @from {
    fail error.with_field(error.bad_request("can't be before from"), "to")
  }

  if time.days_between(@from, @to) >= max_days {
    fail error.with_field(error.bad_request("makes the period over 3,660 days"), "to")
  }

  Period { first: @from.day_number(), end: @to.day_number() + 1 }
}

// Postgres has no year 0.
pub type StoredDate = Date where it.year >= 1
