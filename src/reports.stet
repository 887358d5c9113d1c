// The routes for reports. Each reads one snapshot, and does its sums after giving back the
// connection.
import error
import time { Date }
import server/db { Tx }
import server/http
import server/verbs { Verbs }
import ./access { Lead, SelfOrLead }
import ./burden { Period }
import ./history { History }
import ./personal_report
import ./policy
import ./routines
import ./team_report

pub fn add_routes(edit router: access.Router) {
  router.with(http.Options { cpu: 2s }, group => {
    group.read("GET /report", report_on_team)
    group.read("GET /engineers/:name/report", report_on_engineer)
  })
}

const max_days = 3660

// Both are in the period.
pub data Dates is http.Query { from: Date, to: Date }

pub fn Dates.period(self) -> Period {
  if @to < @from {
    fail error.with_field(error.bad_request("can't be before from"), "to")
  }

  if time.days_between(@from, @to) >= max_days {
    fail error.with_field(error.bad_request("makes the period over 3,660 days"), "to")
  }

  Period { first: @from.day_number(), end: @to.day_number() + 1 }
}

// A report goes by the present policy, even for dates that are closed.
fn load_history(edit tx: Tx, period: Period) -> History {
  history.load(edit tx, period, policy.load(edit tx))
}

fn report_on_team(lead: Lead, request: http.Request, dates: Dates) -> team_report.Report {
  period = dates.period()
  (calendars, past) =
    db.snapshot(tx => (routines.all_calendars(edit tx, lead), load_history(edit tx, period)))
  request.compute(() => team_report.make(calendars, past, period))
}

fn report_on_engineer(
  caller: SelfOrLead,
  request: http.Request,
  dates: Dates,
) -> personal_report.Report {
  period = dates.period()
  (recorded, past) =
    db.snapshot(tx => (routines.calendar_of(edit tx, caller), load_history(edit tx, period)))
  calendar = recorded
    else fail error.conflict("Record an offset and sleeping hours first.", code: "no_routine")
  request.compute(() => personal_report.make(caller.engineer, calendar, past, period))
}
