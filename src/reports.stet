// The routes for reports. Each reads one snapshot, and does its sums after giving back the
// connection.
import error
import format
import json { Json }
import server/db { Tx }
import server/http
import server/verbs { Verbs }
import ./access { Lead, SelfOrLead, Teammate }
import ./dates { Dates, Period }
import ./history { History }
import ./names { Name, Which }
import ./page_cost { Cost }
import ./pages
import ./personal_report
import ./policy
import ./routines
import ./team_report

pub fn add_routes(edit router: access.Router) {
  router.with(http.Options { cpu: 2s }, group => {
    group.read("GET /report", report_on_team)
    group.read("GET /engineers/:name/report", report_on_engineer)
    group.read("GET /rotations/:rotation/pages/cost", report_on_page)
  })
}

// A report goes by the present policy, even for dates that are closed.
fn load_history(edit tx: Tx, period: Period) -> History {
  history.load(edit tx, period, policy.load(edit tx))
}

fn report_on_team(lead: Lead, request: http.Request, dates: Dates) -> team_report.Report {
  period = dates.period()
  (calendars, past) =
    db.snapshot(tx => (routines.all_calendars(edit tx, lead), load_history(edit tx, period)))
  request.compute(() => team_report.make(calendars, past, period))
}

fn report_on_engineer(
  caller: SelfOrLead,
  request: http.Request,
  dates: Dates,
) -> personal_report.Report {
  period = dates.period()
  (recorded, past) =
    db.snapshot(tx => (routines.calendar_of(edit tx, caller), load_history(edit tx, period)))
  calendar = recorded
    else fail error.conflict("Record an offset and sleeping hours first.", code: "no_routine")
  request.compute(() => personal_report.make(caller.engineer, calendar, past, period))
}

data PageReport is Json { page: format.Flat<pages.Page>, engineers: List<Cost> }

// Lost sleep gives away someone's sleeping hours, so only the routines that the caller may see are
// read. Everyone else looks as if they had none.
fn report_on_page(
  caller: Teammate,
  request: http.Request,
  rotation: Name,
  which: Which,
) -> PageReport {
  (page, calendars, past) = db.snapshot(tx => {
    found = error.found(pages.find(edit tx, rotation, which.id))
    period = page_cost.dates_around(history.minutes_touched(found.start, found.end))
    (found, routines.visible_calendars(edit tx, caller), load_history(edit tx, period))
  })

  engineers = request.compute(() => {
    fired = past.fired()
    position = fired.find_where(each => each.rotation == rotation and each.id == which.id)
      else panic("a page is in the history of its own dates")
    page_cost.by_engineer(past.rosters(), fired, position, past.policy.merge_gap_minutes, calendars)
  })

  PageReport { page: format.Flat(page), engineers }
}
