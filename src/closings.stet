// Leads close dates that are over, which grants the recovery time that was earned in them. A
// closing has its own policy, and its grants stay as they are when that or the past is rewritten.
import error
import format
import json { Json }
import sql { Row }
import time { Date }
import server/db { Tx }
import server/http
import server/owned
import server/verbs { Verbs }
import ./access { Lead }
import ./calendar { Calendar, Day }
import ./dates { Dates, Period }
import ./earnings { Award, Earnings, Line }
import ./history { History }
import ./names { Name }
import ./policy { Policy }
import ./routines

pub fn add_routes(edit router: access.Router) {
  router.read("GET /closings", list_closings)
  router.with(http.Options { cpu: 2s }, group => group.read("GET /closings/:from", show_closing))
  router.with(http.Options { cpu: 30s }, group => {
    group.change("PUT /closings/:from", close)
    group.change("PATCH /closings/:from/policy", change_policy)
    group.change("PUT /closings/:from/engineers/:name", correct)
  })
}

data Closing { period: Period, policy: Policy }
Closing is Row { keyed_by = ["first_day"] }

fn find(edit tx: Tx, lead: Lead, from: Date) -> Closing? {
  tx.one<Closing>("select * from {access.closings(lead)} where first_day = {from.day_number()}")
}

data Listed is Json { from: Date, to: Date, policy: Policy }

fn Closing.listed(self) -> Listed {
  Listed { from: @period.first_date(), to: @period.last_date(), policy: @policy }
}

fn list_closings(lead: Lead, paging: owned.Wanted<1000>) -> db.Page<Listed> {
  page = db.page<Closing>(access.closings(lead), "first_day", paging.page())
  db.Page { items: page.items.map(each => each.listed()), next: page.next }
}

// ## What was granted, and what's earned now

// All that the team's report on a closing's dates is made from, with the closing's policy.
data Evidence { calendars: Map<Text, Calendar>, past: History, period: Period }

fn Closing.evidence(self, edit tx: Tx, lead: Lead) -> Evidence {
  Evidence {
    calendars: routines.all_calendars(edit tx, lead),
    past: history.load(edit tx, @period, @policy),
    period: @period,
  }
}

fn Evidence.earnings(self) -> Earnings { Earnings(@calendars, @past, @period) }

// A write works out the report inside its transaction, so that what it grants or shows is still
// what's earned when it commits. That can take all of a request's 30 seconds, and by default
// Postgres would end the transaction after 3.
fn Closing.earnings_in_write(self, edit tx: Tx, lead: Lead) -> Earnings {
  tx.execute("set local idle_in_transaction_session_timeout = '30s'")
  @evidence(edit tx, lead).earnings()
}

// By name.
fn Closing.granted(self, edit tx: Tx, lead: Lead) -> Map<Text, Int> {
  totals = tx.all<Award>("""
    select engineer, sum(minutes) as minutes from {access.all_grants(lead)}
    where closing = {@period.first} group by engineer
    """)
  Map.of(totals, total => (copy total.engineer, total.minutes))
}

data GrantRow is Row { closing: Day, award: Award }

fn Closing.grant(self, edit tx: Tx, lead: Lead, awards: [Award]) {
  rows = awards.map(award => GrantRow { closing: @period.first, award })
  _ = tx.insert_all(access.editable_grants(lead), rows)
}

data Shown is Json { closing: format.Flat<Listed>, engineers: List<Line> }

fn Shown.new(closing: Closing, earned: Earnings, granted: Map<Text, Int>) -> Shown {
  Shown { closing: format.Flat(closing.listed()), engineers: earned.beside(granted) }
}

// The reply to a write. It reads the grants, so it has any that the write has added.
fn Closing.show(self, edit tx: Tx, lead: Lead, earned: Earnings) -> Shown {
  Shown(self, earned, @granted(edit tx, lead))
}

// The same, for a write that grants nothing, and so hasn't yet worked out what's earned.
fn Closing.show_afresh(self, edit tx: Tx, lead: Lead) -> Shown {
  @show(edit tx, lead, @earnings_in_write(edit tx, lead))
}

fn show_closing(lead: Lead, request: http.Request, from: Date) -> Shown {
  (closing, evidence, granted) = db.snapshot(tx => {
    found = error.found(find(edit tx, lead, from))
    (found, found.evidence(edit tx, lead), found.granted(edit tx, lead))
  })

  request.compute(() => Shown(closing, evidence.earnings(), granted))
}

// ## Closing

data LastDate is Json { to: Date }

fn close(lead: Lead, edit tx: Tx, from: Date, last: LastDate) -> http.Response {
  period = Dates { from, to: last.to }.period()
  shown = if find(edit tx, lead, from) is some(repeated) and repeated.period == period {
    repeated.show_afresh(edit tx, lead)
  } else {
    close_anew(edit tx, lead, period) catch NoRoutine(refusal) { return refusal.response() }
  }

  http.json(200, json.encode(shown))
}

// A refusal undoes the transaction, and so the closing that was added first.
fn close_anew(edit tx: Tx, lead: Lead, period: Period) -> Shown {
  closing = add_closing(edit tx, lead, period)
  check_is_over(period)
  earned = closing.earnings_in_write(edit tx, lead)
  if not earned.without_routine.is_empty() { fail NoRoutine(earned.without_routine) }

  closing.grant(edit tx, lead, earned.awards())
  closing.show(edit tx, lead, earned)
}

// It gets the team's policy. The table's constraint is what finds an overlap.
fn add_closing(edit tx: Tx, lead: Lead, period: Period) -> Closing {
  closing = Closing { period, policy: policy.load(edit tx) }
  if tx.insert_all(access.editable_closings(lead), [closing], on_conflict: "do nothing") == 0 {
    fail error.conflict("Some of these dates are in another closing.", code: "overlap")
  }

  closing
}

fn check_is_over(period: Period) {
  if time.days_between(period.last_date(), time.date(Clock.now())) < 2 {
    fail error.conflict("The last date must be at least two days ago, in UTC.", code: "not_over")
  }
}

// This isn't an error.Error, since one of those can't have people's names in its message.
data NoRoutine is Json { error: Text, code: Text, engineers: List<Text> }

fn NoRoutine.new(names: [Text]) -> NoRoutine {
  message = "Record an offset and sleeping hours first for {names.join(", ")}."
  NoRoutine { error: message, code: "no_routine", engineers: names }
}

fn NoRoutine.response(self) -> http.Response { http.json(409, json.encode(self)) }

// ## Correcting

fn change_policy(lead: Lead, edit tx: Tx, from: Date, changes: http.Patch<Policy>) -> Shown {
  // It moves no balance. A lead then corrects each grant.
  claim access.editable_grants never called,
    access.time_off never called,
    access.all_time_off never called

  known = error.found(find(edit tx, lead, from))
  closing = Closing { ..known, policy: changes.applied_to(known.policy) }
  tx.save(access.editable_closings(lead), known, closing)
  closing.show_afresh(edit tx, lead)
}

data Agreed is Json { minutes: Int }

fn correct(lead: Lead, edit tx: Tx, from: Date, name: Name, agreed: Agreed) -> Shown {
  closing = error.found(find(edit tx, lead, from))
  access.check_engineer(edit tx, lead, name)

  earned = closing.earnings_in_write(edit tx, lead)
  minutes = earned.correction(name, closing.granted(edit tx, lead), agreed.minutes)
    else fail error.conflict("That isn't what they've earned in this closing.", code: "stale")
  if minutes != 0 {
    closing.grant(edit tx, lead, [Award { engineer: name, minutes }])
  }

  closing.show(edit tx, lead, earned)
}
