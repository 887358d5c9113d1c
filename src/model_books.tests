// A plain version of closings and balances, written from the ticket. Each request returns the
// reply that the server should send, or for a refusal, its code or status.
import json { Json }
import ./model { Outcome, World }
import ./model_reports { amount, array, model_date, named, object }

pub data Policy { rest_threshold_minutes: Int, merge_gap_minutes: Int, lost_weekend_minutes: Int }
Policy is Json

// The fields of a policy that a request sends.
pub data Changes is Json {
  rest_threshold_minutes: Int?,
  merge_gap_minutes: Int?,
  lost_weekend_minutes: Int?,
}

// Both days are closed.
data Closing { first: Int, last: Int, policy: Policy }
data Grant { name: Text, closing: Closing, minutes: Int }
data DayOff { name: Text, day: Int, minutes: Int }

pub type Books {
  world: World,                            // What's stored now, with the team's policy.
  outcomes: Map<Policy, Outcome> = Map(),  // That world, under each closing's policy and its own.
  closings: List<Closing> = [],
  grants: List<Grant> = [],
  days_off: List<DayOff> = [],
}

pub fn Books.new(take world: World) -> Books { Books { world } }

fn Books.team_policy(self) -> Policy {
  Policy {
    rest_threshold_minutes: @world.threshold,
    merge_gap_minutes: @world.gap,
    lost_weekend_minutes: @world.weekend_limit,
  }
}

fn Books.work_out(edit self, policy: Policy) {
  if @outcomes.has(policy) { return }
  (threshold, gap) = (policy.rest_threshold_minutes, policy.merge_gap_minutes)
  @outcomes[policy] = World { ..@world, threshold, gap }.outcome()
}

pub fn Books.set_world(edit self, take world: World) {
  @world = world
  @outcomes = Map()
  for policy in @closings.map(each => each.policy) + [@team_policy()] { @work_out(policy) }
}

fn Books.earned(self, closing: Closing, name: Str) -> Int? {
  outcome = @outcomes.get(closing.policy) else panic("it has been worked out")
  totals = model.sum(outcome.days[closing.first..closing.last + 1])
  if name == "di" and amount(totals, name, "on_call_minutes") > 0 { return none }
  amount(totals, name, "recovery_minutes")
}

fn Books.granted(self, closing: Closing, name: Str) -> Int {
  @grants
    .filter(grant => grant.closing.first == closing.first and grant.name == name)
    .sum(grant => grant.minutes)
}

fn dates(closing: Closing) -> List<(Text, Text)> {
  [("from", json.quote(model_date(closing.first))), ("to", json.quote(model_date(closing.last)))]
}

pub fn Books.show(self, first: Int) -> Text {
  closing = @closings.first_where(each => each.first == first) else return "404"
  engineers = model.names
    .filter(name => @granted(closing, name) != 0 or @earned(closing, name) != 0)
    .map(name => named(name, [
      ("granted_minutes", "{@granted(closing, name)}"),
      ("earned_minutes", json.encode(@earned(closing, name))),
    ]))
  rest: List<(Text, Text)> = [
    ("policy", json.encode(closing.policy)),
    ("engineers", array(engineers)),
  ]
  object(dates(closing) + rest)
}

pub fn Books.close(edit self, first: Int, last: Int) -> Text {
  if @closings.any(each => each.first == first and each.last == last) { return @show(first) }
  for day in first..=last {
    if @closings.any(each => each.first <= day <= each.last) { return "overlap" }
  }

  closing = Closing { first, last, policy: @team_policy() }
  if model.names.any(name => @earned(closing, name) is none) { return "no_routine" }
  @closings.push(closing)
  for name in model.names {
    minutes = @earned(closing, name) else panic("everyone has a routine")
    @grants.push(Grant { name, closing, minutes })
  }

  @show(first)
}

pub fn Books.change_policy(edit self, first: Int, changes: Changes) -> Text {
  at = @closings.find_where(each => each.first == first) else return "404"
  kept = @closings[at].policy
  policy = Policy {
    rest_threshold_minutes: changes.rest_threshold_minutes else kept.rest_threshold_minutes,
    merge_gap_minutes: changes.merge_gap_minutes else kept.merge_gap_minutes,
    lost_weekend_minutes: changes.lost_weekend_minutes else kept.lost_weekend_minutes,
  }

  if not (1 <= policy.rest_threshold_minutes <= 1440
      and 0 <= policy.merge_gap_minutes <= 1440
      and 1 <= policy.lost_weekend_minutes <= 2880) {
    return "400"
  }

  @closings[at].policy = policy
  @work_out(policy)
  @show(first)
}

pub fn Books.closed_days(self) -> List<Int> { @closings.map(closing => closing.first) }

// The number that a correction has to name, if any would do.
pub fn Books.due(self, first: Int, name: Str) -> Int? {
  @earned(try @closings.first_where(each => each.first == first), name)
}

pub fn Books.correct(edit self, first: Int, name: Str, minutes: Int) -> Text {
  closing = @closings.first_where(each => each.first == first) else return "404"
  if @earned(closing, name) != minutes { return "stale" }
  @grants.push(Grant { name, closing, minutes: minutes - @granted(closing, name) })
  @show(first)
}

fn Books.grants_of(self, name: Str) -> List<Grant> {
  @grants.filter(grant => grant.name == name and grant.minutes != 0)
}

fn Books.days_off_of(self, name: Str) -> List<DayOff> {
  @days_off.filter(each => each.name == name).sorted_by(each => each.day)
}

pub fn Books.left(self, name: Str) -> Int {
  @grants_of(name).sum(each => each.minutes) - @days_off_of(name).sum(each => each.minutes)
}

fn Books.totals(self, name: Str) -> List<(Text, Text)> {
  [
    ("granted_minutes", "{@grants_of(name).sum(each => each.minutes)}"),
    ("taken_minutes", "{@days_off_of(name).sum(each => each.minutes)}"),
    ("balance_minutes", "{@left(name)}"),
  ]
}

pub fn Books.balance(self, name: Str) -> Text {
  grants = @grants_of(name).map(grant => {
    var members = dates(grant.closing)
    members.push(("minutes", "{grant.minutes}"))
    object(members)
  })

  days_off = @days_off_of(name).map(each => object([
    ("date", json.quote(model_date(each.day))),
    ("minutes", "{each.minutes}"),
  ]))
  lists: List<(Text, Text)> = [("grants", array(grants)), ("time_off", array(days_off))]
  named(name, @totals(name) + lists)
}

pub fn Books.balances(self) -> Text {
  listed = model.names
    .filter(name => @grants_of(name).size + @days_off_of(name).size > 0)
    .sorted_by(name => -@left(name))
  object([("engineers", array(listed.map(name => named(name, @totals(name)))))])
}

pub fn Books.take_off(edit self, name: Str, day: Int, minutes: Int, is_lead: Bool) -> Text {
  before = @days_off_of(name).first_where(each => each.day == day)?.minutes else 0
  if minutes < before and not is_lead { return "403" }

  var after = copy self
  _ = after.remove(name, day)
  after.days_off.push(DayOff { name, day, minutes })
  if minutes > before and after.left(name) < 0 { return "insufficient_balance" }
  self = after
  @balance(name)
}

pub fn Books.remove(edit self, name: Str, day: Int) -> Text {
  at = @days_off.find_where(each => each.name == name and each.day == day) else return "404"
  _ = @days_off.remove(at)
  "204"
}
