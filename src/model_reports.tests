// Writes the model's outcome as the reports that the server should send, byte for byte.
import json
import time
import ./model { Night, Outcome, Totals, World }

// The model's day 0 is Saturday 2027-01-02.
pub fn model_time(minute: Int) -> Moment {
  (time.parse("2027-01-02T00:00:00Z") else panic("that's a time")) + 1m * minute
}

pub fn model_date(day: Int) -> Text { "{time.date(model_time(day * 1440))}" }

pub fn page_id(position: Int) -> Text { position.zero_pad(4) }

// Each member is a name and its JSON.
pub fn object(members: [(Text, Text)]) -> Text {
  "\{{members.map(((name, value)) => "{json.quote(name)}:{value}").join(",")}}"
}

pub fn array(items: [Text]) -> Text { "[{items.join(",")}]" }

pub fn amount(totals: Totals, name: Str, field: Str) -> Int { totals.get("{name}.{field}") else 0 }

fn amounts(totals: Totals, name: Str, fields: [Text]) -> List<(Text, Text)> {
  fields.map(field => (copy field, "{amount(totals, name, field)}"))
}

pub fn named(name: Str, members: [(Text, Text)]) -> Text {
  first: List<(Text, Text)> = [("name", json.quote(name))]
  object(first + members)
}

const burden_fields: List<Text> = [
  "on_call_minutes", "pages", "interruptions", "interrupted_minutes", "disturbed_nights",
  "broken_nights", "sleep_lost_minutes", "recovery_minutes", "weekend_minutes", "lost_weekends",
]

const rate_fields: List<Text> = [
  "pages", "interruptions", "interrupted_minutes", "broken_nights", "sleep_lost_minutes",
  "recovery_minutes", "lost_weekends",
]

const system_fields: List<Text> = [
  "sleep_lost_minutes", "broken_nights", "disturbed_nights", "pages",
]

fn has_any(totals: Totals, name: Str) -> Bool { totals.any((key, _) => key.starts_with("{name}.")) }

// A half goes to the even hundredth.
fn two_places(above: Int, below: Int) -> Text {
  (down, left) = (100 * above / below, 100 * above % below)
  hundredths = if 2 * left > below or (2 * left == below and down % 2 == 1) {
    down + 1
  } else {
    down
  }

  "{hundredths / 100}.{(hundredths % 100).zero_pad(2)}"
}

fn summary(totals: Totals, name: Str) -> Text {
  on_call = amount(totals, name, "on_call_minutes")
  rates: Text = if on_call == 0 {
    "null"
  } else {
    object(
      rate_fields.map(
        field => (copy field, two_places(amount(totals, name, field) * 168 * 60, on_call))
      )
    )
  }

  named(name, [
    ("weeks_on_call", two_places(on_call, 168 * 60)),
    ("total", object(amounts(totals, name, burden_fields))),
    ("per_week_on_call", rates),
  ])
}

pub fn policy_json(world: World) -> Text {
  object([
    ("rest_threshold_minutes", "{world.threshold}"),
    ("merge_gap_minutes", "{world.gap}"),
    ("lost_weekend_minutes", "{world.weekend_limit}"),
  ])
}

// Puts the highest first, by each field in turn. A tie stays in the order of the names.
fn ranked(totals: Totals, names: [Text], fields: [Text]) -> List<Text> {
  names
    .filter(name => has_any(totals, name))
    .sorted_by(name => fields.map(field => -amount(totals, name, field)))
}

// Both days are in the period.
pub fn for_team(world: World, outcome: Outcome, first: Int, last: Int) -> Text {
  totals = model.sum(outcome.days[first..last + 1])
  var judged = List<Text>(), unjudged = List<Text>()
  for engineer, name in model.names {
    if world.has_routine(engineer) {
      judged.push(name)
    } else if has_any(totals, name) {
      unjudged.push(name)
    }
  }

  engineers = ranked(totals, judged, ["recovery_minutes", "sleep_lost_minutes"])
  systems = ranked(totals, model.systems, ["sleep_lost_minutes", "broken_nights", "pages"])
  uncovered = outcome.uncovered
    .filter(at => first <= world.pages[at].start() / 1440 <= last)
    .map(at => object([
      ("rotation", json.quote(model.rotations[world.pages[at].rotation])),
      ("id", json.quote(page_id(at))),
    ]))

  object([
    ("policy", policy_json(world)),
    ("engineers", array(engineers.map(name => summary(totals, name)))),
    ("systems", array(systems.map(name => named(name, amounts(totals, name, system_fields))))),
    (
      "engineers_without_routine",
      array(unjudged.map(name => named(name, amounts(totals, name, ["on_call_minutes", "pages"])))),
    ),
    (
      "uncovered_pages",
      object([("count", "{uncovered.size}"), ("first", array(uncovered.first_items(100)))]),
    ),
  ])
}

pub fn for_engineer(world: World, outcome: Outcome, engineer: Int, first: Int, last: Int) -> Text {
  name = model.names[engineer]
  var weeks = List<Text>(), from = first
  for day in first..=last {
    is_sunday = day % 7 == 1
    if not is_sunday and day < last { continue }
    week = model.sum(outcome.days[from..day + 1])
    if has_any(week, name) {
      weeks.push(object([
        ("from", json.quote(model_date(from))),
        ("to", json.quote(model_date(day))),
        ("total", object(amounts(week, name, burden_fields))),
      ]))
    }

    from = day + 1
  }

  nights = outcome.nights.filter(night => night.engineer == engineer and first <= night.day <= last)
  object([
    ("policy", policy_json(world)),
    ("engineer", summary(model.sum(outcome.days[first..last + 1]), name)),
    ("weeks", array(weeks)),
    ("nights", array(nights.map(night_json))),
  ])
}

fn night_json(night: Night) -> Text {
  object([
    ("date", json.quote(model_date(night.day))),
    ("start", json.encode(model_time(night.start))),
    ("end", json.encode(model_time(night.end))),
    ("longest_rest_minutes", "{night.longest_rest}"),
    ("sleep_lost_minutes", "{night.lost_by_system.values().sum()}"),
    ("recovery_minutes", "{night.recovery}"),
    ("sleep_lost_by_system", json.encode(night.lost_by_system)),
  ])
}

// `viewer` is the engineer who asks, or none for a lead.
pub fn for_page(world: World, outcome: Outcome, position: Int, viewer: Int?) -> Text {
  (page, totals) = (world.pages[position], outcome.pages[position])
  var engineers = List<Text>()
  for engineer, name in model.names {
    if amount(totals, name, "held_minutes") == 0 { continue }
    is_shown = world.has_routine(engineer) and (viewer is none or viewer == engineer)
    lost: Text = if is_shown { "{amount(totals, name, "sleep_lost_minutes")}" } else { "null" }
    engineers.push(named(name, [
      ("interrupted_minutes", "{amount(totals, name, "interrupted_minutes")}"),
      ("sleep_lost_minutes", lost),
    ]))
  }

  object([
    ("id", json.quote(page_id(position))),
    ("system", json.quote(model.systems[page.system])),
    ("start", json.encode(model_time(0) + 1s * page.start_second)),
    ("end", json.encode(model_time(0) + 1s * page.end_second)),
    ("engineers", array(engineers)),
  ])
}
