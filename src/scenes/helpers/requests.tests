// One helper for each thing that the scenes send. The admin sends it, unless a client is given.
import json
import server/scenarios { Reply, TestClient, as_user }
import ../../main { admin_token }

// ## Callers

pub fn with_token(name: Str, token: Str) -> TestClient {
  as_user(name).with_header("authorization", "Bearer {token}")
}

pub fn admin() -> TestClient { with_token("admin", admin_token) }

// Replaces any token that they had.
pub fn sign_in_as(name: Str) -> TestClient {
  with_token(name, admin().post("/engineers/{name}/token", "").text_at("token"))
}

pub fn add_engineer(name: Str, role: Str = "engineer") -> TestClient {
  expect admin().put("/engineers/{name}", json.object().put("role", role).finish()).status() == 200
  sign_in_as(name)
}

// ## Times

// A test may write a time in UTC in two short ways. "01T09:00" is in February 2027, whose 1st is a
// Monday, and "11-02T09:00" is in 2026. Any other is sent as it's written.
fn in_full(time: Str) -> Text {
  match time.find('T') {
    some(2) => "2027-02-{time}:00Z"
    some(5) => "2026-{time}:00Z"
    else => copy time
  }
}

pub fn on_clock(minutes: Int) -> Text {
  "{(minutes / 60 % 24).zero_pad(2)}:{(minutes % 60).zero_pad(2)}"
}

pub fn as_offset(minutes: Int) -> Text {
  sign = if minutes < 0 { "-" } else { "+" }
  "{sign}{on_clock(minutes.abs())}"
}

pub const in_february: Str = "?from=2027-02-01&to=2027-02-28"

// ## Routines and the policy

pub fn put_routine(
  client: TestClient,
  name: Str,
  offset: Str = "+00:00",
  from: Str = "2026-01-01",
  bedtime: Str = "23:00",
  wake_time: Str = "07:00",
) -> Reply {
  hours =
    json.object().put("utc_offset", offset).put("bedtime", bedtime).put("wake_time", wake_time)
  client.put("/engineers/{name}/routines/{from}", hours.finish())
}

pub fn set_threshold(minutes: Int) {
  change = json.object().put("rest_threshold_minutes", minutes)
  expect admin().patch("/policy", change.finish()).status() == 200
}

// ## Uploads

fn with_times(take item: json.Writer, start: Str, end: Str) -> Text {
  item.put("start", in_full(start)).put("end", in_full(end)).finish()
}

pub fn shift(engineer: Str, start: Str, end: Str) -> Text {
  with_times(json.object().put("engineer", engineer), start, end)
}

pub fn swap(id: Str, engineer: Str, start: Str, end: Str) -> Text {
  with_times(json.object().put("id", id).put("engineer", engineer), start, end)
}

pub fn page(id: Str, system: Str, start: Str, end: Str) -> Text {
  with_times(json.object().put("id", id).put("system", system), start, end)
}

pub fn upload(list: Str, items: [Text]) -> Text { "\{\"{list}\":[{items.join(",")}]}" }

pub fn put_shifts(shifts: [Text], rotation: Str = "primary") -> Reply {
  admin().put("/rotations/{rotation}", upload("shifts", shifts))
}

pub fn post_swaps(swaps: [Text], rotation: Str = "primary") -> Reply {
  admin().post("/rotations/{rotation}/swaps", upload("swaps", swaps))
}

pub fn post_pages(pages: [Text], rotation: Str = "primary") -> Reply {
  admin().post("/rotations/{rotation}/pages", upload("pages", pages))
}

pub fn hand_over(engineer: Str, start: Str, end: Str) {
  expect post_swaps([swap(start, engineer, start, end)]).status() == 204
}

pub fn cost_of(id: Str, rotation: Str = "primary", client: TestClient = admin()) -> Reply {
  client.get("/rotations/{rotation}/pages/cost?id={id.percent_encode()}")
}

// ## Closings and time off

pub fn minutes_json(minutes: Int) -> Text { json.object().put("minutes", minutes).finish() }

pub fn close(from: Str, to: Str) -> Reply {
  admin().put("/closings/{from}", json.object().put("to", to).finish())
}

pub fn close_november() -> Reply { close("2026-11-01", "2026-11-30") }

pub fn change_closing(from: Str, changes: Str, client: TestClient = admin()) -> Reply {
  client.patch("/closings/{from}/policy", changes)
}

pub fn correct(name: Str, minutes: Int, from: Str = "2026-11-01") -> Reply {
  admin().put("/closings/{from}/engineers/{name}", minutes_json(minutes))
}

pub fn take_off(client: TestClient, name: Str, date: Str, minutes: Int) -> Reply {
  client.put("/engineers/{name}/time-off/{date}", minutes_json(minutes))
}
