// These helpers run the real server beside a database of its own, on a simulated network and clock.
// The clock starts on Monday 2027-03-01, just after 09:00 UTC. The scenes that use them are in
// scenes/, with a file for each subject.
import json
import random
import sql
import tasks
import server/db { Schema }
import server/scenarios { Reply, TestClient, anonymous, kill, start }
import server/test_db
import ./model
import ./model_books { Books, Changes }
import ./model_reports { model_date }
import ./scenes/helpers/fixtures {
  anns_year, the_team, with_anns_year, with_november, with_november_closed,
}
import ./scenes/helpers/races { each_lag, race, send_across }
import ./scenes/helpers/random_worlds { upload_world, world_to_close }
import ./scenes/helpers/replies {
  all_balances, balance, costs, is_conflict, lines, november, recovery_in_2026, times_in,
}
import ./scenes/helpers/requests {
  add_engineer, admin, change_closing, close, close_november, correct, cost_of, hand_over,
  minutes_json, page, post_pages, post_swaps, put_routine, put_shifts, set_threshold, shift,
  sign_in_as, swap, take_off,
}
import ./scenes/helpers/tables { is_accepted, stored_grants }

with scenarios

pub const admin_token: Str = "the admin's token for tests"

fn run_on(migrations: [db.Step], rows: [Sql], scene: fn()) {
  test_db.run(main, migrations, settings: ["ADMIN_TOKEN={admin_token}"], inserts: rows, scene)
}

pub fn with_server(scene: fn()) { with_rows([], scene) }

// The server starts on a database that has these rows.
pub fn with_rows(rows: [Sql], scene: fn()) { run_on(database.Migrations.steps, rows, scene) }

// The databases that earlier releases made, by how many of today's migrations they had run.
pub table OldDatabase    | steps: Size {
  before_its_own_rules   | 7   // It took shifts that overlap, and pages of any length.
  before_closings        | 11  // It had no closings, grants or time off.
  before_limits_on_slips | 19  // No closing could be changed, and swaps and routines had no limits.
}

// The server has to bring that database up to date as it starts.
pub fn with_old_database(old_database: OldDatabase, rows: [Sql], scene: fn()) {
  run_on(database.Migrations.steps[..old_database.steps], rows, scene)
}

// ## The database's own rules

test "the rules are added to a database that's in use" {
  inserts: Sql = """
    insert into engineer (name, role) values ('ann', 'engineer');
    insert into rotation values ('primary');
    insert into shift values
      ('primary', 'ann', '1969-12-31 23:59Z', '2027-02-01 09:00Z'),
      ('primary', 'ann', '2027-02-01 09:00Z', '2027-02-08 09:00Z');
    insert into swap values ('primary', '1', 0, 'ann', '2027-02-01 09:00Z', '2027-02-02 09:00Z');
    insert into page values ('primary', '1', 'db', '2027-01-02 03:00Z', '2027-02-02 03:00Z')
    """
  with_old_database(:before_its_own_rules, [inserts], () => {
    expect admin().get("/rotations/primary").int_at("shifts.size") == 2
    expect not is_accepted("update shift set ends_at = '2027-02-09 09:00Z'")
  })
}

// ## Time off

test "time off is taken from what was granted, down to nothing" {
  with_november(() => {
    ann = sign_in_as("ann")
    expect ann.get("/engineers/ann/balance").body
      == `{"name":"ann","granted_minutes":0,"taken_minutes":0,"balance_minutes":0,`
        + `"grants":[],"time_off":[]}`
    expect is_conflict(take_off(ann, "ann", "2026-12-10", 1), "insufficient_balance")

    _ = (close("2026-12-01", "2026-12-31"), close_november())
    expect take_off(ann, "ann", "9999-12-31", 200).int_at("balance_minutes") == 70
    expect take_off(ann, "ann", "2026-12-10", 30).int_at("balance_minutes") == 40
    expect is_conflict(take_off(ann, "ann", "2026-12-10", 71), "insufficient_balance")
    expect is_conflict(take_off(admin(), "ann", "2026-12-11", 41), "insufficient_balance")

    last = take_off(ann, "ann", "2026-12-10", 70)
    expect last.body
      == `{"name":"ann","granted_minutes":270,"taken_minutes":270,"balance_minutes":0,"grants":[`
        + `{"from":"2026-12-01","to":"2026-12-31","minutes":60},`
        + `{"from":"2026-11-01","to":"2026-11-30","minutes":210}],"time_off":[`
        + `{"date":"2026-12-10","minutes":70},{"date":"9999-12-31","minutes":200}]}`
    expect take_off(ann, "ann", "2026-12-10", 70).body == last.body
    expect ann.get("/engineers/ann/balance").body == last.body and balance("bo") == 0
  })
}

test "only leads lower or remove time off, and only its engineer's" {
  with_november(() => {
    hand_over("bo", "11-02T18:00", "11-03T09:00")
    (ann, bo, _) = (sign_in_as("ann"), sign_in_as("bo"), close_november())
    _ = (take_off(ann, "ann", "2026-12-10", 60), take_off(bo, "bo", "2026-12-10", 60))
    expect take_off(ann, "ann", "2026-12-10", 59).status() == 403
    expect ann.delete("/engineers/ann/time-off/2026-12-10").status() == 403
    expect take_off(bo, "ann", "2026-12-10", 61).status() == 403
    expect balance("ann") == 30

    expect take_off(admin(), "ann", "2026-12-10", 50).int_at("balance_minutes") == 40
    _ = admin().put("/engineers/ann", `{"role":"lead"}`)
    expect take_off(ann, "ann", "2026-12-10", 40).int_at("balance_minutes") == 50
    expect ann.delete("/engineers/ann/time-off/2026-12-10").status() == 204
    expect balance("ann") == 90 and balance("bo") == 60
  })
}

test "a lead can't lower their own time off by a request that began before their demotion" {
  with_november(() => {
    (ann, _) = (add_engineer("ann", "lead"), close_november())
    _ = take_off(ann, "ann", "2026-12-10", 60)
    lower = ann.new_request("PUT", "/engineers/ann/time-off/2026-12-10", minutes_json(1))
    demote = admin().new_request("PUT", "/engineers/ann", `{"role":"engineer"}`)
    expect send_across(lower, demote).status() == 403 and balance("ann") == 150
  })
}

test "time off needs a known engineer, a date, and 1 to 1,440 minutes" {
  with_november(() => {
    _ = post_pages([page("4", "db", "11-10T12:00", "11-15T12:00")])
    _ = close_november()
    for minutes in [-1, 0, 1441] {
      expect take_off(admin(), "ann", "2026-12-10", minutes).text_at("field") == "minutes"
    }

    expect take_off(admin(), "ann", "2026-12-10", 1440).status() == 200
    expect take_off(admin(), "ann", "2026-02-30", 1).status() == 404
    expect take_off(admin(), "ann", "0000-01-01", 1).status() == 404
    expect take_off(admin(), "nobody", "2026-12-10", 1).status() == 404
    expect admin().get("/engineers/nobody/balance").status() == 404
    expect admin().delete("/engineers/nobody/time-off/2026-12-10").status() == 404
    expect admin().delete("/engineers/ann/time-off/2026-12-11").status() == 404
  })
}

// ## Balances

test "balances are ranked by what's left and then by name, even if they come to nothing" {
  with_november(() => {
    expect admin().get("/balances").body == `{"engineers":[]}`
    hand_over("bo", "11-02T18:00", "11-03T09:00")
    _ = close_november()
    expect all_balances() == ["bo 120 0 120", "ann 90 0 90"]
    _ = take_off(admin(), "bo", "2026-12-10", 30)
    expect all_balances() == ["ann 90 0 90", "bo 120 30 90"]

    _ = (admin().delete("/rotations/primary"), correct("ann", 0), correct("bo", 0))
    expect all_balances() == ["ann 0 0 0", "bo 0 30 -30"]
  })
}

test "a winter of closings, late swaps, corrections and time off" {
  with_november(() => {
    (ann, bo) = (sign_in_as("ann"), sign_in_as("bo"))
    expect lines(close_november()) == ["ann 210 210"] and close_november().status() == 200
    expect balance("ann") == 210 and ann.get("/engineers/ann/balance").int_at("grants.size") == 1
    expect is_conflict(close("2026-11-30", "2026-12-31"), "overlap")
    expect is_conflict(close("2026-11-01", "2026-11-29"), "overlap")
    expect is_conflict(close("2026-12-01", "2027-02-28"), "not_over")

    for _ in 0..2 {
      expect take_off(ann, "ann", "2026-12-10", 180).int_at("balance_minutes") == 30
    }

    expect is_conflict(take_off(ann, "ann", "2026-12-11", 31), "insufficient_balance")
    expect take_off(ann, "ann", "2026-12-10", 60).status() == 403
    expect ann.delete("/engineers/ann/time-off/2026-12-10").status() == 403
    expect bo.get("/engineers/ann/balance").status() == 403
    expect ann.get("/balances").status() == 403 and ann.get("/closings").status() == 403

    set_threshold(330)
    report = admin().get("/report?from=2026-11-01&to=2026-11-30")
    expect report.int_at("engineers.0.total.recovery_minutes") == 150
    expect november().int_at("policy.rest_threshold_minutes") == 360
    expect lines(november()) == ["ann 210 210"] and balance("ann") == 30

    hand_over("bo", "11-02T18:00", "11-03T09:00")
    expect lines(november()) == ["ann 210 90", "bo 0 120"] and all_balances() == ["ann 210 180 30"]
    expect is_conflict(correct("bo", 90), "stale") and correct("bo", 120).status() == 200
    for _ in 0..2 { expect correct("ann", 90).status() == 200 }
    corrected = ann.get("/engineers/ann/balance")
    expect corrected.int_at("grants.size") == 2 and corrected.int_at("balance_minutes") == -90
    expect corrected.int_at("grants.0.minutes") == 210
      and corrected.int_at("grants.1.minutes") == -120

    expect take_off(ann, "ann", "2026-12-10", 180).status() == 200
    expect is_conflict(take_off(ann, "ann", "2026-12-10", 181), "insufficient_balance")
    expect take_off(admin(), "ann", "2026-12-10", 100).int_at("balance_minutes") == -10

    hand_over("cy", "12-05T09:00", "12-06T09:00")
    refused = close("2026-12-01", "2026-12-31")
    expect is_conflict(refused, "no_routine") and refused.json_at("engineers") == `["cy"]`
    expect balance("ann") == -10 and put_routine(admin(), "cy", from: "2027-01-01").status() == 200
    december = close("2026-12-01", "2026-12-31")
    expect december.int_at("policy.rest_threshold_minutes") == 330
      and lines(december) == ["ann 30 30"]
    expect all_balances() == ["bo 120 0 120", "ann 120 100 20"]

    replies = tasks.map_index(5, i => take_off(bo, "bo", "2026-12-2{i}", 80))
    expect replies.count(reply => reply.status() == 200) == 1 and balance("bo") == 40
    expect replies.count(reply => is_conflict(reply, "insufficient_balance")) == 4

    expect admin().delete("/rotations/primary").status() == 204
    kill()
    start([])
    expect balance("bo") == 40 and balance("ann") == 20
    expect lines(november()) == ["ann 90 0", "bo 120 0"]
  })
}

test "a database from before closings opens with nothing closed" {
  inserts: Sql = "insert into engineer (name, role) values ('ann', 'engineer')"
  with_old_database(:before_closings, [inserts], () => {
    expect admin().get("/closings").int_at("items.size") == 0
    expect all_balances().is_empty() and balance("ann") == 0
  })
}

// ## Grants and time off that fail or race

test "the database refuses time off that overdraws, whatever writes it" {
  with_november_closed(() => {
    expect not is_accepted("insert into time_off values ('bo', '2026-12-10', 1)")
    expect is_accepted("insert into time_off values ('ann', '2026-12-10', 200)")
    expect not is_accepted("insert into time_off values ('ann', '2026-12-11', 11)")
    expect not is_accepted("update time_off set minutes = 211")
    expect not is_accepted("update time_off set engineer = 'bo'")
    expect is_accepted("update time_off set minutes = 210")

    expect correct("ann", 90).status() == 200 and is_accepted("update time_off set minutes = 100")
    expect not is_accepted("update time_off set minutes = 101")
  })
}

test "whatever fails, a correction or time off that's sent again counts once" {
  set_time_limit(5m)
  is_correction = each(true, false)
  with_november_closed(() => {
    reply = simulate(() => take_120_from_ann(is_correction))
    expect balance("ann") == 90 or (balance("ann") == 210 and reply.end is not :status(200))
    expect take_120_from_ann(is_correction).status() == 200 and balance("ann") == 90
  })
}

fn take_120_from_ann(is_correction: Bool) -> Reply {
  if is_correction { correct("ann", 90) } else { take_off(admin(), "ann", "2026-12-10", 120) }
}

test "requests for time off that race never overdraw" {
  set_time_limit(5m)
  lag = each_lag()
  with_november_closed(() => {
    replies = race(3, lag, i => take_off(admin(), "ann", "2026-12-1{i}", 80))
    expect replies.count(reply => reply.status() == 200) == 2 and balance("ann") == 50
    expect replies.count(reply => is_conflict(reply, "insufficient_balance")) == 1
  })
}

test "an engineer can't lower their time off by racing two amounts" {
  set_time_limit(5m)
  lag = each_lag()
  with_november_closed(() => {
    ann = sign_in_as("ann")
    replies = race(2, lag, i => take_off(ann, "ann", "2026-12-10", 200 - 100 * i))
    expect replies[0].status() == 200 and replies[1].status() is 200 | 403
    expect balance("ann") == 10
  })
}

// ## Slips

test "a request to delete a page that leaves out /pages doesn't delete the rotation" {
  with_anns_year(() => {
    ann = sign_in_as("ann")
    expect admin().delete("/rotations/primary?id=p1").status() == 400
    expect ann.delete("/rotations/primary?id=p1").status() == 403
    refused = admin().delete("/rotations/primary/pages?id=p1&system=api")
    expect refused.status() == 400 and refused.text_at("field") == "system"
    expect admin().delete("/engineers/ann/routines/2026-01-01?id=x").status() == 400
    expect admin().delete("/engineers/ann/token?id=x").status() == 400
    expect ann.get("/policy?id=x").status() == 200 and recovery_in_2026("ann") == 240

    expect admin().delete("/rotations/primary/pages?id=p1").status() == 204
    expect recovery_in_2026("ann") == 120
    expect admin().delete("/rotations/primary").status() == 204
  })
}

// Each route that deletes, with a target that works on `with_something_to_delete`, and one that
// finds nothing there.
table Deletion | found: Str                           | missing: Str {
  page         | "/rotations/primary/pages?id=p1"     | "/rotations/primary/pages?id=p9"
  swap         | "/rotations/primary/swaps?id=s1"     | "/rotations/unknown/swaps?id=s1"
  rotation     | "/rotations/primary"                 | "/rotations/unknown"
  routine      | "/engineers/ann/routines/2026-01-01" | "/engineers/nobody/routines/2026-01-01"
  time_off     | "/engineers/ann/time-off/2026-12-10" | "/engineers/ann/time-off/2026-12-11"
  token        | "/engineers/ann/token"               | "/engineers/nobody/token"
}

fn with_something_to_delete(scene: fn()) {
  with_anns_year(() => {
    expect post_swaps([swap("s1", "bo", "02T00:00", "03T00:00")]).status() == 204
    expect close_november().status() == 200
    expect take_off(admin(), "ann", "2026-12-10", 60).status() == 200
    scene()
  })
}

// The target with each of these added, before and after any query that it has.
fn with_stray_parameters(target: Str) -> List<Text> {
  strays: List<Text> = [
    "system=api", "p1", "x=", "=p1", "ID=p1", "id2=p1", "id[]=p1", "+id=p1", "rotation=primary",
    "name=ann", "limit=1", "%ff=1", "%zz", "%00", "&x", "?id=p1",
  ]
  (path, query) = target.cut('?')
  own = query else return (strays + ["id=p1", "id=", "id"]).map(stray => "{path}?{stray}")
  strays.flat_map(stray => ["{path}?{own}&{stray}", "{path}?{stray}&{own}"])
}

test "no route deletes anything for a query that it doesn't take all of, whoever asks" {
  set_time_limit(5m)
  deletion = each(Deletion.all)
  with_something_to_delete(() => {
    (ann, bo) = (sign_in_as("ann"), sign_in_as("bo"))
    before = test_db.read_rows()
    for target in with_stray_parameters(deletion.found) {
      expect admin().delete(target).status() == 400
      expect ann.delete(target).status() == if deletion == :routine { 400 } else { 403 }
      expect bo.delete(target).status() == 403 and anonymous().delete(target).status() == 401
    }

    expect admin().delete(deletion.missing).status() == 404
    for target in with_stray_parameters(deletion.missing) {
      expect admin().delete(target).status() == 400
    }

    expect test_db.read_rows() == before

    // Neither an empty parameter nor an escape in a name makes a stray one.
    plain = deletion.found.replace("?id", "?%69d") + if deletion.found.has('?') { "&" } else { "?" }
    expect admin().delete(plain).status() == 204 and test_db.read_rows() != before
  })
}

// It's a database from before the limits, with something past each of them.
fn with_old_slips(scene: fn()) {
  slips: Sql = """
    insert into swap values ('primary', 's', 0, 'bo', '2025-11-04 18:00Z', '2026-11-05 09:00Z');
    update routine set bedtime = '11:00' where engineer = 'ann';
    update shift set starts_at = '0002-12-31 10:00Z BC', ends_at = '10000-01-01 11:59Z';
    insert into swap values ('primary', 'late', 1, 'bo', '9999-12-31 20:00Z', '10000-01-01 04:00Z');
    insert into page values ('primary', 'early', 'db', '0002-12-31 10:00Z BC', '0002-12-31 10:10Z BC')
    """
  with_old_database(:before_limits_on_slips, [the_team, anns_year, slips], scene)
}

test "what was stored past the limits still counts, and can be replaced" {
  with_old_slips(() => {
    expect admin().get("/rotations/primary/swaps").text_at("items.0.start")
      == "2025-11-04T18:00:00.000Z"
    expect admin().get("/engineers/ann/routines").text_at("routines.0.bedtime") == "11:00"
    expect admin().get("/rotations/primary").text_at("shifts.0.end")
      == "+010000-01-01T11:59:00.000Z"
    expect admin().get("/rotations/primary/pages").text_at("items.0.start")
      == "-000001-12-31T10:00:00.000Z"
    expect recovery_in_2026("bo") == 240 and recovery_in_2026("ann") == 0
    expect costs(cost_of("early")) == ["ann 10 0"]

    expect post_swaps([swap("s", "bo", "11-04T18:00", "11-05T09:00")]).status() == 204
    expect recovery_in_2026("ann") == 0
    expect put_routine(admin(), "ann").status() == 200
    expect recovery_in_2026("ann") == 240 and recovery_in_2026("bo") == 0

    expect put_shifts([shift("ann", "01-01T00:00", "9999-12-31T23:59:00Z")]).status() == 204
    expect post_swaps([swap("late", "bo", "02T00:00", "03T00:00")]).status() == 204
    expect post_pages([page("early", "db", "02T03:00", "02T03:10")]).status() == 204
    expect times_in([
      "/rotations/primary", "/rotations/primary/swaps", "/rotations/primary/pages",
    ]).size == 12
  })
}

test "what was stored past the limits can be deleted" {
  with_old_slips(() => {
    targets: List<Text> = [
      "/rotations/primary/swaps?id=s", "/rotations/primary/swaps?id=late",
      "/rotations/primary/pages?id=early", "/engineers/ann/routines/2026-01-01",
      "/rotations/primary",
    ]
    for target in targets {
      expect admin().delete(target).status() == 204 and admin().delete(target).status() == 404
    }
  })
}

// ## Against the model

// Puts a reply as the model does.
fn answer(reply: Reply) -> Text {
  match reply.status() {
    200 => copy reply.body
    409 => reply.text_at("code")
    else => "{reply.status()}"
  }
}

// It's often left out, and sometimes just past a limit.
fn some_setting(edit rng: random.Rng, least: Int, most: Int) -> Int? {
  if rng.below(2) == 0 { return none }
  [least - 1, least, 6, 300, 300, most, most, most + 1][rng.below(8)]
}

// Sends the server and the model the same random request, and returns their answers.
fn send_to_both(edit books: Books, edit rng: random.Rng, clients: [TestClient]) -> (Text, Text) {
  who = rng.below(model.names.size)
  (name, day_off) = (model.names[who], rng.below(3))
  any_day = rng.below(model.day_count - 4)
  closed = rng.choice(books.closed_days()) else any_day
  match rng.below(8) {
    0 | 1 => {
      first = if rng.below(4) == 0 { closed } else { any_day }
      last = first + rng.below(3)
      (answer(close(model_date(first), model_date(last))), books.close(first, last))
    }
    2 | 3 => {
      minutes = (books.due(closed, name) else 0) + [0, 0, 0, 1][rng.below(4)]
      (answer(correct(name, minutes, model_date(closed))), books.correct(closed, name, minutes))
    }
    4 => {
      reply = admin().delete("/engineers/{name}/time-off/{model_date(day_off)}")
      (answer(reply), books.remove(name, day_off))
    }
    else => {
      minutes = [1, 30, books.left(name), books.left(name) + 1][rng.below(4)].clamp(1, 1440)
      is_lead = rng.below(3) == 0
      client = if is_lead { admin() } else { clients[who] }
      reply = take_off(client, name, model_date(day_off), minutes)
      (answer(reply), books.take_off(name, day_off, minutes, is_lead))
    }
  }
}

// Likewise for a change to a closing's policy.
fn change_in_both(edit books: Books, edit rng: random.Rng) -> (Text, Text) {
  first = rng.choice(books.closed_days() + [rng.below(model.day_count)]) else panic("there's one")
  changes = Changes {
    rest_threshold_minutes: some_setting(edit rng, 1, 1440),
    merge_gap_minutes: some_setting(edit rng, 0, 1440),
    lost_weekend_minutes: some_setting(edit rng, 1, 2880),
  }

  reply = change_closing(model_date(first), json.encode(changes))
  (answer(reply), books.change_policy(first, changes))
}

test "random closings, corrections and time off match the model, as all the past is rewritten" {
  set_time_limit(5m)
  seed = each(0..4)
  worlds = [world_to_close(5 * seed), world_to_close(5 * seed + 1)]
  with_server(() => {
    var books = Books(worlds[0])
    var rng = random.new(u64(seed))
    var policies = random.new(u64(100 + seed))
    for world in worlds {
      expect is_accepted("delete from routine") and is_accepted("delete from rotation")
      upload_world(world)
      books.set_world(world)

      clients = model.names.map(sign_in_as)
      for step in 0..135 {
        (sent, expected) = if step % 9 == 8 {
          change_in_both(edit books, edit policies)
        } else {
          send_to_both(edit books, edit rng, clients)
        }

        expect sent == expected and admin().get("/balances").body == books.balances()
      }

      for day in 0..model.day_count {
        expect answer(admin().get("/closings/{model_date(day)}")) == books.show(day)
      }
    }

    // Chance leaves most grants uncorrected, so go through them all.
    for name in model.names {
      for day in books.closed_days() {
        minutes = books.due(day, name) else 0
        expect answer(correct(name, minutes, model_date(day))) == books.correct(day, name, minutes)
      }

      expect admin().get("/engineers/{name}/balance").body == books.balance(name)
    }

    // Some time was granted, and some was taken back.
    expect stored_grants().any(grant => grant.contains(" -"))
  })
}
