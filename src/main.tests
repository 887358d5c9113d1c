// These helpers run the real server beside a database of its own, on a simulated network and clock.
// The clock starts on Monday 2027-03-01, just after 09:00 UTC. The scenes that use them are in
// scenes/, with a file for each subject.
import sql
import server/db { Schema }
import server/scenarios { anonymous }
import server/test_db
import ./scenes/helpers/fixtures { anns_year, the_team, with_anns_year }
import ./scenes/helpers/replies { all_balances, balance, costs, recovery_in_2026, times_in }
import ./scenes/helpers/requests {
  admin, close_november, cost_of, page, post_pages, post_swaps, put_routine, put_shifts, shift,
  sign_in_as, swap, take_off,
}
import ./scenes/helpers/tables { is_accepted }

with scenarios

pub const admin_token: Str = "the admin's token for tests"

fn run_on(migrations: [db.Step], rows: [Sql], scene: fn()) {
  test_db.run(main, migrations, settings: ["ADMIN_TOKEN={admin_token}"], inserts: rows, scene)
}

pub fn with_server(scene: fn()) { with_rows([], scene) }

// The server starts on a database that has these rows.
pub fn with_rows(rows: [Sql], scene: fn()) { run_on(database.Migrations.steps, rows, scene) }

// The databases that earlier releases made, by how many of today's migrations they had run.
pub table OldDatabase    | steps: Size {
  before_its_own_rules   | 7   // It took shifts that overlap, and pages of any length.
  before_closings        | 11  // It had no closings, grants or time off.
  before_limits_on_slips | 19  // No closing could be changed, and swaps and routines had no limits.
}

// The server has to bring that database up to date as it starts.
pub fn with_old_database(old_database: OldDatabase, rows: [Sql], scene: fn()) {
  run_on(database.Migrations.steps[..old_database.steps], rows, scene)
}

// ## The database's own rules

test "the rules are added to a database that's in use" {
  inserts: Sql = """
    insert into engineer (name, role) values ('ann', 'engineer');
    insert into rotation values ('primary');
    insert into shift values
      ('primary', 'ann', '1969-12-31 23:59Z', '2027-02-01 09:00Z'),
      ('primary', 'ann', '2027-02-01 09:00Z', '2027-02-08 09:00Z');
    insert into swap values ('primary', '1', 0, 'ann', '2027-02-01 09:00Z', '2027-02-02 09:00Z');
    insert into page values ('primary', '1', 'db', '2027-01-02 03:00Z', '2027-02-02 03:00Z')
    """
  with_old_database(:before_its_own_rules, [inserts], () => {
    expect admin().get("/rotations/primary").int_at("shifts.size") == 2
    expect not is_accepted("update shift set ends_at = '2027-02-09 09:00Z'")
  })
}

// ## Balances

test "a database from before closings opens with nothing closed" {
  inserts: Sql = "insert into engineer (name, role) values ('ann', 'engineer')"
  with_old_database(:before_closings, [inserts], () => {
    expect admin().get("/closings").int_at("items.size") == 0
    expect all_balances().is_empty() and balance("ann") == 0
  })
}

// ## Slips

test "a request to delete a page that leaves out /pages doesn't delete the rotation" {
  with_anns_year(() => {
    ann = sign_in_as("ann")
    expect admin().delete("/rotations/primary?id=p1").status() == 400
    expect ann.delete("/rotations/primary?id=p1").status() == 403
    refused = admin().delete("/rotations/primary/pages?id=p1&system=api")
    expect refused.status() == 400 and refused.text_at("field") == "system"
    expect admin().delete("/engineers/ann/routines/2026-01-01?id=x").status() == 400
    expect admin().delete("/engineers/ann/token?id=x").status() == 400
    expect ann.get("/policy?id=x").status() == 200 and recovery_in_2026("ann") == 240

    expect admin().delete("/rotations/primary/pages?id=p1").status() == 204
    expect recovery_in_2026("ann") == 120
    expect admin().delete("/rotations/primary").status() == 204
  })
}

// Each route that deletes, with a target that works on `with_something_to_delete`, and one that
// finds nothing there.
table Deletion | found: Str                           | missing: Str {
  page         | "/rotations/primary/pages?id=p1"     | "/rotations/primary/pages?id=p9"
  swap         | "/rotations/primary/swaps?id=s1"     | "/rotations/unknown/swaps?id=s1"
  rotation     | "/rotations/primary"                 | "/rotations/unknown"
  routine      | "/engineers/ann/routines/2026-01-01" | "/engineers/nobody/routines/2026-01-01"
  time_off     | "/engineers/ann/time-off/2026-12-10" | "/engineers/ann/time-off/2026-12-11"
  token        | "/engineers/ann/token"               | "/engineers/nobody/token"
}

fn with_something_to_delete(scene: fn()) {
  with_anns_year(() => {
    expect post_swaps([swap("s1", "bo", "02T00:00", "03T00:00")]).status() == 204
    expect close_november().status() == 200
    expect take_off(admin(), "ann", "2026-12-10", 60).status() == 200
    scene()
  })
}

// The target with each of these added, before and after any query that it has.
fn with_stray_parameters(target: Str) -> List<Text> {
  strays: List<Text> = [
    "system=api", "p1", "x=", "=p1", "ID=p1", "id2=p1", "id[]=p1", "+id=p1", "rotation=primary",
    "name=ann", "limit=1", "%ff=1", "%zz", "%00", "&x", "?id=p1",
  ]
  (path, query) = target.cut('?')
  own = query else return (strays + ["id=p1", "id=", "id"]).map(stray => "{path}?{stray}")
  strays.flat_map(stray => ["{path}?{own}&{stray}", "{path}?{stray}&{own}"])
}

test "no route deletes anything for a query that it doesn't take all of, whoever asks" {
  set_time_limit(5m)
  deletion = each(Deletion.all)
  with_something_to_delete(() => {
    (ann, bo) = (sign_in_as("ann"), sign_in_as("bo"))
    before = test_db.read_rows()
    for target in with_stray_parameters(deletion.found) {
      expect admin().delete(target).status() == 400
      expect ann.delete(target).status() == if deletion == :routine { 400 } else { 403 }
      expect bo.delete(target).status() == 403 and anonymous().delete(target).status() == 401
    }

    expect admin().delete(deletion.missing).status() == 404
    for target in with_stray_parameters(deletion.missing) {
      expect admin().delete(target).status() == 400
    }

    expect test_db.read_rows() == before

    // Neither an empty parameter nor an escape in a name makes a stray one.
    plain = deletion.found.replace("?id", "?%69d") + if deletion.found.has('?') { "&" } else { "?" }
    expect admin().delete(plain).status() == 204 and test_db.read_rows() != before
  })
}

// It's a database from before the limits, with something past each of them.
fn with_old_slips(scene: fn()) {
  slips: Sql = """
    insert into swap values ('primary', 's', 0, 'bo', '2025-11-04 18:00Z', '2026-11-05 09:00Z');
    update routine set bedtime = '11:00' where engineer = 'ann';
    update shift set starts_at = '0002-12-31 10:00Z BC', ends_at = '10000-01-01 11:59Z';
    insert into swap values ('primary', 'late', 1, 'bo', '9999-12-31 20:00Z', '10000-01-01 04:00Z');
    insert into page values ('primary', 'early', 'db', '0002-12-31 10:00Z BC', '0002-12-31 10:10Z BC')
    """
  with_old_database(:before_limits_on_slips, [the_team, anns_year, slips], scene)
}

test "what was stored past the limits still counts, and can be replaced" {
  with_old_slips(() => {
    expect admin().get("/rotations/primary/swaps").text_at("items.0.start")
      == "2025-11-04T18:00:00.000Z"
    expect admin().get("/engineers/ann/routines").text_at("routines.0.bedtime") == "11:00"
    expect admin().get("/rotations/primary").text_at("shifts.0.end")
      == "+010000-01-01T11:59:00.000Z"
    expect admin().get("/rotations/primary/pages").text_at("items.0.start")
      == "-000001-12-31T10:00:00.000Z"
    expect recovery_in_2026("bo") == 240 and recovery_in_2026("ann") == 0
    expect costs(cost_of("early")) == ["ann 10 0"]

    expect post_swaps([swap("s", "bo", "11-04T18:00", "11-05T09:00")]).status() == 204
    expect recovery_in_2026("ann") == 0
    expect put_routine(admin(), "ann").status() == 200
    expect recovery_in_2026("ann") == 240 and recovery_in_2026("bo") == 0

    expect put_shifts([shift("ann", "01-01T00:00", "9999-12-31T23:59:00Z")]).status() == 204
    expect post_swaps([swap("late", "bo", "02T00:00", "03T00:00")]).status() == 204
    expect post_pages([page("early", "db", "02T03:00", "02T03:10")]).status() == 204
    expect times_in([
      "/rotations/primary", "/rotations/primary/swaps", "/rotations/primary/pages",
    ]).size == 12
  })
}

test "what was stored past the limits can be deleted" {
  with_old_slips(() => {
    targets: List<Text> = [
      "/rotations/primary/swaps?id=s", "/rotations/primary/swaps?id=late",
      "/rotations/primary/pages?id=early", "/engineers/ann/routines/2026-01-01",
      "/rotations/primary",
    ]
    for target in targets {
      expect admin().delete(target).status() == 204 and admin().delete(target).status() == 404
    }
  })
}
