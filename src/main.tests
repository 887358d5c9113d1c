// These helpers run the real server beside a database of its own, on a simulated network and clock.
// The clock starts on Monday 2027-03-01, just after 09:00 UTC. The scenes that use them are in
// scenes/, with a file for each subject.
import sql
import server/db { Schema }
import server/scenarios { anonymous, run_command }
import server/test_db

with scenarios

pub const admin_token: Str = "the admin's token for tests"

fn run_on(migrations: [db.Step], rows: [Sql], scene: fn()) {
  test_db.run(main, migrations, settings: ["ADMIN_TOKEN={admin_token}"], inserts: rows, scene)
}

pub fn with_server(scene: fn()) { with_rows([], scene) }

// The server starts on a database that has these rows.
pub fn with_rows(rows: [Sql], scene: fn()) { run_on(database.Migrations.steps, rows, scene) }

// The databases that earlier releases made, by how many of today's migrations they had run.
pub table OldDatabase    | steps: Size {
  before_its_own_rules   | 7   // It took shifts that overlap, and pages of any length.
  before_closings        | 11  // It had no closings, grants or time off.
  before_limits_on_slips | 19  // No closing could be changed, and swaps and routines had no limits.
}

// The server has to bring that database up to date as it starts.
pub fn with_old_database(old_database: OldDatabase, rows: [Sql], scene: fn()) {
  run_on(database.Migrations.steps[..old_database.steps], rows, scene)
}

test "anyone may ask whether the server is up" {
  with_server(() => { expect anonymous().get("/healthz").status() == 200 })
}

test "the server won't start without an admin's token of at least 16 bytes" {
  setting = each("", "ADMIN_TOKEN={"x".repeat(15)}")
  test_db.run(main, database.Migrations.steps, autostart: false, () => {
    ended = run_command(setting)
    expect ended.exit_code == 2 and ended.stderr.contains("ADMIN_TOKEN")
  })
}
