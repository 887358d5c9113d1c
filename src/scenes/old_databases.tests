// Opening a database that an earlier release made.
import sql
import server/scenarios
import ../main { with_old_database }
import ./helpers/fixtures { anns_year, the_team }
import ./helpers/replies { all_balances, balance, costs, recovery_in_2026, times_in }
import ./helpers/requests {
  admin, cost_of, page, post_pages, post_swaps, put_routine, put_shifts, shift, swap,
}
import ./helpers/tables { is_accepted }

with scenarios

test "the rules are added to a database that's in use" {
  inserts: Sql = """
    insert into engineer (name, role) values ('ann', 'engineer');
    insert into rotation values ('primary');
    insert into shift values
      ('primary', 'ann', '1969-12-31 23:59Z', '2027-02-01 09:00Z'),
      ('primary', 'ann', '2027-02-01 09:00Z', '2027-02-08 09:00Z');
    insert into swap values ('primary', '1', 0, 'ann', '2027-02-01 09:00Z', '2027-02-02 09:00Z');
    insert into page values ('primary', '1', 'db', '2027-01-02 03:00Z', '2027-02-02 03:00Z')
    """
  with_old_database(:before_its_own_rules, [inserts], () => {
    expect admin().get("/rotations/primary").int_at("shifts.size") == 2
    expect not is_accepted("update shift set ends_at = '2027-02-09 09:00Z'")
  })
}

test "a database from before closings opens with nothing closed" {
  inserts: Sql = "insert into engineer (name, role) values ('ann', 'engineer')"
  with_old_database(:before_closings, [inserts], () => {
    expect admin().get("/closings").int_at("items.size") == 0
    expect all_balances().is_empty() and balance("ann") == 0
  })
}

// ## Rows that are past today's limits

// It's a database from before the limits, with something past each of them.
fn with_old_slips(scene: fn()) {
  slips: Sql = """
    insert into swap values ('primary', 's', 0, 'bo', '2025-11-04 18:00Z', '2026-11-05 09:00Z');
    update routine set bedtime = '11:00' where engineer = 'ann';
    update shift set starts_at = '0002-12-31 10:00Z BC', ends_at = '10000-01-01 11:59Z';
    insert into swap values ('primary', 'late', 1, 'bo', '9999-12-31 20:00Z', '10000-01-01 04:00Z');
    insert into page values ('primary', 'early', 'db', '0002-12-31 10:00Z BC', '0002-12-31 10:10Z BC')
    """
  with_old_database(:before_limits_on_slips, [the_team, anns_year, slips], scene)
}

test "what was stored past the limits still counts, and can be replaced" {
  with_old_slips(() => {
    expect admin().get("/rotations/primary/swaps").text_at("items.0.start")
      == "2025-11-04T18:00:00.000Z"
    expect admin().get("/engineers/ann/routines").text_at("routines.0.bedtime") == "11:00"
    expect admin().get("/rotations/primary").text_at("shifts.0.end")
      == "+010000-01-01T11:59:00.000Z"
    expect admin().get("/rotations/primary/pages").text_at("items.0.start")
      == "-000001-12-31T10:00:00.000Z"
    expect recovery_in_2026("bo") == 240 and recovery_in_2026("ann") == 0
    expect costs(cost_of("early")) == ["ann 10 0"]

    expect post_swaps([swap("s", "bo", "11-04T18:00", "11-05T09:00")]).status() == 204
    expect recovery_in_2026("ann") == 0
    expect put_routine(admin(), "ann").status() == 200
    expect recovery_in_2026("ann") == 240 and recovery_in_2026("bo") == 0

    expect put_shifts([shift("ann", "01-01T00:00", "9999-12-31T23:59:00Z")]).status() == 204
    expect post_swaps([swap("late", "bo", "02T00:00", "03T00:00")]).status() == 204
    expect post_pages([page("early", "db", "02T03:00", "02T03:10")]).status() == 204
    expect times_in([
      "/rotations/primary", "/rotations/primary/swaps", "/rotations/primary/pages",
    ]).size == 12
  })
}

test "what was stored past the limits can be deleted" {
  with_old_slips(() => {
    targets: List<Text> = [
      "/rotations/primary/swaps?id=s", "/rotations/primary/swaps?id=late",
      "/rotations/primary/pages?id=early", "/engineers/ann/routines/2026-01-01",
      "/rotations/primary",
    ]
    for target in targets {
      expect admin().delete(target).status() == 204 and admin().delete(target).status() == 404
    }
  })
}
