// The teams and histories that several subjects' scenes start from.
import sql
import server/scenarios { TestClient }
import ../../main { with_rows }
import ./requests { add_engineer, close_november, hand_over, put_routine, put_shifts, shift }

// Ann, Bo and Lee sleep from 23:00 to 07:00 in UTC, and Cy has no routine. Nobody is on call yet.
pub const the_team: Sql = """
  insert into engineer (name, role)
  values ('ann', 'engineer'), ('bo', 'engineer'), ('cy', 'engineer'), ('lee', 'engineer');
  insert into routine
  select name, '2026-01-01', '+00:00', '23:00', '07:00' from engineer where name <> 'cy';
  insert into rotation values ('primary')
  """

// Ann holds the rotation all through 2026, and each of her pages has earned her 120 minutes.
pub const anns_year: Sql = """
  insert into shift values ('primary', 'ann', '2026-01-01 00:00Z', '2027-01-01 00:00Z');
  insert into page values
    ('primary', 'p1', 'db', '2026-06-03 03:00Z', '2026-06-03 03:20Z'),
    ('primary', 'p2', 'db', '2026-11-03 03:00Z', '2026-11-03 03:20Z')
  """

pub fn with_anns_year(scene: fn()) { with_rows([the_team, anns_year], scene) }

// Ann's pages earn her 120 and 90 minutes in November, and 60 in December's first night.
pub fn with_november(scene: fn()) {
  inserts: Sql = """
    insert into shift values ('primary', 'ann', '2026-11-02 09:00Z', '2026-12-07 09:00Z');
    insert into page values
      ('primary', '1', 'db', '2026-11-03 03:00Z', '2026-11-03 03:20Z'),
      ('primary', '2', 'db', '2026-11-05 02:00Z', '2026-11-05 02:30Z'),
      ('primary', '3', 'db', '2026-11-30 23:30Z', '2026-12-01 02:00Z')
    """
  with_rows([the_team, inserts], scene)
}

// November is closed, with 210 minutes for Ann. A late swap has since left her 90 and Bo 120.
pub fn with_november_closed(scene: fn()) {
  with_november(() => {
    expect close_november().status() == 200
    hand_over("bo", "11-02T18:00", "11-03T09:00")
    scene()
  })
}

// Starts with a shift, a swap and a page that are already stored, so that each run is short.
pub fn with_history(scene: fn()) {
  inserts: Sql = """
    insert into engineer (name, role) values ('ann', 'engineer'), ('bo', 'engineer');
    insert into rotation values ('primary');
    insert into shift values ('primary', 'ann', '2027-02-01 00:00Z', '2027-02-08 00:00Z');
    insert into swap values ('primary', 'old', 0, 'ann', '2027-02-02 00:00Z', '2027-02-03 00:00Z');
    insert into page values ('primary', 'old', 'db', '2027-02-02 03:00Z', '2027-02-02 03:10Z')
    """
  with_rows([inserts], scene)
}

// Ann is in London, and has the first week. Bo is in San Francisco, and has the second.
pub fn set_up_team() -> (TestClient, TestClient) {
  (ann, bo) = (add_engineer("ann"), add_engineer("bo"))
  expect put_routine(ann, "ann", "+00:00").status() == 200
  expect put_routine(bo, "bo", "-08:00").status() == 200
  expect put_shifts([shift("ann", "01T09:00", "08T09:00"), shift("bo", "08T09:00", "15T09:00")])
      .status()
    == 204
  (ann, bo)
}
