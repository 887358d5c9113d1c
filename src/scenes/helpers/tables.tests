// Reads and writes the database directly, behind the server's back.
import sql
import server/db
import server/test_db

pub fn stored(query: Sql) -> List<Text> { test_db.rows(query).map(row => row[0] else "null") }

pub fn stored_swaps() -> List<Text> {
  stored("select id || ' ' || engineer from swap order by position")
}

pub fn stored_grants() -> List<Text> {
  stored("select engineer || ' ' || minutes from recovery_grant order by position")
}

// Sends a statement as another program, or a route with no checks, would.
pub fn is_accepted(statement: sql.Statement) -> Bool {
  with db.Pool = db.new_pool(), db.Db = test_db.of_scene() {
    db.transaction(tx => tx.execute(statement)) catch _ { return false }
  }

  true
}
