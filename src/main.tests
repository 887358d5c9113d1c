// These tests run the real server beside an empty database, on a simulated network and clock. The
// clock starts on Monday 2027-03-01, just after 09:00 UTC.
import keys { FakeKeys }
import server/db { Schema }
import server/scenarios { TestClient, anonymous, as_user }
import server/test_db

with scenarios

const admin_token: Str = "the admin's token for tests"

// The test database accepts any client, so its password is empty.
with Keys, KeyChecks =
  FakeKeys.with_keys([("DATABASE_URL", "".bytes), ("ADMIN_TOKEN", admin_token.bytes)])

fn with_server(scene: fn()) { test_db.run(main, database.Migrations.steps, scene) }

fn with_token(name: Str, token: Str) -> TestClient {
  as_user(name).with_header("authorization", "Bearer {token}")
}

fn admin() -> TestClient { with_token("admin", admin_token) }

// ## Engineers

test "the admin adds an engineer, and a stranger can't" {
  with_server(() => {
    expect admin().put("/engineers/ann", `{"role":"engineer"}`).text_at("name") == "ann"
    expect admin().put("/engineers/ann", `{"role":"boss"}`).status() == 400
    expect admin().put("/engineers/Ann", `{"role":"engineer"}`).status() == 404
    expect anonymous().put("/engineers/bo", `{"role":"lead"}`).status() == 401
  })
}
