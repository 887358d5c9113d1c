// These tests run the real server beside an empty database, on a simulated network and clock. The
// clock starts on Monday 2027-03-01, just after 09:00 UTC.
import json
import keys { FakeKeys }
import server/db { Schema }
import server/scenarios { TestClient, anonymous, as_user }
import server/test_db

with scenarios

const admin_token: Str = "the admin's token for tests"

// The test database accepts any client, so its password is empty.
with Keys, KeyChecks =
  FakeKeys.with_keys([("DATABASE_URL", "".bytes), ("ADMIN_TOKEN", admin_token.bytes)])

fn with_server(scene: fn()) { test_db.run(main, database.Migrations.steps, scene) }

fn with_token(name: Str, token: Str) -> TestClient {
  as_user(name).with_header("authorization", "Bearer {token}")
}

fn admin() -> TestClient { with_token("admin", admin_token) }

// ## Engineers

fn add_engineer(name: Str, role: Str = "engineer") -> TestClient {
  expect admin().put("/engineers/{name}", json.object().put("role", role).finish()).status() == 200
  with_token(name, admin().post("/engineers/{name}/token", "").text_at("token"))
}

test "the admin adds an engineer, and a stranger can't" {
  with_server(() => {
    expect admin().put("/engineers/ann", `{"role":"engineer"}`).text_at("name") == "ann"
    expect admin().put("/engineers/ann", `{"role":"boss"}`).status() == 400
    expect admin().put("/engineers/Ann", `{"role":"engineer"}`).status() == 404
    expect anonymous().put("/engineers/bo", `{"role":"lead"}`).status() == 401
  })
}

test "only leads hand out roles and tokens" {
  with_server(() => {
    (ann, lee) = (add_engineer("ann"), add_engineer("lee", "lead"))
    expect ann.put("/engineers/ann", `{"role":"lead"}`).status() == 403
    expect ann.post("/engineers/lee/token", "").status() == 403
    expect lee.post("/engineers/nobody/token", "").status() == 404

    expect lee.put("/engineers/ann", `{"role":"lead"}`).status() == 200
    expect ann.get("/engineers").json_at("items")
      == `[{"name":"ann","role":"lead"},{"name":"lee","role":"lead"}]`
  })
}

test "a token stops working once it's replaced or revoked" {
  with_server(() => {
    first = add_engineer("lee", "lead")
    second = with_token("lee again", first.post("/engineers/lee/token", "").text_at("token"))
    expect first.get("/engineers").status() == 401 and second.get("/engineers").status() == 200

    expect admin().delete("/engineers/lee/token").status() == 204
    expect second.get("/engineers").status() == 401
  })
}

// ## The policy

test "a lead changes part of the policy, and an engineer can only read it" {
  with_server(() => {
    ann = add_engineer("ann")
    expect ann.patch("/policy", `{"rest_threshold_minutes":480}`).status() == 403
    expect admin().patch("/policy", `{"rest_threshold_minutes":0}`).status() == 400
    expect admin().patch("/policy", `{"merge_gap_minutes":30}`).status() == 200
    expect ann.get("/policy").body
      == `{"rest_threshold_minutes":360,"merge_gap_minutes":30,"lost_weekend_minutes":60}`
  })
}
