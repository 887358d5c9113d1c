// These tests run the real server beside an empty database, on a simulated network and clock. The
// clock starts on Monday 2027-03-01, just after 09:00 UTC.
import json
import keys { FakeKeys }
import sql
import server/db { Schema }
import server/scenarios { Reply, TestClient, anonymous, as_user }
import server/test_db

with scenarios

const admin_token: Str = "the admin's token for tests"

// The test database accepts any client, so its password is empty.
with Keys, KeyChecks =
  FakeKeys.with_keys([("DATABASE_URL", "".bytes), ("ADMIN_TOKEN", admin_token.bytes)])

fn with_server(scene: fn()) { test_db.run(main, database.Migrations.steps, scene) }

fn with_token(name: Str, token: Str) -> TestClient {
  as_user(name).with_header("authorization", "Bearer {token}")
}

fn admin() -> TestClient { with_token("admin", admin_token) }

// ## Engineers

fn add_engineer(name: Str, role: Str = "engineer") -> TestClient {
  expect admin().put("/engineers/{name}", json.object().put("role", role).finish()).status() == 200
  with_token(name, admin().post("/engineers/{name}/token", "").text_at("token"))
}

test "the admin adds an engineer, and a stranger can't" {
  with_server(() => {
    expect admin().put("/engineers/ann", `{"role":"engineer"}`).text_at("name") == "ann"
    expect admin().put("/engineers/ann", `{"role":"boss"}`).status() == 400
    expect admin().put("/engineers/Ann", `{"role":"engineer"}`).status() == 404
    expect anonymous().put("/engineers/bo", `{"role":"lead"}`).status() == 401
  })
}

test "only leads hand out roles and tokens" {
  with_server(() => {
    (ann, lee) = (add_engineer("ann"), add_engineer("lee", "lead"))
    expect ann.put("/engineers/ann", `{"role":"lead"}`).status() == 403
    expect ann.post("/engineers/lee/token", "").status() == 403
    expect lee.post("/engineers/nobody/token", "").status() == 404

    expect lee.put("/engineers/ann", `{"role":"lead"}`).status() == 200
    expect ann.get("/engineers").json_at("items")
      == `[{"name":"ann","role":"lead"},{"name":"lee","role":"lead"}]`
  })
}

test "a token stops working once it's replaced or revoked" {
  with_server(() => {
    first = add_engineer("lee", "lead")
    second = with_token("lee again", first.post("/engineers/lee/token", "").text_at("token"))
    expect first.get("/engineers").status() == 401 and second.get("/engineers").status() == 200

    expect admin().delete("/engineers/lee/token").status() == 204
    expect second.get("/engineers").status() == 401
  })
}

// ## The policy

test "a lead changes part of the policy, and an engineer can only read it" {
  with_server(() => {
    ann = add_engineer("ann")
    expect ann.patch("/policy", `{"rest_threshold_minutes":480}`).status() == 403
    expect admin().patch("/policy", `{"rest_threshold_minutes":0}`).status() == 400
    expect admin().patch("/policy", `{"merge_gap_minutes":30}`).status() == 200
    expect ann.get("/policy").body
      == `{"rest_threshold_minutes":360,"merge_gap_minutes":30,"lost_weekend_minutes":60}`
  })
}

// ## Routines

// Records that they sleep from 23:00 to 07:00.
fn set_offset(client: TestClient, name: Str, offset: Str, from: Str = "2027-01-01") -> Reply {
  hours = json.object().put("utc_offset", offset).put("bedtime", "23:00").put("wake_time", "07:00")
  client.put("/engineers/{name}/routines/{from}", hours.finish())
}

test "an engineer records, corrects and deletes dated routines" {
  with_server(() => {
    ann = add_engineer("ann")
    expect set_offset(ann, "ann", "+02:00", "2027-03-28").status() == 200
    expect set_offset(ann, "ann", "-01:00").status() == 200
    expect set_offset(ann, "ann", "+01:00").status() == 200

    listed = ann.get("/engineers/ann/routines")
    expect listed.int_at("routines.size") == 2
    expect listed.json_at("routines.0")
      == `{"from":"2027-01-01","utc_offset":"+01:00","bedtime":"23:00","wake_time":"07:00"}`

    expect ann.delete("/engineers/ann/routines/2027-03-28").status() == 204
    expect ann.delete("/engineers/ann/routines/2027-03-28").status() == 404
  })
}

test "a routine that makes no sense is refused" {
  with_server(() => {
    ann = add_engineer("ann")
    expect set_offset(ann, "ann", "+15:00").text_at("field") == "utc_offset"
    expect set_offset(ann, "ann", "+01:00", "2027-02-30").status() == 404
    expect set_offset(ann, "ann", "+01:00", "0000-01-01").status() == 404

    no_sleep = `{"utc_offset":"+00:00","bedtime":"07:00","wake_time":"07:00"}`
    expect ann.put("/engineers/ann/routines/2027-01-01", no_sleep).text_at("field") == "wake_time"
  })
}

test "routines are only for their engineer and the leads" {
  with_server(() => {
    (ann, bo, lee) = (add_engineer("ann"), add_engineer("bo"), add_engineer("lee", "lead"))
    expect set_offset(lee, "ann", "+01:00").status() == 200
    expect set_offset(lee, "nobody", "+01:00").status() == 404
    expect set_offset(bo, "ann", "+09:00").status() == 403
    expect bo.get("/engineers/ann/routines").status() == 403
    expect bo.delete("/engineers/ann/routines/2027-01-01").status() == 403

    expect bo.get("/engineers/bo/routines").int_at("routines.size") == 0
    expect set_offset(bo, "bo", "+09:00").status() == 200
    expect ann.get("/engineers/ann/routines").text_at("routines.0.utc_offset") == "+01:00"
  })
}

test "at the quota, a routine can be corrected but not added" {
  inserts: Sql = """
    insert into engineer (name, role) values ('ann', 'engineer');
    insert into routine
    select 'ann', date '2020-01-01' + n, '+00:00', '23:00', '07:00' from generate_series(0, 999) n
    """
  test_db.run(main, database.Migrations.steps, inserts: [inserts], () => {
    expect set_offset(admin(), "ann", "+01:00").text_at("code") == "too_many_routines"
    expect set_offset(admin(), "ann", "+01:00", "2020-01-01").status() == 200
  })
}
