// Who may see and change what, tried on every route.
import sql
import server/access_test { Customer }
import server/scenarios { Call, TestClient }
import server/two_worlds
import ../main { with_rows, with_server }
import ./helpers/fixtures { with_history }
import ./helpers/races { send_across }
import ./helpers/requests {
  add_engineer, admin, close, correct, in_february, minutes_json, page, post_pages, post_swaps,
  put_routine, put_shifts, shift, sign_in_as, swap, take_off, upload,
}

with scenarios

fn set_up_engineer(name: Str) -> Customer {
  (engineer, lead) = (add_engineer(name), add_engineer("{name}-lead", "lead"))
  _ = put_routine(engineer, name, "+01:00", "2027-01-01")
  _ = put_shifts([shift(name, "01T09:00", "08T09:00")], name)
  _ = post_swaps([swap("s1", name, "09T00:00", "10T00:00")], name)
  _ = post_pages([page("p1", "{name} db", "02T03:00", "02T03:10")], name)
  _ = engineer.get("/engineers/{name}/report{in_february}")

  // Each customer has a date of their own, since a date is only closed once.
  day = 10 + (access_test.names.find(name) else panic("it's one of the names"))
  _ = post_swaps([swap("s2", name, "{day}T00:00", "{day}T09:00")], name)
  _ = post_pages([page("p2", "{name} db", "{day}T03:00", "{day}T03:10")], name)
  _ = close("2027-02-{day}", "2027-02-{day}")
  expect take_off(engineer, name, "2027-03-05", 10).status() == 200
  Customer {
    people: [engineer],
    staff: [lead],
    staff_only: [
      "/report",
      "/engineers",
      "PUT /engineers/:name",
      "/engineers/:name/token",
      "/closings/*",
      "/balances",
      "DELETE /engineers/:name/time-off/:date",
    ],
    refused: [(engineer, "POST PUT PATCH DELETE /rotations/*"), (engineer, "PATCH /policy")],
  }
}

// This finds each route by itself, including any that are added later.
test "each route keeps engineers apart, and only leads change what the team shares" {
  set_time_limit(5m)
  access_test.run(with_server, set_up_engineer, [:shared("/rotations/*"), :shared("/policy")])
}

// ## Losing a role or a token during a request

test "a lead can't undo their demotion by a request that they had begun" {
  with_server(() => {
    lee = add_engineer("lee", "lead")
    promote = lee.new_request("PUT", "/engineers/lee", `{"role":"lead"}`)
    demote = admin().new_request("PUT", "/engineers/lee", `{"role":"engineer"}`)
    expect send_across(promote, demote).status() == 403
    expect lee.get("/engineers").status() == 403
  })
}

// Each route that's only for leads, when Lee calls it, with a body that works on `with_history`.
fn requests_of_a_lead(lee: TestClient) -> List<Call> {
  hours = `{"utc_offset":"+00:00","bedtime":"23:00","wake_time":"07:00"}`
  [
    lee.new_request("GET", "/engineers", "\{}"),
    lee.new_request("PUT", "/engineers/lee", `{"role":"lead"}`),
    lee.new_request("POST", "/engineers/lee/token", "\{}"),
    lee.new_request("DELETE", "/engineers/ann/token", "\{}"),
    lee.new_request("PUT", "/engineers/ann/routines/2027-01-01", hours),
    lee.new_request("GET", "/engineers/ann/routines", "\{}"),
    lee.new_request("GET", "/engineers/ann/report{in_february}", "\{}"),
    lee.new_request("PUT", "/closings/2027-02-01", `{"to":"2027-02-27"}`),
    lee.new_request("GET", "/closings/2027-02-01", "\{}"),
    lee.new_request("GET", "/closings", "\{}"),
    lee.new_request("PATCH", "/closings/2027-02-01/policy", `{"merge_gap_minutes":0}`),
    lee.new_request("PUT", "/closings/2027-02-01/engineers/ann", minutes_json(120)),
    lee.new_request("PUT", "/engineers/ann/time-off/2027-03-05", minutes_json(10)),
    lee.new_request("GET", "/engineers/ann/balance", "\{}"),
    lee.new_request("GET", "/balances", "\{}"),
    lee.new_request("DELETE", "/engineers/ann/time-off/2027-03-05", "\{}"),
    lee.new_request("DELETE", "/engineers/ann/routines/2027-01-01", "\{}"),
    lee.new_request("GET", "/report{in_february}", "\{}"),
    lee.new_request("PATCH", "/policy", `{"merge_gap_minutes":0}`),
    lee.new_request("PUT", "/rotations/primary", upload("shifts", [])),
    lee.new_request("POST", "/rotations/primary/swaps", upload("swaps", [])),
    lee.new_request("POST", "/rotations/primary/pages", upload("pages", [])),
    lee.new_request("DELETE", "/rotations/primary/swaps?id=old", "\{}"),
    lee.new_request("DELETE", "/rotations/primary/pages?id=old", "\{}"),
    lee.new_request("DELETE", "/rotations/primary", "\{}"),
  ]
}

// Each route that Lee may call in any role.
fn requests_of_a_teammate(lee: TestClient) -> List<Call> {
  paths: List<Text> = [
    "/policy", "/rotations", "/rotations/primary", "/rotations/primary/swaps",
    "/rotations/primary/pages", "/rotations/primary/pages/cost?id=old", "/engineers/lee/routines",
    "/engineers/lee/balance",
  ]
  paths.map(path => lee.new_request("GET", path, "\{}"))
}

type Meanwhile = nothing | demoted | token_revoked | token_replaced

fn Meanwhile.call(self) -> Call {
  match self {
    :nothing => admin().new_request("GET", "/policy", "")
    :demoted => admin().new_request("PUT", "/engineers/lee", `{"role":"engineer"}`)
    :token_revoked => admin().new_request("DELETE", "/engineers/lee/token", "")
    :token_replaced => admin().new_request("POST", "/engineers/lee/token", "")
  }
}

test "a request goes by the token and role that its caller has once all of it has arrived" {
  set_time_limit(5m)
  meanwhile = each(Meanwhile.all)
  with_history(() => {
    (shared, for_leads) = (requests_of_a_teammate(admin()).size, requests_of_a_lead(admin()).size)
    for at in 0..shared + for_leads {
      lee = add_engineer("lee", "lead")
      call = (requests_of_a_teammate(lee) + requests_of_a_lead(lee))[at]
      status = send_across(call, meanwhile.call()).status()
      match meanwhile {
        :demoted if at >= shared => expect status == 403
        :nothing | :demoted => expect 200 <= status < 300
        :token_revoked | :token_replaced => expect status == 401
      }
    }
  })
}

// ## What a teammate can work out

// Bo covers part of Ann's page, so her report is worked out from rows that name him. They're stored
// beforehand, since two_worlds tries each word that the scene sends in each input of each route.
fn with_handover(scene: fn()) {
  inserts: Sql = """
    insert into engineer (name, role) values ('ann', 'engineer'), ('bo', 'engineer');
    insert into routine values ('ann', '2027-01-01', '+00:00', '23:00', '07:00');
    insert into rotation values ('primary');
    insert into shift values ('primary', 'ann', '2027-02-01 00:00Z', '2027-02-03 00:00Z');
    insert into swap values ('primary', 's', 0, 'bo', '2027-02-02 03:10Z', '2027-02-02 03:20Z');
    insert into page values ('primary', 'p', 'db', '2027-02-02 03:00Z', '2027-02-02 03:30Z');
    insert into closing select day, day + 1, 360, 15, 60
    from (select date '2027-02-02' - date '1970-01-01' as day) as night;
    insert into recovery_grant (closing, engineer, minutes) select first_day, 'ann', 120 from closing
    """
  with_rows([inserts], scene)
}

// In one world Bo is asleep for his part of the page, and is granted time for it and takes some. In
// the other he has recorded no hours.
test "no reply to Ann depends on Bo's sleeping hours or balance, or on whether he has any" {
  set_time_limit(30m)  // It tries every route with every word, which takes many minutes.
  two_worlds.run(with_handover, worlds => {
    (ann, bo) = (sign_in_as("ann"), sign_in_as("bo"))
    _ = worlds.secretly(owner: bo, outsiders: [ann], () => {
      expect put_routine(bo, "bo", from: "2027-01-01").status() == 200
      expect correct("bo", 110, "2027-02-02").status() == 200
      take_off(bo, "bo", "2027-02-02", 100)
    })

    expect take_off(ann, "ann", "2027-02-02", 50).status() == 200
    for minutes in [50, 111] {
      expect take_off(ann, "bo", "2027-02-02", minutes).status() == 403
    }

    // This is the night of the page. Each further date would multiply the requests that are tried.
    night = "?from=2027-02-02&to=2027-02-02"
    worlds.also_get([
      "/engineers/ann/report{night}",
      "/engineers/bo/report{night}",
      "/report{night}",
      "/rotations/primary/pages/cost?id=p",
    ])
  })
}
