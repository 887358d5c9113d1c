// What one page cost those whom it reached.
import sql
import server/scenarios { Reply, anonymous }
import ../main { with_rows, with_server }
import ../model
import ../model_reports
import ./helpers/fixtures { the_team }
import ./helpers/races { send_across }
import ./helpers/random_worlds { dates, upload_world }
import ./helpers/replies { costs }
import ./helpers/requests {
  add_engineer, admin, close, cost_of, page, post_pages, put_routine, put_shifts, shift, sign_in_as,
}
import ./helpers/tables { is_accepted }

with scenarios

// Ann holds both rotations, apart from a swap with Bo and one with Cy.
fn with_incidents(scene: fn()) {
  inserts: Sql = """
    insert into rotation values ('secondary');
    insert into shift select name, 'ann', '2026-11-02 09:00Z', '2026-12-07 09:00Z' from rotation;
    insert into swap values
      ('primary', '1', 0, 'bo', '2026-11-09 03:10Z', '2026-11-09 03:20Z'),
      ('primary', '2', 1, 'cy', '2026-11-19 09:00Z', '2026-11-20 09:00Z');
    insert into page values
      ('primary', 'night', 'db', '2026-11-03 03:00Z', '2026-11-03 03:20Z'),
      ('primary', 'noon', 'db', '2026-11-03 12:00Z', '2026-11-03 12:30Z'),
      ('primary', 'bedtime', 'db', '2026-11-04 22:40Z', '2026-11-04 23:25Z'),
      ('primary', 'first', 'db', '2026-11-06 02:00Z', '2026-11-06 02:30Z'),
      ('secondary', 'overlapping', 'db', '2026-11-06 02:10Z', '2026-11-06 02:40Z'),
      ('primary', 'inside', 'db', '2026-11-06 02:15Z', '2026-11-06 02:20Z'),
      ('primary', 'merged', 'db', '2026-11-06 02:50Z', '2026-11-06 03:00Z'),
      ('primary', 'shared', 'db', '2026-11-09 03:00Z', '2026-11-09 03:30Z'),
      ('primary', 'left open', 'db', '2026-11-13 16:00Z', '2026-11-17 09:00Z'),
      ('primary', 'no routine', 'db', '2026-11-20 03:00Z', '2026-11-20 03:20Z'),
      ('primary', 'uncovered', 'db', '2026-11-01 03:00Z', '2026-11-01 03:20Z')
    """
  with_rows([the_team, inserts], scene)
}

test "each page costs the minutes that are blamed on it, and they add up to the report" {
  with_incidents(() => {
    expect cost_of("night").body
      == `{"id":"night","system":"db","start":"2026-11-03T03:00:00.000Z",`
        + `"end":"2026-11-03T03:20:00.000Z",`
        + `"engineers":[{"name":"ann","interrupted_minutes":20,"sleep_lost_minutes":20}]}`

    expected: List<(Text, Text, List<Text>)> = [
      ("primary", "night", ["ann 20 20"]),
      ("primary", "noon", ["ann 30 0"]),
      ("primary", "bedtime", ["ann 45 25"]),
      ("primary", "first", ["ann 30 30"]),
      ("secondary", "overlapping", ["ann 10 10"]),
      ("primary", "inside", ["ann 0 0"]),
      ("primary", "merged", ["ann 20 20"]),
      ("primary", "shared", ["ann 20 20", "bo 10 10"]),
      ("primary", "left open", ["ann 5340 1920"]),
      ("primary", "no routine", ["cy 20 null"]),
      ("primary", "uncovered", []),
    ]
    var interrupted = 0, lost = 0
    for (rotation, id, engineers) in expected {
      reply = cost_of(id, rotation)
      expect costs(reply) == engineers
      if not reply.contains("ann") { continue }
      interrupted += reply.int_at("engineers.0.interrupted_minutes")
      lost += reply.int_at("engineers.0.sleep_lost_minutes")
    }

    report = admin().get("/engineers/ann/report?from=2026-11-01&to=2026-11-30")
    expect interrupted == 5515 and report.int_at("engineer.total.interrupted_minutes") == 5515
    expect lost == 2045 and report.int_at("engineer.total.sleep_lost_minutes") == 2045
  })
}

test "pages with the same id and times are told apart, and the tie goes by rotation" {
  with_incidents(() => {
    id = "a+b&c/50% é"
    twin = page(id, "db", "11-24T03:00", "11-24T03:20")
    _ = (post_pages([twin], "secondary"), post_pages([twin]))
    expect costs(cost_of(id)) == ["ann 20 20"] and costs(cost_of(id, "secondary")) == ["ann 0 0"]
  })
}

test "a page's cost covers all of the longest page, and one that's over at once on any date" {
  with_incidents(() => {
    _ = put_shifts([shift("ann", "0001-01-01T00:00:00Z", "2027-03-01T00:00:00Z")])
    _ = post_pages([
      page("longest", "db", "2026-12-20T03:00:00Z", "2027-01-20T03:00:00Z"),
      page("inside it", "db", "2027-01-20T02:50:00Z", "2027-01-20T03:05:00Z"),
      page("earliest", "db", "0001-01-01T00:00:00Z", "0001-01-01T00:00:00Z"),
    ])
    expect costs(cost_of("longest")) == ["ann {31 * 24 * 60} {31 * 8 * 60}"]
    expect costs(cost_of("inside it")) == ["ann 5 5"] and costs(cost_of("earliest")) == ["ann 1 1"]

    // The year 0 can't be sent, but may be stored.
    expect is_accepted(
      "update shift set starts_at = '0001-01-01 00:00Z BC' where rotation = 'primary'"
    )
    expect is_accepted("""
      update page set starts_at = '0001-01-01 00:00Z BC', ends_at = '0001-01-01 00:00Z BC'
      where id = 'earliest'
      """)
    expect costs(cost_of("earliest")) == ["ann 1 1"]
    expect admin().get("/rotations/primary").text_at("shifts.0.start") == "0000-01-01T00:00:00.000Z"
  })
}

test "a page costs the sleep in its merged gap, even in a night two dates before it" {
  with_incidents(() => {
    // She sleeps from 03:00 to 11:00 in UTC, and that night has the date before.
    _ = put_routine(admin(), "ann", "-12:00", bedtime: "15:00", wake_time: "23:00")
    _ = admin().patch("/policy", `{"merge_gap_minutes":1440}`)
    _ = post_pages([
      page("1", "db", "11-24T01:00", "11-24T01:10"),
      page("2", "db", "11-25T01:10", "11-25T01:20"),
    ])
    expect costs(cost_of("1")) == ["ann 10 0"] and costs(cost_of("2")) == ["ann 1450 480"]
  })
}

test "a page's cost goes by the present policy, even on a closed date" {
  with_incidents(() => {
    expect close("2026-11-01", "2026-11-10").status() == 200
    expect admin().patch("/policy", `{"merge_gap_minutes":5}`).status() == 200
    expect costs(cost_of("merged")) == ["ann 10 10"]
  })
}

test "a page's cost needs a token, and an id that its rotation has" {
  with_incidents(() => {
    expect cost_of("night", "unknown").status() == 404 and cost_of("overlapping").status() == 404
    expect admin().get("/rotations/primary/pages/cost").status() == 400
    expect cost_of("").status() == 400
    expect cost_of("night", client: anonymous()).status() == 401
  })
}

test "only they and the leads see what sleep a page cost someone" {
  with_incidents(() => {
    (ann, bo, cy) = (sign_in_as("ann"), sign_in_as("bo"), sign_in_as("cy"))
    expect cost_of("night", client: ann).body == cost_of("night").body
    expect costs(cost_of("shared", client: ann)) == ["ann 20 20", "bo 10 null"]
    expect costs(cost_of("shared", client: bo)) == ["ann 20 null", "bo 10 10"]
    expect costs(cost_of("shared", client: cy)) == ["ann 20 null", "bo 10 null"]
    expect costs(cost_of("noon", client: cy)) == ["ann 30 null"]

    lee = add_engineer("lee", "lead")
    expect costs(cost_of("shared", client: lee)) == ["ann 20 20", "bo 10 10"]
    ask = lee.new_request("GET", "/rotations/primary/pages/cost?id=shared", "\{}")
    demote = admin().new_request("PUT", "/engineers/lee", `{"role":"engineer"}`)
    expect costs(send_across(ask, demote)) == ["ann 20 null", "bo 10 null"]
  })
}

// ## Against the model

fn cost_to(name: Str, reply: Reply, field: Str) -> Int {
  for at in 0..reply.int_at("engineers.size") {
    if reply.text_at("engineers.{at}.name") == name {
      return reply.int_at("engineers.{at}.{field}")
    }
  }

  0
}

test "each page's cost in random histories matches the model, and they add up to the reports" {
  set_time_limit(5m)
  seed = each(0..18)
  world = model.random_world(seed)
  outcome = world.outcome()
  with_server(() => {
    upload_world(world)
    clients = model.names.map(sign_in_as)
    var shown = List<Reply>()
    for at, each in world.pages {
      (id, rotation) = (model_reports.page_id(at), model.rotations[each.rotation])
      reply = cost_of(id, rotation)
      expect reply.body == model_reports.for_page(world, outcome, at, none)
      shown.push(reply)

      viewer = at % clients.size
      expect cost_of(id, rotation, clients[viewer]).body
        == model_reports.for_page(world, outcome, at, viewer)
    }

    for engineer, name in model.names {
      if not world.has_routine(engineer) { continue }
      report = admin().get("/engineers/{name}/report{dates(0, model.day_count - 1)}")
      for field in ["interrupted_minutes", "sleep_lost_minutes"] {
        expect shown.sum(reply => cost_to(name, reply, field))
          == report.int_at("engineer.total.{field}")
      }
    }
  })
}
