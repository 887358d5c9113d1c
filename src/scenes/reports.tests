// An engineer's report and the team's.
import server/scenarios { kill, start }
import ../main { with_server }
import ../model
import ../model_reports
import ./helpers/fixtures { set_up_team, with_anns_year, with_history }
import ./helpers/races { each_lag, race }
import ./helpers/random_worlds { dates, upload_world }
import ./helpers/replies { costs }
import ./helpers/requests {
  add_engineer, admin, cost_of, in_february, page, post_pages, post_swaps, put_routine, put_shifts,
  shift, swap,
}

with scenarios

// ## An engineer's report

test "an engineer's report has their weeks and nights" {
  with_server(() => {
    (ann, _) = set_up_team()
    _ = post_pages([
      page("1", "db", "02T03:00", "02T03:20"),
      page("2", "api", "02T03:10", "02T03:30"),
    ])

    report = ann.get("/engineers/ann/report{in_february}")
    expect report.json_at("engineer.weeks_on_call") == "1.00"
    expect report.json_at("engineer.per_week_on_call.recovery_minutes") == "120.00"
    expect report.int_at("weeks.size") == 2 and report.text_at("weeks.0.to") == "2027-02-07"
    expect report.int_at("weeks.1.total.on_call_minutes") == 9 * 60
    expect report.int_at("nights.size") == 7
      and report.int_at("nights.1.longest_rest_minutes") == 480
    expect report.json_at("nights.0")
      == `{"date":"2027-02-02","start":"2027-02-01T23:00:00.000Z","end":"2027-02-02T07:00:00.000Z",`
        + `"longest_rest_minutes":240,"sleep_lost_minutes":30,"recovery_minutes":120,`
        + `"sleep_lost_by_system":{"db":20,"api":10}}`
  })
}

fn total(name: Str, field: Str) -> Int {
  admin().get("/engineers/{name}/report{in_february}").int_at("engineer.total.{field}")
}

test "a swap moves a page to its taker, who is judged by their own clock" {
  with_server(() => {
    _ = set_up_team()
    _ = post_pages([page("1", "db", "02T03:00", "02T03:20")])
    _ = post_swaps([swap("1", "bo", "01T21:00", "02T09:00")])
    expect total("ann", "pages") == 0 and total("ann", "recovery_minutes") == 0
    expect total("bo", "pages") == 1 and total("bo", "sleep_lost_minutes") == 0

    _ = admin().delete("/rotations/primary/swaps?id=1")
    expect total("ann", "recovery_minutes") == 120 and total("bo", "pages") == 0
  })
}

test "minutes that were swapped away aren't charged, however short the swap" {
  with_server(() => {
    _ = (set_up_team(), put_routine(admin(), "bo", "+00:00"))
    _ = post_swaps([swap("1", "bo", "02T03:10", "02T03:20")])
    _ = post_pages([page("1", "db", "02T03:00", "02T03:30")])
    expect total("ann", "sleep_lost_minutes") == 20 and total("bo", "sleep_lost_minutes") == 10
    expect admin().get("/report{in_february}").int_at("systems.0.sleep_lost_minutes") == 30
  })
}

test "a move leaves earlier nights alone, and a new threshold doesn't" {
  with_server(() => {
    (ann, _) = set_up_team()
    _ = post_pages([
      page("1", "db", "02T03:00", "02T03:20"),
      page("2", "db", "05T03:00", "05T03:20"),
    ])
    expect total("ann", "broken_nights") == 2
    _ = put_routine(ann, "ann", "+09:00", "2027-02-04")
    expect total("ann", "broken_nights") == 1

    _ = admin().patch("/policy", `{"rest_threshold_minutes":240}`)
    expect total("ann", "broken_nights") == 0 and total("ann", "disturbed_nights") == 1
  })
}

test "a night is an hour shorter when the clocks go forward, and longer when they go back" {
  with_server(() => {
    (ann, _) = set_up_team()
    _ = put_routine(ann, "ann", "+01:00", "2027-02-03")
    _ = put_routine(ann, "ann", "+00:00", "2027-02-07")

    // She went to bed at 23:00, lost an hour, and was woken at 05:00.
    _ = post_pages([page("1", "db", "2027-02-03T05:00:00+01:00", "2027-02-03T05:10:00+01:00")])
    expect total("ann", "recovery_minutes") == 60

    // This is after her bedtime, and before the clocks went back.
    _ = post_pages([page("2", "db", "2027-02-06T23:10:00+01:00", "2027-02-06T23:50:00+01:00")])
    expect total("ann", "sleep_lost_minutes") == 10 + 40
  })
}

test "a shift counts only as far as now" {
  with_server(() => {
    (ann, _) = set_up_team()
    _ = put_shifts([shift("ann", "2027-03-01T00:00:00Z", "2027-03-08T00:00:00Z")])
    report = ann.get("/engineers/ann/report?from=2027-03-01&to=2027-03-31")
    expect report.int_at("engineer.total.on_call_minutes") == 9 * 60 + 1
    expect report.int_at("nights.size") == 1
  })
}

test "a report needs a routine, the right caller and a sensible period" {
  with_server(() => {
    ((ann, bo), cy) = (set_up_team(), add_engineer("cy"))
    expect cy.get("/engineers/cy/report{in_february}").text_at("code") == "no_routine"
    expect bo.get("/engineers/ann/report{in_february}").status() == 403

    for dates in [
      "from=2027-02-01", "from=2027-02-02&to=2027-02-01", "from=2017-01-01&to=2027-01-09",
    ] {
      expect ann.get("/engineers/ann/report?{dates}").status() == 400
    }

    for dates in [
      "from=2017-01-01&to=2027-01-08", "from=0000-01-01&to=0000-01-01",
      "from=9999-12-31&to=9999-12-31",
    ] {
      expect ann.get("/engineers/ann/report?{dates}").status() == 200
    }
  })
}

test "the page that reached someone first keeps the blame, however late the period starts" {
  with_server(() => {
    _ = set_up_team()
    _ = put_shifts([shift("bo", "01T00:00", "03T00:00"), shift("ann", "03T00:00", "20T00:00")])
    _ = put_shifts(
      [shift("ann", "01T00:00", "05T00:00"), shift("ann", "05T00:00", "20T00:00")],
      "backup",
    )
    _ = post_pages([page("1", "api", "01T12:00", "15T00:00")])
    _ = post_pages([page("1", "db", "02T12:00", "15T00:00")], "backup")
    expect admin()
        .get("/engineers/ann/report?from=2027-02-14&to=2027-02-14")
        .json_at("nights.0.sleep_lost_by_system")
      == `{"db":480}`
  })
}

test "the longest page still counts in a report on its last night alone" {
  with_server(() => {
    _ = set_up_team()
    _ = put_shifts([shift("ann", "2027-01-01T00:00:00Z", "2027-03-01T00:00:00Z")])
    _ = post_pages([page("1", "db", "2027-01-02T03:00:00Z", "02T03:00")])
    report = admin().get("/engineers/ann/report?from=2027-02-02&to=2027-02-02")
    expect report.int_at("engineer.total.sleep_lost_minutes") == 240
  })
}

test "a rate needs no least time on call, and a half goes to the even hundredth" {
  with_anns_year(() => {
    expected: List<(Text, Text, Text)> = [
      ("06-03T09:00", "0.05", "18.67"),
      ("06-03T21:00", "0.12", "8.00"),
      ("06-05T15:00", "0.38", "2.67"),
    ]
    for (end, weeks, broken_nights) in expected {
      expect put_shifts([shift("ann", "06-03T00:00", end)]).status() == 204
      report = admin().get("/engineers/ann/report?from=2026-06-01&to=2026-06-30")
      expect report.json_at("engineer.weeks_on_call") == weeks
      expect report.json_at("engineer.per_week_on_call.broken_nights") == broken_nights
    }
  })
}

// ## The team's report

test "the team's report ranks engineers by recovery time, and systems by sleep and not by pages" {
  with_server(() => {
    (ann, _) = set_up_team()
    at_noon = List.filled_by(5, i => page("noon {i}", "api", "02T12:0{i}", "02T12:10"))
    _ = post_pages(at_noon + [page("night", "db", "09T11:00", "09T11:05")])

    report = admin().get("/report{in_february}")
    expect report.text_at("engineers.0.name") == "bo"
      and report.int_at("engineers.0.total.recovery_minutes") == 120
    expect report.text_at("engineers.1.name") == "ann"
      and report.int_at("engineers.1.total.interruptions") == 1
    expect report.json_at("systems")
      == `[{"name":"db","sleep_lost_minutes":5,"broken_nights":1,"disturbed_nights":1,"pages":1},`
        + `{"name":"api","sleep_lost_minutes":0,"broken_nights":0,"disturbed_nights":0,"pages":5}]`

    expect ann.get("/report{in_february}").status() == 403
    expect admin().get("/report?from=2027-02-17&to=2027-02-28").int_at("engineers.size") == 0
  })
}

test "a late page's sleep goes to the next date, and to its system as that's spelled" {
  with_anns_year(() => {
    expect post_pages([page("p3", "DB", "11-30T23:30", "11-30T23:50")]).status() == 204
    expect costs(cost_of("p3")) == ["ann 20 20"]

    november = admin().get("/engineers/ann/report?from=2026-11-01&to=2026-11-30")
    expect november.int_at("engineer.total.interrupted_minutes") == 40
    expect november.int_at("engineer.total.sleep_lost_minutes") == 20
    december = admin().get("/engineers/ann/report?from=2026-12-01&to=2026-12-31")
    expect december.int_at("engineer.total.interrupted_minutes") == 0
    expect december.int_at("engineer.total.sleep_lost_minutes") == 20
    expect december.int_at("engineer.total.recovery_minutes") == 0

    year = admin().get("/report?from=2026-01-01&to=2026-12-31")
    expect year.text_at("systems.0.name") == "db"
      and year.int_at("systems.0.sleep_lost_minutes") == 40
    expect year.text_at("systems.1.name") == "DB"
      and year.int_at("systems.1.sleep_lost_minutes") == 20
  })
}

test "the team's report names what it couldn't judge" {
  with_server(() => {
    _ = (set_up_team(), add_engineer("cy"))
    _ = post_swaps([swap("1", "cy", "02T00:00", "03T00:00")])
    _ = post_pages([
      page("1", "db", "02T03:00", "02T03:20"),
      page("2", "db", "20T03:00", "20T03:20"),
    ])

    report = admin().get("/report{in_february}")
    expect report.json_at("engineers_without_routine")
      == `[{"name":"cy","on_call_minutes":1440,"pages":1}]`
    expect report.json_at("uncovered_pages")
      == `{"count":1,"first":[{"rotation":"primary","id":"2"}]}`
    expect report.int_at("systems.0.pages") == 2
      and report.int_at("systems.0.sleep_lost_minutes") == 0
  })
}

test "all uncovered pages are counted, and the first hundred are named" {
  with_server(() => {
    _ = put_shifts([])
    _ = post_pages(List.filled_by(101, i => page(i.zero_pad(3), "db", "02T03:00", "02T03:10")))
    report = admin().get("/report{in_february}")
    expect report.int_at("uncovered_pages.count") == 101
    expect report.int_at("uncovered_pages.first.size") == 100
      and report.text_at("uncovered_pages.first.99.id") == "099"
  })
}

test "a report is the same after a restart, and after every upload is sent again" {
  with_server(() => {
    _ = set_up_team()
    first_swaps = [swap("1", "bo", "02T00:00", "04T00:00")]
    pages = [page("1", "db", "02T11:00", "02T11:20"), page("2", "db", "03T03:00", "03T03:20")]
    _ = (
      post_swaps(first_swaps),
      post_swaps([swap("2", "ann", "03T00:00", "04T00:00")]),
      post_pages(pages),
    )
    before = admin().get("/report{in_february}")
    expect before.int_at("systems.0.broken_nights") == 2

    kill()
    start([])
    _ = (set_up_team(), post_swaps(first_swaps), post_pages(pages))
    expect admin().get("/report{in_february}").body == before.body
  })
}

test "a report that races with a rotation's deletion sees all of it or none" {
  set_time_limit(5m)
  lag = each_lag()
  with_history(() => {
    replies = race(2, lag, i => {
      if i == 0 {
        admin().get("/report{in_february}")
      } else {
        admin().delete("/rotations/primary")
      }
    })

    expect replies[1].status() == 204 and replies[0].int_at("uncovered_pages.count") == 0
    seen = replies[0].json_at("engineers_without_routine")
    expect seen == `[{"name":"ann","on_call_minutes":10080,"pages":1}]` or seen == "[]"
  })
}

// ## Against the model

test "reports on random histories match the model, for any period" {
  set_time_limit(5m)
  seed = each(0..18)
  world = model.random_world(seed)
  outcome = world.outcome()
  with_server(() => {
    upload_world(world)
    longer: List<(Int, Int)> = [(0, model.day_count - 1), (3 + seed, 13 + seed)]
    for (first, last) in longer + List.filled_by(model.day_count, day => (day, day)) {
      expect admin().get("/report{dates(first, last)}").body
        == model_reports.for_team(world, outcome, first, last)
    }

    for (first, last) in longer + [(9 + seed, 9 + seed)] {
      for engineer, name in model.names {
        if not world.has_routine(engineer) { continue }
        expect admin().get("/engineers/{name}/report{dates(first, last)}").body
          == model_reports.for_engineer(world, outcome, engineer, first, last)
      }
    }
  })

  // Some sleep was lost, and the systems' adds up to the engineers'.
  whole = model.sum(outcome.days)
  lost = model.names.sum(name => whole.get("{name}.sleep_lost_minutes") else 0)
  expect lost > 0
    and lost == model.systems.sum(name => whole.get("{name}.sleep_lost_minutes") else 0)
}
