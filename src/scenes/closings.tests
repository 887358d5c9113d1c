// Closing dates, which grants their recovery time.
import server/scenarios
import ./helpers/fixtures { with_november, with_november_closed }
import ./helpers/races { each_lag, race }
import ./helpers/replies { first_policy, is_conflict, lines, november }
import ./helpers/requests {
  add_engineer, admin, close, close_november, hand_over, page, post_pages, set_threshold,
}
import ./helpers/tables { is_accepted, stored, stored_grants }

with scenarios

test "a closing grants what the report gives, and a repeat grants nothing" {
  with_november(() => {
    expect november().status() == 404
    closed = close_november()
    expect closed.status() == 200
    expect closed.body
      == `{"from":"2026-11-01","to":"2026-11-30","policy":`
        + first_policy
        + `,"engineers":[{"name":"ann","granted_minutes":210,"earned_minutes":210}]}`

    set_threshold(330)
    expect close_november().body == closed.body and november().body == closed.body
    expect stored_grants() == ["ann 210"]
    expect admin().get("/closings/2026-11-02").status() == 404
  })
}

test "closings may touch or leave gaps, but share no date" {
  with_november(() => {
    _ = close_november()
    overlapping: List<(Text, Text)> = [
      ("2026-11-30", "2026-12-31"),
      ("2026-11-01", "2026-11-29"),
      ("2026-11-01", "2026-12-01"),
      ("2026-10-01", "2026-11-01"),
      ("2026-11-10", "2026-11-10"),
      ("2026-10-01", "2026-12-31"),
    ]
    for (from, to) in overlapping { expect is_conflict(close(from, to), "overlap") }

    set_threshold(330)
    expect lines(close("2026-12-01", "2026-12-01")) == ["ann 30 30"]
    expect lines(close("2026-10-31", "2026-10-31")).is_empty()
    expect lines(close("2027-01-01", "2027-01-31")).is_empty()

    listed = admin().get("/closings")
    expect listed.int_at("items.size") == 4 and listed.text_at("items.0.from") == "2026-10-31"
    expect listed.json_at("items.1")
      == `{"from":"2026-11-01","to":"2026-11-30","policy":` + first_policy + "}"
    next = admin().get("/closings?limit=3").text_at("next")
    expect admin().get("/closings?after={next}").text_at("items.0.to") == "2027-01-31"
  })
}

test "a closing's dates are checked as a report's are, and have to be over" {
  with_november(() => {
    expect close("2026-11-02", "2026-11-01").text_at("field") == "to"
    expect close("2017-01-01", "2027-01-09").text_at("field") == "to"
    expect close("2026-11-01", "2026-11-31").text_at("field") == "to"
    expect close("2026-11-31", "2026-12-01").status() == 404
    expect is_conflict(close("2027-02-01", "2027-02-28"), "not_over")
    expect is_conflict(close("9999-12-31", "9999-12-31"), "not_over")
    expect admin().get("/closings").int_at("items.size") == 0

    expect close("2027-02-01", "2027-02-27").status() == 200
    expect close("0000-01-01", "0000-01-01").text_at("from") == "0000-01-01"
    expect lines(close("2017-01-01", "2027-01-08")) == ["ann 270 270"]
  })
}

test "a closing is refused for an overlap, then for its date, and then for missing routines" {
  with_november(() => {
    _ = (close_november(), add_engineer("di"))
    hand_over("di", "12-03T09:00", "12-04T09:00")
    hand_over("cy", "12-05T09:00", "12-06T09:00")
    expect is_conflict(close("2026-11-30", "2027-02-28"), "overlap")
    expect is_conflict(close("2026-12-01", "2027-02-28"), "not_over")

    refused = close("2026-12-01", "2026-12-31")
    expect is_conflict(refused, "no_routine") and refused.json_at("engineers") == `["cy","di"]`
    expect refused.text_at("error").contains("cy, di")
    expect admin().get("/closings/2026-12-01").status() == 404 and stored_grants() == ["ann 210"]
  })
}

test "a closing shows what's earned now, under its own policy" {
  with_november(() => {
    _ = close_november()
    _ = admin().patch("/policy", `{"rest_threshold_minutes":330,"merge_gap_minutes":0}`)

    // These merge under the closing's gap, so she loses her only ten minutes of rest that night.
    _ = post_pages([
      page("4", "db", "11-08T23:00", "11-09T03:00"),
      page("5", "db", "11-09T03:10", "11-09T07:00"),
    ])
    expect lines(november()) == ["ann 210 570"]

    hand_over("cy", "11-20T09:00", "11-21T09:00")
    expect lines(close_november()) == ["ann 210 570", "cy 0 null"]
    expect admin().delete("/engineers/ann/routines/2026-01-01").status() == 204
    expect lines(november()) == ["ann 210 null", "cy 0 null"]
    expect admin().delete("/rotations/primary").status() == 204
    expect lines(november()) == ["ann 210 0"] and stored_grants() == ["ann 210"]
  })
}

test "the database refuses to rewrite a grant, move a closing or close a date twice" {
  with_november_closed(() => {
    expect not is_accepted(
      "insert into closing select end_day - 1, end_day + 1, 1, 1, 1 from closing"
    )
    expect is_accepted("insert into closing select end_day, end_day + 2, 1, 1, 1 from closing")
    expect not is_accepted(
      "update closing set end_day = end_day - 1 where rest_threshold_minutes = 360"
    )
    expect not is_accepted(
      "update closing set first_day = first_day + 1 where rest_threshold_minutes = 1"
    )
    expect not is_accepted("delete from closing where rest_threshold_minutes = 1")
    expect is_accepted("update closing set rest_threshold_minutes = 330")
    expect not is_accepted("update recovery_grant set minutes = 90")
    expect not is_accepted("delete from recovery_grant")
  })
}

// ## Failures and races

test "whatever fails, a closing is saved with all of its grants, and a retry grants nothing twice" {
  set_time_limit(5m)
  with_november(() => {
    hand_over("bo", "11-02T18:00", "11-03T09:00")
    reply = simulate(() => close_november())
    saved = (stored("select first_day from closing").size, stored_grants().size)
    expect saved == (1, 2) or (saved == (0, 0) and reply.end is not :status(200))

    expect close_november().status() == 200 and stored_grants().sorted() == ["ann 90", "bo 120"]
  })
}

test "of closings that race for the same dates, one grants them" {
  set_time_limit(5m)
  (second_from, lag) = (each("2026-11-01", "2026-11-02"), each_lag())
  with_november(() => {
    replies =
      race(2, lag, i => if i == 0 { close_november() } else { close(second_from, "2026-11-30") })
    refusals = if second_from == "2026-11-01" { 0 } else { 1 }
    expect replies.count(reply => is_conflict(reply, "overlap")) == refusals
    expect replies.count(reply => reply.status() == 200) == 2 - refusals
    expect stored_grants() == ["ann 210"]
  })
}
