// Time off, and the balances that it's taken from.
import server/scenarios
import ./helpers/fixtures { with_november, with_november_closed }
import ./helpers/races { each_lag, race, send_across }
import ./helpers/replies { all_balances, balance, is_conflict }
import ./helpers/requests {
  add_engineer, admin, close, close_november, correct, hand_over, minutes_json, page, post_pages,
  sign_in_as, take_off,
}
import ./helpers/tables { is_accepted }

with scenarios

test "time off is taken from what was granted, down to nothing" {
  with_november(() => {
    ann = sign_in_as("ann")
    expect ann.get("/engineers/ann/balance").body
      == `{"name":"ann","granted_minutes":0,"taken_minutes":0,"balance_minutes":0,`
        + `"grants":[],"time_off":[]}`
    expect is_conflict(take_off(ann, "ann", "2026-12-10", 1), "insufficient_balance")

    _ = (close("2026-12-01", "2026-12-31"), close_november())
    expect take_off(ann, "ann", "9999-12-31", 200).int_at("balance_minutes") == 70
    expect take_off(ann, "ann", "2026-12-10", 30).int_at("balance_minutes") == 40
    expect is_conflict(take_off(ann, "ann", "2026-12-10", 71), "insufficient_balance")
    expect is_conflict(take_off(admin(), "ann", "2026-12-11", 41), "insufficient_balance")

    last = take_off(ann, "ann", "2026-12-10", 70)
    expect last.body
      == `{"name":"ann","granted_minutes":270,"taken_minutes":270,"balance_minutes":0,"grants":[`
        + `{"from":"2026-12-01","to":"2026-12-31","minutes":60},`
        + `{"from":"2026-11-01","to":"2026-11-30","minutes":210}],"time_off":[`
        + `{"date":"2026-12-10","minutes":70},{"date":"9999-12-31","minutes":200}]}`
    expect take_off(ann, "ann", "2026-12-10", 70).body == last.body
    expect ann.get("/engineers/ann/balance").body == last.body and balance("bo") == 0
  })
}

test "only leads lower or remove time off, and only its engineer's" {
  with_november(() => {
    hand_over("bo", "11-02T18:00", "11-03T09:00")
    (ann, bo, _) = (sign_in_as("ann"), sign_in_as("bo"), close_november())
    _ = (take_off(ann, "ann", "2026-12-10", 60), take_off(bo, "bo", "2026-12-10", 60))
    expect take_off(ann, "ann", "2026-12-10", 59).status() == 403
    expect ann.delete("/engineers/ann/time-off/2026-12-10").status() == 403
    expect take_off(bo, "ann", "2026-12-10", 61).status() == 403
    expect balance("ann") == 30

    expect take_off(admin(), "ann", "2026-12-10", 50).int_at("balance_minutes") == 40
    _ = admin().put("/engineers/ann", `{"role":"lead"}`)
    expect take_off(ann, "ann", "2026-12-10", 40).int_at("balance_minutes") == 50
    expect ann.delete("/engineers/ann/time-off/2026-12-10").status() == 204
    expect balance("ann") == 90 and balance("bo") == 60
  })
}

test "a lead can't lower their own time off by a request that began before their demotion" {
  with_november(() => {
    (ann, _) = (add_engineer("ann", "lead"), close_november())
    _ = take_off(ann, "ann", "2026-12-10", 60)
    lower = ann.new_request("PUT", "/engineers/ann/time-off/2026-12-10", minutes_json(1))
    demote = admin().new_request("PUT", "/engineers/ann", `{"role":"engineer"}`)
    expect send_across(lower, demote).status() == 403 and balance("ann") == 150
  })
}

test "time off needs a known engineer, a date, and 1 to 1,440 minutes" {
  with_november(() => {
    _ = post_pages([page("4", "db", "11-10T12:00", "11-15T12:00")])
    _ = close_november()
    for minutes in [-1, 0, 1441] {
      expect take_off(admin(), "ann", "2026-12-10", minutes).text_at("field") == "minutes"
    }

    expect take_off(admin(), "ann", "2026-12-10", 1440).status() == 200
    expect take_off(admin(), "ann", "2026-02-30", 1).status() == 404
    expect take_off(admin(), "ann", "0000-01-01", 1).status() == 404
    expect take_off(admin(), "nobody", "2026-12-10", 1).status() == 404
    expect admin().get("/engineers/nobody/balance").status() == 404
    expect admin().delete("/engineers/nobody/time-off/2026-12-10").status() == 404
    expect admin().delete("/engineers/ann/time-off/2026-12-11").status() == 404
  })
}

test "balances are ranked by what's left and then by name, even if they come to nothing" {
  with_november(() => {
    expect admin().get("/balances").body == `{"engineers":[]}`
    hand_over("bo", "11-02T18:00", "11-03T09:00")
    _ = close_november()
    expect all_balances() == ["bo 120 0 120", "ann 90 0 90"]
    _ = take_off(admin(), "bo", "2026-12-10", 30)
    expect all_balances() == ["ann 90 0 90", "bo 120 30 90"]

    _ = (admin().delete("/rotations/primary"), correct("ann", 0), correct("bo", 0))
    expect all_balances() == ["ann 0 0 0", "bo 0 30 -30"]
  })
}

test "the database refuses time off that overdraws, whatever writes it" {
  with_november_closed(() => {
    expect not is_accepted("insert into time_off values ('bo', '2026-12-10', 1)")
    expect is_accepted("insert into time_off values ('ann', '2026-12-10', 200)")
    expect not is_accepted("insert into time_off values ('ann', '2026-12-11', 11)")
    expect not is_accepted("update time_off set minutes = 211")
    expect not is_accepted("update time_off set engineer = 'bo'")
    expect is_accepted("update time_off set minutes = 210")

    expect correct("ann", 90).status() == 200 and is_accepted("update time_off set minutes = 100")
    expect not is_accepted("update time_off set minutes = 101")
  })
}

// ## Races

test "requests for time off that race never overdraw" {
  set_time_limit(5m)
  lag = each_lag()
  with_november_closed(() => {
    replies = race(3, lag, i => take_off(admin(), "ann", "2026-12-1{i}", 80))
    expect replies.count(reply => reply.status() == 200) == 2 and balance("ann") == 50
    expect replies.count(reply => is_conflict(reply, "insufficient_balance")) == 1
  })
}

test "an engineer can't lower their time off by racing two amounts" {
  set_time_limit(5m)
  lag = each_lag()
  with_november_closed(() => {
    ann = sign_in_as("ann")
    replies = race(2, lag, i => take_off(ann, "ann", "2026-12-10", 200 - 100 * i))
    expect replies[0].status() == 200 and replies[1].status() is 200 | 403
    expect balance("ann") == 10
  })
}
