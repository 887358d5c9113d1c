// Correcting a grant to what's earned now.
import server/scenarios
import ./helpers/fixtures { with_november, with_november_closed }
import ./helpers/races { each_lag, race }
import ./helpers/replies { balance, is_conflict, lines, november }
import ./helpers/requests {
  add_engineer, admin, close, close_november, correct, hand_over, minutes_json, put_routine,
  set_threshold, sign_in_as,
}
import ./helpers/tables { stored_grants }

with scenarios

test "a correction records the difference, in its own closing and under that one's policy" {
  with_november(() => {
    _ = (close_november(), close("2026-12-01", "2026-12-31"))
    set_threshold(330)
    hand_over("bo", "11-02T18:00", "11-03T09:00")
    for wrong in [-120, 0, 60, 210, Int.max_value(), Int.min_value()] {
      expect is_conflict(correct("ann", wrong), "stale")
    }

    expect correct("ann", 90).body == november().body
    expect lines(correct("ann", 90)) == ["ann 90 90", "bo 0 120"]
    expect lines(admin().get("/closings/2026-12-01")) == ["ann 60 60"]

    _ = admin().delete("/rotations/primary")
    expect lines(correct("ann", 0)).is_empty() and lines(close_november()).is_empty()
    expect admin().get("/engineers/ann/balance").json_at("grants")
      == `[{"from":"2026-11-01","to":"2026-11-30","minutes":210},`
        + `{"from":"2026-12-01","to":"2026-12-31","minutes":60},`
        + `{"from":"2026-11-01","to":"2026-11-30","minutes":-120},`
        + `{"from":"2026-11-01","to":"2026-11-30","minutes":-90}]`
  })
}

test "a correction needs a closing, an engineer, and nights that are known" {
  with_november(() => {
    expect correct("ann", 210).status() == 404
    _ = close_november()
    expect correct("nobody", 0).status() == 404
    expect sign_in_as("ann").put("/closings/2026-11-01/engineers/ann", minutes_json(210)).status()
      == 403
    expect correct("cy", 0).status() == 200 and is_conflict(correct("cy", 1), "stale")

    // Cy's missing routine stops only Cy's correction.
    hand_over("cy", "11-02T18:00", "11-03T09:00")
    expect is_conflict(correct("cy", 0), "stale")
    expect admin().put("/closings/2026-11-01/engineers/cy", `{"minutes":null}`).status() == 400
    expect lines(correct("ann", 90)) == ["ann 90 90", "cy 0 null"]
    expect stored_grants() == ["ann 210", "ann -120"]
  })
}

test "a night that moves into the next closing stays granted in both until it's corrected" {
  with_november(() => {
    ann = add_engineer("ann", "lead")
    expect put_routine(ann, "ann", "-08:00", bedtime: "15:00", wake_time: "23:00").status() == 200
    expect lines(close_november()) == ["ann 270 270"]

    // She slept at the same times in UTC, but by this clock each night ends a date later.
    expect put_routine(ann, "ann", "+00:00").status() == 200
    expect lines(close("2026-12-01", "2026-12-31")) == ["ann 60 60"]
    expect lines(november()) == ["ann 270 210"] and balance("ann") == 330

    expect ann.put("/closings/2026-11-01/engineers/ann", minutes_json(210)).status() == 200
    expect balance("ann") == 270
  })
}

test "corrections that race are recorded once" {
  set_time_limit(5m)
  lag = each_lag()
  with_november_closed(() => {
    expect race(2, lag, _ => correct("ann", 90)).all(reply => reply.status() == 200)
    expect stored_grants() == ["ann 210", "ann -120"]
  })
}
