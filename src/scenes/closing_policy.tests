// Changing the policy of one closing.
import json
import random
import sql
import server/scenarios { Reply, anonymous, kill, start }
import ../main { with_old_database, with_server }
import ../model
import ../model_reports { model_date }
import ./helpers/fixtures { anns_year, the_team, with_anns_year, with_november_closed }
import ./helpers/races { each_lag, race }
import ./helpers/random_worlds { dates, upload_world, world_to_close }
import ./helpers/replies { all_balances, balance, first_policy, is_conflict, lines, november }
import ./helpers/requests {
  admin, change_closing, close, close_november, correct, put_routine, set_threshold, sign_in_as,
}
import ./helpers/tables { is_accepted, stored, stored_grants }

with scenarios

test "a closing under a mistyped policy is put right, and then its grants are" {
  with_anns_year(() => {
    (ann, june) = (sign_in_as("ann"), "2026-06-01")
    set_threshold(6)
    expect lines(close(june, "2026-06-30")).is_empty()
    set_threshold(360)
    expect lines(close_november()) == ["ann 120 120"]
    expect is_conflict(correct("ann", 120, june), "stale")

    mended = change_closing(june, `{"rest_threshold_minutes":360}`)
    expect mended.status() == 200
    expect mended.body
      == `{"from":"2026-06-01","to":"2026-06-30","policy":`
        + first_policy
        + `,"engineers":[{"name":"ann","granted_minutes":0,"earned_minutes":120}]}`
    expect balance("ann") == 120
    expect correct("ann", 120, june).status() == 200 and balance("ann") == 240

    // What's left out is the closing's, and not the team's.
    expect admin().patch("/policy", `{"merge_gap_minutes":5}`).status() == 200
    lowered = change_closing(june, `{"rest_threshold_minutes":300}`)
    expect lowered.json_at("policy") == first_policy.replace("360", "300")
    expect lines(lowered) == ["ann 120 60"]
    expect admin().get("/closings").json_at("items.0.policy") == lowered.json_at("policy")
    expect admin().get("/policy").int_at("rest_threshold_minutes") == 360
    expect november().json_at("policy") == first_policy
    expect close(june, "2026-06-30").body == lowered.body and balance("ann") == 240
    expect is_conflict(correct("ann", 120, june), "stale")
    expect correct("ann", 60, june).status() == 200 and balance("ann") == 180

    good = `{"rest_threshold_minutes":360}`
    expect change_closing(june, `{"rest_threshold_minutes":0}`).status() == 400
    expect change_closing(june, good, ann).status() == 403
    expect change_closing(june, good, anonymous()).status() == 401
    expect change_closing("2026-06-02", good).status() == 404
    kill()
    start([])
    expect admin().get("/closings/{june}").int_at("policy.rest_threshold_minutes") == 300
  })
}

test "a missing routine doesn't stop a change of policy, but does stop the correction" {
  with_anns_year(() => {
    june = "2026-06-01"
    expect close(june, "2026-06-30").status() == 200
    expect admin().delete("/engineers/ann/routines/2026-01-01").status() == 204
    raised = change_closing(june, `{"rest_threshold_minutes":420}`)
    expect raised.status() == 200 and lines(raised) == ["ann 120 null"]
    expect is_conflict(correct("ann", 180, june), "stale")

    expect put_routine(admin(), "ann").status() == 200 and correct("ann", 180, june).status() == 200
    shown = admin().get("/engineers/ann/balance")
    expect shown.int_at("balance_minutes") == 180 and shown.int_at("grants.size") == 2
    expect shown.int_at("grants.0.minutes") == 120 and shown.int_at("grants.1.minutes") == 60
  })
}

test "a closing's policy takes the same bodies as the team's" {
  with_november_closed(() => {
    bodies: List<Text> = [
      `{}`,
      "",
      `[]`,
      `{"to":"2026-11-29"}`,
      `{"end_day":20800}`,
      `{"merge_gap_minutes":null}`,
      `{"merge_gap_minutes":"5"}`,
      `{"merge_gap_minutes":5,"lost_weekend_minutes":2881}`,
      `{"merge_gap_minutes":0,"lost_weekend_minutes":2880}`,
    ]
    for body in bodies {
      (team, closing) = (admin().patch("/policy", body), change_closing("2026-11-01", body))
      expect closing.status() == team.status()
      expect closing.status() == 200 or closing.body == team.body
      expect november().json_at("policy") == admin().get("/policy").body
    }

    expect change_closing("2026-11-02", "[]").status() == 404
  })
}

test "a closing that was made when none could be changed can have its policy put right" {
  closed: Sql = """
    insert into closing select day, day + 30, 6, 15, 60
    from (select date '2026-06-01' - date '1970-01-01' as day) as june
    """
  with_old_database(:before_limits_on_slips, [the_team, anns_year, closed], () => {
    expect lines(change_closing("2026-06-01", first_policy)) == ["ann 0 120"]
    expect not is_accepted("update closing set end_day = end_day + 1")
  })
}

test "whatever policy dates were closed under, a lead can grant what the report now gives" {
  set_time_limit(5m)
  seed = each(0..6)
  var world = world_to_close(seed), rng = random.new(u64(seed))
  world.swaps = world.swaps.filter(turn => world.has_routine(turn.engineer))
  with_server(() => {
    upload_world(world)
    meant = admin().get("/policy").body
    mistyped = json.object()
      .put("rest_threshold_minutes", [1, 6, 1440][seed % 3])
      .put("merge_gap_minutes", rng.below(1441))
      .put("lost_weekend_minutes", 1 + rng.below(2880))
    expect admin().patch("/policy", mistyped.finish()).status() == 200
    (from, last) = (model_date(0), model.day_count - 1)
    expect close(from, model_date(last)).status() == 200

    expect admin().patch("/policy", meant).status() == 200
    before = all_balances()
    expect change_closing(from, meant).json_at("policy") == meant and all_balances() == before
    for engineer, name in model.names {
      if not world.has_routine(engineer) { continue }
      report = admin().get("/engineers/{name}/report{dates(0, last)}")
      due = report.int_at("engineer.total.recovery_minutes")
      expect correct(name, due, from).status() == 200 and balance(name) == due
    }

    expect all_balances() != before
  })
}

// ## Failures and races

fn lower_november() -> Reply {
  change_closing("2026-11-01", `{"rest_threshold_minutes":330}`)
}

fn stored_policies() -> List<Text> {
  stored("select rest_threshold_minutes || ' ' || merge_gap_minutes from closing")
}

test "whatever fails, changing a closing's policy changes no grant" {
  set_time_limit(5m)
  with_november_closed(() => {
    reply = simulate(() => lower_november())
    saved = stored_policies()
    expect saved == ["330 15"] or (saved == ["360 15"] and reply.end is not :status(200))
    expect lines(lower_november()) == ["ann 210 60", "bo 0 90"] and stored_grants() == ["ann 210"]
  })
}

test "changes that race for different fields of a closing's policy are both kept" {
  set_time_limit(5m)
  lag = each_lag()
  with_november_closed(() => {
    replies = race(2, lag, i => {
      if i == 0 {
        lower_november()
      } else {
        change_closing("2026-11-01", `{"merge_gap_minutes":5}`)
      }
    })

    expect replies.all(reply => reply.status() == 200) and stored_policies() == ["330 5"]
    expect replies.any(reply => reply.body == november().body)
  })
}

test "a correction that races a change of policy is shown by it, or else is stale" {
  set_time_limit(5m)
  (corrects, lag) = (each(0, 1), each_lag())
  with_november_closed(() => {
    replies = race(2, lag, i => if i == corrects { correct("ann", 90) } else { lower_november() })
    granted = if is_conflict(replies[corrects], "stale") { 210 } else { 90 }
    expect lines(replies[1 - corrects]) == ["ann {granted} 60", "bo 0 90"]
    expect balance("ann") == granted
  })
}
