// Closings, corrections and time off together.
import json
import random
import tasks
import server/scenarios { Reply, TestClient, kill, start }
import ../main { with_server }
import ../model
import ../model_books { Books, Changes }
import ../model_reports { model_date }
import ./helpers/fixtures { with_november, with_november_closed }
import ./helpers/random_worlds { upload_world, world_to_close }
import ./helpers/replies { all_balances, balance, is_conflict, lines, november }
import ./helpers/requests {
  admin, change_closing, close, close_november, correct, hand_over, put_routine, set_threshold,
  sign_in_as, take_off,
}
import ./helpers/tables { is_accepted, stored_grants }

with scenarios

test "a winter of closings, late swaps, corrections and time off" {
  with_november(() => {
    (ann, bo) = (sign_in_as("ann"), sign_in_as("bo"))
    expect lines(close_november()) == ["ann 210 210"] and close_november().status() == 200
    expect balance("ann") == 210 and ann.get("/engineers/ann/balance").int_at("grants.size") == 1
    expect is_conflict(close("2026-11-30", "2026-12-31"), "overlap")
    expect is_conflict(close("2026-11-01", "2026-11-29"), "overlap")
    expect is_conflict(close("2026-12-01", "2027-02-28"), "not_over")

    for _ in 0..2 {
      expect take_off(ann, "ann", "2026-12-10", 180).int_at("balance_minutes") == 30
    }

    expect is_conflict(take_off(ann, "ann", "2026-12-11", 31), "insufficient_balance")
    expect take_off(ann, "ann", "2026-12-10", 60).status() == 403
    expect ann.delete("/engineers/ann/time-off/2026-12-10").status() == 403
    expect bo.get("/engineers/ann/balance").status() == 403
    expect ann.get("/balances").status() == 403 and ann.get("/closings").status() == 403

    set_threshold(330)
    report = admin().get("/report?from=2026-11-01&to=2026-11-30")
    expect report.int_at("engineers.0.total.recovery_minutes") == 150
    expect november().int_at("policy.rest_threshold_minutes") == 360
    expect lines(november()) == ["ann 210 210"] and balance("ann") == 30

    hand_over("bo", "11-02T18:00", "11-03T09:00")
    expect lines(november()) == ["ann 210 90", "bo 0 120"] and all_balances() == ["ann 210 180 30"]
    expect is_conflict(correct("bo", 90), "stale") and correct("bo", 120).status() == 200
    for _ in 0..2 { expect correct("ann", 90).status() == 200 }
    corrected = ann.get("/engineers/ann/balance")
    expect corrected.int_at("grants.size") == 2 and corrected.int_at("balance_minutes") == -90
    expect corrected.int_at("grants.0.minutes") == 210
      and corrected.int_at("grants.1.minutes") == -120

    expect take_off(ann, "ann", "2026-12-10", 180).status() == 200
    expect is_conflict(take_off(ann, "ann", "2026-12-10", 181), "insufficient_balance")
    expect take_off(admin(), "ann", "2026-12-10", 100).int_at("balance_minutes") == -10

    hand_over("cy", "12-05T09:00", "12-06T09:00")
    refused = close("2026-12-01", "2026-12-31")
    expect is_conflict(refused, "no_routine") and refused.json_at("engineers") == `["cy"]`
    expect balance("ann") == -10 and put_routine(admin(), "cy", from: "2027-01-01").status() == 200
    december = close("2026-12-01", "2026-12-31")
    expect december.int_at("policy.rest_threshold_minutes") == 330
      and lines(december) == ["ann 30 30"]
    expect all_balances() == ["bo 120 0 120", "ann 120 100 20"]

    replies = tasks.map_index(5, i => take_off(bo, "bo", "2026-12-2{i}", 80))
    expect replies.count(reply => reply.status() == 200) == 1 and balance("bo") == 40
    expect replies.count(reply => is_conflict(reply, "insufficient_balance")) == 4

    expect admin().delete("/rotations/primary").status() == 204
    kill()
    start([])
    expect balance("bo") == 40 and balance("ann") == 20
    expect lines(november()) == ["ann 90 0", "bo 120 0"]
  })
}

fn take_120_from_ann(is_correction: Bool) -> Reply {
  if is_correction { correct("ann", 90) } else { take_off(admin(), "ann", "2026-12-10", 120) }
}

test "whatever fails, a correction or time off that's sent again counts once" {
  set_time_limit(5m)
  is_correction = each(true, false)
  with_november_closed(() => {
    reply = simulate(() => take_120_from_ann(is_correction))
    expect balance("ann") == 90 or (balance("ann") == 210 and reply.end is not :status(200))
    expect take_120_from_ann(is_correction).status() == 200 and balance("ann") == 90
  })
}

// ## Against the model

// Puts a reply as the model does.
fn answer(reply: Reply) -> Text {
  match reply.status() {
    200 => copy reply.body
    409 => reply.text_at("code")
    else => "{reply.status()}"
  }
}

// It's often left out, and sometimes just past a limit.
fn some_setting(edit rng: random.Rng, least: Int, most: Int) -> Int? {
  if rng.below(2) == 0 { return none }
  [least - 1, least, 6, 300, 300, most, most, most + 1][rng.below(8)]
}

// Sends the server and the model the same random request, and returns their answers.
fn send_to_both(edit books: Books, edit rng: random.Rng, clients: [TestClient]) -> (Text, Text) {
  who = rng.below(model.names.size)
  (name, day_off) = (model.names[who], rng.below(3))
  any_day = rng.below(model.day_count - 4)
  closed = rng.choice(books.closed_days()) else any_day
  match rng.below(8) {
    0 | 1 => {
      first = if rng.below(4) == 0 { closed } else { any_day }
      last = first + rng.below(3)
      (answer(close(model_date(first), model_date(last))), books.close(first, last))
    }
    2 | 3 => {
      minutes = (books.due(closed, name) else 0) + [0, 0, 0, 1][rng.below(4)]
      (answer(correct(name, minutes, model_date(closed))), books.correct(closed, name, minutes))
    }
    4 => {
      reply = admin().delete("/engineers/{name}/time-off/{model_date(day_off)}")
      (answer(reply), books.remove(name, day_off))
    }
    else => {
      minutes = [1, 30, books.left(name), books.left(name) + 1][rng.below(4)].clamp(1, 1440)
      is_lead = rng.below(3) == 0
      client = if is_lead { admin() } else { clients[who] }
      reply = take_off(client, name, model_date(day_off), minutes)
      (answer(reply), books.take_off(name, day_off, minutes, is_lead))
    }
  }
}

// Likewise for a change to a closing's policy.
fn change_in_both(edit books: Books, edit rng: random.Rng) -> (Text, Text) {
  first = rng.choice(books.closed_days() + [rng.below(model.day_count)]) else panic("there's one")
  changes = Changes {
    rest_threshold_minutes: some_setting(edit rng, 1, 1440),
    merge_gap_minutes: some_setting(edit rng, 0, 1440),
    lost_weekend_minutes: some_setting(edit rng, 1, 2880),
  }

  reply = change_closing(model_date(first), json.encode(changes))
  (answer(reply), books.change_policy(first, changes))
}

test "random closings, corrections and time off match the model, as all the past is rewritten" {
  set_time_limit(5m)
  seed = each(0..4)
  worlds = [world_to_close(5 * seed), world_to_close(5 * seed + 1)]
  with_server(() => {
    var books = Books(worlds[0])
    var rng = random.new(u64(seed))
    var policies = random.new(u64(100 + seed))
    for world in worlds {
      expect is_accepted("delete from routine") and is_accepted("delete from rotation")
      upload_world(world)
      books.set_world(world)

      clients = model.names.map(sign_in_as)
      for step in 0..135 {
        (sent, expected) = if step % 9 == 8 {
          change_in_both(edit books, edit policies)
        } else {
          send_to_both(edit books, edit rng, clients)
        }

        expect sent == expected and admin().get("/balances").body == books.balances()
      }

      for day in 0..model.day_count {
        expect answer(admin().get("/closings/{model_date(day)}")) == books.show(day)
      }
    }

    // Chance leaves most grants uncorrected, so go through them all.
    for name in model.names {
      for day in books.closed_days() {
        minutes = books.due(day, name) else 0
        expect answer(correct(name, minutes, model_date(day))) == books.correct(day, name, minutes)
      }

      expect admin().get("/engineers/{name}/balance").body == books.balance(name)
    }

    // Some time was granted, and some was taken back.
    expect stored_grants().any(grant => grant.contains(" -"))
  })
}
