// Offsets and sleeping hours.
import sql
import server/scenarios
import server/test_db
import ../main { with_rows, with_server }
import ./helpers/fixtures { with_anns_year }
import ./helpers/races { each_lag, race }
import ./helpers/replies { is_refused, recovery_in_2026 }
import ./helpers/requests { add_engineer, admin, on_clock, put_routine }
import ./helpers/tables { stored }

with scenarios

test "an engineer records, corrects and deletes dated routines" {
  with_server(() => {
    ann = add_engineer("ann")
    expect put_routine(ann, "ann", "+02:00", "2027-03-28").status() == 200
    expect put_routine(ann, "ann", "-01:00").status() == 200
    expect put_routine(ann, "ann", "+01:00").status() == 200

    listed = ann.get("/engineers/ann/routines")
    expect listed.int_at("routines.size") == 2
    expect listed.json_at("routines.0")
      == `{"from":"2026-01-01","utc_offset":"+01:00","bedtime":"23:00","wake_time":"07:00"}`

    expect ann.delete("/engineers/ann/routines/2027-03-28").status() == 204
    expect ann.delete("/engineers/ann/routines/2027-03-28").status() == 404
  })
}

test "a routine that makes no sense is refused" {
  with_server(() => {
    ann = add_engineer("ann")
    expect put_routine(ann, "ann", "+15:00").text_at("field") == "utc_offset"
    expect put_routine(ann, "ann", "+01:00", "2027-02-30").status() == 404
    expect put_routine(ann, "ann", "+01:00", "0000-01-01").status() == 404

    expect put_routine(ann, "ann", bedtime: "07:00").text_at("field") == "wake_time"
  })
}

test "routines are only for their engineer and the leads" {
  with_server(() => {
    (ann, bo, lee) = (add_engineer("ann"), add_engineer("bo"), add_engineer("lee", "lead"))
    expect put_routine(lee, "ann", "+01:00").status() == 200
    expect put_routine(lee, "nobody", "+01:00").status() == 404
    expect put_routine(bo, "ann", "+09:00").status() == 403
    expect bo.get("/engineers/ann/routines").status() == 403
    expect bo.delete("/engineers/ann/routines/2026-01-01").status() == 403

    expect bo.get("/engineers/bo/routines").int_at("routines.size") == 0
    expect put_routine(bo, "bo", "+09:00").status() == 200
    expect ann.get("/engineers/ann/routines").text_at("routines.0.utc_offset") == "+01:00"
  })
}

test "at the quota, a routine can be corrected but not added" {
  inserts: Sql = """
    insert into engineer (name, role) values ('ann', 'engineer');
    insert into routine
    select 'ann', date '2020-01-01' + n, '+00:00', '23:00', '07:00' from generate_series(0, 999) n
    """
  with_rows([inserts], () => {
    expect put_routine(admin(), "ann", "+01:00").text_at("code") == "too_many_routines"
    expect put_routine(admin(), "ann", "+01:00", "2020-01-01").status() == 200
  })
}

test "of routines that race for one date, one is kept whole" {
  set_time_limit(5m)
  (from, lag) = (each("2026-01-01", "2026-06-01"), each_lag())  // Only the first is there already.
  with_anns_year(() => {
    replies = race(2, lag, i => put_routine(admin(), "ann", "+0{i}:30", from, "2{i}:30", "0{i}:30"))
    expect replies.all(reply => reply.status() == 200)
    saved = stored(
      "select concat_ws(' ', utc_offset, bedtime, wake_time) from routine where bedtime <> '23:00'"
    )
    expect saved == ["+00:30 20:30 00:30"] or saved == ["+01:30 21:30 01:30"]
  })
}

// ## The longest night

test "a bedtime of 11:00 isn't taken as 20 hours of sleep" {
  with_anns_year(() => {
    refused = put_routine(admin(), "ann", bedtime: "11:00", wake_time: "07:00")
    expect is_refused(refused, "wake_time") and refused.text_at("error").contains("24-hour clock")
    for (asleep, awake) in [("07:00", "23:00"), ("17:59", "08:00")] {
      expect is_refused(put_routine(admin(), "ann", bedtime: asleep, wake_time: awake), "wake_time")
    }

    expect recovery_in_2026("ann") == 240

    expect put_routine(admin(), "ann", bedtime: "18:00", wake_time: "08:00").status() == 200
    expect put_routine(admin(), "ann", bedtime: "11:00", wake_time: "19:00").status() == 200
  })
}

test "up to 14 hours of sleep can start at any time, but not with a.m. and p.m. mixed up" {
  set_time_limit(5m)
  length = each(121, 8 * 60, 12 * 60 - 1, 14 * 60)
  with_anns_year(() => {
    for meant in List.filled_by(24, hour => hour * 60) + [9 * 60 + 59, 23 * 60 + 59] {
      (bedtime, wake_time) = (on_clock(meant), on_clock(meant + length))
      expect put_routine(admin(), "ann", bedtime: bedtime, wake_time: wake_time).status() == 200

      var slips: List<(Int, Int)> = [(meant, meant + 14 * 60 + 1)]
      if length < 12 * 60 {
        slips += [(meant + 12 * 60, meant + length), (meant, meant + length + 12 * 60)]
      }

      before = test_db.read_rows()
      for (asleep, awake) in slips {
        reply = put_routine(admin(), "ann", bedtime: on_clock(asleep), wake_time: on_clock(awake))
        expect is_refused(reply, "wake_time")
      }

      expect test_db.read_rows() == before
    }
  })
}
