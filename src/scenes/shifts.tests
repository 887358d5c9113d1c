// Rotations and their shifts.
import server/scenarios
import ../main { with_server }
import ./helpers/fixtures { set_up_team, with_history }
import ./helpers/races { each_lag, race, racers }
import ./helpers/requests { add_engineer, admin, put_shifts, shift }
import ./helpers/tables { is_accepted, stored }

with scenarios

test "an upload replaces a rotation's shifts, and no other's" {
  with_server(() => {
    (ann, _) = (add_engineer("ann"), add_engineer("bo"))
    expect put_shifts([shift("ann", "01T09:00", "15T09:00")]).status() == 204
    expect put_shifts([shift("bo", "01T09:00", "15T09:00")], "backup").status() == 204
    expect put_shifts([shift("bo", "08T09:00", "15T09:00"), shift("ann", "01T09:00", "08T09:00")])
        .status()
      == 204

    shown = ann.get("/rotations/primary")
    expect shown.int_at("shifts.size") == 2 and shown.text_at("shifts.1.engineer") == "bo"
    expect ann.get("/rotations/backup").int_at("shifts.size") == 1
    expect ann.put("/rotations/primary", shown.body).status() == 403
    expect admin().put("/rotations/primary", shown.body).status() == 204

    expect ann.delete("/rotations/backup").status() == 403
    expect admin().delete("/rotations/backup").status() == 204
    expect ann.get("/rotations/backup").status() == 404
    expect ann.get("/rotations").json_at("items") == `[{"name":"primary"}]`
  })
}

test "one bad shift refuses the whole upload, and the error says which" {
  with_server(() => {
    ann = add_engineer("ann")
    good = shift("ann", "08T09:00", "15T09:00")
    expect put_shifts([shift("ann", "01T00:00", "02T00:00")]).status() == 204
    before = ann.get("/rotations/primary").body

    bad_shifts: List<(Text, Text)> = [
      (shift("nobody", "01T09:00", "08T09:00"), "shifts[1].engineer"),
      (shift("ann", "01T09:00", "01T09:00"), "shifts[1].end"),
      (shift("ann", "01T09:00", "08T09:01"), "shifts[0].start"),
      (shift("ann", "08T09:00", "09T09:00"), "shifts[1].start"),
      (
        shift("ann", "01T09:00", "08T09:00").replace("01T09:00:00", "01T09:00:30"),
        "shifts[1].start",
      ),
      (shift("ann", "01T09:00", "07T09:00").replace("07T09:00:00", "07T09:00:30"), "shifts[1].end"),
    ]
    for (bad, field) in bad_shifts {
      reply = put_shifts([good, bad])
      expect reply.status() == 400 and reply.text_at("field") == field
    }

    expect ann.get("/rotations/primary").body == before
  })
}

test "a shift may have an offset, and any date from the year 1 on" {
  with_server(() => {
    _ = add_engineer("ann")
    forever = shift("ann", "0001-01-01T05:30:00+05:30", "9999-12-31T23:59:00Z")
    expect put_shifts([forever]).status() == 204
    expect admin().get("/rotations/primary").text_at("shifts.0.start") == "0001-01-01T00:00:00.000Z"
  })
}

test "the database refuses shifts that overlap, whatever writes them" {
  with_server(() => {
    _ = (set_up_team(), put_shifts([], "backup"))
    expect not is_accepted(
      "insert into shift values ('primary', 'bo', '2027-02-02 00:00Z', '2027-02-03 00:00Z')"
    )
    expect not is_accepted(
      "insert into shift values ('primary', 'bo', '2027-01-01 00:00Z', '2027-03-01 00:00Z')"
    )
    expect not is_accepted("update shift set ends_at = '2027-02-08 09:01Z' where engineer = 'ann'")

    expect is_accepted(
      "insert into shift values ('primary', 'bo', '2027-02-15 09:00Z', '2027-02-16 00:00Z')"
    )
    expect is_accepted(
      "insert into shift values ('backup', 'bo', '2027-02-02 00:00Z', '2027-02-03 00:00Z')"
    )
    expect not is_accepted("update shift set rotation = 'primary'")
  })
}

// ## Failures and races

fn stored_shifts() -> List<Text> {
  stored("select rotation || ' ' || engineer from shift order by rotation, starts_at")
}

fn two_shifts(engineer: Str, hour: Int = 0) -> List<Text> {
  [shift(engineer, "01T0{hour}:00", "08T00:00"), shift(engineer, "09T0{hour}:00", "15T00:00")]
}

test "whatever fails, a rotation keeps all of its old shifts or gets all of the new" {
  set_time_limit(5m)
  with_history(() => {
    reply = simulate(() => put_shifts(two_shifts("bo")))
    saved = stored_shifts()
    expect saved == ["primary bo", "primary bo"]
      or (saved == ["primary ann"] and reply.end is not :status(204))

    expect put_shifts(two_shifts("bo")).status() == 204
    expect stored_shifts() == ["primary bo", "primary bo"]
  })
}

test "whatever fails, a new rotation is never left without its shifts" {
  set_time_limit(5m)
  with_history(() => {
    reply = simulate(() => put_shifts(two_shifts("bo"), "backup"))
    saved = stored(
      "select count(starts_at) from rotation left join shift on rotation = name where name = 'backup' group by name"
    )
    expect saved == ["2"] or (saved.is_empty() and reply.end is not :status(204))
  })
}

test "when two uploads of a rotation race, one of them is kept whole" {
  set_time_limit(5m)
  (rotation, lag) = (each("primary", "backup"), each_lag())  // Only the first is there already.
  with_history(() => {
    replies = race(2, lag, i => put_shifts(two_shifts(racers[i], i), rotation))
    expect replies.all(reply => reply.status() == 204)
    saved = stored_shifts().filter(row => row.starts_with(rotation))
    expect saved.size == 2 and saved[0] == saved[1]
  })
}
