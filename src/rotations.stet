// Leads upload each rotation's shifts, as they were planned before any swaps.
import json { Json }
import sql { Row }
import server/db { Tx }
import server/owned
import server/verbs { Verbs }
import ./access { Lead, Teammate }
import ./names { Name }
import ./uploads { Place }

pub fn add_routes(edit router: access.Router) {
  router.read("GET /rotations", list_rotations)
  router.change("DELETE /rotations/:rotation", delete_rotation)
  router.with(uploads.options, group => {
    group.query("GET /rotations/:rotation", show_rotation)
    group.change("PUT /rotations/:rotation", put_rotation)
  })
}

data Rotation is Json, Row { name: Text }

data Shift is Json { engineer: Name, start: Moment, end: Moment }

Shift is Row {
  start as "starts_at"
  end as "ends_at"
}

data Schedule is Json { shifts: List<Shift> }
data ShiftRow is Row { rotation: Text, shift: Shift }

fn list_rotations(_: Teammate, paging: owned.Wanted<1000>) -> db.Page<Rotation> {
  db.page<Rotation>(access.rotations(), "name", paging.page())
}

fn show_rotation(_: Teammate, edit tx: Tx, rotation: Name) -> Schedule {
  access.check_rotation(edit tx, rotation)
  shifts =
    tx.all<Shift>("select * from {access.shifts()} where rotation = {rotation} order by starts_at")
  Schedule { shifts }
}

// Replaces all of the rotation's shifts. Its swaps and pages stay.
fn put_rotation(lead: Lead, edit tx: Tx, rotation: Name, schedule: Schedule) {
  engineers = uploads.known_engineers(edit tx, lead)
  for index, shift in schedule.shifts {
    uploads.check_turn(
      Place { list: "shifts", index },
      engineers,
      shift.engineer,
      shift.start,
      shift.end,
    )
  }

  if find_overlap(schedule.shifts) is some(index) {
    fail Place { list: "shifts", index }.invalid("start", "is inside another shift")
  }

  tx.execute(
    "insert into {access.editable_rotations(lead)} (name) values ({rotation}) on conflict do nothing"
  )
  shifts = access.editable_shifts(access.lock_rotation(edit tx, lead, rotation))
  tx.execute("delete from {shifts}")
  _ = tx.insert_all(shifts, schedule.shifts.map(shift => ShiftRow { rotation, shift }))
}

// Returns the position of a shift that starts during another.
fn find_overlap(shifts: [Shift]) -> Int? {
  claim if result is some(at) {
    any other in 0..shifts.size {
      other != at and shifts[other].start <= shifts[at].start < shifts[other].end
    }
  }

  claim if result is none {
    every j in 0..shifts.size {
      every i in 0..j {
        shifts[i].end <= shifts[j].start or shifts[j].end <= shifts[i].start
      }
    }
  }

  order = List.filled_by(shifts.size, index => index).sorted_by(index => shifts[index].start)
  for at in 1..order.size {
    if shifts[order[at]].start < shifts[order[at - 1]].end { return order[at] }
  }

  none
}

// All that was uploaded to it goes too.
fn delete_rotation(lead: Lead, edit tx: Tx, rotation: Name) {
  tx.must_change("delete from {access.editable_rotations(lead)} where name = {rotation}")
}
