// Leads upload swaps. Each hands a stretch of one rotation to an engineer, so a trade is two swaps.
import json { Json }
import sql { Row }
import server/db { Tx }
import server/owned
import server/row
import server/verbs { Verbs }
import ./access { Lead, LeadWith, Teammate }
import ./names { Label, Name, Which }
import ./uploads { Place }

pub fn add_routes(edit router: access.Router) {
  router.query("GET /rotations/:rotation/swaps", list_swaps)
  router.change("DELETE /rotations/:rotation/swaps", delete_swap)
  router.with(uploads.options, group => group.change("POST /rotations/:rotation/swaps", add_swaps))
}

data Swap is Json { id: Label, engineer: Name, start: Moment, end: Moment }

Swap is Row {
  start as "starts_at"
  end as "ends_at"
}

data Upload is Json { swaps: List<Swap> }

// Where swaps overlap, the one with the higher position wins.
data SwapRow is Row { rotation: Text, position: Int, swap: Swap }

data Listed is Json { position: Int, id: Text, engineer: Text, start: Moment, end: Moment }

Listed is Row {
  start as "starts_at"
  end as "ends_at"
}

fn list_swaps(
  _: Teammate,
  edit tx: Tx,
  rotation: Name,
  paging: owned.Wanted<1000>,
) -> db.Page<Listed> {
  access.check_rotation(edit tx, rotation)
  tx.page<Listed>(access.swaps().where("rotation = {rotation}"), "position", paging.page())
}

// A swap whose id is known is corrected, and keeps its position. So sending an old file again can't
// undo a newer swap.
fn add_swaps(lead: Lead, edit tx: Tx, rotation: Name, upload: Upload) {
  // No one swap takes more than a month from the shifts.
  claim if succeeds {
    every swap in upload.swaps { swap.end - swap.start <= 24h * 31 }
  }

  swaps = access.editable_swaps(access.lock_rotation(edit tx, lead, rotation))
  engineers = uploads.known_engineers(edit tx, lead)
  next = row.required(tx.one<Int>("select coalesce(max(position) + 1, 0) from {swaps}"))

  var ids = Set<Text>(), rows = List<SwapRow>()
  for index, swap in upload.swaps {
    place = Place { list: "swaps", index }
    uploads.check_new_id(place, edit ids, swap.id)
    uploads.check_turn(place, engineers, swap.engineer, swap.start, swap.end)
    uploads.check_length(place, swap.start, swap.end)
    rows.push(SwapRow { rotation, position: next + index, swap })
  }

  _ = tx.insert_all(swaps, rows, on_conflict: """
    (rotation, id) do update
    set engineer = excluded.engineer, starts_at = excluded.starts_at, ends_at = excluded.ends_at
    """)
}

fn delete_swap(caller: LeadWith<Which>, edit tx: Tx, rotation: Name, which: Which) {
  locked = access.lock_rotation(edit tx, caller.lead, rotation)
  tx.must_change("delete from {access.editable_swaps(locked)} where id = {which.id}")
}
