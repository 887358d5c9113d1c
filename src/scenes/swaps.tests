// Uploading, correcting and deleting swaps.
import server/scenarios
import ../main { with_server }
import ./helpers/fixtures { with_anns_year, with_history }
import ./helpers/races { each_lag, race, racers }
import ./helpers/replies { is_refused, recovery_in_2026 }
import ./helpers/requests { add_engineer, admin, post_swaps, put_shifts, swap, upload }
import ./helpers/tables { stored_swaps }

with scenarios

test "a swap that's sent again is corrected, and keeps its place" {
  with_server(() => {
    (ann, _, _) = (add_engineer("ann"), add_engineer("bo"), put_shifts([]))
    expect post_swaps([swap("z/1", "ann", "02T00:00", "03T00:00")]).status() == 204
    expect post_swaps([swap("a/2", "ann", "01T00:00", "04T00:00")]).status() == 204
    expect post_swaps([swap("z/1", "bo", "02T00:00", "03T00:00")]).status() == 204

    listed = ann.get("/rotations/primary/swaps")
    expect listed.int_at("items.size") == 2
    expect listed.text_at("items.0.id") == "z/1" and listed.text_at("items.0.engineer") == "bo"

    expect ann.delete("/rotations/primary/swaps?id=z%2F1").status() == 403
    expect admin().delete("/rotations/primary/swaps?id=z%2F1").status() == 204
    expect ann.get("/rotations/primary/swaps").text_at("items.0.id") == "a/2"
  })
}

test "the later swap in an upload wins, until the other is deleted and sent again" {
  with_anns_year(() => {
    to_bo = swap("a", "bo", "11-02T18:00", "11-03T09:00")
    expect post_swaps([to_bo, swap("b", "lee", "11-02T18:00", "11-03T09:00")]).status() == 204
    expect ["ann", "bo", "lee"].map(recovery_in_2026) == [120, 0, 120]

    expect post_swaps([to_bo]).status() == 204
    expect ["ann", "bo", "lee"].map(recovery_in_2026) == [120, 0, 120]

    expect admin().delete("/rotations/primary/swaps?id=a").status() == 204
    expect post_swaps([to_bo]).status() == 204
    expect ["ann", "bo", "lee"].map(recovery_in_2026) == [120, 120, 0]
  })
}

test "one bad swap refuses the whole upload" {
  with_server(() => {
    (ann, _) = (add_engineer("ann"), put_shifts([]))
    good = swap("1", "ann", "02T00:00", "03T00:00")
    expect post_swaps([good, good]).text_at("field") == "swaps[1].id"
    expect post_swaps([good, swap("2", "cy", "02T00:00", "03T00:00")]).text_at("field")
      == "swaps[1].engineer"
    expect post_swaps([good], "unknown").status() == 404
    expect ann.post("/rotations/primary/swaps", upload("swaps", [good])).status() == 403
    expect ann.get("/rotations/primary/swaps").int_at("items.size") == 0
  })
}

test "a swap with a mistyped year doesn't take over the rotation" {
  with_anns_year(() => {
    mistyped = swap("s", "bo", "2025-11-04T18:00:00Z", "11-05T09:00")
    expect is_refused(post_swaps([mistyped]), "swaps[0].end")

    night = swap("1", "bo", "06-02T18:00", "06-03T09:00")
    too_long = swap("2", "bo", "10-04T18:00", "11-04T18:01")
    expect is_refused(post_swaps([night, too_long]), "swaps[1].end") and stored_swaps().is_empty()

    expect post_swaps([too_long.replace("18:01", "18:00")]).status() == 204
    expect recovery_in_2026("ann") == 120 and recovery_in_2026("bo") == 120
  })
}

// ## Failures and races

test "whatever fails, swaps are added and corrected together, and a retry keeps their order" {
  set_time_limit(5m)
  with_history(() => {
    swaps = [swap("new", "ann", "02T00:00", "03T00:00"), swap("old", "bo", "02T00:00", "03T00:00")]
    reply = simulate(() => post_swaps(swaps))
    saved = stored_swaps()
    expect saved == ["old bo", "new ann"]
      or (saved == ["old ann"] and reply.end is not :status(204))

    expect post_swaps(swaps).status() == 204
    expect stored_swaps() == ["old bo", "new ann"]
  })
}

test "swaps that are uploaded at the same time are all kept" {
  set_time_limit(5m)
  lag = each_lag()
  with_history(() => {
    replies = race(3, lag, i => post_swaps([swap("{i}", "ann", "02T00:00", "03T00:00")]))
    expect replies.all(reply => reply.status() == 204)
    expect stored_swaps().sorted() == ["0 ann", "1 ann", "2 ann", "old ann"]
  })
}

test "uploads that race to set the same swap are kept in one order or the other" {
  set_time_limit(5m)
  lag = each_lag()
  with_history(() => {
    replies = race(2, lag, i => post_swaps([
      swap("{i}", racers[i], "02T00:00", "03T00:00"),
      swap("both", racers[i], "02T00:00", "03T00:00"),
    ]))

    expect replies.all(reply => reply.status() == 204)
    saved = stored_swaps()
    expect saved == ["old ann", "0 ann", "both bo", "1 bo"]
      or saved == ["old ann", "1 bo", "both ann", "0 ann"]
  })
}
