// A DELETE with a query that its route doesn't take.
import server/scenarios { anonymous }
import server/test_db
import ./helpers/fixtures { with_anns_year }
import ./helpers/replies { is_refused, recovery_in_2026 }
import ./helpers/requests { admin, close_november, post_swaps, sign_in_as, swap, take_off }
import ./helpers/tables { stored }

with scenarios

test "a request to delete a page that leaves out /pages doesn't delete the rotation" {
  with_anns_year(() => {
    ann = sign_in_as("ann")
    expect admin().delete("/rotations/primary?id=p1").status() == 400
    expect ann.delete("/rotations/primary?id=p1").status() == 403
    refused = admin().delete("/rotations/primary/pages?id=p1&system=api")
    expect refused.status() == 400 and refused.text_at("field") == "system"
    expect admin().delete("/engineers/ann/routines/2026-01-01?id=x").status() == 400
    expect admin().delete("/engineers/ann/token?id=x").status() == 400
    expect ann.get("/policy?id=x").status() == 200 and recovery_in_2026("ann") == 240

    expect admin().delete("/rotations/primary/pages?id=p1").status() == 204
    expect recovery_in_2026("ann") == 120
    expect admin().delete("/rotations/primary").status() == 204
  })
}

test "a page is deleted by the one id in the query, and the body is ignored" {
  with_anns_year(() => {
    path = "/rotations/primary/pages"
    expect is_refused(admin().delete("{path}?id=p1&id=p2"), "id")
    expect is_refused(admin().delete("{path}?system=db"), "system")
    expect is_refused(admin().new_request("DELETE", path, `{"id":"p1"}`).send(), "id")
    expect recovery_in_2026("ann") == 240

    expect admin().new_request("DELETE", "{path}?id=p1", `{"id":"p2"}`).send().status() == 204
    expect stored("select id from page") == ["p2"]
  })
}

// Each route that deletes, with a target that works on `with_something_to_delete`, and one that
// finds nothing there.
table Deletion | found: Str                           | missing: Str {
  page         | "/rotations/primary/pages?id=p1"     | "/rotations/primary/pages?id=p9"
  swap         | "/rotations/primary/swaps?id=s1"     | "/rotations/unknown/swaps?id=s1"
  rotation     | "/rotations/primary"                 | "/rotations/unknown"
  routine      | "/engineers/ann/routines/2026-01-01" | "/engineers/nobody/routines/2026-01-01"
  time_off     | "/engineers/ann/time-off/2026-12-10" | "/engineers/ann/time-off/2026-12-11"
  token        | "/engineers/ann/token"               | "/engineers/nobody/token"
}

fn with_something_to_delete(scene: fn()) {
  with_anns_year(() => {
    expect post_swaps([swap("s1", "bo", "02T00:00", "03T00:00")]).status() == 204
    expect close_november().status() == 200
    expect take_off(admin(), "ann", "2026-12-10", 60).status() == 200
    scene()
  })
}

// The target with each of these added, before and after any query that it has.
fn with_stray_parameters(target: Str) -> List<Text> {
  strays: List<Text> = [
    "system=api", "p1", "x=", "=p1", "ID=p1", "id2=p1", "id[]=p1", "+id=p1", "rotation=primary",
    "name=ann", "limit=1", "%ff=1", "%zz", "%00", "&x", "?id=p1",
  ]
  (path, query) = target.cut('?')
  own = query else return (strays + ["id=p1", "id=", "id"]).map(stray => "{path}?{stray}")
  strays.flat_map(stray => ["{path}?{own}&{stray}", "{path}?{stray}&{own}"])
}

test "no route deletes anything for a query that it doesn't take all of, whoever asks" {
  set_time_limit(5m)
  deletion = each(Deletion.all)
  with_something_to_delete(() => {
    (ann, bo) = (sign_in_as("ann"), sign_in_as("bo"))
    before = test_db.read_rows()
    for target in with_stray_parameters(deletion.found) {
      expect admin().delete(target).status() == 400
      expect ann.delete(target).status() == if deletion == :routine { 400 } else { 403 }
      expect bo.delete(target).status() == 403 and anonymous().delete(target).status() == 401
    }

    expect admin().delete(deletion.missing).status() == 404
    for target in with_stray_parameters(deletion.missing) {
      expect admin().delete(target).status() == 400
    }

    expect test_db.read_rows() == before

    // Neither an empty parameter nor an escape in a name makes a stray one.
    plain = deletion.found.replace("?id", "?%69d") + if deletion.found.has('?') { "&" } else { "?" }
    expect admin().delete(plain).status() == 204 and test_db.read_rows() != before
  })
}
