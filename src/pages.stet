// Leads upload past pages.
import json { Json }
import sql { Row }
import server/db { Tx }
import server/owned
import server/verbs { Verbs }
import ./access { Lead, LeadWith, Teammate }
import ./names { Label, Name, Which }
import ./uploads { Place }

pub fn add_routes(edit router: access.Router) {
  router.query("GET /rotations/:rotation/pages", list_pages)
  router.change("DELETE /rotations/:rotation/pages", delete_page)
  router.with(uploads.options, group => group.change("POST /rotations/:rotation/pages", add_pages))
}

// It starts when it fired, and ends when the engineer was done with it.
pub data Page is Json { id: Label, system: Label, start: Moment, end: Moment }

Page is Row {
  start as "starts_at"
  end as "ends_at"
}

data Upload is Json { pages: List<Page> }
data PageRow is Row { rotation: Text, page: Page }

fn list_pages(
  _: Teammate,
  edit tx: Tx,
  rotation: Name,
  paging: owned.Wanted<1000>,
) -> db.Page<Page> {
  access.check_rotation(edit tx, rotation)
  tx.page<Page>(access.pages().where("rotation = {rotation}"), "starts_at, id", paging.page())
}

pub fn find(edit tx: Tx, rotation: Str, id: Str) -> Page? {
  tx.one<Page>("select * from {access.pages()} where rotation = {rotation} and id = {id}")
}

// A page whose id is known is corrected, so exports that overlap add nothing twice.
fn add_pages(lead: Lead, edit tx: Tx, rotation: Name, upload: Upload) {
  locked = access.lock_rotation(edit tx, lead, rotation)
  now = Clock.now()
  var ids = Set<Text>()
  for index, page in upload.pages {
    place = Place { list: "pages", index }
    uploads.check_new_id(place, edit ids, page.id)
    uploads.check_years(place, page.start, page.end)
    if page.end < page.start { fail place.invalid("end", "can't be before start") }
    if page.end > now { fail place.invalid("end", "can't be in the future") }
    uploads.check_length(place, page.start, page.end)
  }

  rows = upload.pages.map(page => PageRow { rotation, page })
  _ = tx.insert_all(access.editable_pages(locked), rows, on_conflict: """
    (rotation, id) do update
    set system = excluded.system, starts_at = excluded.starts_at, ends_at = excluded.ends_at
    """)
}

fn delete_page(caller: LeadWith<Which>, edit tx: Tx, rotation: Name, which: Which) {
  locked = access.lock_rotation(edit tx, caller.lead, rotation)
  tx.must_change("delete from {access.editable_pages(locked)} where id = {which.id}")
}
