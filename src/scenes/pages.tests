// Uploading, correcting and deleting pages.
import server/scenarios
import ../main { with_server }
import ./helpers/requests { add_engineer, admin, page, post_pages, put_shifts, upload }

with scenarios

test "a page that's sent again is corrected, and not added twice" {
  with_server(() => {
    (ann, _, _) = (add_engineer("ann"), put_shifts([]), put_shifts([], "backup"))
    first = page("1", "db", "02T03:00", "02T03:10")
    expect post_pages([first, page("2", "api", "01T12:00", "01T12:00")]).status() == 204
    expect post_pages([page("1", "dns", "02T03:00", "02T03:10")]).status() == 204
    expect post_pages([first], "backup").status() == 204

    listed = ann.get("/rotations/primary/pages?limit=1")
    rest = ann.get("/rotations/primary/pages?after={listed.text_at("next")}")
    expect listed.text_at("items.0.id") == "2"
    expect rest.int_at("items.size") == 1 and rest.text_at("items.0.system") == "dns"

    expect admin().delete("/rotations/primary/pages").status() == 400
    expect ann.delete("/rotations/primary/pages?id=1").status() == 403
    expect admin().delete("/rotations/primary/pages?id=1").status() == 204
    expect ann.get("/rotations/primary/pages").int_at("items.size") == 1
    expect ann.get("/rotations/backup/pages").int_at("items.size") == 1
  })
}

test "a page with an odd id can be deleted" {
  with_server(() => {
    _ = put_shifts([])
    for id in ["a/../b", "/", "a;b", "50% é?#", `a\b`, " ", "..", "two\nlines", "a+b&c"] {
      expect post_pages([page(id, "db", "02T03:00", "02T03:10")]).status() == 204
      expect admin().delete("/rotations/primary/pages?id={id.percent_encode()}").status() == 204
    }
  })
}

test "one bad page refuses the whole upload" {
  with_server(() => {
    (ann, _) = (add_engineer("ann"), put_shifts([]))
    good = page("1", "db", "02T03:00", "02T03:10")
    bad_pages: List<(Text, Text)> = [
      (good, "pages[1].id"),
      (page("2", "", "02T03:00", "02T03:10"), "pages[1].system"),
      (page("2", "db\u{0}", "02T03:00", "02T03:10"), "pages[1].system"),
      (page("2", "db", "02T03:00", "02T02:59"), "pages[1].end"),
      (page("2", "db", "2027-03-01T08:00:00Z", "2027-03-01T10:00:00Z"), "pages[1].end"),
      (page("2", "db", "2026-02-02T03:00:00Z", "2027-02-02T03:10:00Z"), "pages[1].end"),
      (page("2", "db", "2027-02-02T03:00:00", "2027-02-02T03:10:00Z"), "pages[1].start"),
    ]
    for (bad, field) in bad_pages {
      reply = post_pages([good, bad])
      expect reply.status() == 400 and reply.text_at("field") == field
    }

    expect post_pages([good], "unknown").status() == 404
    expect ann.post("/rotations/primary/pages", upload("pages", [good])).status() == 403
    expect ann.get("/rotations/primary/pages").int_at("items.size") == 0
  })
}

test "whatever fails, an upload is saved whole or not at all, and a retry adds nothing twice" {
  set_time_limit(5m)
  with_server(() => {
    _ = put_shifts([])
    pages = [page("1", "db", "02T03:00", "02T03:10"), page("2", "db", "03T03:00", "03T03:10")]
    reply = simulate(() => post_pages(pages))
    saved = admin().get("/rotations/primary/pages").int_at("items.size")
    expect saved == 2 or (saved == 0 and reply.end is not :status(204))

    expect post_pages(pages).status() == 204
    expect admin().get("/rotations/primary/pages").int_at("items.size") == 2
  })
}
