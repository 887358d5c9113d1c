# Reviews

## 2027-01-07, at 138be70

**No bug found.** There are some hazards below for the owner to decide.

### What was tried

All of it was through HTTP, on Postgres.

- **A second model** that goes through every minute, on 150 random histories of 70 days. They had pages
  of up to 31 days, ties, one-minute swaps, moves across the date line, daylight saving, and each end of
  the policy's ranges. All 10,300 pages' costs and 2,100 team reports agreed with it, and so did the sums
  of engineers' weeks.
- **Odd input:** 38 odd ids through upload, paging and cost; leap seconds, nanoseconds, and years before
  1 and after 9999; misspelled, repeated and null fields; damaged cursors, and ones from another list.
- **Strangers and teammates** asking for others' reports, routines, balances, tokens and lost sleep.
- **Up to 200 callers at once:** uploads, the same and overlapping closings, repeated corrections, and
  time off against one balance. Nothing was lost, granted twice or overdrawn.
- **Restarts:** a second copy of the server killed during 12 uploads and 12 closings, each of which was
  saved whole or not at all. Also dropped database connections, and a database with another time zone
  and date style.
- **Size:** 500,000 pages, and 20,000 pages left open for up to a month.

### For the owner to decide

Each was seen, and none breaks SPEC.md, README.md or NOTES.md. The worst is first. Unless it says
otherwise, the engineer sleeps from 23:00 to 07:00 at +00:00, and the policy is the default.

1. **A closing under a mistyped policy can never be put right.** Set `rest_threshold_minutes` to 6,
   meaning hours, and close a month with a page from 03:00 to 03:20. It grants nothing. Set it back to
   360: the report shows 120 minutes, but correcting to 120 gets 409 `stale`, and closing again grants
   nothing. Should a lead be able to change a closing's policy?
2. **Uploading only the new shifts erases the old ones, and a closing doesn't warn of it.** After a `PUT`
   of a rotation with just the shifts from March on, closing February got 200 with `engineers: []`,
   though a page there had earned 120. Only the team's report shows it as uncovered. Uploading the old
   shifts again and correcting would mend it. Should a closing show its uncovered pages?
3. **`DELETE /rotations/primary?id=p1` deletes the whole rotation.** It's the request to delete one page,
   with `/pages` left out. It gets 204, and the shifts, swaps and pages are gone. Should it be refused?
4. **An engineer can award themselves time, and hold up its correction.** One backdated their sleep to
   09:00 to 15:00 for one date, and was granted 180 minutes for a five-minute page at noon. They then
   deleted their routines. Correcting them got `stale`, the team's next closing got `no_routine`, and they
   still took the 180 minutes. A lead has to enter the routine again, and no history shows what it was.
   Should changing a past routine need a lead?
5. **A report's limit depends on how long ids and systems' names are.** With UUIDs and 35-character
   names, 300,000 pages worked and 325,000 got 507. With short ones, 475,000 worked. A ten-year closing
   that was made at 200,000 pages couldn't be shown or corrected at 325,000. Closing and correcting get
   500 there, and not 507, with "it may have been done". The closings that got it weren't saved.
6. **A page's cost can be too large where a one-day report isn't,** and there's no shorter period to ask
   for. That took 20,000 pages left open for up to a month, over eight-hour shifts. 10,000 worked.

Also seen, and already settled or described in NOTES.md: a night that's granted in two closings after a
routine is rewritten, a departed lead's tokens for others, and a page at 23:30 whose lost sleep is in the
next date's report.
