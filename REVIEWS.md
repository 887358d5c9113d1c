# Reviews

## 2027-01-07, at 1253603

**No bug found.** This looked where the review below didn't, and adds some hazards for the owner.

### What was tried

All of it was through HTTP, on Postgres 15.

- **Real clocks.** 47,450 nights were compared with the time zone database, for each of the 65 ways that
  clocks ran in 2025. All but 13 agreed, and those are in item 6.
- **Mixed traffic.** Closings and corrections ran amid uploads, time off, and changes of routine and
  policy, over up to 420,000 pages. An upload that was kept from its lock got 503 and saved nothing.
- **Upgrading** from the build before closings (348f9ff), running both builds at once, and going back.
  Also a dump and restore, with a balance below zero. The figures and the database's rules survived.
- **Raw requests:** bodies that were cut short, chunked, doubled, compressed or not UTF-8; odd paths,
  names, clock times and numbers; and another engineer's name in the query or the body.
- **The present minute:** a page that has just fired, a night that isn't over, and closing yesterday.
- **Other kinds of size:** 210,000 systems, lists with the longest ids, replacing 52,000 shifts, and
  3,000 engineers on 300 rotations. Their report took 0.2 seconds for a month, and 21 for ten years.

### For the owner to decide

Each was seen, and none breaks SPEC.md, README.md or NOTES.md. The worst is first. Unless it says
otherwise, people sleep from 23:00 to 07:00 at +00:00, and the policy is the default. Ann is on call from
January 2026 on, and has earned 240 minutes by pages from 03:00 to 03:20 on 3 June and 3 November.

1. **A swap with a mistyped year takes over the rotation.** Give Bo one night from `2025-11-04T18:00:00Z`
   to `2026-11-05T09:00:00Z`. It's accepted, Ann's 240 minutes become his, and closing June grants him
   120. A page that long would be refused as a mistyped date. Should a swap have a limit too?
2. **Recording an earlier trip moves all of someone's past there.** Ann's only routine is from
   2026-12-01. She adds a trip at +09:00 from 2026-11-20, which is now her first routine and so covers
   June too. Her 240 minutes become 0, with no warning. Should the reply say which dates a routine covers?
3. **A bedtime of `11:00`, meaning 11 at night, is taken as 20 hours of sleep.** Ann's 240 minutes become
   0, and pages at noon count as lost sleep. Should so long a night be refused?
4. **Sending an old file again brings back a deleted swap, on top of a newer one.** Upload Bo's swap for
   the night of 3 November, add Lee's for the same night, and delete Bo's. Lee has the 120 minutes. Send
   the first file again, and Bo has them. Should a deleted swap be remembered?
5. **A closing can miss someone who has no routine, and not say so.** Cy has none, is on call on 31 August
   from 12:00 to 24:00 UTC, and is paged from 18:00 to 18:20. Closing September gets 200 with
   `engineers: []`, and not `no_routine`. Once Cy records +09:00, that closing shows 120 earned and 0
   granted. It can't happen if August was closed first. Should the check reach a day further each way?
6. **Where clocks don't change at 02:00, the night of the change can start at the wrong time.** For
   someone in Santiago who goes to bed at 00:30, the night of 6 April 2025 starts at 03:30 UTC, and not
   04:30. One night was also an hour out in Cairo and in Beirut, and two in Nuuk. Easter Island and Troll
   are out even for a bedtime of 23:00.
7. **A write that has fully arrived can be saved after its sender's token is revoked.** A lead's upload
   was waiting for its rotation's lock. The revocation got 204, and the upload was saved over two seconds
   later. Rule 8 covers only requests that are still being sent.
8. **Very large closings get in each other's way, and fail the health check.** Ten corrections at once to
   a nine-year closing of about 400,000 pages all got 503 amid other traffic, and three did without it.
   None of the first ten was saved. Forty at once to a quarter's closing took two seconds. With 99,000
   swaps that overlap, a closing took 19 seconds, and `/healthz` gave 503 for all but the first second or so.

## 2027-01-07, at 138be70

**No bug found.** There are some hazards below for the owner to decide.

### What was tried

All of it was through HTTP, on Postgres.

- **A second model** that goes through every minute, on 150 random histories of 70 days. They had pages
  of up to 31 days, ties, one-minute swaps, moves across the date line, daylight saving, and each end of
  the policy's ranges. All 10,300 pages' costs and 2,100 team reports agreed with it, and so did the sums
  of engineers' weeks.
- **Odd input:** 38 odd ids through upload, paging and cost; leap seconds, nanoseconds, and years before
  1 and after 9999; misspelled, repeated and null fields; damaged cursors, and ones from another list.
- **Strangers and teammates** asking for others' reports, routines, balances, tokens and lost sleep.
- **Up to 200 callers at once:** uploads, the same and overlapping closings, repeated corrections, and
  time off against one balance. Nothing was lost, granted twice or overdrawn.
- **Restarts:** a second copy of the server killed during 12 uploads and 12 closings, each of which was
  saved whole or not at all. Also dropped database connections, and a database with another time zone
  and date style.
- **Size:** 500,000 pages, and 20,000 pages left open for up to a month.

### For the owner to decide

Each was seen, and none breaks SPEC.md, README.md or NOTES.md. The worst is first. Unless it says
otherwise, the engineer sleeps from 23:00 to 07:00 at +00:00, and the policy is the default.

1. **A closing under a mistyped policy can never be put right.** Set `rest_threshold_minutes` to 6,
   meaning hours, and close a month with a page from 03:00 to 03:20. It grants nothing. Set it back to
   360: the report shows 120 minutes, but correcting to 120 gets 409 `stale`, and closing again grants
   nothing. Should a lead be able to change a closing's policy?
2. **Uploading only the new shifts erases the old ones, and a closing doesn't warn of it.** After a `PUT`
   of a rotation with just the shifts from March on, closing February got 200 with `engineers: []`,
   though a page there had earned 120. Only the team's report shows it as uncovered. Uploading the old
   shifts again and correcting would mend it. Should a closing show its uncovered pages?
3. **`DELETE /rotations/primary?id=p1` deletes the whole rotation.** It's the request to delete one page,
   with `/pages` left out. It gets 204, and the shifts, swaps and pages are gone. Should it be refused?
4. **An engineer can award themselves time, and hold up its correction.** One backdated their sleep to
   09:00 to 15:00 for one date, and was granted 180 minutes for a five-minute page at noon. They then
   deleted their routines. Correcting them got `stale`, the team's next closing got `no_routine`, and they
   still took the 180 minutes. A lead has to enter the routine again, and no history shows what it was.
   Should changing a past routine need a lead?
5. **A report's limit depends on how long ids and systems' names are.** With UUIDs and 35-character
   names, 300,000 pages worked and 325,000 got 507. With short ones, 475,000 worked. A ten-year closing
   that was made at 200,000 pages couldn't be shown or corrected at 325,000. Closing and correcting get
   500 there, and not 507, with "it may have been done". The closings that got it weren't saved.
6. **A page's cost can be too large where a one-day report isn't,** and there's no shorter period to ask
   for. That took 20,000 pages left open for up to a month, over eight-hour shifts. 10,000 worked.

Also seen, and already settled or described in NOTES.md: a night that's granted in two closings after a
routine is rewritten, a departed lead's tokens for others, and a page at 23:30 whose lost sleep is in the
next date's report.
