# Notes

## Open questions about the spec

None.

## What must always hold

1. I'm charged for a page only while I held the shift, after swaps, and then nobody else is.
2. No minute of mine is counted twice, however many pages, rotations or systems overlap in it.
3. My nights and weekends are judged by my own clock, as it was at the time.
4. I earn recovery time only for a night whose longest unbroken rest fell below the team's
   threshold, and never for a night that nothing disturbed.
5. The blame adds up. The sleep that's blamed on systems is the sleep that people lost, and what all the
   pages cost me is the interrupted minutes and lost sleep in my report on all of their dates.
6. An upload is saved whole or not at all, and sending it again changes nothing.
7. Only I and the leads see my sleeping hours, my report and my balance. Only leads change what's
   uploaded, grant time or change a closing's policy.
8. A demotion, or a token's revocation, also stops the requests that its holder is still sending.
9. My balance is exactly what I was granted less what I took. Only a closing, a correction or time off
   changes it: no upload, deleted rotation, routine or policy does, not even a closing's own policy.
10. No date is granted to me twice, and taking time off never overdraws me, even when requests are
    repeated or arrive together.
11. A likely slip is refused, and changes nothing: a `DELETE` with a query parameter that its route doesn't
    take, a swap or a page of over 31 days, a routine with over 14 hours of sleep, or a start or end
    outside the years 0001 to 9999 in UTC. What's already stored past those limits still opens and
    counts, and can be replaced or deleted.

## Other rules

These are the ones that neither SPEC.md nor README.md gives.

### Requests

- One database is one team, with any number of rotations.
- A name is 1 to 100 of a-z, 0-9 and `.-_@+`, and begins with a letter or a digit. A path with any
  other name, or with a date that doesn't exist, gets 404. So does a routine or time off in the year 0.
- An id or a system's name has 1 to 200 characters, with no NUL, and is compared as it's spelled. An
  id belongs to its rotation, and may be in an upload only once. Any other `?id=` gets 400.
- A `DELETE`'s stray parameter is the `field` of its 400. That comes after 401 and 403, and before the
  404 for something that isn't there. A `DELETE`'s body is ignored, and so are other methods' stray
  parameters.
- Engineers are never deleted. One whose token is revoked stays in the reports, closings and balances.
- Engineers may change their own past routines. Leads may act on their own balance: close dates that they
  worked, change that closing's policy, correct their own grant, and lower or remove their own time off.
  Nothing records who did what, or what a routine or a closing's policy was before.

### Uploads and settings

- Times are RFC 3339 with an offset. A year that's out of range is named before any other fault in an
  item's times, and `start` before `end`. A page can't end in the future.
- A rotation's shifts may leave gaps. A swap holds even where there's no shift.
- A corrected swap keeps its place in the order. To make it the latest, delete it and add it again.
- Writes to one rotation take turns. One that isn't done within 30 seconds gets 503.
- Offsets run from -12:00 to +14:00. Bedtime can't equal wake time. An engineer may have 1,000
  routines.
- The threshold is 1 to 1,440 minutes, the merge gap 0 to 1,440, and the weekend's limit 1 to 2,880.

### Reports

- A report's `from` and `to` are both included, and are each engineer's local dates. Uncovered pages
  and engineers with no routine go by UTC. The latter get 409 for their own report.
- Reports are worked out afresh under the present policy, even for closed dates. They aren't rationed, so
  one person who asks for hundreds at once can keep others waiting.
- At a handover, each person gets the minutes of an open page that they held, even if it fired with nobody
  on call. If Bo covers 03:10 to 03:20 of Ann's page from 03:00 to 03:30, she has two interruptions of 10
  minutes, and he has one.
- Of pages that reach someone in the same minute, the one that fired first is blamed. A tie goes by
  rotation and then id.
- An interruption is counted in the period where it starts, its minutes where they fall, and its lost sleep
  where the night ends. A page at 23:30 on 30 November has its interrupted minutes in November's report,
  and its lost sleep in December's. Both are among its dates in rule 5.
- If a new routine's night would overlap an earlier night, it starts when that one ends.
- A night that isn't over is judged as if the rest of it will be quiet.
- Weeks start on Monday. Weeks and engineers with nothing to show are left out of a report.
- Rates have two places, and a half goes to the even hundredth. They're null for someone who wasn't on
  call, but need no least time on call, so nine hours with one broken night show as 18.67 a week.

### Closings and time off

- A closing's dates are checked first (400). A repeat then succeeds, even if someone now has no routine,
  and shows what's earned now. Neither uncovered pages nor an uncorrected closing beside it stop a closing.
- Changing an unknown closing's policy gets 404 even if the body is bad. A missing routine doesn't stop
  a change.
- A correction gets `stale` for any number if `earned_minutes` is null. An engineer whom the closing
  doesn't list has earned 0, so correcting them to 0 succeeds and records nothing.
- Time off needn't be on a date that's closed, or free of shifts. Removing it gets 204.
