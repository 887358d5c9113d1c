# Notes

## Open questions about the spec

Each has the answer that the service goes by until the owner gives another.

- **When does a new offset take effect?** A routine has a date but no time. A change of up to an hour
  is taken for daylight saving, at 02:00, and a larger one for a move that was made before bedtime. So
  a move of one hour has one night that's an hour out. A routine could instead say when it begins.
- **How much recovery time does a broken night earn?** The minutes by which its longest rest fell
  short of the threshold. Someone whose whole night is shorter than the threshold is measured
  against their whole night, so sleeping little earns nothing by itself.
- **Who gets a page that's still open at a handover?** Each person gets the minutes that they held.
  The page itself is counted for whoever held the shift when it fired.
- **Do nearby pages merge across a swap?** No. The minutes between two pages are charged to the later
  one, so they count only if the person held its rotation for all of them. If Bo covers 03:10 to 03:20
  of Ann's page from 03:00 to 03:30, she has two interruptions of 10 minutes, and he has one.
- **What is a lost weekend?** A local Saturday and Sunday with at least an hour of interruptions
  between them. A lead can change the hour.
- **Is "burden per week on call" a rate, or a list of weeks?** Reports give both. A rate has no
  least time on call, so a period that has only the last nine hours of a shift, with one broken night,
  shows 18.67 broken nights a week. It could instead be null below some number of hours.
- **Does a new threshold apply to the past?** Yes. Reports are worked out afresh from what's stored,
  so keep a copy of one by which time off was granted. Each shows the policy that it used.
- **May engineers change their own past sleeping hours?** Yes, since past pages need past hours.
  That can change the recovery time that they've earned, and no history of corrections is kept. By
  saying afterward that they slept from 09:00 to 15:00, someone earns three hours for a page at noon.
  Past dates could instead be left to leads.
- **Should a lead's removal end the tokens that they handed out?** It doesn't. A lead sees each token
  that they make, for anyone, and can go on using it. So when one leaves, replace everyone's tokens.
  Recording who made each token would let those end with the lead, but would lock out their holders.
- **Should one person's reports be rationed?** They aren't. On 440,000 pages, an engineer who asks for
  hundreds of ten-year reports at once keeps others waiting for up to three seconds.
- **Is there more than one team?** No. One database is one team, with any number of rotations.

## What must always hold

1. I'm charged for a page only while I held the shift, after swaps, and then nobody else is.
2. No minute of mine is counted twice, however many pages, rotations or systems overlap in it.
3. My nights and weekends are judged by my own clock, as it was at the time.
4. I earn recovery time only for a night whose longest unbroken rest fell below the team's
   threshold, and never for a night that nothing disturbed.
5. The sleep that's blamed on systems adds up to the sleep that people lost.
6. An upload is saved whole or not at all, and sending it again changes nothing.
7. Only I and the leads see my sleeping hours and my report, and only leads change what's uploaded.
8. A demotion, or a token's revocation, also stops the requests that its holder is still sending.

## Other rules

- A name is 1 to 100 of a-z, 0-9 and `.-_@+`, and begins with a letter or a digit. A path with any
  other name, or with a date that doesn't exist, gets 404.
- An id or a system's name has 1 to 200 characters, with no NUL, and is compared as it's spelled. An
  id belongs to its rotation, and may be in an upload only once.
- Times are RFC 3339 with an offset. Shifts and swaps start and end on whole minutes.
- A rotation's shifts can't overlap, but may leave gaps. A swap holds even where there's no shift.
- Writes to one rotation take turns. One that isn't done within 30 seconds gets 503.
- A corrected swap keeps its place in the order. To make it the latest, delete it and add it again.
- A page can't end in the future, or last over 31 days, which is taken for a mistyped date.
- Of pages that reach someone in the same minute, the one that fired first is blamed. A tie goes by
  rotation and then id.
- Offsets run from -12:00 to +14:00. Bedtime can't equal wake time. An engineer may have 1,000
  routines.
- If a new routine's night would overlap an earlier night, it starts when that one ends.
- The threshold is 1 to 1,440 minutes, the merge gap 0 to 1,440, and the weekend's limit 1 to 2,880.
- A report's `from` and `to` are both included, and are each engineer's local dates. Uncovered pages
  and engineers with no routine go by UTC. The latter get 409 for their own report.
- An interruption is counted in the period where it starts, and its minutes where they fall.
- A night that isn't over is judged as if the rest of it will be quiet.
- Weeks start on Monday. Weeks and engineers with nothing to show are left out of a report. Rates have
  two places, and are null for someone who wasn't on call in the period.
- An uncovered page's later minutes still go to whoever comes on call while it's open.
- Engineers are never deleted. One whose token is revoked stays in the reports.
