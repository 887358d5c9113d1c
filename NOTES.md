# Notes

## Open questions about the spec

Each has the answer that the service goes by until the owner gives another.

- **How much recovery time does a broken night earn?** The minutes by which its longest rest fell
  short of the threshold. Someone whose whole night is shorter than the threshold is measured
  against their whole night, so sleeping little earns nothing by itself.
- **Who gets a page that's still open at a handover?** Each person gets the minutes that they held.
  The page itself is counted for whoever held the shift when it fired.
- **What is a lost weekend?** A local Saturday and Sunday with at least an hour of interruptions
  between them. A lead can change the hour.
- **Is "burden per week on call" a rate, or a list of weeks?** Reports give both.
- **Does a new threshold apply to the past?** Yes. Reports are worked out afresh from what's stored,
  so keep a copy of one by which time off was granted. Each shows the policy that it used.
- **Is there more than one team?** No. One database is one team, with any number of rotations.

## What must always hold

1. I'm charged for a page only while I held the shift, after swaps, and then nobody else is.
2. No minute of mine is counted twice, however many pages, rotations or systems overlap in it.
3. My nights and weekends are judged by my own clock, as it was on that date.
4. I earn recovery time only for a night whose longest unbroken rest fell below the team's
   threshold, and never for a night that nothing disturbed.
5. The sleep that's blamed on systems adds up to the sleep that people lost.
6. An upload is saved whole or not at all, and sending it again changes nothing.
7. Only I and the leads see my sleeping hours and my report, and only leads change what's uploaded.
