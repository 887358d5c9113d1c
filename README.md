# On-call burden report

An HTTP service on Postgres that turns pages and shift swaps into broken nights, lost weekends and
recovery time for each engineer, and names the systems that cost the most sleep. Leads grant that time
by closing dates, and it keeps each person's balance as they take it.

## Running it

Build it with `stet release`, which writes out/main. It needs Postgres 14 or later, and makes its
own tables.

    export ADMIN_TOKEN=$(openssl rand -hex 16)
    DATABASE_URL=postgres://user:password@localhost/oncall out/main

To try it on a development database, run `kit/bin/with-database out/main` instead. It listens on
127.0.0.1:8080 unless you set HOST and PORT. Set HOSTS to the names that it's called by.

In another shell with the same ADMIN_TOKEN:

    api() { curl -s -X "$1" "127.0.0.1:8080$2" -H "Authorization: Bearer $ADMIN_TOKEN" ${3:+--json "$3"}; }

    api PUT /engineers/ann '{"role": "engineer"}'
    api PUT /engineers/bo '{"role": "engineer"}'
    api POST /engineers/ann/token
    api PUT /engineers/ann/routines/2026-01-01 '{"utc_offset": "+00:00", "bedtime": "23:00", "wake_time": "07:00"}'
    api PUT /engineers/bo/routines/2026-01-01 '{"utc_offset": "-08:00", "bedtime": "23:00", "wake_time": "07:00"}'

    api PUT /rotations/primary '{"shifts": [
      {"engineer": "ann", "start": "2026-11-02T09:00:00Z", "end": "2026-11-09T09:00:00Z"}]}'
    api POST /rotations/primary/swaps '{"swaps": [
      {"id": "s1", "engineer": "bo", "start": "2026-11-04T18:00:00Z", "end": "2026-11-05T09:00:00Z"}]}'
    api POST /rotations/primary/pages '{"pages": [
      {"id": "p1", "system": "db", "start": "2026-11-03T03:00:00Z", "end": "2026-11-03T03:20:00Z"},
      {"id": "p2", "system": "api", "start": "2026-11-05T03:00:00Z", "end": "2026-11-05T03:20:00Z"}]}'

    api GET '/report?from=2026-11-01&to=2026-11-30'
    api GET '/engineers/ann/report?from=2026-11-01&to=2026-11-30'
    api GET '/rotations/primary/pages/cost?id=p1'

The first page left Ann a longest rest of four hours, so she has earned 120 minutes. The second fell
to Bo, for whom it was seven in the evening, so only `db` cost any sleep.

Once November is over, close it to grant Ann those minutes. She can then take them:

    api PUT /closings/2026-11-01 '{"to": "2026-11-30"}'
    api PUT /engineers/ann/time-off/2026-12-10 '{"minutes": 90}'
    api GET /balances

**If dates were closed under a wrong policy,** change that closing's own. Fields that you leave out keep
its values, and the team's policy and other closings stay as they are. That moves no balance, so then
correct each grant to the `earned_minutes` in the reply:

    api PATCH /closings/2026-11-01/policy '{"rest_threshold_minutes": 420}'
    api PUT /closings/2026-11-01/engineers/ann '{"minutes": 180}'

**After a past routine is rewritten,** look at the earlier closings again, and correct any grant that
differs from what's earned. A new offset or wake time can move a night from one closing's last date to
the next one's first, and it then stays granted in both until you correct it.

**When a lead leaves,** revoke their token, and then replace everyone else's, since a lead sees each
token that they make and can go on using it. If they knew ADMIN_TOKEN, replace that too, and do it
first: restart every copy of the server with a new one.

## Routes

Send a token as `Authorization: Bearer …`. ADMIN_TOKEN acts as a lead. "Team" is anyone with a token.

| Route | Who | What it does |
|-|-|-|
| `GET /engineers` | Leads | Lists the engineers |
| `PUT /engineers/:name` | Leads | Adds one, or sets their `role` to `engineer` or `lead` |
| `POST`, `DELETE /engineers/:name/token` | Leads | Replaces or revokes their token |
| `GET /engineers/:name/routines` | Self, leads | Lists their offsets and sleeping hours |
| `PUT`, `DELETE /engineers/:name/routines/:date` | Self, leads | Sets or removes those that apply from a date |
| `GET /policy` | Team | Shows `rest_threshold_minutes` (360 at first), `merge_gap_minutes` (15) and `lost_weekend_minutes` (60) |
| `PATCH /policy` | Leads | Changes any of those |
| `GET /rotations`, `/rotations/:name` | Team | Lists the rotations, or one's shifts |
| `PUT /rotations/:name` | Leads | Adds a rotation, or **replaces all of its shifts**, so include the past ones |
| `DELETE /rotations/:name` | Leads | Deletes it with its shifts, swaps and pages |
| `GET /rotations/:name/swaps`, `…/pages` | Team | Lists them |
| `POST /rotations/:name/swaps`, `…/pages` | Leads | Adds them, and corrects those whose `id` is known |
| `DELETE /rotations/:name/swaps?id=`, `…/pages?id=` | Leads | Deletes one |
| `GET /rotations/:name/pages/cost?id=` | Team | Shows whom one page reached, and what it cost each of them |
| `GET /report?from=&to=` | Leads | Ranks engineers by recovery time, and systems by lost sleep |
| `GET /engineers/:name/report?from=&to=` | Self, leads | Their totals, each week, and each night on call |
| `GET /closings` | Leads | Lists each closing's dates and policy, earliest first |
| `PUT /closings/:from` | Leads | Closes the dates up to `to`, and grants their recovery time. **It can't be undone** |
| `GET /closings/:from` | Leads | Shows what each engineer was granted, and has earned under its policy |
| `PATCH /closings/:from/policy` | Leads | Changes its policy, with the body of `PATCH /policy`, and shows it. No grant changes |
| `PUT /closings/:from/engineers/:name` | Leads | Corrects their grant to `minutes`, which has to be their `earned_minutes` |
| `GET /engineers/:name/balance` | Self, leads | Shows their grants, their time off and what's left |
| `PUT /engineers/:name/time-off/:date` | Self, leads | Sets the `minutes` that they take on a date. Only leads may lower them |
| `DELETE /engineers/:name/time-off/:date` | Leads | Removes that time off |
| `GET /balances` | Leads | Ranks everyone who has had a grant or time off, by what they have left |
| `GET /healthz` | Anyone | Says that it's up, even if its database isn't |

A list that has `items` comes 1,000 at a time. Send its `next` as `?after=` for more. An error is
`{"error": …}`, with a `field` such as `pages[3].end` if one is at fault. A `DELETE` with a query
parameter that its route doesn't take gets 400, and deletes nothing.

These are taken for slips, and get 400. Nothing in that request is saved. What's already stored still
counts even if it's past one of these limits, and can be replaced or deleted.

- **A swap or a page of over 31 days,** naming its `end`. Send longer cover as several swaps. Shifts have
  no such limit.
- **A routine with over 14 hours from `bedtime` to `wake_time`,** naming `wake_time`. Times are on the
  24-hour clock, so 11 at night is `23:00`. Sleeping by day is fine.
- **A `start` or `end` outside the years 0001 to 9999, in UTC,** in a shift, a swap or a page, naming
  that field. For a shift with no end, send `9999-12-31T23:59:00Z`.

An upload may be 4 MiB, and a report may cover 3,660 days. One over 200,000 pages takes about two
seconds. Past about 450,000 it gets 507, or past about 300,000 if ids and systems' names are as long as
a UUID. Then ask for shorter periods, whose totals add up. An engineer's report reads the whole team's
pages, so it has the same limit. A shorter period doesn't help if millions of handovers fall inside
pages, as when 100 month-long pages cross one-minute shifts. Tens of thousands of swaps that all overlap
make a report slow, too: 168,000 take 20 seconds. A page's cost has the limits of a report on its dates
and two more on either side.

Closing, showing a closing, changing its policy and correcting it each work out its report, so they have
the same limits, and a closing that outgrows them can't be shown or changed. Close a month or a quarter
at a time. All but showing also hold one of the server's cores meanwhile, so some other requests wait.

## Granting and taking recovery time

- **Closing** copies the team's policy, and grants each engineer the recovery time in the team's report
  for those dates. It gets 409 with the first `code` that applies: `overlap` if another closing has one
  of the dates, `not_over` unless `to` is at least two days before today in UTC, and `no_routine` if
  that report has engineers without one, who are listed in `engineers`. A repeat changes nothing.
- **Late uploads and routines** move no balance. A closing shows each person's `granted_minutes` beside
  `earned_minutes`, which is what's stored now under that closing's policy, or null if they were on
  call and have no routine. It leaves out those for whom both are 0.
- **Correcting** sets a grant to `earned_minutes`, and records the difference. Any other number gets
  409 `stale`. It may leave a balance below zero.
- **Time off** is 1 to 1,440 minutes on any date. Adding or raising it gets 409 `insufficient_balance`
  if the balance would then be below zero. Repeating or lowering it never does.

## How it counts

- **Minutes.** A page runs from when it fired until the engineer was done. It has each minute that
  it touches, and at least one.
- **Who held the shift.** A swap hands a stretch of a rotation to an engineer, so a trade is two
  swaps. Where swaps overlap, the one that was added later wins.
- **Interruptions.** One person's pages, from all rotations, merge if they're at most the merge gap
  apart, and the person held the later one's rotation all the time between. Those minutes count too.
- **Local time.** A routine applies from its date until the next, and the first also covers all
  earlier dates. Record a new one for a move or for daylight saving time. If the offset changes by an
  hour or less, it does so at 02:00 on that date, so the night is that much shorter or longer. A larger
  change is a move, and covers the whole night, so date it by the first morning in the new place.
- **Nights.** A night is a person's sleeping hours, and has the date on which it ends. It's
  *disturbed* if any of it was interrupted, and *broken* if its longest rest was also below the
  threshold. A broken night earns the shortfall as recovery time. A night that's shorter than the
  threshold is measured against its own length.
- **Weekends.** A local Saturday and Sunday are *lost* if their interruptions add up to
  `lost_weekend_minutes`. Both days go to the period that has the Saturday.
- **Systems.** Each minute is blamed on the open page that reached the person first, and a merged
  gap on the first page that merges across it. A night counts for each system that's blamed for some of it.
- **A page's cost** lists everyone who held its rotation for any minute of it, by name. Their
  `interrupted_minutes` are those that are blamed on that page, which may be none, and
  `sleep_lost_minutes` is how many of them fell in their nights. That's null if they have no routine,
  or if it's asked for by anyone but them or a lead. It covers the whole page, under the present policy.
- **Per week on call** is for each 168 hours. Holding two rotations at once counts once, and shifts
  that are yet to come don't count.
- **Nothing is guessed.** The team's report lists `uncovered_pages`, which fired with nobody on call,
  and `engineers_without_routine`, whose nights are left out of it.

## What's proved, and what's tested

The numbers are those of the rules in NOTES.md.

The proofs are about the calculations, and hold for any shifts, pages, routines and grants. **The code
around them is only tested:** that a request reads the right rows, hands over the right page, balance
and policy, and saves or sends the answer unchanged. Nor do the proofs say that a request can't fail, as
a huge report does.

**Proved**

- **Who is charged (1).** Each minute of a rotation is held by the last swap that has it, or else by the
  shift. An engineer is charged for exactly the minutes of pages that they held, and the gaps between
  their pages that merge. A page has each minute that it touches. It's counted once: for whoever held the
  shift when it fired, or else as uncovered.
- **No minute twice (2).** Interrupted minutes and minutes on call are each counted once in a night, a
  weekend or a period. No minute is in two of someone's nights, or two of their days.
- **Local time (3).** While someone's routine stays the same, their day starts at their own midnight, and
  their night is their sleeping hours. So it is through daylight saving too, if nothing else has changed
  for four days, and they don't go to bed or get up between 01:00 and 03:00. Around other changes of
  routine, which offset applies is partly proved, so take it as only tested.
- **Recovery time (4).** A night's longest rest is its longest uninterrupted stretch. A night earns time
  exactly when it was interrupted and that rest is below the threshold. It earns what the rest lacks of
  the threshold, or of the whole night if that's shorter.
- **Each engineer's totals** in a report, from recovery time to lost weekends, are the sums over the
  period's days and nights, by their own pages and routines. The team's report lists, just once, everyone
  who has a routine and something to show.
- **Blame adds up (5).** Each interrupted minute is blamed on one page that the person held, and on its
  system. The systems' lost sleep adds up to the engineers' in the team's report, and to each night's in
  an engineer's. Where pages overlap, that the first to reach them is blamed is only tested.
- **A page's cost (5).** It lists, once each, just those who held a minute of the page, with the minutes
  and the sleep that are blamed on it. What all the pages cost someone adds up to the interrupted minutes
  and lost sleep in their report. The proof needs a report that has the pages' dates in UTC and two more
  on either side, which is more than rule 5 asks for.
- **Reading enough days.** A report or a page's cost reads only the days near its own. Those days
  cover all of its nights and weekends, with a merge gap to spare. That reading the other days would
  change nothing is only tested.
- **Balances (9).** An engineer's balance is the sum of the grants that it lists, less its time off.
  Changing a closing's policy never asks for write access to grants or time off.
- **Grants (10).** Someone's earnings are the recovery time of their own nights, unless the report lists
  them as without a routine. A new closing works out one grant of that amount for each who earned any. A
  correction is accepted only for that amount, and works out the difference from what was granted. A
  closing lists, once each, just those for whom granted or earned isn't 0.
- **Time off (10).** It's judged against a balance before it's saved, and is refused in just two cases:
  taking more would leave the balance below zero, or someone who isn't a lead asks to take less.
- **Slips (11).** An upload of swaps only succeeds if none lasts over 31 days, and a routine only if it
  has at most 14 hours of sleep. That shorter ones are accepted is only tested.
- **Access (7, 8).** The check for "Self, leads" admits that engineer, unless it refuses a `DELETE`'s
  query, and nobody else but a lead. The check for "Leads" admits only a lead. Every check asks for the
  token's present role, and admits nobody if that fails. Finding a token's owner and role is only tested.
  So are which check each route has, which queries are refused, and that a page's cost hides a person's
  lost sleep from their teammates.

**Checked by the database** at each commit, whatever wrote the rows: a rotation's shifts don't overlap,
shifts and swaps have whole minutes, and no page lasts over 31 days. No two closings share a date (10),
no closing is deleted or has its dates changed, no grant is changed or deleted (9), and added or raised
time off doesn't overdraw (10). That pages are read in the order that they fired is checked on every
report.

**Checked by the compiler (7, 9):** only src/closings.stet can write grants, and only with a lead's
check in hand. Only src/balances.stet can write time off.

**Only tested**

- **Reports.** Which days a request's dates stand for, and which are Saturdays and Mondays. Each system's
  own figures, the list of weeks, which quiet nights are listed, a night's date, times and longest rest
  as they're shown, rates, ranks, and the lists of what couldn't be judged. Whole reports on random
  histories are compared, through HTTP and Postgres, with a model that goes through every minute. So is
  each page's cost, as a lead and an engineer see it, and the costs are added up and compared with the
  reports. test/largest.py asks what the longest page cost.
- **Uploads (6).** Those of shifts, swaps and pages are each tried with crashes, lost replies and
  repeats. Those of shifts and swaps race each other in hundreds of orders, and a report races a
  deletion. test/largest.py sends the largest to the built server, and test/races.py finds no deadlock
  when large ones of every kind race there.
- **Closings and balances (9, 10).** Reading and saving the right rows, which policy a closing goes by,
  who has no routine, a closing's refusals, that a repeat grants nothing, the order of each list, and
  the totals in `/balances`. Random requests are compared with a plain model, while all of the history
  and the policies are replaced. Closings, corrections and time off are each tried with crashes and lost
  replies, and each kind races itself, in scenes and in test/races.py. A change to a closing's policy is
  tried with crashes too, and races another and a correction in scenes. test/largest.py closes the
  longest period, changes its policy and corrects it.
- **Slips (11).** Each `DELETE` route is tried with stray parameters by each kind of caller. Swaps,
  routines and the years of each kind of upload are tried on both sides of their limits. No refusal
  changes a stored row. An older database with rows past each limit is opened, reported on and corrected.
- **Access (7, 8).** Who may see and change what is tested on every route, and so is losing a role or
  a token partway through a request. Another test runs the server with and without one engineer's
  sleeping hours and balance, and finds that a teammate gets the same replies from every route. It
  doesn't compare how long they take.
