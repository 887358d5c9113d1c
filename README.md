# On-call burden report

This HTTP service shows a team what being on call costs each engineer, and which systems are to blame.
Counting *pages*, the alerts that reach whoever is on call, doesn't show that, since five at noon cost less
than one at three in the morning.

Engineers record when they sleep, and a team lead uploads the shifts, the swaps and the past pages. The
service finds the longest stretch of each night that no page interrupted. If pages left someone less than
the team's *threshold*, which is six hours at first, that's a **broken night**. The shortfall is **recovery
time**, which is time off that they've earned. So a night whose longest rest was four hours earns two.

Once a month is over, a lead *closes* its dates. That *grants* everyone the recovery time that they earned
in it, which stays in their *balance* until they take it.

## From an empty database to a balance

You need Stet, Postgres 14 or later, and curl 7.82 or later. Run everything in one shell, in this folder.

**1. Start the server.** This gives it a development database, which is empty the first time. Whoever has
ADMIN_TOKEN acts as a lead, and `api` sends a request with it.

```sh
stet build
export ADMIN_TOKEN=$(openssl rand -hex 16)
kit/bin/with-database tmp/main > server.log 2>&1 &
curl -s -w '\n' --retry 30 --retry-connrefused --retry-delay 1 127.0.0.1:8080/healthz
# ok

api() {
  curl -s -w '\n' -X "$1" "127.0.0.1:8080$2" -H "Authorization: Bearer $ADMIN_TOKEN" ${3:+--json} ${3:+"$3"}
}
```

The comments show the answers, with `…` for the parts that are left out.

**2. Add the engineers.** Each needs a *routine*, which is their offset from UTC and their sleeping hours
from some date on. Ann is in London, and Bo is in San Francisco.

```sh
api PUT /engineers/ann '{"role": "engineer"}'
api PUT /engineers/bo '{"role": "engineer"}'
api PUT /engineers/ann/routines/2026-01-01 '{"utc_offset": "+00:00", "bedtime": "23:00", "wake_time": "07:00"}'
api PUT /engineers/bo/routines/2026-01-01 '{"utc_offset": "-08:00", "bedtime": "23:00", "wake_time": "07:00"}'
# {"from":"2026-01-01","utc_offset":"-08:00","bedtime":"23:00","wake_time":"07:00"}

api POST /engineers/ann/token
# {"token":"…"}
```

Give Ann that token, so that she can set her own routines, read her report and take time off.

**3. Upload what happened.** A *rotation* is a schedule that one person holds at a time. Ann has a week of
this one, and Bo covers one night by a swap. Two pages fire, both at 03:00 UTC. An upload that succeeds has
an empty answer.

```sh
api PUT /rotations/primary '{"shifts": [
  {"engineer": "ann", "start": "2026-11-02T09:00:00Z", "end": "2026-11-09T09:00:00Z"}]}'
api POST /rotations/primary/swaps '{"swaps": [
  {"id": "s1", "engineer": "bo", "start": "2026-11-04T18:00:00Z", "end": "2026-11-05T09:00:00Z"}]}'
api POST /rotations/primary/pages '{"pages": [
  {"id": "p1", "system": "db", "start": "2026-11-03T03:00:00Z", "end": "2026-11-03T03:20:00Z"},
  {"id": "p2", "system": "api", "start": "2026-11-05T03:00:00Z", "end": "2026-11-05T03:20:00Z"}]}'
```

**4. Read the reports.** The first page left Ann a longest rest of four hours, so she has earned 120
minutes. The second fell to Bo, for whom it was seven in the evening, so only `db` cost any sleep.

```sh
api GET '/report?from=2026-11-01&to=2026-11-30'
# …"engineers":[{"name":"ann",…"broken_nights":1,"sleep_lost_minutes":20,"recovery_minutes":120,…
#   {"name":"bo",…"broken_nights":0,"sleep_lost_minutes":0,"recovery_minutes":0,…
#   "systems":[{"name":"db","sleep_lost_minutes":20,…},{"name":"api","sleep_lost_minutes":0,…

api GET '/engineers/ann/report?from=2026-11-01&to=2026-11-30'
# …"nights":[{"date":"2026-11-03",…"longest_rest_minutes":240,…"sleep_lost_by_system":{"db":20}},…

api GET '/rotations/primary/pages/cost?id=p1'
# …"engineers":[{"name":"ann","interrupted_minutes":20,"sleep_lost_minutes":20}]}
```

**5. Close the month, and take some time off.** A closing can't be undone. Ann is granted her 120 minutes,
takes 90, and has 30 left.

```sh
api PUT /closings/2026-11-01 '{"to": "2026-11-30"}'
# …"engineers":[{"name":"ann","granted_minutes":120,"earned_minutes":120}]}

api PUT /engineers/ann/time-off/2026-12-10 '{"minutes": 90}'
api GET /balances
# {"engineers":[{"name":"ann","granted_minutes":120,"taken_minutes":90,"balance_minutes":30}]}
```

When you're done, `kill %1` stops the server.

**To run it for real,** build it with `stet release`, and start out/main with ADMIN_TOKEN (16 bytes or
more) and a DATABASE_URL such as `postgres://user:password@localhost/oncall`. It makes its own tables. It
listens on 127.0.0.1:8080 unless you set HOST and PORT. Set HOSTS to the names that it's called by.

## How it counts

The team's *policy* has the threshold, and the merge gap and weekend limit that are used below.

- **A page** runs from when it fired until the engineer was done. It has each minute that it touches, and
  at least one.
- **A swap** hands a stretch of a rotation to an engineer, so a trade is two swaps. Where swaps overlap,
  the one that was added later wins.
- **An interruption** is made of one person's pages, from all rotations. They merge if they're at most the
  merge gap apart, and the person held the later one's rotation all the time between. Those minutes count too.
- **A routine** applies from its date until the next, and the first also covers all earlier dates. Record a
  new one for a move or for daylight saving time. A change of an hour or less is taken for daylight saving,
  even if it was a move. It happens at 02:00 on that date, so the night is that much shorter or longer. A
  larger change covers the whole night, so date it by the first morning in the new place.
- **A night** is a person's sleeping hours, and has the date on which it ends. It's *disturbed* if any of
  it was interrupted, and only then can it be broken. A night that's shorter than the threshold is measured
  against its own length.
- **A weekend** is a local Saturday and Sunday. It's *lost* if its interruptions add up to the weekend
  limit. Both days go to the period that has the Saturday.
- **The blame** for each minute goes to the open page that reached the person first, and for a merged gap
  to the first page that merges across it. A night counts for each system that's blamed for some of it.
- **A page's cost** lists, by name, everyone who held its rotation for any minute of it. Their
  `interrupted_minutes` are those that are blamed on that page, which may be none, and
  `sleep_lost_minutes` is how many of them fell in their nights. That's null if they have no routine,
  or if anyone but them or a lead asks. It covers the whole page, under the present policy.
- **A week on call** is 168 hours. Holding two rotations at once counts once, and shifts that are yet to
  come don't count.
- **Nothing is guessed.** The team's report lists `uncovered_pages`, which fired with nobody on call,
  and `engineers_without_routine`, whose nights are left out of it.
- **A closing** copies the team's policy, and grants each engineer the recovery time in the team's report
  for those dates. It gets 409 with the first `code` that applies: `overlap` if another closing has one
  of the dates, `not_over` unless `to` is at least two days before today in UTC, and `no_routine` if
  that report has engineers without one, who are listed in `engineers`. A repeat changes nothing.
- **Time off** is 1 to 1,440 minutes on any date. Adding or raising it gets 409 `insufficient_balance`
  if the balance would then be below zero. Repeating or lowering it never does.

## Routes

Send a token as `Authorization: Bearer …`. "Team" is anyone with a token, and "Self" is the engineer whom
the path names.

| Route | Who | What it does |
|-|-|-|
| `GET /engineers` | Leads | Lists the engineers |
| `PUT /engineers/:name` | Leads | Adds one, or sets their `role` to `engineer` or `lead` |
| `POST`, `DELETE /engineers/:name/token` | Leads | Replaces or revokes their token |
| `GET /engineers/:name/routines` | Self, leads | Lists their offsets and sleeping hours |
| `PUT`, `DELETE /engineers/:name/routines/:date` | Self, leads | Sets or removes those that apply from a date |
| `GET /policy` | Team | Shows `rest_threshold_minutes` (360 at first), `merge_gap_minutes` (15) and `lost_weekend_minutes` (60) |
| `PATCH /policy` | Leads | Changes any of those |
| `GET /rotations`, `/rotations/:name` | Team | Lists the rotations, or one's shifts |
| `PUT /rotations/:name` | Leads | Adds a rotation, or **replaces all of its shifts**, so include the past ones |
| `DELETE /rotations/:name` | Leads | Deletes it with its shifts, swaps and pages |
| `GET /rotations/:name/swaps`, `…/pages` | Team | Lists them |
| `POST /rotations/:name/swaps`, `…/pages` | Leads | Adds them, and corrects those whose `id` is known |
| `DELETE /rotations/:name/swaps?id=`, `…/pages?id=` | Leads | Deletes one |
| `GET /rotations/:name/pages/cost?id=` | Team | Shows whom one page reached, and what it cost each of them |
| `GET /report?from=&to=` | Leads | Ranks engineers by recovery time, and systems by lost sleep |
| `GET /engineers/:name/report?from=&to=` | Self, leads | Their totals, each week, and each night on call |
| `GET /closings` | Leads | Lists each closing's dates and policy, earliest first |
| `PUT /closings/:from` | Leads | Closes the dates up to `to`, and grants their recovery time. **It can't be undone** |
| `GET /closings/:from` | Leads | Shows what each engineer was granted, and has earned under its policy |
| `PATCH /closings/:from/policy` | Leads | Changes its policy, with the body of `PATCH /policy`, and shows it. No grant changes |
| `PUT /closings/:from/engineers/:name` | Leads | Corrects their grant to `minutes`, which has to be their `earned_minutes` |
| `GET /engineers/:name/balance` | Self, leads | Shows their grants, their time off and what's left |
| `PUT /engineers/:name/time-off/:date` | Self, leads | Sets the `minutes` that they take on a date. Only leads may lower them |
| `DELETE /engineers/:name/time-off/:date` | Leads | Removes that time off |
| `GET /balances` | Leads | Ranks everyone who has had a grant or time off, by what they have left |
| `GET /healthz` | Anyone | Says that it's up, even if its database isn't |

A list that has `items` comes 1,000 at a time. Send its `next` as `?after=` for more. An error is
`{"error": …}`, with a `field` such as `pages[3].end` if one is at fault.

## Putting things right

**If an upload or a routine changes after its dates were closed,** no balance moves. The closing shows each
person's `granted_minutes` beside `earned_minutes`, which is what's stored now under that closing's policy,
or null if they were on call and have no routine. It leaves out those for whom both are 0. *Correct* a
grant by setting it to `earned_minutes`, which records the difference and may leave a balance below zero.
Any other number gets 409 `stale`.

**After a past routine is rewritten,** look at the earlier closings too. A new offset or wake time can move
a night from one closing's last date to the next one's first, and it then stays granted in both until you
correct it.

**If dates were closed under a wrong policy,** change that closing's own, and then correct each grant.
Fields that you leave out keep its values, and the team's policy and other closings stay as they are. This
goes on from the example above, while its server is still running:

```sh
api PATCH /closings/2026-11-01/policy '{"rest_threshold_minutes": 420}'
# …"engineers":[{"name":"ann","granted_minutes":120,"earned_minutes":180}]}
api PUT /closings/2026-11-01/engineers/ann '{"minutes": 180}'
# …"engineers":[{"name":"ann","granted_minutes":180,"earned_minutes":180}]}
```

**When a lead leaves,** revoke their token, and then replace everyone else's, since a lead sees each
token that they make and can go on using it. If they knew ADMIN_TOKEN, replace that too, and do it
first: restart every copy of the server with a new one.

## Limits

These requests are taken for slips. They get 400, and change nothing. What's already stored still counts
even if it's past one of these limits, and can be replaced or deleted.

- A swap or a page can't last over 31 days, and the error names its `end`. Send longer cover as several
  swaps. Shifts have no such limit.
- A routine can't have over 14 hours from `bedtime` to `wake_time`, and the error names `wake_time`. Times
  are on the 24-hour clock, so 11 at night is `23:00`. Sleeping by day is fine.
- A `start` or `end` has to be in the years 0001 to 9999 in UTC, and the error names that field. For a shift
  with no end, send `9999-12-31T23:59:00Z`.
- A `DELETE` can't have a query parameter that its route doesn't take.

An upload may be 4 MiB, and a report may cover 3,660 days. A report on 200,000 pages takes about two
seconds. Past about 450,000 it gets 507, or past about 300,000 if ids and systems' names are as long as
a UUID. Then ask for shorter periods, whose totals add up. An engineer's report reads the whole team's
pages, so it has the same limit. A shorter period doesn't help if millions of handovers fall inside
pages, as when 100 month-long pages cross one-minute shifts. Tens of thousands of swaps that all overlap
make a report slow, too: 168,000 take 20 seconds. A page's cost has the limits of a report on its dates
and two more on either side.

Every request about one closing works out its report, so a closing that outgrows those limits can't be
shown or changed. Close a month or a quarter at a time. Making, changing or correcting one also holds one of
the server's cores meanwhile, so some other requests wait.

## What's proved, and what's only tested

`stet prove` shows that a statement holds for any shifts, pages, routines and grants, while `stet test`
only tries examples. The numbers below are those of the rules in NOTES.md.

The proofs are about the calculations. **It's only tested** that a request reads the right rows, hands the
calculation the right page, balance and policy, and saves or sends the answer unchanged. Nor do the proofs
say that a request can't fail, as a huge report does.

### Proved

- **The right person is charged (1).** Each minute of a rotation is held by the last swap that has it, or
  else by the shift. An engineer is charged for exactly the minutes of pages that they held, and the gaps
  between their pages that merge. A page has each minute that it touches. It's counted once, for whoever
  held the shift when it fired, or else as uncovered.
- **No minute counts twice (2).** Interrupted minutes and minutes on call are each counted once in a night,
  a weekend or a period. No minute is in two of someone's nights, or two of their days.
- **Days and nights are local (3).** While someone's routine stays the same, their day starts at their own
  midnight, and their night is their sleeping hours. That also holds through daylight saving, if nothing
  else has changed for four days, and they don't go to bed or get up between 01:00 and 03:00. Around other
  changes of routine, the choice of offset is only partly proved, so take it as tested.
- **Only a broken night earns time (4).** A night's longest rest is its longest uninterrupted stretch. The
  night earns time exactly when it was interrupted and that rest is below the threshold. It earns what the
  rest lacks of the threshold, or of the whole night if that's shorter.
- **Each engineer's totals are their own.** From recovery time to lost weekends, they're the sums over the
  period's days and nights, by that engineer's pages and routines. The team's report lists, just once,
  everyone who has a routine and something to show.
- **The blame adds up (5).** Each interrupted minute is blamed on one page that the person held, and on its
  system. The systems' lost sleep adds up to the engineers' in the team's report, and to each night's in
  an engineer's. It's only tested that, where pages overlap, the first to reach someone is blamed.
- **The pages' costs add up (5).** A page's cost lists, once each, just those who held a minute of it, with
  the minutes and the sleep that are blamed on it. What all the pages cost someone adds up to the interrupted
  minutes and lost sleep in their report. The proof needs a report that has the pages' dates in UTC and two
  more on either side, which is more than rule 5 asks for.
- **Enough days are read.** A report or a page's cost reads only the days near its own, and those cover all
  of its nights and weekends, with a merge gap to spare. It's only tested that reading the other days would
  change nothing.
- **A balance adds up (9).** It's the sum of the grants that it lists, less its time off. Changing a
  closing's policy never asks for write access to grants or time off.
- **A grant is what was earned (10).** Someone's earnings are the recovery time of their own nights, unless
  the report lists them as without a routine. A new closing works out one grant of that amount for each who
  earned any. A correction is accepted only for that amount, and works out the difference from what was
  granted. A closing lists, once each, just those for whom granted or earned isn't 0.
- **Time off is judged before it's saved (10).** It's refused in just two cases: taking more would leave the
  balance below zero, or someone who isn't a lead asks to take less.
- **Long swaps and nights are refused (11).** An upload of swaps only succeeds if none lasts over 31 days,
  and a routine only if it has at most 14 hours of sleep. It's only tested that shorter ones are accepted.
- **The checks admit the right callers (7, 8).** The check for "Leads" admits only a lead. The one for "Self,
  leads" admits that engineer, unless their `DELETE`'s query is refused, and nobody else but a lead. Every
  check asks for the token's present role, and admits nobody if that fails. It's only tested that a token's
  owner and role are found, that each route has the right check, that the right queries are refused, and
  that a page's cost hides a person's lost sleep from their teammates.

### Checked in other ways

The database checks these rules at each commit, whatever wrote the rows. A rotation's shifts don't overlap,
shifts and swaps start and end on whole minutes, and no page lasts over 31 days. No two closings share a
date, and added or raised time off doesn't overdraw (10). No closing is deleted or has its dates changed,
and no grant is changed or deleted (9).

Every report checks, as it runs, that its pages were read in the order that they fired.

The compiler checks that only src/closings.stet can write grants, and only for a lead, and that only
src/balances.stet can write time off (7, 9).

### Only tested

The tests in src/scenes/ call the real server on Postgres, with a file for each subject. The two scripts in
test/ call the built program.

- **Reports.** No proof says that a request's dates become the right days, or that Saturdays and Mondays are
  found correctly. None covers each system's own figures, the list of weeks, the choice of quiet nights to
  list, the rates, the ranks, or the lists of what couldn't be judged. Nor does one cover the date, times and
  longest rest that are shown for a night. Instead, whole reports and pages' costs on random histories are
  compared with a model that goes through every minute.
- **Uploads (6).** Each kind is tried with crashes, lost replies and repeats. Uploads of shifts and of swaps
  race each other in hundreds of orders, and a report races a deletion. The scripts send the largest uploads,
  and find no deadlock when large ones of every kind race.
- **Closings and balances (9, 10).** No proof says that the right rows are read and saved, that a closing
  goes by the right policy, or that it finds who has no routine. None covers a closing's refusals, the order
  of each list or the totals in `/balances`, or says that a repeat grants nothing. Instead, random requests
  are compared with a plain model, while all of the history and the policies are replaced. Closings, changes
  to their policy, corrections and time off are each tried with crashes, lost replies and races. A script
  closes the longest period, changes its policy and corrects it.
- **Slips (11).** Each kind of caller tries each `DELETE` route with stray parameters. Swaps, routines and
  the years of each kind of upload are tried on both sides of their limits, and no refusal changes a stored
  row. An older database with rows past each limit is opened, reported on and corrected.
- **Access (7, 8).** Every route is tested for who may see and change what, and for the loss of a role or a
  token partway through a request. Another test runs the server with and without one engineer's sleeping
  hours and balance, and finds that a teammate gets the same replies from every route. It doesn't compare
  how long they take.
