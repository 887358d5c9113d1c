import ./roster { Roster, Turn }

fn span(start: Int, end: Int) -> Span { Span { start, end } }

fn page(rotation: Str, start: Int, end: Int) -> PageInMinutes {
  PageInMinutes { rotation, id: "{start}", system: "db", span: span(start, end) }
}

const all_day = Span { start: 0, end: 1440 }

// Ann hands the primary rotation to Bo at minute 100, and is also the backup from 50 to 150.
fn assigned(pages: [PageInMinutes], elapsed: Span? = all_day) -> Assigned {
  primary = [
    Turn { engineer: "ann", span: span(10, 100) },
    Turn { engineer: "bo", span: span(100, 200) },
  ]
  backup = [Turn { engineer: "ann", span: span(50, 150) }]
  var rosters = Map<Text, Roster>()
  rosters["primary"] = Roster(primary, [])
  rosters["backup"] = Roster(backup, [])
  assign(rosters, pages, elapsed, 5)
}

fn Assigned.of(self, engineer: Str) -> Workload { @workloads.get(engineer) else Workload.idle(5) }

test "a page that's open at a handover is divided, and counted for the first holder" {
  result = assigned([page("primary", 90, 130)])
  expect result.of("ann").interruptions.timeline.spans == [span(90, 100)]
  expect result.of("bo").interruptions.timeline.spans == [span(100, 130)]
  expect result.of("ann").pages_in(all_day).size == 1 and result.of("bo").pages.is_empty()
}

test "two rotations at once count each minute once" {
  ann = assigned([page("primary", 60, 70), page("backup", 65, 80)]).of("ann")
  expect ann.on_call.minutes_in(all_day) == 140
  expect ann.interruptions.timeline.spans == [span(60, 80)]
}

test "a page that fires with nobody on call is uncovered, even if someone takes it over" {
  result = assigned([page("primary", 5, 15), page("backup", 300, 301)])
  expect result.uncovered.map(each => each.span.start) == [5, 300]
  expect result.of("ann").interruptions.timeline.spans == [span(10, 15)]
}

test "holding the backup doesn't make a swapped minute of the primary one's own" {
  shift = [Turn { engineer: "ann", span: all_day }]
  var rosters = Map<Text, Roster>()
  rosters["primary"] = Roster(shift, [Turn { engineer: "bo", span: span(190, 200) }])
  rosters["backup"] = Roster(shift, [])
  result = assign(rosters, [page("primary", 180, 210)], all_day, 15)
  expect result.of("ann").interruptions.timeline.spans == [span(180, 190), span(200, 210)]
  expect result.of("bo").interruptions.timeline.spans == [span(190, 200)]
}

test "time on call that's yet to come isn't counted" {
  expect assigned([], span(0, 120)).of("bo").on_call.minutes_in(all_day) == 20
  expect assigned([], none).workloads.is_empty()
}
