fn call(system: Str, start: Int, end: Int, held_since: Int = 0, page: Size = 0) -> Call {
  Call { source: Source { page, system }, span: Span { start, end }, held_since }
}

const all_day = Span { start: 0, end: 1440 }

test "overlapping pages are one interruption, and the first is blamed for the overlap" {
  merged = Interruptions([call("api", 10, 30), call("db", 0, 20), call("dns", 12, 14)], 0)
  expect merged.timeline.spans == [Span { start: 0, end: 30 }]
  expect merged.blame_in(all_day) == Map.of_pairs([("db", 20), ("api", 10)])
}

fn joined(gap: Gap, calls: [Call]) -> List<(Int, Int)> {
  Interruptions(calls, gap).timeline.spans.map(span => (span.start, span.end))
}

test "pages join across a gap of the given size, and no more" {
  expect joined(15, [call("db", 0, 5), call("db", 20, 25)]) == [(0, 25)]
  expect joined(15, [call("db", 0, 5), call("db", 21, 25)]) == [(0, 5), (21, 25)]
  expect joined(0, [call("db", 0, 5), call("db", 5, 9)]) == [(0, 9)]
}

test "pages join only if the later one's rotation was held all the time between" {
  expect joined(15, [call("db", 0, 5), call("db", 10, 15, held_since: 5)]) == [(0, 15)]
  expect joined(15, [call("db", 0, 5), call("db", 10, 15, held_since: 6)]) == [(0, 5), (10, 15)]
}

test "a page on a rotation that was just taken over doesn't keep two others apart" {
  calls = [call("db", 0, 5), call("dns", 10, 12, held_since: 10), call("api", 14, 16)]
  expect joined(15, calls) == [(0, 16)]
  expect Interruptions(calls, 15).blame_in(all_day)
    == Map.of_pairs([("db", 5), ("api", 9), ("dns", 2)])
}

test "a gap is blamed on the page that closed it" {
  merged = Interruptions([call("db", 0, 5), call("api", 15, 16), call("db", 100, 102)], 15)
  expect merged.timeline.starts_in(all_day) == 2
  expect merged.blame_in(all_day) == Map.of_pairs([("db", 7), ("api", 11)])
  expect merged.blame_in(Span { start: 4, end: 8 }) == Map.of_pairs([("db", 1), ("api", 3)])
}

test "a tie is blamed on the page that's listed first" {
  merged = Interruptions([call("db", 0, 5), call("api", 0, 5)], 15)
  expect merged.blame_in(all_day) == Map.of_pairs([("db", 5)])
}

test "pages of one system each have their own minutes, with the gaps that they closed" {
  calls = [
    call("db", 0, 30, page: 0),
    call("db", 10, 40, page: 1),
    call("db", 15, 20, page: 2),
    call("db", 50, 60, page: 3),
    call("db", 100, 110, page: 0),
  ]
  merged = Interruptions(calls, 15)
  blamed =
    List.filled_by(4, page => merged.blamed_on(page).spans.map(span => (span.start, span.end)))
  expect blamed == [[(0, 30), (100, 110)], [(30, 40)], [], [(40, 60)]]
  expect merged.blame_in(all_day) == Map.of_pairs([("db", 70)])
}
