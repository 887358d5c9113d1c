fn call(system: Str, start: Int, end: Int) -> Call { Call { system, span: Span { start, end } } }

const all_day = Span { start: 0, end: 1440 }

test "overlapping pages are one interruption, and the first is blamed for the overlap" {
  merged = Interruptions([call("api", 10, 30), call("db", 0, 20), call("dns", 12, 14)], 0)
  expect merged.timeline.spans == [Span { start: 0, end: 30 }]
  expect merged.blame_in(all_day) == Map.of_pairs([("db", 20), ("api", 10)])
}

test "a gap is blamed on the page that closed it" {
  merged = Interruptions([call("db", 0, 5), call("api", 15, 16), call("db", 100, 102)], 15)
  expect merged.timeline.starts_in(all_day) == 2
  expect merged.blame_in(all_day) == Map.of_pairs([("db", 7), ("api", 11)])
  expect merged.blame_in(Span { start: 4, end: 8 }) == Map.of_pairs([("db", 1), ("api", 3)])
}

test "a tie is blamed on the page that's listed first" {
  merged = Interruptions([call("db", 0, 5), call("api", 0, 5)], 15)
  expect merged.blame_in(all_day) == Map.of_pairs([("db", 5)])
}
