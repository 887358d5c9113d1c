fn span(start: Int, end: Int) -> Span { Span { start, end } }

fn merged(sorted: [Span]) -> Timeline {
  var timeline = Timeline()
  for each in sorted { _ = timeline.add(each) }
  timeline
}

test "spans join if they touch" {
  expect merged([span(0, 5), span(5, 9)]).spans == [span(0, 9)]
  expect merged([span(0, 5), span(6, 9)]).spans == [span(0, 5), span(6, 9)]
}

test "a span adds only the minutes that are new" {
  var timeline = Timeline()
  expect timeline.add(span(0, 30)) == span(0, 30)
  expect timeline.add(span(5, 10)) is none
  expect timeline.add(span(20, 35)) == span(30, 35)
  expect timeline.add(span(40, 41)) == span(40, 41)
  expect timeline.minutes_in(span(-100, 100)) == 36
}

test "a window cuts the spans at its edges" {
  timeline = merged([span(0, 10), span(20, 30), span(40, 50)])
  expect timeline.minutes_in(span(5, 42)) == 17
  expect timeline.starts_in(span(5, 42)) == 2
  expect timeline.minutes_in(span(10, 20)) == 0
}

test "the longest free stretch may be first, last, between spans or missing" {
  timeline = merged([span(10, 20), span(50, 60)])
  expect timeline.longest_free(span(-40, 70)) == span(-40, 10)
  expect timeline.longest_free(span(0, 100)) == span(60, 100)
  expect timeline.longest_free(span(15, 55)) == span(20, 50)
  expect timeline.longest_free(span(0, 90)) == span(20, 50)  // A tie goes to the first.
  expect timeline.longest_free(span(12, 18)) is none
}

test "a union takes spans in any order" {
  expect Timeline.union([span(9, 12), span(3, 8), span(0, 5)]).spans == [span(0, 8), span(9, 12)]
}
