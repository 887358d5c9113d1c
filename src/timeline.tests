fn span(start: Minute, end: Minute) -> Span { Span { start, end } }

fn merged(gap: Gap, sorted: [Span]) -> Timeline {
  var timeline = Timeline(gap)
  for each in sorted { _ = timeline.add(each) }
  timeline
}

test "spans join across a gap of the given size, and no more" {
  expect merged(15, [span(0, 5), span(20, 25)]).spans == [span(0, 25)]
  expect merged(15, [span(0, 5), span(21, 25)]).spans == [span(0, 5), span(21, 25)]
  expect merged(0, [span(0, 5), span(5, 9)]).spans == [span(0, 9)]
}

test "a span adds only the minutes that are new" {
  var timeline = Timeline(10)
  expect timeline.add(span(0, 30)) == span(0, 30)
  expect timeline.add(span(5, 10)) is none
  expect timeline.add(span(20, 35)) == span(30, 35)
  expect timeline.add(span(40, 41)) == span(35, 41)
  expect timeline.minutes_in(span(-100, 100)) == 41
}

test "a window cuts the spans at its edges" {
  timeline = merged(0, [span(0, 10), span(20, 30), span(40, 50)])
  expect timeline.minutes_in(span(5, 42)) == 17
  expect timeline.starts_in(span(5, 42)) == 2
  expect timeline.minutes_in(span(10, 20)) == 0
}

test "the longest free stretch may be first, last, between spans or missing" {
  timeline = merged(0, [span(10, 20), span(50, 60)])
  expect timeline.longest_free(span(-40, 70)) == span(-40, 10)
  expect timeline.longest_free(span(0, 100)) == span(60, 100)
  expect timeline.longest_free(span(15, 55)) == span(20, 50)
  expect timeline.longest_free(span(0, 90)) == span(20, 50)  // A tie goes to the first.
  expect timeline.longest_free(span(12, 18)) is none
}

test "a union takes spans in any order" {
  expect Timeline.union([span(9, 12), span(3, 8), span(0, 5)]).spans == [span(0, 8), span(9, 12)]
}
