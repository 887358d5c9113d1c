// Judges a night that starts at minute 0, with a threshold of six hours.
fn judge(night_minutes: Int, awake: [(Int, Int)]) -> Rest {
  interruptions = Timeline.union(awake.map(((start, end)) => Span { start, end }))
  of_night(Span { start: 0, end: night_minutes }, interruptions, 360)
}

test "one short page in the middle of the night breaks it" {
  expect judge(480, [(240, 245)])
    == Rest { longest_minutes: 240, lost_minutes: 5, recovery_minutes: 120 }
}

test "a rest of exactly the threshold earns nothing, and a minute less earns a minute" {
  expect judge(480, [(360, 400)]).recovery_minutes == 0
  expect judge(480, [(359, 400)]).recovery_minutes == 1
}

test "pages that only touch the night cost nothing" {
  expect judge(480, [(-30, 0), (480, 500)])
    == Rest { longest_minutes: 480, lost_minutes: 0, recovery_minutes: 0 }
}

test "a night with no sleep earns the whole threshold" {
  expect judge(480, [(-30, 500)])
    == Rest { longest_minutes: 0, lost_minutes: 480, recovery_minutes: 360 }
}

test "a night that's shorter than the threshold earns only what a page took from it" {
  expect judge(300, []).recovery_minutes == 0
  expect judge(300, [(0, 10)]).recovery_minutes == 10
}
