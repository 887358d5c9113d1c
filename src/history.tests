fn touched(start_second: Int, end_second: Int) -> (Int, Int) {
  span = minutes_touched(Moment.from_seconds(start_second), Moment.from_seconds(end_second))
  (span.start, span.end)
}

expect touched(60, 120) == (1, 2)
expect touched(119, 121) == (1, 3)
expect touched(60, 60) == (1, 2) and touched(90, 90) == (1, 2)
expect touched(-61, -1) == (-2, 0)
