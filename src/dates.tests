const monday = 4

test "a period's first and last weeks may be short" {
  weeks = Period { first: monday - 1, end: monday + 9 }.weeks()
  expect weeks.map(week => (week.first, week.end)) == [(3, 4), (4, 11), (11, 13)]
  expect Period { first: monday, end: monday + 14 }.weeks().size == 2
}
