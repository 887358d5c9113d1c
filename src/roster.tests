fn turn(engineer: Str, start: Minute, end: Minute) -> Turn {
  Turn { engineer, span: Span { start, end } }
}

// Has a letter for each of the first 12 minutes: its holder's name, or a dot.
fn holders(shifts: [Turn], swaps: [Turn]) -> Text {
  parts = Roster(shifts, swaps).divide(Span { start: 0, end: 12 })
  var letters = ""
  for minute in 0..12 {
    letters.add(parts.first_where(part => part.span.has(minute))?.engineer else ".")
  }

  letters
}

test "a shift ends as the next begins, and a gap belongs to nobody" {
  expect holders([turn("b", 4, 8), turn("a", -5, 4), turn("a", 10, 99)], []) == "aaaabbbb..aa"
  expect holders([], []) == "............"
}

test "a swap takes over just its own minutes, even across shifts and gaps" {
  shifts = [turn("a", 0, 4), turn("b", 4, 8)]
  expect holders(shifts, [turn("c", 1, 3)]) == "accabbbb...."
  expect holders(shifts, [turn("c", 3, 10)]) == "aaaccccccc.."
}

test "a later swap overrides an earlier one" {
  shifts = [turn("a", 0, 12)]
  expect holders(shifts, [turn("b", 2, 10), turn("c", 4, 6)]) == "aabbccbbbbaa"
  expect holders(shifts, [turn("c", 4, 6), turn("b", 2, 10)]) == "aabbbbbbbbaa"
  expect holders(shifts, [turn("b", 2, 10), turn("a", 2, 10)]) == "aaaaaaaaaaaa"
}

test "turns that follow each other with the same holder are one part" {
  held = Roster([turn("a", 0, 4), turn("a", 4, 8), turn("a", 9, 12)], [turn("a", 2, 6)])
  expect held.divide(Span { start: 0, end: 12 }) == [turn("a", 0, 8), turn("a", 9, 12)]
}

test "a hold goes back across one's own turns, but not across a swap or a gap" {
  held = Roster([turn("a", 0, 4), turn("a", 4, 12), turn("a", 13, 20)], [turn("b", 8, 10)])
  expect held.held_since("a", Span { start: -5, end: 7 }) == 0
  expect held.held_since("a", Span { start: 2, end: 7 }) == 2
  expect held.held_since("a", Span { start: 0, end: 12 }) == 10
  expect held.held_since("a", Span { start: 0, end: 15 }) == 13
  expect held.held_since("a", Span { start: 0, end: 10 }) == 10
  expect held.held_since("a", Span { start: 0, end: 30 }) == 30
}

test "a minute's holder is the same as when a span is divided" {
  held = Roster([turn("a", 0, 4), turn("b", 4, 8), turn("a", 10, 11)], [turn("c", 3, 5)])
  expect List.filled_by(13, at => copy held.holder_at(at - 1) else ".").join("") == ".aaaccbbb..a."
}
