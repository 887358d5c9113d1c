test "an offset reads back as it was written" {
  written = each("+00:00", "+05:45", "-03:30", "-00:30", "-12:00", "+14:00")
  expect UtcOffset.read(written)?.text() == written
}

expect UtcOffset.read("-03:30") == UtcOffset { minutes: -210 }
expect UtcOffset.read(each("", "05:00", "+5:00", "+14:01", "-12:01", "+01:60", "-+01:00")) is none
expect ClockTime.read("23:59") == ClockTime { minute: 1439 }
expect ClockTime.read(each("", "24:00", "7:00", "07:00:30", "+7:00")) is none
