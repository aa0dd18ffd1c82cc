test "a moment is a day and a time, with up to three decimals" {
  expect parse_moment("1", "00:00:00") == 0
  expect parse_moment("2", "01:02:03.5") == 86_400_000 + 3_723_500
  expect parse_moment("1", "00:00:00.05") == 50
  expect parse_moment("999999", "23:59:59.999") == 999_999 * 86_400_000 - 1
}

test "a bad moment is refused" {
  expect parse_moment(each("", "0", "-1", "1000000", "x"), "19:00:00") is none
  time = each("", "19:00", "7:00:00", "24:00:00", "19:60:00", "19:00:60", "19:00:0x", "19.00.00")
  expect parse_moment("1", time) is none
  expect parse_moment("1", "19:00:00{each(".", ".0001", ",5", ".-1", "0")}") is none
}

test "a playing time is minutes and seconds, and more than nothing" {
  expect parse_length("2:31") == 151 * 50 and parse_length("0:01") == 50
  expect parse_length(each("0:00", "2", "2:5", "2:60", ":30", "1:02:03", "1000000:00")) is none
}

test "a length is rounded to the nearest second" {
  (ticks, expected) = each((24, "0:00"), (25, "0:01"), (2975, "1:00"), (360_000, "120:00"))
  var out = ""
  write_length(edit out, ticks)
  expect out == expected
}

test "a time is loaded just as it's parsed, whichever byte is changed" {
  var text = copy each("00:00:00.000", "19:59:59.999", "23:09:50.090").bytes
  at = each(0..12)
  for byte in 0..256 {
    text[at] = u8(byte)
    for size in 7..=12 { expect load_time(text, size) == parse_time(text[..size]) }
  }
}
