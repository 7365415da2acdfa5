test "times are read in hundredths" {
  expect parse("28.53") == 2853
  expect parse("9.05") == 905
  expect parse("75.10") == 7510
  expect parse("1:02.45") == 6245
  expect parse("00:28.53") == 2853
  expect parse("16:59.99") == 101_999
}

test "a spreadsheet may drop trailing zeros" {
  expect parse("28.5") == 2850
  expect parse("28") == 2800
  expect parse("1:02.4") == 6240
}

test "NT or a blank is no time" { expect parse(each("NT", "nt", "")) is none }

test "what could be a slip for another time is refused" {
  expect parse(each("28:50", "102.45", "2850", "1:2.45", "1:60.00", "1.02.45")) fails NotATime {}
}

test "a time under 8.00 seconds is too fast, however it's written" {
  expect parse(
    each("7.99", "07.99", "7.9", "7", "0:07.99", "00:07.9", "1.02", "0", "0:00.00")
  ) fails TooFast {}
}

test "8.00 seconds is accepted" { expect parse(each("8.00", "8", "08.0", "0:08.00")) == 800 }

test "what isn't a time is refused" {
  expect parse(
    each("fast", "-28.50", "+28.50", "28.", ".50", "28.505", "28,50", "28.5Y", "1e1")
  ) fails NotATime {}
  expect parse(each(":28.50", "1:.50", "1:02:03.45", "1:-2.45", "28.-5", "28. 5")) fails NotATime {}
}

test "a time too large to hold is refused" {
  expect parse(
    each("1537228672809129:18.08", "9999999999999999:00.00", "{"9".repeat(30)}:00.00")
  ) fails NotATime {}
}

test "times are written as on a scoreboard" {
  expect [format(905), format(5999), format(6000), format(6245), format(none)]
    == ["9.05", "59.99", "1:00.00", "1:02.45", "NT"]
}

test "a time reads back as it was written" (time: Time?) { expect parse(format(time)) == time }

test "times sort fastest first, and no time sorts after the slowest" {
  expect sort_key(800) < sort_key(801)
  expect sort_key(Int.max_value()) < sort_key(none)
}
