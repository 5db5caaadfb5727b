test "every minute of the day reads back as it's written" {
  for time in 0..day by minute { expect parse(text(time)) == time }
  expect parse("7:05") == 7 * hour + 5 * minute
}

test "what isn't a time of day is refused" {
  expect parse(each("", "7", "24:00", "12:60", "12:5", "-1:00", "012:00", "12:00:00")) is none
}

test "an arrival rounds up, and time to spare rounds down" {
  expect text(17 * hour + 1) == "17:01" and text(day - 1) == "00:00"
  expect span_text(119) == "1 min" and span_text(hour + 5 * minute + 59) == "1 h 05"
}

test "Monday follows Sunday" {
  expect weekday_of(on(:sun, day - 1)) == :sun and weekday_of(week) == :mon
}
