test "a length may have days, hours and minutes" {
  expect parse_length("90m") == 90
  expect parse_length("36h") == 2160
  expect parse_length("1d12h30m") == 2190
  expect parse_length("2d5m") == 2885
}

test "anything else isn't a length" {
  expect parse_length(each("", "4", "h", "-4h", "+4h", "1.5h", "30m1h", "1h1h", "4h ", "1h30"))
    is none
}

test "a length that's too large to count isn't read" {
  expect parse_length(each("9223372036854775807h", "1h9223372036854775807m")) is none
}

test "a length is written without its empty units" {
  expect [0, 59, 60, 1441, 2190].map(length_text) == ["0m", "59m", "1h", "1d1m", "1d12h30m"]
}

test "a length reads back as it was written" (minutes: Size) {
  expect parse_length(length_text(minutes)) == minutes
}

fn calendar_from(date: Str, clock: Str) -> Calendar {
  Calendar { beginning: parse_moment(date, clock) else panic("that's a date") }
}

test "a minute is shown as a date, with its year if that's a later one" {
  calendar = calendar_from("2027-12-30", "23:30")
  expect calendar.date_text(0) == "Thu 30 Dec 23:30"
  expect calendar.date_text(45) == "Fri 31 Dec 00:15"
  expect calendar.date_text(day + 30) == "2028-01-01 00:00"
  expect calendar.date_text(367 * day + 30) == "2029-01-01 00:00"
  expect calendar.date_text(calendar.last_minute()) == "9999-12-31 23:59"
}

test "a minute in the past is shown as a date too, with its year if that's an earlier one" {
  calendar = calendar_from("2027-01-01", "00:30")
  expect calendar.date_text(-30) == "Fri 01 Jan 00:00"
  expect calendar.date_text(-31) == "2026-12-31 23:59"
  expect calendar.date_text(calendar_from("0000-01-01", "00:00").minute_of(calendar.beginning) * -1)
    == "0000-01-01 00:00"
}

test "a date or a time that doesn't exist isn't read" {
  expect parse_moment(each("2027-02-29", "11/01/2027", ""), "08:00") is none
  expect parse_moment("2027-01-11", each("24:00", "08:60", "08", "08:00:30", "")) is none
}

test "a scale names the day at midnight, and the time otherwise" {
  calendar = calendar_from("2027-12-30", "23:30")
  expect [0, 30, day + 30].map(minute => calendar.tick_text(minute))
    == ["23:30", "Fri 31 Dec", "2028-01-01"]
}
