test "a length may have days, hours and minutes" {
  expect parse_length("90m") == 90
  expect parse_length("36h") == 2160
  expect parse_length("1d12h30m") == 2190
  expect parse_length("2d5m") == 2885
}

test "anything else isn't a length" {
  expect parse_length(each("", "4", "h", "-4h", "+4h", "1.5h", "30m1h", "1h1h", "4h ", "1h30"))
    is none
}

test "a length that's too large to count isn't read" {
  expect parse_length(each("9223372036854775807h", "1h9223372036854775807m")) is none
}

test "a length is written without its empty units" {
  expect [0, 59, 60, 1441, 2190].map(length_text) == ["0m", "59m", "1h", "1d1m", "1d12h30m"]
}

test "a length reads back as it was written" (minutes: Size) {
  expect parse_length(length_text(minutes)) == minutes
}
