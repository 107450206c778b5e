test "times are read with units or as on a clock" {
  expect parse_time("0") == 0
  expect parse_time("45s") == 45
  expect parse_time("90m") == 5400
  expect parse_time("1h2m3s") == 3723
  expect parse_time("2:30") == 150
  expect parse_time("75:00") == 4500
  expect parse_time("1:05:00") == 3900
}

test "a time that's unclear or too large is refused" {
  text = each("", "5", "m", "1.5m", "-5s", "30s1m", "1m30", "1:5", "1:60", ":30", "1:00:00:00")
  expect parse_time(text) is none
  expect parse_time(each("9999999999s", "999999999h", "999999999:00")) is none
}

test "a written time reads back" (seconds: Seconds) { expect parse_time(clock(seconds)) == seconds }

expect clock(5) == "0:05" and clock(3599) == "59:59" and clock(3600) == "1:00:00"

test "an effort is a whole percentage" {
  expect parse_effort("85%") == 85
  expect parse_effort(each("85", "%", "8.5%", "-5%", "99999999%")) is none
}
