fn target_text(baseline: Str, effort: Effort) -> Text {
  (parse_baseline(baseline) else panic("not a baseline")).describe_target(effort)
}

test "power and speed rise with the effort" {
  expect target_text("250 W", 150) == "375 W"
  expect target_text("250W", 55) == "138 W"
  expect target_text("12 km/h", 55) == "6.6 km/h"
  expect target_text("3.25 m/s", 93) == "3.02 m/s"
  expect target_text("250 W", 0) == "rest"
}

test "a pace gets quicker as the effort rises" {
  expect target_text("5:00 /km", 100) == "5:00 /km"
  expect target_text("5:00/km", 150) == "3:20 /km"
  expect target_text("5:00 min/km", 70) == "7:09 min/km"
  expect target_text("5:00 /km", 0) == "rest"
}

test "no target is harder than the client's max" {
  expect target_text("168 bpm, max 188", 110) == "185 bpm"
  expect target_text("168 bpm, max 188", 150) == "188 bpm max"
  expect target_text("12 km/h, max 16", 150) == "16.0 km/h max"
  expect target_text("5:00 /km, max 3:45", 150) == "3:45 /km max"
}

test "a baseline that's unclear is refused" {
  expect parse_baseline(each("", "250", "W", "0 W", "-5 W", "1,250 W", "1.2.3 W", ".5 W")) is none
  expect parse_baseline(each("5 /km", "4.5 min/km", "5:7 /km", "99999999999 W")) is none
  expect parse_baseline(each("168 bpm max 188", "168 bpm, max", "168 bpm, max 188.5")) is none
}
