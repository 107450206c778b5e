fn target_text(baseline: Str, effort: Effort) -> Text {
  (parse_baseline(baseline) else panic("not a baseline")).describe_target(effort)
}

test "power and speed rise with the effort" {
  expect target_text("250 W", 150) == "375 W"
  expect target_text("250W", 55) == "138 W"
  expect target_text("12 km/h", 55) == "6.6 km/h"
  expect target_text("3.25 m/s", 93) == "3.02 m/s"
  expect target_text("250 W", 0) == "rest"
}

test "a pace gets quicker as the effort rises" {
  expect target_text("5:00 /km", 100) == "5:00 /km"
  expect target_text("5:00/km", 150) == "3:20 /km"
  expect target_text("5:00 min/km", 70) == "7:09 min/km"
  expect target_text("5:00 /km", 0) == "rest"
}

test "no target is harder than the client's max" {
  expect target_text("168 bpm, max 188", 110) == "185 bpm"
  expect target_text("168 bpm, max 188", 150) == "188 bpm max"
  expect target_text("12 km/h, max 16", 150) == "16.0 km/h max"
  expect target_text("5:00 /km, max 3:45", 150) == "3:45 /km max"
}

test "a baseline that's unclear is refused" {
  expect parse_baseline(each("", "250", "W", "0 W", "-5 W", "1,250 W", "1.2.3 W", ".5 W")) is none
  expect parse_baseline(each("5 /km", "4.5 min/km", "5:7 /km", "99999999999 W")) is none
  expect parse_baseline(each("168 bpm max 188", "168 bpm, max", "168 bpm, max 188.5")) is none
}

test "a max or a range that's joined to the unit is refused, and not ignored" {
  expect parse_baseline(
    each("168 bpm(max188)", "168bpm;max188", "168bpm，max188", "168bpm，max１８８")
  ) is none
  expect parse_baseline(each("4:30-5:00/km", "250W-270W")) is none
}

test "a unit may still name a distance" {
  unit = each("/100m", "min/500m", "/1.5km", "/100", "5k")
  expect target_text("2:00 {unit}, max 1:30", 200) == "1:30 {unit} max"
}

test "however a max is written, it's obeyed or the baseline is refused" {
  (baseline, limit) =
    each(("168 bpm", "188"), ("12 km/h", "16.5"), ("7 level", "9.5"), ("5:00 /km", "3:45"))
  before = each("", ",", ", ", " ", ";", "(", "-", "/", ".", "，", "\u{a0}")
  clause =
    "{each("max", "Max", "<", "最大")}{each("", " ", ":", "=", "\u{a0}")}{limit}{each("", ")")}"
  if parse_baseline("{baseline}{before}{clause}") is some(found) {
    expect found.describe_target(200).starts_with("{limit} ")
  }
}

test "a pace that's written as a plain number is refused, since it would go backward" {
  expect parse_baseline(each("95 secs/100m", "4.5 mins/km", "5 minutes/km", "5 分/km")) is none
  expect parse_baseline(each("4m30s", "4m30s/km", "4'30\"", "4’30/km", "8 mpm", "110 split"))
    is none
}

test "a time is refused as a plain number, however it's spelled and whatever it's for" {
  time = each("s", "Sec", "secs", "seconds", "m", "MIN", "min.", "mins", "Minuten", "h", "hrs", "'")
  distance = each("", "/km", "/100m", "/Mile", "/lap", "/m", "-per-km")
  expect parse_baseline("{each("5", "4.5")} {time}{distance}") is none
  expect target_text("5:00 {time}{distance}", 200) == "2:30 {time}{distance}"
}

test "a speed, a rate or a load rises with the effort" {
  unit =
    each("km/h", "KM/HR", "mph", "m/s", "m/min", "strokes/min.", "W/kg", "ml/kg/min", "cal/hour")
  expect target_text("12 {unit}", 150) == "18.0 {unit}"
  expect parse_baseline("4:30 {unit}") is none
}

test "a listed word rises with the effort, but no other word does" {
  unit = each("kg", "level", "steps", "METs", "hp", "%", "°", "watt")
  expect target_text("12 {unit}", 150) == "18.0 {unit}"
  expect parse_baseline("12 Вт") is none
}

test "a power or a heart rate is a whole number, and isn't a pace" {
  unit = each("W", "Watts", "bpm", "RPM", "spm")
  expect target_text("150 {unit}", 55) == "83 {unit}"
  expect target_text("150.5 {unit}", 55) == "82.8 {unit}"
  expect parse_baseline("2:30 {unit}") is none
}

// This is the owner's list, which is kept apart from the program's.
const listed =
  "W watt watts hp bpm rpm spm kph kmh mph kg lb lbs reps steps cal kcal METs RPE level % °"

fn expect_runs_one_way(word: Str) {
  if listed.words().any(unit => unit.equals_no_case_ascii(word)) {
    expect target_text("12.0 {word}", 150) == "18.0 {word}"
    expect parse_baseline("4:30 {word}") is none
  } else {
    expect parse_baseline("12 {word}") is none and parse_baseline("7.30 {word}") is none
    expect target_text("4:30 {word}", 150) == "3:00 {word}"
  }
}

test "only a listed unit rises, in any case, and a word that's merely like one is a pace" {
  unit = each(listed.words().list())
  for word in ["{unit}", unit.lower_ascii(), unit.upper_ascii()] {
    expect_runs_one_way(word)
    for like in ["{word}s", "{word}.", "k{word}", "{word.first_bytes(2)}"] {
      expect_runs_one_way(like)
    }
  }
}

type Letter = u8 where 'a' <= it <= 'z'
type Word = List<Letter> where 1 <= it.size <= 8

test "any word is a pace, unless it's listed" (word: Word) {
  expect_runs_one_way(each("", "é", "分") + word.map(letter => "{Char(letter)}").join(""))
}
