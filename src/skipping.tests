import ./samples

// Returns the letters, with a - in place of each that's skipped.
fn marked(letters: Str, names: [Text], hard_from: Effort = 80) -> Text {
  skipped = choose(samples.intervals(letters), hard_from, names)
  List.filled_by(letters.size, at => if skipped[at] { "-" } else { letters[at..at + 1] }).join("")
}

test "a name skips every stretch that has it, in any letter case" {
  expect marked("wdSrSjk", []) == "wdSrSjk"
  expect marked("wdSrSjk", [each("drills", "DRILLS", " Drills ")]) == "w-SrSj-"
  expect marked("wdSrSjk", ["Jog Home", "drills", "DRILLS"]) == "w-SrS--"
}

test "the whole name has to match" {
  name = each("jog", "home", "jog  home", "jog home 2")
  expect marked("dSj", ["drills", name]) fails CannotSkip { names: [name], reason: :unknown }
}

test "an empty name doesn't match the intervals that have none" {
  expect marked(each("mSe", "dj"), [each("", " ", "\u{a0}")]) fails CannotSkip {
    reason: :empty,
    ..,
  }
}

test "what's hard, locked or a recovery can't be skipped, even beside a namesake that could" {
  expect marked("dSj", ["sprint"]) fails CannotSkip { reason: :hard, .. }
  expect marked("wSj", ["warm-up"]) fails CannotSkip { reason: :locked, .. }
  letters = each("SdS", "SdSd", "kSrdrT", "UdL", "1d2d3")
  expect marked(letters, ["drills"]) fails CannotSkip { reason: :recovery, .. }
}

test "the drawing's own hard level says what's hard, and what's a recovery" {
  expect marked("mdm", ["drills"], 71) == "m-m" and marked("Sdm", ["drills"], 71) == "S-m"
  expect marked("mdm", ["drills"], 70) fails CannotSkip { reason: :recovery, .. }
  expect marked("kz", ["drills"], 60) fails CannotSkip { reason: :hard, .. }
}

test "names that would leave nothing are refused together, each once" {
  expect marked("djk", ["drills"]) == "-j-"
  expect marked("djk", ["Drills", "jog home", "drills"]) fails CannotSkip {
    names: ["Drills", "jog home"],
    reason: :nothing_left,
  }
}
