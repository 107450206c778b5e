import ./samples

// Returns the letters that remain. Those that are easy haven't been trimmed yet.
fn thinned(letters: Str, slot: Int) -> Text {
  drawn = samples.intervals(letters)
  plan = thin(drawn, 80, find_sites(drawn, 80), slot)
  var remaining = ""
  for at, letter in letters.char_list() {
    if plan.kept[at] > 0 { remaining.push_char(letter) }
  }

  remaining
}

test "sets stay alike, and lose no more than the slot needs" {
  sets = "SrSrSrSbSrSrSrSbSrSrSrS"
  expect thinned(sets, 1260) == sets
  expect thinned(sets, 1259) == "SrSrSbSrSrSbSrSrS"
  expect thinned(sets, 989) == "SrSrSrSbSrSrSrS"
  expect thinned(sets, 779) == "SrSrSbSrSrS"
  expect thinned(sets, 300) == "SrSrSrS"
  expect thinned(sets, 1) == "S"
}

test "two repeats are thinned evenly" { expect thinned("SzSzSzSzTrTrTrTr", 750) == "SzSzTrTr" }

test "no round goes if trimming is enough" { expect thinned("eSrSrSe", 210) == "eSrSrSe" }

test "a round that's locked, or that's part of a recovery, stays" {
  letters = each("LrLrL", "SwSwS", "TrmrmrmS")
  expect thinned(letters, 1) == letters
}

test "a long break isn't removed along with a round" {
  expect thinned("SSbbSrSTSrS", 1) == "SbbSTS"
  expect thinned("rSrSrrrTrrTS", 1) == "rSrrrTS"
  expect thinned("SbSbSbbbbbSbS", 1) == "SbbbbbS"
  expect thinned("TrSbSrT", 1) == "TrSbSrT"
  expect thinned("TrSbSbU", 1) == "TrSbU"
  expect thinned("TbSbSrU", 1) == "TbSrU"
}
