import ./cut_sites { Count }
import ./samples

fn fold(drawn: [Interval], with_ladders: Bool) -> List<Step> {
  if with_ladders { samples.with_ladders(drawn) } else { repeats.fold(drawn, 80) }
}

fn no_skips(drawn: [Interval]) -> List<Bool> { drawn.map(_ => false) }

// Returns the letters that remain. Those that are easy haven't been trimmed yet.
fn thinned(letters: Str, slot: Int, with_ladders: Bool = false) -> Text {
  drawn = samples.intervals(letters)
  steps = fold(drawn, with_ladders)
  plan = Search(drawn, steps, 80).thin(no_skips(drawn), slot)
  var remaining = ""
  for at, letter in letters.char_list() {
    if plan.cut.kept[at] > 0 { remaining.push_char(letter) }
  }

  remaining
}

// Returns the least time that's left by any safe choice that keeps at least `fewest` rounds or
// rungs of each site, by trying them all.
fn least_possible(search: Search, fewest: [Count], chosen: [Choice] = []) -> Int? {
  site = search.sites.list.get(chosen.size) else {
    cut = rungs.remove(search.drawn, search.steps, 80, search.sites.choose(chosen))
    if not safety.check(search.drawn, cut.kept, cut.lost_rungs, 80) { return none }
    return trimming.shortest(search.drawn, cut.kept, 80)
  }

  var totals = List<Int>()
  for count in fewest[chosen.size]..=site.whole.count() {
    options: List<Choice> = match site.whole {
      :rounds(_, _) => [:rounds(count, true), :rounds(count, false)]
      :rungs(_) => [:rungs(count)]
    }

    for choice in options {
      if least_possible(search, fewest, chosen + [choice]) is some(total) { totals.push(total) }
    }
  }

  totals.min()
}

fn expect_least_possible(letters: Str, with_ladders: Bool = false) {
  drawn = samples.intervals(letters)
  steps = fold(drawn, with_ladders)
  search = Search(drawn, steps, 80)
  kept = search.thin(no_skips(drawn), 0).cut.kept
  expect least_possible(search, search.sites.list.map(site => site.fewest))
    == trimming.shortest(drawn, kept, 80)
}

fn expect_no_needless_cut(drawn: [Interval], steps: [Step], slots: [Int]) {
  search = Search(drawn, steps, 80)
  for slot in slots {
    counts = search.thin(no_skips(drawn), slot).choices.map(choice => choice.count())
    for fuller, site in search.sites.list {
      if counts[fuller] == site.whole.count() { continue }

      // Every safe version with more rounds in this repeat, and no fewer in any other, is too long.
      var fewest = copy counts
      fewest[fuller] += 1
      if least_possible(search, fewest) is some(total) { expect total > slot }
    }
  }
}

test "sets stay alike, and lose no more than the slot needs" {
  sets = "SrSrSrSbSrSrSrSbSrSrSrS"
  expect thinned(sets, 1260) == sets
  expect thinned(sets, 1259) == "SrSrSbSrSrSbSrSrS"
  expect thinned(sets, 989) == "SrSrSrSbSrSrSrS"
  expect thinned(sets, 779) == "SrSrSbSrSrS"
  expect thinned(sets, 300) == "SrSrSrS"
  expect thinned(sets, 1) == "S"
}

test "two repeats are thinned evenly" { expect thinned("SzSzSzSzTrTrTrTr", 750) == "SzSzTrTr" }

test "a short repeat goes down to one round before a long one is cut further than that" {
  expect thinned("SzSzTrTrTrTrTr", 1049) == "SzTrTrTr"
}

test "no round goes if trimming is enough" { expect thinned("eSrSrSe", 210) == "eSrSrSe" }

test "a round that's locked, or that's part of a recovery, stays" {
  letters = each("LrLrL", "SwSwS", "TrmrmrmS")
  expect thinned(letters, 1) == letters
}

test "a long break isn't removed along with a round" {
  expect thinned("SSbbSrSTSrS", 1) == "SbbSTS"
  expect thinned("rSrSrrrTrrTS", 1) == "rSrrrTS"
  expect thinned("SbSbSbbbbbSbS", 1) == "SbbbbbS"
  expect thinned("TrSbSrT", 1) == "TrSbSrT"
  expect thinned("TrSbSbU", 1) == "TrSbU"
  expect thinned("TbSbSrU", 1) == "TbSrU"
}

test "cuts that are only safe together are made together" {
  expect thinned("TSrSmSrSrU", 1) == "TSrU"
  expect thinned("SSrSmSrSrTr", 1) == "SSrTr"
  expect thinned("SSTSTSrSTSTSS", 1) == "SSTSS"
  expect thinned("TrSrSbSrSrU", 1) == "TrSrU"
}

test "a set keeps the reps that there's room for, between other hard work" {
  expect thinned("TrSrSrSrSbSrSrSrSrU", 689) == "TrSrSrSrU"
}

test "one block of sets gets as short as any safe choice of rounds could make it" {
  set = List.filled(each(2, 3), "S").join(each("", "r", "m", "b"))
  block = List.filled(each(1, 2, 3), set).join(each("r", "m", "b"))
  expect_least_possible("{each("e", "T", "Tr", "Tb")}{block}{each("e", "U", "rU", "mU", "bU")}")
}

// This isn't promised for every session, as the search doesn't try every combination of cuts.
test "two blocks of sets get as short as any safe choice of rounds could make them" {
  set = "S{each("", "r", "m")}S"
  first = List.filled(each(2, 3), set).join(each("r", "m", "b"))
  second = List.filled(2, each("SrS", "TzT", "T")).join(each("r", "b"))
  expect_least_possible("{first}{each("r", "m", "b")}{second}")
}

test "no round goes from a block of sets if there's room to keep it" {
  set = List.filled(each(2, 4), "S").join(each("r", "m", "z"))
  block = List.filled(each(2, 3), set).join(each("r", "m", "b"))
  drawn = samples.intervals("{each("w", "Tr", "Tb")}{block}{each("e", "rU", "mU", "bTzT")}")
  expect_no_needless_cut(drawn, repeats.fold(drawn, 80), List.filled_by(12, at => 300 + at * 100))
}

test "blocks and sets can go together while the reps inside them stay" {
  expect thinned("SSbSSbSSzSbSSbSSmSz", 1) == "SSbSSmSz"
  expect_least_possible(
    each(
      "SbSmUeUzUeUbUeUzUeUzUeUe",
      "SeSrSeSrSeSmSeSrSeSTbTbT",
      "SrSzSrSzSrSrSrSzSrSmUeUb",
      "TeTrTeTrTeTzTeTrTeTmSzSzSz",
    )
  )
}

test "a ladder loses no more rungs than the slot needs, and keeps one" {
  expect [840, 839, 599, 419, 239, 1].map(slot => thinned("1r2r3r2r1r", slot, true))
    == ["1r2r3r2r1r", "1r2r2r1r", "1r2r1r", "1r1r", "1r", "1r"]
}

test "ladders and repeats are thinned evenly" {
  expect thinned("SrSrSrSb1r2r3r4", 959, true) == "SrSrSb1r2r3"
  expect thinned("SrSrSrSb1r2r3r4", 540, true) == "SrSb1r2"
}

test "a ladder with a locked rung or recovery loses nothing" {
  letters = each("Lr1r2r3", "1w2w3")
  expect thinned(letters, 1, true) == letters
  expect thinned("{letters}bSrS", 1, true) == "{letters}bS"
}

fn ladders_among_other_work() -> Text {
  ladder = each("1r2q3", "3r2q1", "1q3r3r2")
  block = List.filled(each(1, 2), ladder).join(each("z", "m", "b"))
  "{each("w", "Tm", "SbSz", "1r2r4z")}{block}{each("e", "mU", "bTzT", "m4q2r1")}"
}

test "ladders get as short as any safe choice of rounds and rungs could make them" {
  expect_least_possible(ladders_among_other_work(), true)
}

test "no rung or round goes if there's room to keep it" {
  set_time_limit(120s)
  drawn = samples.intervals(ladders_among_other_work())
  expect_no_needless_cut(drawn, fold(drawn, true), List.filled_by(6, at => 500 + at * 300))
}

// In each of these, the ladder's first recovery can make up for rounds that went before it.
test "a rung can go or come back once the repeat beside it keeps its other end" {
  expect thinned("wSmSeSmSz3q2r1rU", 1, true) == "wSzr1rU"
  expect_least_possible(each("eSbSbSr4q3q2r1z4q3q2r1z4q3q2r1eS", "Tr2r3r1q2r3r1z4q3r2r1qrU"), true)

  drawn = samples.intervals(each("TbSqSzSqSm2z3z1qw", "TrTrTrTmz2q3q1bb2q3q1ze"))
  expect_no_needless_cut(drawn, fold(drawn, true), [836, 1303])
}
