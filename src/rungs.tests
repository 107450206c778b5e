import ./samples

// Returns the letters that remain, given how many rounds or rungs each repeat and ladder keeps.
fn remaining(letters: Str, counts: [cut_sites.Count]) -> Text {
  drawn = samples.intervals(letters)
  steps = samples.with_ladders(drawn)
  sites = cut_sites.find(drawn, steps, 80)
  choices = List.filled_by(counts.size, at => sites.list[at].whole.with_count(counts[at]))
  kept = remove(drawn, steps, 80, sites.choose(choices)).kept
  samples.letters(
    List.filled_by(drawn.size, at => at).filter(at => kept[at] > 0).map(at => drawn[at])
  )
}

test "the biggest rung goes first, and of two equals, the later" {
  expect [6, 5, 4, 3, 2, 1].map(count => remaining("1q2r3r3r2r1", [count]))
    == ["1q2r3r3r2r1", "1q2r3r2r1", "1q2r2r1", "1q2r1", "1q1", "1"]
  expect remaining("1r3q3r1", [3]) == "1r3q1"
  expect remaining("2r3r1", [1]) == "1"
  expect remaining("1rTr4", [2]) == "1rT" and remaining("4rTr1", [2]) == "Tr1"
}

test "where rungs go from between two that remain, the longer of their recoveries stays" {
  expect remaining(each("1r3q2", "1q3r2"), [2]) == "1q2"
  expect remaining("1r3q4q3r2", [2]) == "1r2"
}

test "rungs that go from an end take their recoveries along" {
  expect remaining("w1q2q3q4m", [2]) == "w1q2m" and remaining("w4q3q2q1m", [2]) == "w2q1m"
}

test "beside other hard work, a recovery stays unless what's left is as long and as easy" {
  expect remaining("1r2r3mS", [2]) == "1r2rmS" and remaining("Sm3r2r1", [2]) == "Smr2r1"
  expect remaining("1r2r3zS", [2]) == "1r2rzS" and remaining("1r2q3rU", [2]) == "1r2qrU"
  expect remaining("1r2r3rU", [2]) == "1r2rU" and remaining("Sb3q2q1", [2]) == "Sb2q1"
  expect remaining("1r2q3rzrS", [2, 2]) == "1r2rzrS"
  expect remaining("1r2r3S", [2]) == "1r2rS"
}

test "a ramped recovery is only needed if what's left isn't as long and as easy" {
  expect remaining("1f2f3qbS", [2]) == "1f2qbS" and remaining("1f2f3eS", [2]) == "1f2feS"
}

test "of two ladders that face each other, only the recoveries that are needed stay" {
  expect remaining("1r2r3z4r2r1", [2, 2]) == "1r2rz2r1"
  expect remaining("1r2r3z4q2r1", [2, 2]) == "1r2zq2r1"
  expect remaining("1m2m3z4r2r1", [2, 2]) == "1m2mzr2r1"
}

test "a ladder loses the same rungs in every set, and the last set needs no recovery" {
  expect remaining("1r2r3m1r2r3m1r2r3", [3, 2]) == "1r2rm1r2rm1r2"
  expect remaining("1r2r3m1r2r3m1r2r3", [2, 1]) == "1rm1"
  expect remaining("1r2r3m1r2r3m1r2r3", [1, 2]) == "1r2"
}

test "each repeat and ladder takes its own choice" {
  expect remaining("SzSzSb1r2r3bUmUb4r3r2r1", [2, 1, 1, 3]) == "SzSb1bUb3r2r1"
}
