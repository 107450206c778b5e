const steady = `
  title: Steady | 1: base
  // The gap is a rest.

  90% |      ###
      |  //#####   \
  50% |##########  #
      +---------+
      0         5:00
  `

test "widths become times, and heights become efforts" {
  found = read_workout(steady)
  expect found.title == "Steady | 1: base"
  expect found.intervals.map(it => (Int(it.seconds), Int(it.from), Int(it.to))) == [
    (60, 50, 50),
    (60, 50, 70),
    (60, 70, 70),
    (90, 90, 90),
    (30, 50, 50),
    (60, 0, 0),
    (30, 70, 50),
  ]
}

test "a file that isn't laid out as one skyline is refused" {
  expect read_workout("") fails Mistake { line: none, .. }
  expect read_workout("5% |#\n   +-+") fails Mistake { line: some(2), .. }
  expect read_workout("5% |\n   +-+\n     2m") fails Mistake { line: some(2), .. }
  expect read_workout("9% |#\n\n5% |#\n   +-+\n     2m") fails Mistake { line: some(1), .. }
  expect read_workout("5% |#\n   +-+\n     2m\n\n5% |#") fails Mistake { line: some(5), .. }
  expect read_workout("tite: a\n5% |#\n   +-+\n     2m") fails Mistake { line: some(1), .. }
  expect read_workout("title: a\n{steady}") fails Mistake { line: some(2), .. }
}

test "an interval that's too long to count is refused" {
  expect read_workout("5% |##\n   ++\n    999999999s") fails Mistake { line: some(2), .. }
}
