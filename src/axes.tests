import ./source { Mistake }

fn levels_of(rows: Str) -> List<Effort> { read_levels(source.lines(rows), 5) }

fn scale_of(axis: Str, times: Str) -> Scale {
  read_scale(Line { number: 1, text: axis }, Line { number: 2, text: times })
}

test "rows may be uneven, and those without a label are spaced evenly" {
  expect levels_of("150% |\n100% |\n     |\n     |\n 40% |") == [0, 40, 60, 80, 100, 150]
}

test "a bad effort axis is refused at its line" {
  expect levels_of("     |\n 40% |") fails Mistake { line: some(1), .. }
  expect levels_of(" 40% |\n     |") fails Mistake { line: some(2), .. }
  expect levels_of(" 40% |\n 40% |") fails Mistake { line: some(1), .. }
  expect levels_of(" 40% |\n  0% |") fails Mistake { line: some(2), .. }
  expect levels_of(" 45% |\n     |\n 40% |") fails Mistake { line: some(1), .. }
  expect levels_of(" 80% |\n40% |") fails Mistake { line: some(2), .. }
  expect levels_of("  80 |") fails Mistake { line: some(1), .. }
}

test "a time may start under its tick, or be centered on it" {
  expect scale_of("  +---------+---------+", "  0         5:00      10m") == 30
  expect scale_of("  +---------+---------+", "0:00      5:00      10:00") == 30
  expect scale_of("+-+-+-+-+", "    1:00") == 15
}

test "a bad time axis is refused at its column" {
  axis = "+---------+---------+"
  expect scale_of(axis, "0         5m        11m") fails Mistake { column: some(21), .. }
  expect scale_of(axis, "1m        5m") fails Mistake { column: some(1), .. }
  expect scale_of(axis, "0     5m") fails Mistake { column: some(7), .. }
  expect scale_of(axis, "0         5") fails Mistake { column: some(11), .. }
  expect scale_of(axis, "0         15s") fails Mistake { column: some(11), .. }
  expect scale_of(axis, "0         0") fails Mistake { column: some(11), .. }
  expect scale_of(axis, "0") fails Mistake { line: some(1), .. }
  expect scale_of("+--=--+", "0     1m") fails Mistake { line: some(1), .. }
}
