import ./source { Mistake }

// Returns each block's width, and its heights on the left and right.
fn shapes(rows: Str) -> List<(Int, Int, Int)> {
  columns = read_columns(source.lines(rows), 1)
  blocks(columns).map(block => (Int(block.width), Int(block.from), Int(block.to)))
}

test "columns of one height are one block, and so is a gap" {
  rows = `
    |  ##   #
    |####   #
    `
  expect shapes(rows) == [(2, 1, 1), (2, 2, 2), (3, 0, 0), (1, 2, 2)]
}

test "slashes that join up are one ramp, however steep" {
  rows = `
    |    //\
    |  //##\
    |#######\
    `
  expect shapes(rows) == [(2, 1, 1), (4, 1, 3), (2, 3, 0)]
}

test "a ramp that starts over is a new one" {
  rows = `
    | / ///\\
    |/#/#//\\
    `
  expect shapes(rows) == [(2, 0, 2), (2, 0, 2), (1, 0, 2), (1, 0, 2), (1, 2, 0), (1, 2, 0)]
}

test "a mark that makes no sense is refused where it stands" {
  expect shapes("| #\n|#") fails Mistake { line: some(1), column: some(3), .. }
  expect shapes("|#\n|/") fails Mistake { line: some(1), column: some(2), .. }
  expect shapes("|\\\n|/") fails Mistake { line: some(1), column: some(2), .. }
  expect shapes("|#\n|##é") fails Mistake { line: some(2), column: some(4), .. }
}
