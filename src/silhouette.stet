// Reads the marks of a skyline as columns, and groups the columns into blocks.
import ./source { Line }
import ./units { Effort }

pub table Slope | mark: Ascii {
  flat          | '#'
  up            | '/'
  down          | '\\'
}

// Heights count rows from the floor. A column is filled with # up to `solid`, and then with slashes
// up to `top`. An empty column is flat, with both at 0.
pub data Column { slope: Slope = :flat, solid: Size = 0, top: Size = 0 }

// A level stretch or one ramp. `from` and `to` are the heights at its left and right edges.
pub data Block { width: Size, from: Size, to: Size }

fn Column.left(self) -> Size {
  if @slope is :down { @top } else { @solid }
}

fn Column.right(self) -> Size {
  if @slope is :up { @top } else { @solid }
}

// Returns whether this column belongs to the same block as the one before it.
pub fn Column.continues(self, previous: Column) -> Bool {
  @slope == previous.slope and (@left() == previous.right() or @shares_row(previous))
}

// A gentle ramp spends several columns in one row, so no row gives the effort between two of them.
pub fn Column.shares_row(self, previous: Column) -> Bool { self == previous and @top - @solid == 1 }

// Both have the same slash in some row, but aren't one gentle ramp. That's how a ramp looks when
// it's filled in with slashes, so only a change of letter can make them two ramps.
pub fn Column.overlaps(self, previous: Column) -> Bool {
  @slope == previous.slope
    and max(@solid, previous.solid) < min(@top, previous.top)
    and not @shares_row(previous)
}

// Reads the columns from position `start` up to the last mark. `rows` are in the order of the file.
pub fn read_columns(rows: [Line], start: Size) -> List<Column> {
  var columns = List<Column>()
  for index, row in reverse rows {
    height = rows.size - index
    for at in start..row.text.size {
      if row.text[at] == ' ' { continue }

      slope = Slope.all.first_where(slope => slope.mark == row.text[at])
        else fail row.mistake_at(at, "a skyline is drawn with #, / and \\")
      columns.grow_to(at - start + 1, Column {})
      edit column = columns[at - start]

      // A floating mark usually means that a row has slipped sideways, so nothing is guessed.
      if column.top != height - 1 { fail row.mistake_at(at, "this mark has a gap under it") }
      if column.slope != :flat and column.slope != slope {
        fail row.mistake_at(at, "only the same slash can stand on a slash")
      }

      column = Column {
        slope,
        solid: if slope is :flat { height } else { column.solid },
        top: height,
      }
    }
  }

  columns
}

pub fn blocks(columns: [Column]) -> List<Block> {
  // Every column's time goes to some block.
  claim result.sum(block => block.width) == columns.size

  var found = List<Block>()
  for at, column in columns {
    if at > 0 and column.continues(columns[at - 1]) {
      edit block = found[found.size - 1]
      block.width += 1
      block.to = column.right()
    } else {
      found.push(Block { width: 1, from: column.left(), to: column.right() })
    }
  }

  found
}

// Returns where one block's columns stray furthest from an even ramp, if that's more than a coach
// would by drawing freehand. Where rows are uneven, it may be straight by its rows or its efforts.
pub fn find_bend(columns: [Column], levels: [Effort]) -> Size? {
  (width, from, to) = (columns.size, columns[0].left(), columns[columns.size - 1].right())
  var bend: Size? = none, furthest = 0
  for at in 1..width {
    if columns[at] == columns[at - 1] { continue }

    // These are distances from the straight line, times the width.
    height = columns[at].left()
    rows_off = ((height - from) * width - (to - from) * at).abs()
    effort_off = ((levels[height] - levels[from]) * width - (levels[to] - levels[from]) * at).abs()

    is_within_column =
      rows_off <= (to - from).abs() or effort_off <= (levels[to] - levels[from]).abs()
    is_within_half_row = rows_off * 2 <= width
    if not (is_within_column or is_within_half_row) and rows_off > furthest {
      bend = at
      furthest = rows_off
    }
  }

  bend
}
