// Reads the two axes of a skyline.
//
//   120% |
//        |
//    40% |
//        +---------+---------+
//        0         5:00      10:00
import ./source { Line }
import ./units { Effort, Length }

// The seconds that one column stands for.
pub type Scale = Length

pub fn is_time_axis(line: Line) -> Bool { line.text.trim_start().starts_with("+") }

// Returns the position of the + where the axes meet. Time starts just to its right.
pub fn corner(axis: Line) -> Size { axis.text.find_or_end('+') }

// Returns the effort at the top of each row, going upward from the floor, which is at 0%.
// `rows` are in the order of the file.
pub fn read_levels(rows: [Line], corner: Size) -> List<Effort> {
  var levels: List<Effort> = [0]
  for index, row in reverse rows {
    height = rows.size - index
    effort = read_row_label(row, corner) else {
      if height == 1 or height == rows.size {
        fail row.mistake("the top and bottom rows need an effort, such as 80%")
      }

      continue
    }

    below = levels[levels.size - 1]
    if effort <= below {
      fail row.mistake("this row's effort has to be above {below}%")
    }

    // Rows without a label are spaced evenly between the labels around them.
    steps = height - (levels.size - 1)
    if (effort - below) % steps != 0 {
      fail row.mistake("the rows from {below}% to {effort}% aren't whole percents, so label them")
    }

    for step in 1..=steps { levels.push(below + (effort - below) / steps * step) }
  }

  levels
}

fn read_row_label(row: Line, corner: Size) -> Effort? {
  if row.text.find('|') != corner {
    fail row.mistake("this row's | has to be above the axis's +")
  }

  label = row.text[..corner].trim()
  if label.is_empty() { return none }
  units.parse_effort(label) else fail row.mistake("expected an effort such as 80%, not '{label}'")
}

// Works out the scale from the times that are written under the axis's ticks.
pub fn read_scale(axis: Line, times: Line) -> Scale {
  if axis.text.trim().bytes.any(mark => mark is not '+' | '-') {
    fail axis.mistake("the time axis is drawn with - and +")
  }

  var scale: Scale? = none
  for (at, word) in placed_words(times.text) {
    time = units.parse_time(word)
      else fail times.mistake_at(at, "expected a time such as 5:00 or 5m, not '{word}'")
    tick = tick_above(axis, at, word.size)
      else fail times.mistake_at(at, "{word} has to be under one + of the axis")

    columns = tick - corner(axis)
    if columns == 0 {
      if time != 0 { fail times.mistake_at(at, "the time axis has to start at 0") }
    } else if scale is some(known) {
      if time != columns * known {
        fail times.mistake_at(at, "at {known}s a column, this is {units.clock(columns * known)}")
      }
    } else if time > 0 and time % columns == 0 {
      scale = time / columns
    } else {
      fail times.mistake_at(at, "{word} doesn't divide into {columns} columns of whole seconds")
    }
  }

  scale else fail axis.mistake("write a time, such as 5:00, under a + of the time axis")
}

// A time belongs to the tick that it starts under, or else to the only one that it covers.
fn tick_above(axis: Line, at: Size, width: Size) -> Int? {
  var ticks = List<Int>()
  for position in at..at + width {
    if axis.text.get(position) == '+' { ticks.push(position) }
  }

  if ticks.size == 1 or ticks.first() == at { ticks[0] } else { none }
}

// Returns each word with the position where it starts.
fn placed_words(text: Str) -> List<(Size, Str)> {
  var words = List<(Size, Str)>(), at: Size = 0
  for word in text.split(' ') {
    if not word.is_empty() { words.push((at, word)) }
    at += word.size + 1
  }

  words
}
