// Draws a workout as a skyline file that reads back as the same intervals.
import unicode
import ./axes { Scale }
import ./silhouette { Column }
import ./units { Effort, Seconds, clock }
import ./workout { Interval, Letter, Workout }

// A drawing may be this wide, or as wide as the coach's own, before its scale is made coarser.
const usual_width = 120
const tick_spacing = 10

// A drawing has to reach its first tick at a time that can be read.
const coarsest_scale = units.max_seconds / tick_spacing

// One interval as it's drawn. `label` is its line in the legend, after the =.
type Shape { columns: List<Column>, label: Text?, is_for_one_block: Bool }

pub fn draw(session: Workout) -> Text {
  scale = choose_scale(session)
  var levels = session.levels + session.intervals.flat_map(interval => [interval.from, interval.to])
  levels.sort()
  levels.dedup()

  shapes = shape_all(session, levels, scale)
  columns = shapes.flat_map(shape => shape.columns)
  corner = "{levels[levels.size - 1]}% ".size

  var lines: List<Text> = ["title: {session.title}"]
  if session.hard_from != workout.default_hard_from { lines.push("hard: {session.hard_from}%") }
  lines.push("")
  for height in reverse 1..levels.size {
    lines.push("{levels[height]}% ".pad_start(corner) + "|" + draw_row(columns, height))
  }

  lines.append(draw_time_axis(corner, columns.size, scale))
  lines.append(draw_labels(session, corner, shapes))
  lines.map(line => "{line.trim_end()}\n").join("")
}

// Keeps the coach's scale if it can, so that the two skylines can be compared by eye.
fn choose_scale(session: Workout) -> Scale {
  room = max(session.width, usual_width) * session.scale
  factor = max(workout.total_seconds(session.intervals).ceil_div(room), 1)
  min(session.scale * factor, coarsest_scale)
}

fn shape_all(session: Workout, levels: [Effort], scale: Scale) -> List<Shape> {
  var shapes = session.intervals.map(interval => shape(interval, levels, scale))
  add_efforts(edit shapes, session)
  label_hidden(edit shapes, session)
  shapes
}

// Ramps that meet partway along a row of slashes have to say where they start and end. Equal ramps
// that share their letter say so too, so that they can go on sharing it.
fn add_efforts(edit shapes: List<Shape>, session: Workout) {
  var shared_ramps = Set<(Letter?, Effort, Effort)>()
  for at, interval in session.intervals {
    if session.letters.has(at) and with_neighbor(shapes, at, meet_in_row) {
      shared_ramps.add((session.letters.get(at), interval.from, interval.to))
    }
  }

  for at, interval in session.intervals {
    if with_neighbor(shapes, at, meet_in_row)
        or shared_ramps.has((session.letters.get(at), interval.from, interval.to)) {
      efforts = "{interval.from}%-{interval.to}%"
      shapes[at].label = shapes[at].label.map(label => "{label} {efforts}") else efforts
      shapes[at].is_for_one_block = true
    }
  }
}

// Blocks that would run together, and a final rest, can only be seen by their letters. Their label
// is their time, or is empty if a time would keep them from sharing the coach's letter.
fn label_hidden(edit shapes: List<Shape>, session: Workout) {
  hidden = List.filled_by(shapes.size, at => at).filter(at => {
    is_final_rest = at == shapes.size - 1 and session.intervals[at].peak() == 0
    shapes[at].label is none and (is_final_rest or with_neighbor(shapes, at, run_together))
  })

  var previous = Map<Letter, Size>(), untimed = Set<Letter>()
  for at in hidden {
    letter = session.letters.get(at) else continue
    if previous.get(letter) is some(before)
        and (before == at - 1
          or session.intervals[before].seconds != session.intervals[at].seconds) {
      untimed.add(letter)
    }

    previous[letter] = at
  }

  for at in hidden {
    is_untimed = session.letters.get(at) is some(letter) and untimed.has(letter)
    shapes[at].label = if is_untimed { "" } else { clock(session.intervals[at].seconds) }
    shapes[at].is_for_one_block = not is_untimed
  }
}

// Returns whether this shape and one beside it pass the test.
fn with_neighbor(shapes: [Shape], at: Size, passes: fn(Shape, Shape) -> Bool) -> Bool {
  (at > 0 and passes(shapes[at - 1], shapes[at]))
    or (at + 1 < shapes.size and passes(shapes[at], shapes[at + 1]))
}

// They can't be read as two blocks unless their letters differ. If their slashes overlap, having
// different labels sees to that, even if one has no label at all.
fn run_together(left: Shape, right: Shape) -> Bool {
  (last, first) = (left.columns[left.columns.size - 1], right.columns[0])
  first.continues(last) or (first.overlaps(last) and left.label == right.label)
}

fn meet_in_row(left: Shape, right: Shape) -> Bool {
  right.columns[0].shares_row(left.columns[left.columns.size - 1])
}

fn shape(interval: Interval, levels: [Effort], scale: Scale) -> Shape {
  width = max(interval.seconds / scale, 1)
  from = levels.find(interval.from) else panic("every effort has a row")
  to = levels.find(interval.to) else panic("every effort has a row")

  var words = List<Text>(), is_for_one_block = width * scale != interval.seconds
  if not interval.name.is_empty() { words.push("\"{interval.name}\"") }
  if is_for_one_block { words.push(clock(interval.seconds)) }
  match interval.role {
    :ordinary => {}
    :locked => words.push("locked")
    :easy(0) => words.push("easy")
    :easy(minimum) => {
      words.push("easy min {clock(minimum)}")
      is_for_one_block = true
    }
  }

  label = if words.is_empty() { none } else { some(words.join(" ")) }
  Shape { columns: draw_columns(width, from, to), label, is_for_one_block }
}

fn draw_columns(width: Size, from: Size, to: Size) -> List<Column> {
  if from == to { return List.filled(width, Column { solid: from, top: from }) }

  (low, rise) = (min(from, to), (to - from).abs())
  climb = List.filled_by(width, at => {
    solid = low + at * rise / width
    top = max(solid + 1, low + (at + 1) * rise / width)
    Column { slope: if from < to { :up } else { :down }, solid, top }
  })

  if from < to { climb } else { climb.reversed() }
}

fn draw_row(columns: [Column], height: Size) -> Text {
  var row = ""
  for column in columns {
    row.push(
      if height <= column.solid {
        '#'
      } else if height <= column.top {
        column.slope.mark
      } else {
        ' '
      }
    )
  }

  row
}

fn draw_time_axis(corner: Size, width: Size, scale: Scale) -> List<Text> {
  var axis = " ".repeat(corner) + "+", times = " ".repeat(corner) + "0"
  for tick in 1..=width.ceil_div(tick_spacing) {
    axis += "-".repeat(tick_spacing - 1) + "+"
    at = axis.size - 1
    if Seconds.of(tick * tick_spacing * scale) is some(time) and times.size < at {
      times += " ".repeat(at - times.size) + clock(time)
    }
  }

  [axis, times]
}

// Returns the line of letters and the legend, or nothing if no shape has a label.
fn draw_labels(session: Workout, corner: Size, shapes: [Shape]) -> List<Text> {
  var letters = " ".repeat(corner + 1), legend = List<Text>()
  var keys = Map<(Letter?, Text, Bool), Letter>(), taken = Set<Char>(), is_alternate = false
  for at, shape in shapes {
    label = shape.label else {
      letters += " ".repeat(shape.columns.size)
      continue
    }

    // Neighbors that are alike take turns with two letters, if one would make them one block.
    given = session.letters.get(at)
    is_alternate = not is_alternate
      and at > 0
      and session.letters.get(at - 1) == given
      and shapes[at - 1].label == label
      and (shape.is_for_one_block or run_together(shapes[at - 1], shape))

    // The coach's letter stays with the first block that had it, and with any that can share it.
    key = keys.get_or_insert_by((given, label, is_alternate), () => {
      if given is some(own) and not taken.has(own) { own } else { new_key(session, label, taken) }
    })

    if taken.add(key) { legend.push("{key} = {label}") }
    letters += "{key}".repeat(shape.columns.size)
  }

  if legend.is_empty() { [] } else { [letters, ""] + legend }
}

// Prefers a letter of the label itself, such as w for a warm-up.
fn new_key(session: Workout, label: Str, taken: Set<Char>) -> Letter {
  for key in "{label.lower_ascii()}abcdefghijklmnopqrstuvwxyz".chars {
    if key is 'a'..='z' and if_free(key, session, taken) is some(letter) { return letter }
  }

  for code in u32('A')..=0x10ffff {
    if Char.of(code) is some(key) and if_free(key, session, taken) is some(letter) { return letter }
  }

  panic("a workout has fewer labels than Unicode has narrow letters")
}

fn if_free(key: Char, session: Workout, taken: Set<Char>) -> Letter? {
  if not unicode.is_letter(key) or taken.has(key) or session.used_letters.has(key) { return none }
  Letter.of(key)
}
