// Draws a workout as a skyline file that reads back as the same intervals.
import ./axes { Scale }
import ./lettering { Lettering }
import ./silhouette { Column }
import ./units { Effort, Seconds, clock }
import ./workout { Interval, Workout }

// A drawing may be this wide, or as wide as the coach's own, before its scale is made coarser.
const usual_width = 120
const tick_spacing = 10

// A drawing has to reach its first tick at a time that can be read.
const coarsest_scale = units.max_seconds / tick_spacing

pub fn draw(session: Workout) -> Text {
  scale = choose_scale(session)
  var levels = session.levels + session.intervals.flat_map(interval => [interval.from, interval.to])
  levels.sort()
  levels.dedup()

  shapes = session.intervals.map(interval => shape(interval, levels, scale))
  columns = shapes.join([])
  corner = "{levels[levels.size - 1]}% ".size

  var lines: List<Text> = ["title: {session.title}"]
  if session.hard_from != workout.default_hard_from { lines.push("hard: {session.hard_from}%") }
  lines.push("")
  for height in reverse 1..levels.size {
    lines.push("{levels[height]}% ".pad_start(corner) + "|" + draw_row(columns, height))
  }

  lines.append(draw_time_axis(corner, columns.size, scale))
  lines.append(draw_labels(corner, shapes, lettering.choose(session, shapes, scale)))
  lines.map(line => "{line.trim_end()}\n").join("")
}

// Keeps the coach's scale if it can, so that the two skylines can be compared by eye.
fn choose_scale(session: Workout) -> Scale {
  room = max(session.width, usual_width) * session.scale
  factor = max(workout.total_seconds(session.intervals).ceil_div(room), 1)
  min(session.scale * factor, coarsest_scale)
}

// Returns the columns that stand for one interval.
fn shape(interval: Interval, levels: [Effort], scale: Scale) -> List<Column> {
  width = max(interval.seconds / scale, 1)
  from = levels.find(interval.from) else panic("every effort has a row")
  to = levels.find(interval.to) else panic("every effort has a row")
  if from == to { return List.filled(width, Column { solid: from, top: from }) }

  (low, rise) = (min(from, to), (to - from).abs())
  climb = List.filled_by(width, at => {
    solid = low + at * rise / width
    top = max(solid + 1, low + (at + 1) * rise / width)
    Column { slope: if from < to { :up } else { :down }, solid, top }
  })

  if from < to { climb } else { climb.reversed() }
}

fn draw_row(columns: [Column], height: Size) -> Text {
  var row = ""
  for column in columns {
    row.push(
      if height <= column.solid {
        '#'
      } else if height <= column.top {
        column.slope.mark
      } else {
        ' '
      }
    )
  }

  row
}

fn draw_time_axis(corner: Size, width: Size, scale: Scale) -> List<Text> {
  var axis = " ".repeat(corner) + "+", times = " ".repeat(corner) + "0"
  for tick in 1..=width.ceil_div(tick_spacing) {
    axis += "-".repeat(tick_spacing - 1) + "+"
    at = axis.size - 1
    if Seconds.of(tick * tick_spacing * scale) is some(time) and times.size < at {
      times += " ".repeat(at - times.size) + clock(time)
    }
  }

  [axis, times]
}

// Returns the line of letters and the legend, or nothing if no shape has a letter.
fn draw_labels(corner: Size, shapes: [List<Column>], chosen: Lettering) -> List<Text> {
  if chosen.legend.is_empty() { return [] }

  var line = " ".repeat(corner + 1)
  for at, columns in shapes { line += "{chosen.letters[at] else ' '}".repeat(columns.size) }
  [line, ""] + chosen.legend
}
