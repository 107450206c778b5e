// Turns the text of a skyline file into a workout.
import ./axes
import ./labels { Label, Span }
import ./silhouette { Block, Column }
import ./source { Line, Mistake }
import ./units { Effort, Length }
import ./workout { Interval, Workout }

// A file's lines, sorted by what they're for.
type Page {
  rows: List<Line>,
  axis: Line,
  times: Line,
  letters: Line?,
  legend: List<Line>,
  settings: List<Line>,
}

type Settings { title: Text? = none, hard_from: Effort? = none }

pub fn read_workout(file: Str) -> Workout {
  page = lay_out(source.lines(file))
  settings = read_settings(page.settings)
  corner = axes.corner(page.axis)
  var session = Workout {
    title: settings.title else workout.default_title,
    intervals: [],
    hard_from: settings.hard_from else workout.default_hard_from,
    width: 0,
    scale: axes.read_scale(page.axis, page.times),
    levels: axes.read_levels(page.rows, corner),
  }

  var columns = silhouette.read_columns(page.rows, corner + 1)
  spans = labels.read_spans(page.letters, page.legend, corner + 1, columns.size)
  last = spans.last() else fail page.axis.mistake("nothing is drawn above the time axis")
  columns.grow_to(last.end, Column {})  // Letters past the last mark label a final rest.
  session.width = columns.size

  for span in spans {
    check_slashes(columns, span, page.rows, corner + 1)
    blocks = silhouette.blocks(columns[span.start..span.end])
    var intervals = blocks.map(block => measure(block, session, page.axis))
    if span.label is some(label) {
      label.apply(edit intervals, session.hard_from)
      session.used_letters.add(label.key)
      for at in 0..intervals.size { session.letters[session.intervals.size + at] = label.key }
    }

    session.intervals.append(intervals)
  }

  if page.letters is some(line) { check_letters(columns, spans, line, corner + 1) }
  for span in spans { check_ramps(columns, span, session.levels, page.axis) }

  // This comes last, since only now is each run of a timed letter known to be one whole block.
  for span in spans {
    if span.label is some(label) { label.check_minutes((span.end - span.start) * session.scale) }
  }

  session
}

// Otherwise a ramp that's filled in with slashes would start again in each column. The first column
// is at position `start` of each row.
fn check_slashes(columns: [Column], span: Span, rows: [Line], start: Int) {
  for at in span.start + 1..span.end {
    if columns[at].overlaps(columns[at - 1]) {
      fail rows[rows.size - min(columns[at].top, columns[at - 1].top)].mistake_at(
        start + at,
        "these slashes would be read as several ramps, "
          + "so fill in under a ramp with #, or give each ramp its own letter",
      )
    }
  }
}

// Looks at each change of letter. The first column is at position `start` of the line.
fn check_letters(columns: [Column], spans: [Span], letters: Line, start: Int) {
  for index in 1..spans.size {
    (left, right) = (spans[index - 1], spans[index])
    at = right.start

    // Otherwise one w under a wide warm-up would quietly lock just one column of it.
    if (left.label is none or right.label is none) and columns[at].continues(columns[at - 1]) {
      fail letters.mistake_at(start + at, "a block needs a letter under every column, or none")
    }

    // Otherwise each side would climb the whole row, and one ramp would be done twice.
    if columns[at].shares_row(columns[at - 1])
        and not (left.has_exact_effort() and right.has_exact_effort()) {
      fail letters.mistake_at(
        start + at,
        "this divides a row of slashes, so give both letters an effort, such as 40%-55%",
      )
    }
  }
}

// A block becomes one even ramp, which would be far from the drawing if it had a bend in it.
fn check_ramps(columns: [Column], span: Span, levels: [Effort], axis: Line) {
  var start = span.start
  for block in silhouette.blocks(columns[span.start..span.end]) {
    if silhouette.find_bend(columns[start..start + block.width], levels) is some(bend) {
      fail axis.mistake_at(
        axes.corner(axis) + 1 + start + bend,
        "this ramp bends, so straighten it, or give each part its own letter",
      )
    }

    start += block.width
  }
}

fn measure(block: Block, session: Workout, axis: Line) -> Interval {
  seconds = Length.of(block.width * session.scale) else fail axis.mistake("a block is too long")
  Interval { seconds, from: session.levels[block.from], to: session.levels[block.to] }
}

// The rows stand directly on the time axis. Directly under it are its times, and then any letters.
fn lay_out(lines: [Line]) -> Page {
  at = lines.find_where(line => axes.is_time_axis(line))
    else fail Mistake { message: "there's no time axis, such as +---------+" }

  times = lines.get(at + 1) else fail lines[at].mistake("write the times under the time axis")

  var top = at, end = at + 2, letters: Line? = none
  while top > 0 and is_picture(lines[top - 1]) and lines[top - 1].text.has('|') { top -= 1 }
  if lines.get(end) is some(line) and is_picture(line) {
    letters = line
    end += 1
  }

  others = (lines[..top] + lines[end..]).filter(line => not line.text.is_empty())
  Page {
    rows: lines[top..at],
    axis: lines[at],
    times,
    letters,
    legend: others.filter(line => labels.is_definition(line)),
    settings: others.filter(line => not labels.is_definition(line)),
  }
}

fn is_picture(line: Line) -> Bool {
  not (line.text.is_empty() or line.text.has(':') or line.text.has('='))
}

fn read_settings(lines: [Line]) -> Settings {
  var settings = Settings {}
  for line in lines {
    (name, some(value)) = line.text.cut(':') else fail line.mistake(
      "this line isn't a setting or a label, and isn't joined to the skyline"
    )

    match name.trim() {
      "title" if settings.title is none => settings.title = value.trim()
      "hard" if settings.hard_from is none => {
        effort = units.parse_effort(value.trim()) else fail line.mistake("expected hard: 90%")
        settings.hard_from = effort
      }
      "title" | "hard" => fail line.mistake("{name.trim()} is set twice")
      else => fail line.mistake("the settings are title and hard")
    }
  }

  settings
}
