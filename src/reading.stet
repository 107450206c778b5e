// Turns the text of a skyline file into a workout.
import ./axes { Scale }
import ./labels { Span }
import ./silhouette { Block, Column }
import ./source { Line, Mistake }
import ./units { Effort, Length }
import ./workout { Interval, Letter, Workout }

// A file's lines, sorted by what they're for.
type Page {
  rows: List<Line>,
  axis: Line,
  times: Line,
  letters: Line?,
  legend: List<Line>,
  settings: List<Line>,
  first_column: Size,  // Where the skyline starts in its rows and its letters.
}

// `column` counts from the skyline's first, and not from the start of the line.
fn Page.mistake_at(self, line: Line, column: Int, message: Str) -> Mistake {
  line.mistake_at(@first_column + column, message)
}

type Settings { title: Text? = none, hard_from: Effort? = none }

// A page's marks, and what its axes say about them.
type Picture { page: Page, columns: List<Column>, scale: Scale, levels: List<Effort> }

pub fn read_workout(file: Str) -> Workout {
  page = lay_out(source.lines(file))
  settings = read_settings(page.settings)
  hard_from = settings.hard_from else workout.default_hard_from
  scale = axes.read_scale(page.axis, page.times)
  levels = axes.read_levels(page.rows, axes.corner(page.axis))

  var columns = silhouette.read_columns(page.rows, page.first_column)
  spans = labels.read_spans(page.letters, page.legend, page.first_column, columns.size)
  last = spans.last() else fail page.axis.mistake("nothing is drawn above the time axis")
  columns.grow_to(last.end, Column {})  // Letters past the last mark label a final rest.

  (intervals, letters) = Picture { page, columns, scale, levels }.read_intervals(spans, hard_from)
  Workout {
    title: settings.title else workout.default_title,
    intervals,
    hard_from,
    width: last.end,
    scale,
    levels,
    letters,
    used_letters: Set.of(spans.filter_map(span => span.label?.key)),
  }
}

// Returns the intervals, and the letter under each that has one, by its position.
fn Picture.read_intervals(
  self,
  spans: [Span],
  hard_from: Effort,
) -> (List<Interval>, Map<Size, Letter>) {
  var intervals = List<Interval>(), letters = Map<Size, Letter>()

  // The first mistake of each of these kinds is held back, since any other is reported before it.
  var bad_change: Mistake? = none, bend: Mistake? = none, distance: Mistake? = none
  for index, span in spans {
    @check_slashes(span)
    blocks = silhouette.blocks(@columns[span.start..span.end])
    if index > 0 {
      bad_change = bad_change else @find_bad_change(spans[index - 1], span)
    }

    bend = bend else @find_bend(span, blocks)

    var own = blocks.map(block => @measure(block))
    if span.label is some(label) {
      if label.find_distance((span.end - span.start) * @scale) is some(mistake) {
        // `apply` would refuse a time under several blocks, but a distance needs other advice.
        if blocks.size > 1 { fail mistake }
        distance = distance else mistake
      }

      label.apply(edit own, hard_from)
      for at in 0..own.size { letters[intervals.size + at] = label.key }
    }

    intervals.append(own)
  }

  // A distance comes last, since a letter that's under only part of its block can look like one.
  if (bad_change else bend else distance) is some(mistake) { fail mistake }
  (intervals, letters)
}

// Otherwise a ramp that's filled in with slashes would start again in each column.
fn Picture.check_slashes(self, span: Span) {
  for at in span.start + 1..span.end {
    if @columns[at].overlaps(@columns[at - 1]) {
      fail @page.mistake_at(
        @page.rows[@page.rows.size - min(@columns[at].top, @columns[at - 1].top)],
        at,
        "these slashes would be read as several ramps, "
          + "so fill in under a ramp with #, or give each ramp its own letter",
      )
    }
  }
}

// Looks at the change of letter between two spans.
fn Picture.find_bad_change(self, left: Span, right: Span) -> Mistake? {
  line = @page.letters else panic("only letters divide a skyline into spans")
  at = right.start

  // Otherwise one w under a wide warm-up would quietly lock just one column of it.
  if (left.label is none or right.label is none) and @columns[at].continues(@columns[at - 1]) {
    return @page.mistake_at(line, at, "a block needs a letter under every column, or none")
  }

  // Otherwise each side would climb the whole row, and one ramp would be done twice.
  if @columns[at].shares_row(@columns[at - 1])
      and not (left.has_exact_effort() and right.has_exact_effort()) {
    return @page.mistake_at(
      line,
      at,
      "this divides a row of slashes, so give both letters an effort, such as 40%-55%",
    )
  }

  none
}

// A block becomes one even ramp, which would be far from the drawing if it had a bend in it.
fn Picture.find_bend(self, span: Span, blocks: [Block]) -> Mistake? {
  var start = span.start
  for block in blocks {
    if silhouette.find_bend(@columns[start..start + block.width], @levels) is some(bend) {
      return @page.mistake_at(
        @page.axis,
        start + bend,
        "this ramp bends, so straighten it, or give each part its own letter",
      )
    }

    start += block.width
  }

  none
}

fn Picture.measure(self, block: Block) -> Interval {
  seconds = Length.of(block.width * @scale) else fail @page.axis.mistake("a block is too long")
  Interval { seconds, from: @levels[block.from], to: @levels[block.to] }
}

// The rows stand directly on the time axis. Directly under it are its times, and then any letters.
fn lay_out(lines: [Line]) -> Page {
  at = lines.find_where(line => axes.is_time_axis(line))
    else fail Mistake { message: "there's no time axis, such as +---------+" }

  times = lines.get(at + 1) else fail lines[at].mistake("write the times under the time axis")

  var top = at, end = at + 2, letters: Line? = none
  while top > 0 and is_picture(lines[top - 1]) and lines[top - 1].text.has('|') { top -= 1 }
  if lines.get(end) is some(line) and is_picture(line) {
    letters = line
    end += 1
  }

  others = (lines[..top] + lines[end..]).filter(line => not line.text.is_empty())
  Page {
    rows: lines[top..at],
    axis: lines[at],
    times,
    letters,
    legend: others.filter(line => labels.is_definition(line)),
    settings: others.filter(line => not labels.is_definition(line)),
    first_column: axes.corner(lines[at]) + 1,
  }
}

fn is_picture(line: Line) -> Bool {
  not (line.text.is_empty() or line.text.has(':') or line.text.has('='))
}

fn read_settings(lines: [Line]) -> Settings {
  var settings = Settings {}
  for line in lines {
    (name, some(value)) = line.text.cut(':') else fail line.mistake(
      "this line isn't a setting or a label, and isn't joined to the skyline"
    )

    match name.trim() {
      "title" if settings.title is none => settings.title = value.trim()
      "hard" if settings.hard_from is none => {
        effort = units.parse_effort(value.trim()) else fail line.mistake("expected hard: 90%")
        settings.hard_from = effort
      }
      "title" | "hard" => fail line.mistake("{name.trim()} is set twice")
      else => fail line.mistake("the settings are title and hard")
    }
  }

  settings
}
