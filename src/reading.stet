// Turns the text of a skyline file into a workout.
import ./axes
import ./silhouette
import ./source { Line, Mistake }
import ./units { Seconds }
import ./workout { Interval, Workout }

// A file's lines, sorted by what they're for.
type Page { rows: List<Line>, axis: Line, times: Line, settings: List<Line> }

type Settings { title: Text? = none }

pub fn read_workout(file: Str) -> Workout {
  page = lay_out(source.lines(file))
  settings = read_settings(page.settings)
  corner = axes.corner(page.axis)
  levels = axes.read_levels(page.rows, corner)
  scale = axes.read_scale(page.axis, page.times)

  columns = silhouette.read_columns(page.rows, corner + 1)
  if columns.is_empty() {
    fail page.axis.mistake("nothing is drawn above the time axis")
  }

  intervals = silhouette.blocks(columns).map(block => {
    seconds = Seconds.of(block.width * scale) else fail page.axis.mistake("an interval is too long")
    Interval { seconds, from: levels[block.from], to: levels[block.to] }
  })

  Workout { title: settings.title else "Workout", intervals, scale, levels }
}

// The rows stand directly on the time axis, and its times are directly under it.
fn lay_out(lines: [Line]) -> Page {
  at = lines.find_where(line => axes.is_time_axis(line))
    else fail Mistake { message: "there's no time axis, such as +---------+" }
  times = lines.get(at + 1) else fail lines[at].mistake("write the times under the time axis")

  var top = at
  while top > 0 and is_row(lines[top - 1]) { top -= 1 }

  settings = (lines[..top] + lines[at + 2..]).filter(line => not line.text.is_empty())
  Page { rows: lines[top..at], axis: lines[at], times, settings }
}

fn is_row(line: Line) -> Bool { line.text.has('|') and not is_setting(line) }

fn is_setting(line: Line) -> Bool { line.text.has(':') }

fn read_settings(lines: [Line]) -> Settings {
  var settings = Settings {}
  for line in lines {
    (name, some(value)) = line.text.cut(':')
      else fail line.mistake("this line isn't a setting, or joined to the skyline")

    match name.trim() {
      "title" if settings.title is none => settings.title = value.trim()
      "title" => fail line.mistake("{name.trim()} is set twice")
      else => fail line.mistake("the only setting is title")
    }
  }

  settings
}
