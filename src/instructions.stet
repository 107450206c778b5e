// Writes a workout out for a person to follow.
import ./repeats { Step }
import ./units { clock }
import ./workout { Interval, Workout }

pub fn heading(session: Workout) -> Text {
  "{session.title}, {clock(workout.total_seconds(session.intervals))}\n"
}

// Lists the steps, with each repeat's rounds indented under it.
pub fn outline(steps: [Step], indent: Str = "  ") -> Text {
  var text = ""
  for step in steps {
    match step {
      :single(interval) => text += "{indent}{describe(interval)}\n"
      :repeat(repeat) => {
        text += "{indent}{repeat.rounds} {repeat.noun()}s of:\n"
        text += outline(repeat.body, "{indent}  ")
        for interval in repeat.between {
          text += "{indent}  between {repeat.noun()}s: {describe(interval)}\n"
        }
      }
    }
  }

  text
}

// Lists every interval, with the time when it starts.
pub fn timeline(intervals: [Interval]) -> Text {
  width = clock(workout.total_seconds(intervals)).size
  var text = "", start = 0
  for interval in intervals {
    text += "  {clock(start).pad_start(width)}  {describe(interval)}\n"
    start += interval.seconds
  }

  text
}

fn describe(interval: Interval) -> Text {
  name = if interval.name.is_empty() { "" } else { " - {interval.name}" }
  role = match interval.role {
    :ordinary => ""
    :locked => " [locked]"
    :easy(_) => " [easy]"
  }

  "{clock(interval.seconds)} {describe_effort(interval)}{name}{role}"
}

fn describe_effort(interval: Interval) -> Text {
  if interval.from != interval.to { return "ramp from {interval.from}% to {interval.to}%" }
  if interval.from == 0 { "rest" } else { "at {interval.from}%" }
}
