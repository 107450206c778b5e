// Writes a workout out for a person to follow.
import ./units { clock }
import ./workout { Interval, Workout }

// Lists every interval, with the time when it starts.
pub fn timeline(session: Workout) -> Text {
  total = clock(workout.total_seconds(session.intervals))
  var text = "{session.title}, {total}\n", start = 0
  for interval in session.intervals {
    text += "{clock(start).pad_start(total.size)}  {describe(interval)}\n"
    start += interval.seconds
  }

  text
}

fn describe(interval: Interval) -> Text {
  name = if interval.name.is_empty() { "" } else { " - {interval.name}" }
  role = match interval.role {
    :ordinary => ""
    :locked => " [locked]"
    :easy(_) => " [easy]"
  }

  "{clock(interval.seconds)} {describe_effort(interval)}{name}{role}"
}

fn describe_effort(interval: Interval) -> Text {
  if interval.from != interval.to { return "ramp from {interval.from}% to {interval.to}%" }
  if interval.from == 0 { "rest" } else { "at {interval.from}%" }
}
