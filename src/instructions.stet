// Writes a workout out for a person to follow. Without a client, efforts stay as percentages.
import ./clients { Client }
import ./repeats { Step }
import ./units { Effort, clock }
import ./workout { Interval, Workout }

pub fn heading(session: Workout, client: Client?) -> Text {
  title = "{session.title}, {clock(workout.total_seconds(session.intervals))}"
  some(Client { name, baseline }) = client else return "{title}\n"
  "{title}, for {name} (100% is {baseline.describe(baseline.amount)})\n"
}

// Lists the steps, with each repeat's rounds indented under it.
pub fn outline(steps: [Step], client: Client?, indent: Str = "  ") -> Text {
  var text = ""
  for step in steps {
    match step {
      :single(interval) => text += "{indent}{describe(interval, client)}\n"
      :repeat(repeat) => {
        text += "{indent}{repeat.rounds} {repeat.noun()}s of:\n"
        text += outline(repeat.body, client, "{indent}  ")
        for interval in repeat.between {
          text += "{indent}  between {repeat.noun()}s: {describe(interval, client)}\n"
        }
      }
    }
  }

  text
}

// Lists every interval, with the time when it starts.
pub fn timeline(intervals: [Interval], client: Client?) -> Text {
  width = clock(workout.total_seconds(intervals)).size
  var text = "", start = 0
  for interval in intervals {
    text += "  {clock(start).pad_start(width)}  {describe(interval, client)}\n"
    start += interval.seconds
  }

  text
}

fn describe(interval: Interval, client: Client?) -> Text {
  name = if interval.name.is_empty() { "" } else { " - {interval.name}" }
  role = match interval.role {
    :ordinary => ""
    :locked => " [locked]"
    :easy(_) => " [easy]"
  }

  "{clock(interval.seconds)} {describe_effort(interval, client)}{name}{role}"
}

fn describe_effort(interval: Interval, client: Client?) -> Text {
  if interval.from != interval.to {
    return "ramp from {target(interval.from, client)} to {target(interval.to, client)}"
  }

  if interval.from == 0 { "rest" } else { "at {target(interval.from, client)}" }
}

fn target(effort: Effort, client: Client?) -> Text {
  client?.baseline.describe_target(effort) else "{effort}%"
}
