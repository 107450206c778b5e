// Writes a workout out for a person to follow. Without a client, efforts stay as percentages.
import ./clients { Client }
import ./ladders { Ladder }
import ./repeats { Step }
import ./units { Effort, clock }
import ./workout { Interval, Workout }

pub fn heading(session: Workout, client: Client?) -> Text {
  title = "{session.title}, {clock(workout.total_seconds(session.intervals))}"
  some(Client { name, baseline }) = client else return "{title}\n"
  "{title}, for {name} (100% is {baseline.describe(baseline.amount)})\n"
}

// Lists the steps, with each repeat's rounds and each ladder's rungs indented under it.
pub fn outline(steps: [Step], client: Client?, indent: Str = "  ") -> Text {
  var text = ""
  for step in steps {
    match step {
      :single(interval) => text += "{indent}{describe(interval, client)}\n"
      :repeat(repeat) => {
        text += "{indent}{repeat.rounds} {repeat.noun()}s of:\n"
        text += outline(repeat.body, client, "{indent}  ")
        for interval in repeat.between {
          text += "{indent}  between {repeat.noun()}s: {describe(interval, client)}\n"
        }
      }
      :ladder(ladder) => text += outline_ladder(ladder, client, indent)
    }
  }

  text
}

fn outline_ladder(ladder: Ladder, client: Client?, indent: Str) -> Text {
  (rungs, recoveries) = (ladder.rungs(), ladder.recoveries())
  shape = if ladder.is_pyramid() { "pyramid" } else { "ladder" }
  var text = "{indent}{shape} of {rungs.size} rungs:\n"
  if rungs.all(rung => rung.differs_only_in_time(rungs[0])) {
    text += "{indent}  {describe_together(rungs, client)}\n"
  } else {
    for rung in rungs { text += "{indent}  {describe(rung, client)}\n" }
  }

  listed = if recoveries.all(it => it == recoveries[0]) { recoveries[..1] } else { recoveries[..] }
  text + "{indent}  between rungs: {describe_together(listed, client)}\n"
}

// Describes intervals that differ only in time, as in "1:00, 2:00 at 110%".
fn describe_together(intervals: [Interval], client: Client?) -> Text {
  last = intervals.size - 1
  earlier = intervals[..last].map(interval => "{clock(interval.seconds)}, ")
  earlier.join("") + describe(intervals[last], client)
}

// Lists every interval, with the time when it starts.
pub fn timeline(intervals: [Interval], client: Client?) -> Text {
  width = clock(workout.total_seconds(intervals)).size
  var text = "", start = 0
  for interval in intervals {
    text += "  {clock(start).pad_start(width)}  {describe(interval, client)}\n"
    start += interval.seconds
  }

  text
}

fn describe(interval: Interval, client: Client?) -> Text {
  name = if interval.name.is_empty() { "" } else { " - {interval.name}" }
  role = match interval.role {
    :ordinary => ""
    :locked => " [locked]"
    :easy(_) => " [easy]"
  }

  "{clock(interval.seconds)} {describe_effort(interval, client)}{name}{role}"
}

fn describe_effort(interval: Interval, client: Client?) -> Text {
  if interval.from != interval.to {
    return "ramp from {target(interval.from, client)} to {target(interval.to, client)}"
  }

  if interval.from == 0 { "rest" } else { "at {target(interval.from, client)}" }
}

fn target(effort: Effort, client: Client?) -> Text {
  client?.baseline.describe_target(effort) else "{effort}%"
}
