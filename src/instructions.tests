import ./samples { Parts }

// Follows the written lines as a client would, and returns the intervals that they do.
fn follow(lines: [Str]) -> List<Text> {
  var done = List<Text>(), at: Size = 0
  while at < lines.size {
    line = lines[at]
    at += 1
    if not line.ends_with(" of:") {
      done.push(line)
      continue
    }

    var body = List<Str>(), between = List<Text>()
    while lines.get(at)?.strip_prefix("  ") is some(inner) {
      if inner.starts_with("between ") {
        between.push(inner.cut_text(": ").1 else panic("no colon"))
      } else {
        body.push(inner)
      }

      at += 1
    }

    for round in 0..(line.cut(' ').0.to_int() else panic("no count")) {
      if round > 0 { done.extend(between) }
      done.append(follow(body))
    }
  }

  done
}

test "following the written repeats gives every interval, in order" (parts: Parts) {
  intervals = samples.intervals(samples.spell(parts))
  written = outline(repeats.fold(intervals, 80), none, "")
  expect follow(written.lines()) == intervals.map(interval => describe(interval, none))
}

test "rounds are called reps, sets and blocks" {
  steps = repeats.fold(samples.intervals("SzSbSzSfmSzSbSzS"), 80)
  expect outline(steps, none, "").trim_end() == `
    2 blocks of:
      2 sets of:
        2 reps of:
          0:30 at 150% - sprint
          between reps: 0:45 rest
        between sets: 3:00 at 40% - break
      between blocks: 3:20 ramp from 60% to 40% [easy]
      between blocks: 2:00 at 70%
    `
}
