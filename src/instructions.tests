import ./samples { Level, Parts }

// Follows the written lines as a client would, and returns the intervals that they do.
fn follow(lines: [Str]) -> List<Text> {
  var done = List<Text>(), at: Size = 0
  while at < lines.size {
    line = lines[at]
    at += 1
    if not line.ends_with(" of:") {
      done.push(line)
      continue
    }

    var body = List<Str>(), between = List<Text>()
    while lines.get(at)?.strip_prefix("  ") is some(inner) {
      if inner.starts_with("between ") {
        between.push(inner.cut_text(": ").1 else panic("no colon"))
      } else {
        body.push(inner)
      }

      at += 1
    }

    for round in 0..(line.cut(' ').0.to_int() else panic("no count")) {
      if round > 0 { done.extend(between) }
      done.append(follow(body))
    }
  }

  done
}

// These are written out, so that a slip in `describe` can't be on both sides of a test.
table line_for(letter: Char) -> Str {
  'S'  => "0:30 at 150% - sprint"
  'T'  => "4:00 at 100%"
  'U'  => "1:30 ramp from 60% to 100%"
  'L'  => "0:10 at 150% [locked]"
  'r'  => "1:00 at 40%"
  'b'  => "3:00 at 40% - break"
  'm'  => "2:00 at 70%"
  'z'  => "0:45 rest"
  'e'  => "5:00 at 60% [easy]"
  'f'  => "3:20 ramp from 60% to 40% [easy]"
  'w'  => "5:00 ramp from 40% to 60% - warm-up [locked]"
  else => "no such letter"
}

test "following the written repeats gives every interval, in order" (parts: Parts, level: Level) {
  letters = samples.spell(parts)
  written = outline(repeats.fold(samples.intervals(letters), level.hard_from), none, "")
  expect follow(written.lines()) == letters.char_list().map(letter => "{line_for(letter)}")
}

test "the flat list has every interval, starting when the one before it ends" (parts: Parts) {
  letters = samples.spell(parts).char_list()
  written = timeline(samples.intervals(samples.spell(parts)), none)
  expect written.lines().size == letters.size

  var elapsed = 0
  for at, line in written.lines() {
    (start, description) = line.trim_start().cut_text("  ")
    expect units.parse_time(start) == elapsed and description == line_for(letters[at])
    elapsed += samples.intervals("{letters[at]}")[0].seconds
  }
}

test "rounds are called reps, sets and blocks" {
  steps = repeats.fold(samples.intervals("SzSbSzSfmSzSbSzS"), 80)
  expect outline(steps, none, "").trim_end() == `
    2 blocks of:
      2 sets of:
        2 reps of:
          0:30 at 150% - sprint
          between reps: 0:45 rest
        between sets: 3:00 at 40% - break
      between blocks: 3:20 ramp from 60% to 40% [easy]
      between blocks: 2:00 at 70%
    `
}
