import ./samples { HardLevel, Parts, Pieces }

// Follows the written lines as a client would, and returns the intervals that they do.
fn follow(lines: [Str]) -> List<Text> {
  var done = List<Text>(), at: Size = 0
  while at < lines.size {
    line = lines[at]
    at += 1
    if not line.ends_with(" of:") and not line.ends_with(" rungs:") {
      done.push(line)
      continue
    }

    var body = List<Str>(), between = List<Text>()
    while lines.get(at)?.strip_prefix("  ") is some(inner) {
      if inner.starts_with("between ") {
        between.push(inner.cut_text(": ").1 else panic("no colon"))
      } else {
        body.push(inner)
      }

      at += 1
    }

    if line.ends_with(" rungs:") {
      (rungs, rests) = (body.flat_map(one_for_each_time), one_for_each_time(between[0]))
      expect line.ends_with(" of {rungs.size} rungs:") and between.size == 1
      expect rests.size == 1 or rests.size == rungs.size - 1
      for index, rung in rungs {
        if index > 0 {
          done.push(rests[if rests.size == 1 { 0 } else { index - 1 }])
        }

        done.push(rung)
      }

      continue
    }

    for round in 0..(line.cut(' ').0.to_int() else panic("no count")) {
      if round > 0 { done.extend(between) }
      done.append(follow(body))
    }
  }

  done
}

// Turns "1:00, 2:00 at 110%" into "1:00 at 110%" and "2:00 at 110%".
fn one_for_each_time(line: Str) -> List<Text> {
  times = line.split_text(", ").map(part => "{part}")
  effort = times[times.size - 1].cut(' ').1 else panic("no effort")
  times.map(time => "{time.cut(' ').0} {effort}")
}

// These are written out, so that a slip in `describe` can't be on both sides of a test.
table line_for(letter: Char) -> Str {
  'S'  => "0:30 at 150% - sprint"
  'T'  => "4:00 at 100%"
  'U'  => "1:30 ramp from 60% to 100%"
  'L'  => "0:10 at 150% [locked]"
  'r'  => "1:00 at 40%"
  'b'  => "3:00 at 40% - break"
  'm'  => "2:00 at 70%"
  'z'  => "0:45 rest"
  'e'  => "5:00 at 60% [easy]"
  'f'  => "3:20 ramp from 60% to 40% [easy]"
  'w'  => "5:00 ramp from 40% to 60% - warm-up [locked]"
  '1'  => "1:00 at 110%"
  '2'  => "2:00 at 110%"
  '3'  => "3:00 at 110%"
  '4'  => "4:00 at 110%"
  'q'  => "2:30 at 40%"
  else => "no such letter"
}

test "following the written repeats gives every interval, in order" (
  parts: Parts,
  level: HardLevel,
) {
  letters = samples.spell(parts)
  written = outline(repeats.fold(samples.intervals(letters), level.hard_from), none, "")
  expect follow(written.lines()) == letters.char_list().map(letter => "{line_for(letter)}")
}

test "the flat list has every interval, starting when the one before it ends" (parts: Parts) {
  letters = samples.spell(parts).char_list()
  written = timeline(samples.intervals(samples.spell(parts)), none)
  expect written.lines().size == letters.size

  var elapsed = 0
  for at, line in written.lines() {
    (start, description) = line.trim_start().cut_text("  ")
    expect units.parse_time(start) == elapsed and description == line_for(letters[at])
    elapsed += samples.intervals("{letters[at]}")[0].seconds
  }
}

test "rounds are called reps, sets and blocks" {
  steps = repeats.fold(samples.intervals("SzSbSzSfmSzSbSzS"), 80)
  expect outline(steps, none, "").trim_end() == `
    2 blocks of:
      2 sets of:
        2 reps of:
          0:30 at 150% - sprint
          between reps: 0:45 rest
        between sets: 3:00 at 40% - break
      between blocks: 3:20 ramp from 60% to 40% [easy]
      between blocks: 2:00 at 70%
    `
}

fn with_ladders(drawn: [Interval], hard_from: Effort = 80) -> Text {
  outline(samples.with_ladders(drawn, hard_from), none, "")
}

test "following the written ladders gives every interval, in order" (
  pieces: Pieces,
  level: HardLevel,
) {
  letters = samples.spell_pieces(pieces)
  written = with_ladders(samples.intervals(letters), level.hard_from)
  expect follow(written.lines()) == letters.char_list().map(letter => "{line_for(letter)}")
}

test "rungs share a line only if they differ in nothing but time" {
  var drawn = samples.intervals("3f2f1")
  expect with_ladders(drawn).trim_end() == `
    ladder of 3 rungs:
      3:00, 2:00, 1:00 at 110%
      between rungs: 3:20 ramp from 60% to 40% [easy]
    `

  (last, line) = each(
    (Interval { ..drawn[4], from: 120, to: 120 }, "1:00 at 120%"),
    (Interval { ..drawn[4], name: "kick" }, "1:00 at 110% - kick"),
    (Interval { ..drawn[4], role: :locked }, "1:00 at 110% [locked]"),
  )
  drawn[4] = last
  expect with_ladders(drawn).contains(":\n  3:00 at 110%\n  2:00 at 110%\n  {line}\n  between")
}

test "a ladder counts as reps, and lists every recovery unless all are equal" {
  expect with_ladders(samples.intervals("1r2r3q1b1r2r3q1m1r2r3q1b1r2r3q1")).trim_end() == `
    2 blocks of:
      2 sets of:
        pyramid of 4 rungs:
          1:00, 2:00, 3:00, 1:00 at 110%
          between rungs: 1:00, 1:00, 2:30 at 40%
        between sets: 3:00 at 40% - break
      between blocks: 2:00 at 70%
    `
}
