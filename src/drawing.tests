import unicode
import ./reading
import ./samples { Parts }
import ./workout { Role }

fn expect_reads_back(session: Workout) {
  found = reading.read_workout(draw(session))
  expect found.intervals == session.intervals
  expect found.title == session.title and found.hard_from == session.hard_from
}

// What's left with `kept` seconds of each interval, whether or not `fit` could cut it that way.
fn keeping(session: Workout, kept: [Int]) -> Workout {
  intervals = List
    .filled_by(kept.size, at => at)
    .filter(at => kept[at] > 0)
    .map(at => Interval { ..session.intervals[at], seconds: kept[at] })
  Workout { ..session, intervals, letters: session.letters_left(kept) }
}

test "a workout is drawn to the coach's scale" {
  expect draw(samples.session("wSrSrUzf")).trim_end() == `
    title: Sample

    150% |          #  #
    100% |          #  #  ///
     60% |//////////#  #  ### \\\\\\
     40% |################### ######
         +---------+---------+---------+
         0         5:00      10:00     15:00
          wwwwwwwwwws  s     aeeeeee

    w = "warm-up" locked
    s = "sprint"
    a = 0:45
    e = 3:20 easy min 1:40
    `
}

test "the coach's own letters are kept, even for a trimmed stretch" {
  drawn = `
    title: Letters

    90% |    #
    50% |#########
        +---------+
        0         5:00
         sssse7777

    s = easy
    e = "sprint"
    7 = "spin" easy
    `
  var session = reading.read_workout(drawn)
  expect draw(session) == "{drawn}\n"

  session.intervals[2].seconds = 50
  expect draw(session).ends_with("sssse7\n\ns = easy\ne = \"sprint\"\n7 = \"spin\" 0:50 easy\n")
}

test "of two letters with the same name and mark, each stays with its own interval" {
  session = reading.read_workout("9% |# #\n5% |###\n   +-+\n     2m\n    a b\n\na = 10s\nb = 20s")
  expect draw(keeping(session, [0, 60, 20])).ends_with("\nb = 0:20\n")
}

// Returns the letters and the legend, once `kept` seconds of each interval are redrawn.
fn relabeled(rows: Str, labels: Str, kept: [Int]) -> Text {
  session = keeping(reading.read_workout("{rows}\n    ++\n     1m\n     {labels}"), kept)
  expect_reads_back(session)
  lines = draw(session).lines()
  axis = lines.find_where(line => line.has('+')) else panic("a skyline has a time axis")
  lines[axis + 2..].join("\n").trim()
}

test "where blocks that shared a letter need different ones, the first keeps it" {
  (rows, labels) = ("60% |# # #\n40% |######", "xxxxxe\nx = easy\ne = locked")
  expect relabeled(rows, labels, [60, 30, 60, 30, 60, 0]) == "xaxax\n\nx = easy\na = 0:30 easy"
  expect relabeled(rows, labels, [30, 60, 60, 0, 0, 0]) == "xaa\n\nx = 0:30 easy\na = easy"
  expect relabeled(rows, labels, [60, 0, 60, 60, 0, 0]) == "xax\n\nx = easy\na = easy"
}

test "blocks go on sharing a letter, if one label will do for them all" {
  expect relabeled("40% |####", "xyxx\nx =\ny =", [60, 60, 120]) == "xyxx\n\nx =\ny = 1:00"
  expect relabeled("60% |  ##\n40% |####", "xyyx\nx =\ny =", [60, 60, 60, 60])
    == "xyyx\n\nx = 1:00\ny ="

  ramps = `x = "climb" 40%-60%`
  expect relabeled("60% |// /\n40% |####", "xy x\n{ramps}\ny = 40%-60%", [60, 60, 60, 60])
    == "xy x\n\n{ramps}\ny = 40%-60%"
}

test "a block that had no letter doesn't get one of the coach's, even one that's gone" {
  expect relabeled("60% |# # #\n40% |#####", " a  b\na =\nb = 20s", [60, 0, 60, 60, 0])
    == "cd\n\nc = 1:00\nd = 1:00"
}

test "a row stays, even if nothing reaches it any more" {
  expect draw(samples.session("r")).contains("150% |\n100% |\n 60% |\n 40% |##\n")
}

// Returns the seconds in a column, once a session that was `width` wide is redrawn `columns` long.
fn redrawn_scale(width: Size, columns: Int) -> Int {
  intervals: List<Interval> = [Interval { seconds: columns * 30, from: 40, to: 40 }]
  reading.read_workout(draw(Workout { ..samples.session(""), intervals, width })).scale
}

test "the scale is kept until the time needs more columns than both 120 and the original" {
  expect redrawn_scale(10, 120) == 30 and redrawn_scale(10, 121) == 60
  expect redrawn_scale(200, 200) == 30 and redrawn_scale(200, 201) == 60
}

test "repeating workouts read back" (parts: Parts) {
  expect_reads_back(samples.session(samples.spell(parts) + each("S", "z")))
}

// With few efforts and times, neighbors are often alike.
type Height = Int where 0 <= it <= 3
type RoleIndex = Int where 0 <= it <= 3
type FewSeconds = Int where 1 <= it <= 9
data Sketch { length: FewSeconds, from: Height, to: Height, is_named: Bool, role: RoleIndex }

test "any intervals read back" (sketches: List<Sketch>, scale: FewSeconds) {
  if sketches.is_empty() { return }

  roles: List<Role> = [:ordinary, :locked, :easy(0), :easy(1)]
  intervals = sketches.map(sketch => Interval {
    seconds: sketch.length,
    from: sketch.from * 30,
    to: sketch.to * 30,
    name: if sketch.is_named { " é: |= // " } else { "" },
    role: roles[sketch.role],
  })

  expect_reads_back(Workout { ..samples.session(""), intervals, scale, hard_from: 95 })
}

test "the hard level reads back, whether it's below the usual one or above" {
  expect_reads_back(Workout { ..samples.session("SrS"), hard_from: each(0, 79, 80, 81, 1_000_000) })
}

test "every pair of neighboring shapes reads back" {
  var intervals = List<Interval>()
  for _ in 0..2 {
    intervals.push(Interval { seconds: each(30, 90), from: each(0, 40, 60), to: each(0, 40, 60) })
  }

  expect_reads_back(Workout { ..samples.session(""), intervals })
}

test "steep ramps side by side get different letters, so that they aren't one that's filled in" {
  (from, to) = each((40, 100), (100, 40))
  ramp = Interval { seconds: each(30, 45), from, to, name: each("", "surge") }
  expect_reads_back(Workout { ..samples.session(""), intervals: [ramp, ramp, ramp] })
}

test "a ramp is drawn straight enough to read back, however wide and tall" {
  ends = each((0, each(1..=12)), (each(1..=12), 0))
  intervals: List<Interval> = [Interval { seconds: each(1..=25), from: ends.0, to: ends.1 }]
  levels = List.filled_by(13, at => Effort(at))
  expect_reads_back(Workout { ..samples.session(""), intervals, levels, scale: 1 })
}

test "neighbors that both need their time as a label don't share a letter" {
  expect_reads_back(Workout {
    ..samples.session(""),
    intervals: [40, 40, 60, 60].map(effort => Interval { seconds: 60, from: effort, to: effort }),
  })
}

test "times that are as wide as the gap between ticks don't run together" {
  intervals: List<Interval> = [Interval { seconds: 30 * 360_000, from: 40, to: 40 }]
  expect_reads_back(Workout { ..samples.session(""), intervals, scale: 360_000 })
}

test "more labels than the alphabet has read back" {
  intervals = List.filled_by(200, at => Interval { seconds: at + 1, from: 50, to: 50 })
  expect_reads_back(Workout { ..samples.session(""), intervals })
}

test "letters line up with their blocks on screen, however many are needed" {
  set_time_limit(120s)

  // There are about 3,000 letters before the first wide one.
  intervals = List.filled_by(3200, at => Interval { seconds: 30, from: 40, to: 40, name: "{at}" })
  skyline = draw(Workout { ..samples.session(""), intervals, width: 3200 })
  (bottom_row, letters) = (skyline.lines()[5], skyline.lines()[8])
  expect letters.chars.all(letter => unicode.char_width(letter) == 1)
  expect unicode.display_width(letters) == bottom_row.size
  expect reading.read_workout(skyline).intervals == intervals
}

test "a very long interval is drawn at a coarser scale" {
  intervals: List<Interval> = [Interval { seconds: units.max_seconds, from: 0, to: 1_000_000 }]
  session = Workout { ..samples.session(""), intervals, scale: each(1, 7, units.max_seconds) }
  expect_reads_back(session)
  expect draw(session).lines().all(line => line.size < 150)
}
