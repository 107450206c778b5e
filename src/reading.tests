import unicode
import ./drawing
import ./fitting { DoesNotFit }
import ./workout { Role }

const steady = `
  title: Steady | 1: base
  // The gap is a rest.

  90% |      ###
      |  //#####   \
  50% |##########  #
      +---------+
      0         5:00
  `

test "widths become times, and heights become efforts" {
  found = read_workout(steady)
  expect found.title == "Steady | 1: base"
  expect found.intervals.map(it => (Int(it.seconds), Int(it.from), Int(it.to))) == [
    (60, 50, 50),
    (60, 50, 70),
    (60, 70, 70),
    (90, 90, 90),
    (30, 50, 50),
    (60, 0, 0),
    (30, 70, 50),
  ]
}

test "a file that isn't laid out as one skyline is refused" {
  expect read_workout("") fails Mistake { line: none, .. }
  expect read_workout("5% |#\n   +-+") fails Mistake { line: some(2), .. }
  expect read_workout("5% |\n   +-+\n     2m") fails Mistake { line: some(2), .. }
  expect read_workout("9% |#\n\n5% |#\n   +-+\n     2m") fails Mistake { line: some(1), .. }
  expect read_workout("5% |#\n   +-+\n     2m\n\n5% |#") fails Mistake { line: some(5), .. }
  expect read_workout("tite: a\n5% |#\n   +-+\n     2m") fails Mistake { line: some(1), .. }
  expect read_workout("title: a\n{steady}") fails Mistake { line: some(2), .. }
}

test "a setting can touch the skyline, above it or below" {
  found = read_workout("title: a | b\n5% |#\n   +-+\n     2m\nhard: 70%")
  expect found.title == "a | b" and found.hard_from == 70 and found.intervals.size == 1
}

test "an interval that's too long to count is refused" {
  expect read_workout("5% |##\n   ++\n    999999999s") fails Mistake { line: some(2), .. }
}

const labeled = `
  hard: 95%
  100% |    # #
   50% |//#########
       +---+
       0   2:00
        wwww s eeccr

  w = "warm-up: a | b = c", locked
  s = 20s "float" 92%
  e = easy min 45s
  c = locked
  r =
  `

test "labels name, lock and split blocks, and give exact times and efforts" {
  name = "warm-up: a | b = c"
  found = read_workout(labeled)
  expect found.hard_from == 95
  expect found.intervals == [
    Interval { seconds: 60, from: 0, to: 50, name, role: :locked },
    Interval { seconds: 60, from: 50, to: 50, name, role: :locked },
    Interval { seconds: 30, from: 100, to: 100 },
    Interval { seconds: 20, from: 92, to: 92, name: "float" },
    Interval { seconds: 30, from: 100, to: 100 },
    Interval { seconds: 60, from: 50, to: 50, role: :easy(45) },
    Interval { seconds: 60, from: 50, to: 50, role: :locked },
    Interval { seconds: 30, from: 0, to: 0 },
  ]
}

test "a letter gives its name and mark to every block that it runs under" {
  pairs = each(1, 2, 3, 10, 100)
  (mark, role) = each(("locked", Role.locked), ("easy", Role.easy(0)))
  (top, bottom, letters) = ("# ".repeat(pairs), "##".repeat(pairs), "ww".repeat(pairs))
  file = "70% |{top}\n50% |{bottom}\n    ++\n     1s\n     {letters}\nw = \"openers\" {mark}"
  expect read_workout(file).intervals
    == [70, 50]
      .map(effort => Interval { seconds: 1, from: effort, to: effort, name: "openers", role })
      .repeat(pairs)
}

fn verdict(file: Str) -> Text {
  _ = read_workout(file) catch mistake { return mistake.describe("") }
  "accepted"
}

// Returns why the file is refused after one edit.
fn refusal(before: Str, after: Str) -> Text { verdict(labeled.replace(before, after)) }

test "a lock that wouldn't hold is refused" {
  expect refusal("c = locked", "c = lockd").starts_with(":11: unexpected 'lockd'")
  expect refusal("eeccr", "eerrr") == ":11: c isn't written under the skyline"
  expect refusal("wwww", "www ") == ":6:10: a block needs a letter under every column, or none"
  expect refusal("wwww", " www") == ":6:8: a block needs a letter under every column, or none"
  expect refusal("c = locked", "c = locked easy").contains("either locked or easy")
  expect refusal("r =", "c =") == ":12: c is defined twice"
}

test "a label that doesn't suit its block is refused" {
  expect refusal("\", locked", "\" 5m").contains("runs under several")
  expect refusal("92%", "50%-60%").contains("doesn't slope")
  expect refusal("min 45s", "95%").contains("counts as hard")
  expect refusal("min 45s", "min 61s").contains("longer than the stretch")
}

test "meters under several blocks get the same advice, but a misplaced letter keeps its own" {
  expect refusal("\", locked", "\" 400m").starts_with(":8: m means minutes")
  expect refusal("\", locked", "\" 20m").contains("runs under several")
  expect read_workout("5% |###\n   +-+\n     1m\n    w\nw = 10m") fails Mistake {
    line: some(4),
    ..,
  }
}

test "a label that can't be read is refused" {
  expect refusal("20s", each("0s", "20", "20s 30s", "min", "min 5s", "9%%", "\""))
    .starts_with(":9:")
  expect refusal("r =", "* =").contains("a letter or a digit")
  expect refusal("ccr", "ccx").starts_with(":6:18: say what x means")
  expect refusal(" wwww", "wwwww").contains("left of the skyline")
  expect refusal("hard: 95%", "hard: 95").starts_with(":1:")
}

test "a letter labels just the blocks that it's under on screen, or is refused" {
  // These are narrow, wide, of no width, and not letters at all.
  letter = each("wéж7ｱ热한ｗ７\u{1161}\u{301}🔥".char_list())
  file = "70% |##\n50% |####\n    ++\n     1s\n     {letter}{letter}\n{letter} = locked"
  if unicode.display_width("{letter}{letter}") == 2 {
    expect read_workout(file).intervals.map(it => (Int(it.seconds), it.role))
      == [(2, Role.locked), (2, Role.ordinary)]
  } else {
    expect verdict(file).starts_with(":6: {letter} isn't one column wide")
    expect verdict(file.cut_last('\n').0).starts_with(":5:6: {letter} isn't one column wide")
  }
}

type Width = Int where 1 <= it <= 12
type ColumnSeconds = Int where 1 <= it <= 90
type Shape = level | ramp | rest
data Rep { shape: Shape, width: Width }
type Reps = List<Rep> where 1 <= it.size <= 3

// Draws each rep after a taller column, with an r under it. The label is on line 6.
fn reps_file(reps: [Rep], scale: Int, label: Str) -> Text {
  var top = "", bottom = "", letters = ""
  for rep in reps {
    top += "#" + " ".repeat(rep.width)
    bottom += "#" + ["#", "/", " "][Int(rep.shape)].repeat(rep.width)
    letters += " " + "r".repeat(rep.width)
  }

  "90% |{top}\n50% |{bottom}\n    ++\n     {scale}s\n     {letters}\nr = {label}"
}

fn rep_seconds(file: Str) -> List<Int> {
  read_workout(file).intervals.filter(it => it.from != 90).map(it => Int(it.seconds))
}

test "a time that could be meters never makes a block or a rest over ten times as long" (
  reps: Reps,
  scale: ColumnSeconds,
) {
  // These are on both sides of each rep's limit.
  minutes = max(each(reps).width * scale / 6 + each(0, 1, 400), 1)
  file = reps_file(reps, scale, each("{minutes}m", "\"rep\" locked, 0{minutes}m"))
  if reps.all(rep => minutes * 60 <= rep.width * scale * 10) {
    expect rep_seconds(file) == List.filled(reps.size, minutes * 60)
  } else {
    expect read_workout(file) fails Mistake { line: some(6), .. }
  }
}

test "a time that can't be meters may be any length" {
  time = each("6:40:00", "400:00", "6h40m", "0h400m", "400m0s", "24000s", "\"400m\" 24000s")
  expect rep_seconds(reps_file([Rep { shape: each(Shape.all), width: 1 }], 1, time)) == [24000]
}

test "a min in minutes isn't limited by its block's width" {
  file = reps_file([Rep { shape: :level, width: 1 }], 1, "7h easy min 400m")
  expect read_workout(file).intervals[1]
    == Interval { seconds: 25200, from: 50, to: 50, role: :easy(24000) }
}

// Ten minutes below 55%, and then a kick. As one even ramp it would be at 145% before the kick.
const bent = `
  150% |                    /
  130% |                    /
  110% |                    /
   90% |                    /
   70% |                    /
   55% |////////////////////#
   40% |#####################
       +---------+---------+
       0         5:00      10:00
  `

test "a ramp that bends is refused at the bend" {
  expect read_workout(bent) fails Mistake { line: some(8), column: some(27), .. }
}

test "a bend is found wherever its ramp comes, among blocks and among letters" {
  // These go on the bottom row, after a slash and a rest that may have other letters.
  before = each("##", "  ", "\\\\", "# //#")
  after = each("", "##", " //")
  rows = bent.lines()[..7].map(row => {
    if row.starts_with(" 40%") {
      row.replace("|", "|\\ {before}") + after
    } else {
      row.replace("|", "|  {" ".repeat(before.size)}")
    }
  })

  rest = "b".repeat(before.size + 21 + after.size)
  letters = each("", "bb{rest}\nb = locked", "aa{rest}\na =\nb =", "a\na =")
  file = "{rows.join("\n")}\n     ++\n      1s\n      {letters}"
  expect verdict(file).starts_with(":8:{29 + before.size}: this ramp bends")
}

test "each part of a bent ramp is its own interval, once it has its own letter" {
  found = read_workout("{bent}\n      {"a".repeat(20)}b\na =\nb =")
  expect found.intervals
    == [Interval { seconds: 600, from: 40, to: 55 }, Interval { seconds: 30, from: 55, to: 150 }]
}

test "a ramp that's a little uneven is still one ramp" {
  stairs: Stairs =
    each([:gentle(3), :gentle(5), :gentle(3)], [:gentle(6), :gentle(12)], [:gentle(1), :steep(4)])
  expect read_workout(ramp_file(corners(stairs, each(true, false)))).intervals.size == 1
}

test "across uneven rows, a ramp may be straight by its rows or by its efforts" {
  rows = each("90% |    ////\n10% |////####", "90% | ///////\n10% |/#######")
  expect read_workout("{rows}\n    ++\n     1s").intervals
    == [Interval { seconds: 8, from: 0, to: 90 }]
}

// One steady climb, of which the first three minutes are locked.
const divided = `
  70% |//////////
  40% |##########
      +---------+
      0         5:00
       wwwwwweeee

  w = locked
  e = easy
  `

test "letters that change partway along a row of slashes are refused" {
  expect read_workout(divided) fails Mistake { line: some(5), column: some(12), .. }
}

test "letters may change partway along a row of slashes if both say their efforts" {
  half = divided.replace("locked", "locked 40%-58%")
  expect read_workout(each(half, divided.replace("easy", "easy 58%-70%"))) fails Mistake { .. }
  expect read_workout(half.replace("easy", "easy 58%-70%")).intervals == [
    Interval { seconds: 180, from: 40, to: 58, role: :locked },
    Interval { seconds: 120, from: 58, to: 70, role: :easy(0) },
  ]
}

// A piece of a skyline that has one mistake. `lines` has its three rows, its letters and its label.
data Fault { stage: Int, lines: Text, message: Text }

const faults: List<Fault> = [
  Fault { stage: 1, lines: "  |//|//|  |", message: "read as several ramps" },
  Fault { stage: 1, lines: "  |# |##|aa|a = 1:00", message: "runs under several" },
  Fault { stage: 1, lines: "  |# |##|bb|b = 400m", message: "400m is over" },
  Fault { stage: 1, lines: " | |#|c|c = 10%-20%", message: "doesn't slope" },
  Fault { stage: 2, lines: "  |  |##|d |d =", message: "under every column" },
  Fault { stage: 3, lines: "        /|        /|////////#|         |", message: "this ramp bends" },
  Fault { stage: 4, lines: " | |#|e|e = 800m", message: "800m is over" },
]

test "of two mistakes, the one of the earlier stage is reported, or else the one on the left" {
  (first, second) = (each(faults), each(faults))
  if first == second { return }

  (left, right) = (first.lines.split('|').list(), second.lines.split('|').list())
  var file = ""
  for at, effort in [60, 40, 20] { file += "{effort}% |{left[at]} {right[at]}\n" }
  file += "    ++\n     1s\n     {left[3]} {right[3]}\n{left[4]}\n{right[4]}"
  reported = if second.stage < first.stage { second } else { first }
  expect verdict(file).contains(reported.message)
}

type Height = Int where 0 <= it <= 4

test "every second of a drawing has its column's effort" (heights: List<Height>, last: Height) {
  all = heights + [max(last, 1)]
  var file = ""
  for row in reverse 1..=4 {
    file += "{row * 20}% |{all.map(height => if height >= row { "#" } else { " " }).join("")}\n"
  }

  found = read_workout("{file}    +-+\n    0 6s").intervals
  expect found.flat_map(
    interval => List.filled(interval.seconds, (Int(interval.from), Int(interval.to)))
  ) == all.flat_map(height => List.filled(3, (height * 20, height * 20)))
}

// Slashes side by side in one row, or else one stack of them.
type Run = Int where 1 <= it <= 12
type Stair = gentle(Run) | steep(Run)
type Stairs = List<Stair> where 1 <= it.size <= 4

// Returns where the stairs meet, as (column, height), from the ramp's left end to its right.
fn corners(stairs: Stairs, is_up: Bool) -> List<(Int, Int)> {
  var found: List<(Int, Int)> = [(0, 0)], column = 0, height = 0
  for stair in stairs {
    column += if stair is :gentle(width) { width } else { 1 }
    height += if stair is :steep(rise) { rise } else { 1 }
    found.push((column, height))
  }

  if is_up { found } else { found.map(((at, climbed)) => (at, height - climbed)) }
}

// Draws slashes from corner to corner. A column is a second, and a row is 10%.
fn ramp_file(points: [(Int, Int)]) -> Text {
  var file = ""
  for row in reverse 1..=max(points[0].1, points[points.size - 1].1) {
    file += "{(row * 10).zero_pad(3)}% |"
    for at in 1..points.size {
      ((start, left), (end, right)) = (points[at - 1], points[at])
      slash = if left < right { "/" } else { "\\" }
      mark = if row > max(left, right) { " " } else if row > min(left, right) { slash } else { "#" }
      file += mark.repeat(end - start)
    }

    file += "\n"
  }

  "{file}     ++\n      1s\n"
}

// The effort that a client who follows the intervals is at, after this many seconds.
fn effort_after(intervals: [Interval], seconds: Int) -> F64 {
  var left = seconds
  for interval in intervals {
    if left <= interval.seconds {
      weighted = interval.from * (interval.seconds - left) + interval.to * left
      return F64(weighted) / F64(interval.seconds)
    }

    left -= interval.seconds
  }

  panic("the time is within the workout")
}

test "a ramp is refused, or else takes a client to what's drawn, within a column or half a row" (
  stairs: Stairs,
  is_up: Bool,
) {
  points = corners(stairs, is_up)
  found = read_workout(ramp_file(points)) catch Mistake(_) {
    expect stairs.any(stair => stair != stairs[0])
    return
  }

  for (column, height) in points[1..points.size - 1] {
    drawn = F64(height * 10)
    before = effort_after(found.intervals, column - 1)
    now = effort_after(found.intervals, column)
    after = effort_after(found.intervals, column + 1)
    expect (now - drawn).abs() <= 5.0 or min(before, after) <= drawn <= max(before, after)
  }
}

test "letters can divide a ramp, but never change its efforts" {
  (run, rows) = (each(1..=4), each(1..=3))
  points = corners(List.filled(rows, Stair.gentle(run)), each(true, false))
  (width, cut) = (run * rows, each(1..12))
  if cut >= width { return }

  plain = ramp_file(points)
  lettered = "{plain}      {"a".repeat(cut)}{"b".repeat(width - cut)}\na =\nb = locked"
  found = read_workout(lettered) catch Mistake(_) {
    expect cut % run != 0
    return
  }

  for second in 0..=width {
    expect effort_after(found.intervals, second)
      == effort_after(read_workout(plain).intervals, second)
  }
}

// A column of slashes, which stand on `solid` rows of #.
type Slashes = Int where 1 <= it <= 3
data Stack { is_up: Bool, solid: Height, slashes: Slashes, has_letter: Bool }
type Stacks = List<Stack> where 2 <= it.size <= 4

fn Stack.mark(self, row: Int) -> Str {
  if row > @solid + @slashes { return " " }
  if row <= @solid { "#" } else if @is_up { "/" } else { "\\" }
}

test "slashes that are side by side in a row are one ramp, unless a letter parts them" (
  stacks: Stacks,
) {
  rows = List.filled_by(7, at => stacks.map(stack => stack.mark(7 - at)).join(""))
  letters = stacks.map(stack => if stack.has_letter { "a" } else { " " }).join("")
  var file = ""
  for at, row in rows { file += "{7 - at}0% |{row}\n" }
  file += "    ++\n     1s\n     {letters}\n{if letters.has('a') { "a =" } else { "" }}"

  found = read_workout(file) catch Mistake { message, line, column } {
    if message.contains("fill in under a ramp") {
      // It points at such a pair, and not at a gentle ramp.
      (row, at) =
        (rows[(line else panic("it has a line")) - 1], (column else panic("and a column")) - 6)
      expect row[at - 1..at + 1] is "//" | "\\\\" and letters[at - 1] == letters[at]
      expect stacks[at - 1].slashes + stacks[at].slashes > 2
    }

    return
  }

  var at = 0
  for interval in found.intervals[..found.intervals.size - 1] {
    at += interval.seconds
    if letters[at - 1] == letters[at] {
      expect rows.all(row => row[at - 1..at + 1] is not "//" | "\\\\")
    }
  }
}

const example: [u8] = embed "../examples/sprints.sky"
const stray_marks = " \n#/\\|+-:=\"%09swé\t".char_list()

type Position = Int where 0 <= it < 2000
type Damage = overwrite(Position, u8) | insert(Position, u8) | delete(Position) | cut(Position)

test "a damaged file is refused, or else is refitted and drawn exactly" (
  first: Damage,
  second: Damage?,
  use_labeled: Bool,
  minutes: u8,
) {
  var chars = if use_labeled { labeled.char_list() } else { example.utf8_lossy().char_list() }
  for damage in [some(first), second].filter_map(damage => damage) {
    if chars.is_empty() { break }

    match damage {
      :overwrite(at, mark) => chars[at % chars.size] = stray_marks[mark % stray_marks.size]
      :insert(at, mark) => chars.insert(at % chars.size, stray_marks[mark % stray_marks.size])
      :delete(at) => _ = chars.remove(at % chars.size)
      :cut(at) => chars.truncate(at % chars.size)
    }
  }

  session = read_workout(chars.map(c => "{c}").join("")) catch Mistake(_) { return }
  short = fitting.fit(session, Int(minutes) * 60 + 1) catch DoesNotFit(_) { return }
  redrawn = drawing.draw(short.to_workout(session))
  expect read_workout(redrawn).intervals == short.intervals
}
