// Reads the letters under a skyline, and the legend that says what each one means.
//
//   wwwwww s s s eeee
//   w = "warm-up" locked
//   s = "sprint" 20s 160%
//   e = easy min 1m
import unicode
import ./source { Line, Mistake }
import ./units { Effort, Length, Seconds, clock }
import ./workout { Interval, Letter, Role }

// What a letter's line in the legend says, after the =.
pub data Meaning {
  name: Text = "",
  seconds: Length? = none,
  role: Role = :ordinary,
  efforts: (Effort, Effort)? = none,
}

// A letter with a time or an effort can't run under several blocks.
pub fn Meaning.is_for_one_block(self) -> Bool {
  @seconds is not none or @efforts is not none or (@role is :easy(minimum) and minimum > 0)
}

pub type Label {
  pub readonly key: Letter,
  line: Line,
  meaning: Meaning,
  may_be_meters: Bool,  // Its time is only a number and m.
}

// A run of columns that have the same letter under them, or no letter.
pub data Span { start: Size, end: Size, label: Label? }

pub fn Span.has_exact_effort(self) -> Bool {
  @label is some(label) and label.meaning.efforts is not none
}

const separators = ascii_set(" ,")

pub fn is_definition(line: Line) -> Bool {
  line.text.cut('=') is (key, some(_)) and key.trim().char_count() == 1
}

// Splits at least `width` columns into spans. The first column is at position `start` of the line.
pub fn read_spans(letters: Line?, legend: [Line], start: Size, width: Size) -> List<Span> {
  labels = read_legend(legend)
  var keys = List<Char>()
  if letters is some(line) {
    for at, key in line.text.char_list() {
      if key != ' ' and at < start { fail line.mistake_at(at, "{key} is left of the skyline") }
      if Letter.of(key) is none { fail line.mistake_at(at, wrong_width(key)) }
      if key != ' ' and not labels.has(key) {
        fail line.mistake_at(at, "say what {key} means, on a line such as {key} = easy")
      }

      if at >= start { keys.push(key) }
    }
  }

  // Otherwise a coach could believe that something was locked when it wasn't.
  for key, label in labels {
    if not keys.has(key) {
      fail label.line.mistake("{key} isn't written under the skyline")
    }
  }

  keys.grow_to(width, ' ')
  var spans = List<Span>(), at: Size = 0
  for run in keys.chunks_by(key => key) {
    spans.push(Span { start: at, end: at + run.size, label: labels.get(run[0]) })
    at += run.size
  }

  spans
}

fn read_legend(lines: [Line]) -> Map<Char, Label> {
  var labels = Map<Char, Label>()
  for line in lines {
    (before, some(text)) = line.text.cut('=') else panic("a definition has an =")
    written = before.trim().char_list()[0]
    key = Letter.of(written) else fail line.mistake(wrong_width(written))
    if not (unicode.is_letter(key) or key.is_digit()) {
      fail line.mistake("a label is a letter or a digit")
    }

    if labels.has(key) { fail line.mistake("{key} is defined twice") }
    labels[key] = read_label(key, line, text)
  }

  labels
}

fn wrong_width(key: Char) -> Text { "{key} isn't one column wide, so use another letter" }

// A name has to be in quotes, so that a misspelled `locked` can't pass for one.
fn read_label(key: Letter, line: Line, text: Str) -> Label {
  (name, rest) = match text.split('"').list() {
    [all] => ("", "{all}")
    [before, name, after] => ("{name}", "{before} {after}")
    else => fail line.mistake("a label can have one name, in double quotes")
  }

  var meaning = Meaning { name }, may_be_meters = false, minimum: Seconds? = none
  var words = rest.split_in(separators).filter(word => not word.is_empty()).reversed()
  while words.pop() is some(word) {
    if word is "locked" | "easy" {
      if meaning.role != :ordinary { fail line.mistake("a label is either locked or easy, once") }
      meaning.role = if word == "locked" { :locked } else { :easy(0) }
    } else if word == "min" and minimum is none {
      time = words.pop() else fail line.mistake("min needs a time, as in min 2m")
      minimum = read_time(line, time)
    } else if word.ends_with("%") and meaning.efforts is none {
      meaning.efforts = read_efforts(line, word)
    } else if word[0].is_digit() and not word.ends_with("%") and meaning.seconds is none {
      meaning.seconds = read_time(line, word)
      may_be_meters = word.strip_suffix("m")?.parse_digits(10) is not none
    } else {
      fail line.mistake(
        "unexpected '{word}': a label has a \"name\", a time, an effort, and locked or easy"
      )
    }
  }

  if minimum is some(seconds) {
    if meaning.role is not :easy(_) { fail line.mistake("only an easy stretch has a min") }
    meaning.role = :easy(seconds)
  }

  Label { key, line, meaning, may_be_meters }
}

fn read_time(line: Line, word: Str) -> Length {
  if units.parse_time(word) is some(seconds) and seconds > 0 { return seconds }
  fail line.mistake("expected a time such as 45s or 2:30, not '{word}'")
}

fn read_efforts(line: Line, word: Str) -> (Effort, Effort) {
  (first, second) = word.cut('-')
  if (units.parse_effort(first), units.parse_effort(second else first)) is (some(from), some(to)) {
    return (from, to)
  }

  fail line.mistake("expected an effort such as 105% or 55%-75%, not '{word}'")
}

// A runner's 400m is meters, which shows as a time that's far longer than the seconds `drawn`.
pub fn Label.find_distance(self, drawn: Int) -> Mistake? {
  seconds = try @meaning.seconds
  if not @may_be_meters or seconds <= drawn * 10 { return none }

  word = "{seconds / 60}m"
  @line.mistake(
    "m means minutes, and {word} is over ten times the {clock(drawn)} that's drawn. "
      + "Write {clock(seconds)} if you meant that, or put a distance in the name, as in \"{word}\""
  )
}

// Puts the label on the intervals above one run of its letter.
pub fn Label.apply(self, edit intervals: List<Interval>, hard_from: Effort) {
  // A lock covers all of them, however many there are.
  claim intervals.size == (old intervals).size
  claim if succeeds {
    every interval in intervals { interval.role == @meaning.role }
  }

  if intervals.size > 1 and @meaning.is_for_one_block() {
    fail @line.mistake("a time or an effort is for one block, but this letter runs under several")
  }

  for edit interval in intervals {
    (from, to) = @meaning.efforts else (interval.from, interval.to)
    if (to - from).sign() != (interval.to - interval.from).sign() {
      fail @line.mistake("this effort doesn't slope the way that its block does")
    }

    interval = Interval {
      seconds: @meaning.seconds else interval.seconds,
      from,
      to,
      name: @meaning.name,
      role: @meaning.role,
    }

    if @meaning.role is :easy(minimum) {
      if interval.is_hard(hard_from) {
        fail @line.mistake("this is marked easy, but {hard_from}% and above counts as hard")
      }

      if minimum > interval.seconds { fail @line.mistake("min is longer than the stretch") }
    }
  }
}
