// Decides which blocks of a new skyline get a letter, which letter, and what the legend says of it.
// `choose_labels` has the rule for whether a block gets one, and `Legend.letter_for` for which.
import unicode
import ./axes { Scale }
import ./labels { Meaning }
import ./silhouette { Column }
import ./units { Effort, clock }
import ./workout { Interval, Letter, Workout }

// The letter under each interval, and the lines of the legend.
pub data Lettering { letters: List<Letter?>, legend: List<Text> }

// One interval as it's drawn, with the letter that the coach gave it.
type Block { interval: read Interval, columns: [Column], given: Letter? }

// `shapes` has the columns that are drawn for each interval.
pub fn choose(session: Workout, shapes: [List<Column>], scale: Scale) -> Lettering {
  blocks = List.filled_by(shapes.size, at => Block {
    interval: session.intervals[at],
    columns: shapes[at],
    given: session.letters.get(at),
  })

  var legend = Legend { coach_letters: session.used_letters }, letters = List<Letter?>()
  for at, label in choose_labels(blocks, scale) {
    letters.push(label.map(meaning => {
      must_change =
        at > 0 and (meaning.is_for_one_block() or run_together(blocks[at - 1], blocks[at]))
      legend.letter_for(blocks[at].given, meaning, if must_change { letters[at - 1] } else { none })
    }))
  }

  Lettering { letters, legend: legend.lines }
}

// A block gets a label if there's something to say that the picture can't show, or else if it's
// hidden. A hidden block's label is its time, or is empty if a time would split the coach's letter.
fn choose_labels(blocks: [Block], scale: Scale) -> List<Meaning?> {
  needs_efforts = find_divided_ramps(blocks)
  unshown = List.filled_by(blocks.size, at => what_is_unshown(blocks[at], scale, needs_efforts[at]))
  is_hidden = find_hidden(blocks, unshown)
  untimed = find_untimed_letters(blocks, is_hidden)
  List.filled_by(blocks.size, at => {
    if not is_hidden[at] { return unshown[at] }
    if blocks[at].given is some(letter) and untimed.has(letter) { return Meaning {} }
    Meaning { seconds: blocks[at].interval.seconds }
  })
}

// A picture can't show a name, a mark, or a time that isn't whole columns.
fn what_is_unshown(block: Block, scale: Scale, needs_efforts: Bool) -> Meaning? {
  Interval { seconds, from, to, name, role } = block.interval
  meaning = Meaning {
    name,
    seconds: if block.columns.size * scale != seconds { seconds } else { none },
    role,
    efforts: if needs_efforts { (from, to) } else { none },
  }

  if meaning == Meaning {} { none } else { meaning }
}

// Ramps that meet partway along a row of slashes have to say where they start and end. Equal ramps
// that share their letter say so too, so that they can go on sharing it.
fn find_divided_ramps(blocks: [Block]) -> List<Bool> {
  var is_divided = List.filled(blocks.size, false)
  for at in 1..blocks.size {
    if blocks[at].first().shares_row(blocks[at - 1].last()) {
      is_divided[at - 1] = true
      is_divided[at] = true
    }
  }

  var shared = Set<(Letter?, Effort, Effort)>()
  for at, block in blocks {
    if is_divided[at] and block.given is not none { shared.add(block.lettered_ramp()) }
  }

  List.filled_by(blocks.size, at => is_divided[at] or shared.has(blocks[at].lettered_ramp()))
}

// A block with nothing to say is hidden if it's a final rest, or would be read as one with its
// neighbor. Where only their slashes overlap, the neighbor's letter is enough to part them.
fn find_hidden(blocks: [Block], unshown: [Meaning?]) -> List<Bool> {
  var is_hidden = List.filled(blocks.size, false)
  for at in 1..blocks.size {
    (left, right) = (blocks[at - 1].last(), blocks[at].first())
    (is_left_plain, is_right_plain) = (unshown[at - 1] is none, unshown[at] is none)
    if right.continues(left) or (right.overlaps(left) and is_left_plain and is_right_plain) {
      if is_left_plain { is_hidden[at - 1] = true }
      if is_right_plain { is_hidden[at] = true }
    }
  }

  last = blocks.size - 1
  if last >= 0 and blocks[last].interval.peak() == 0 and unshown[last] is none {
    is_hidden[last] = true
  }

  is_hidden
}

// Hidden blocks can't share a letter that has a time if they're side by side, or differ in time.
fn find_untimed_letters(blocks: [Block], is_hidden: [Bool]) -> Set<Letter> {
  var previous = Map<Letter, Size>(), untimed = Set<Letter>()
  for at, block in blocks {
    if not is_hidden[at] { continue }

    letter = block.given else continue
    if previous.get(letter) is some(before)
        and (before == at - 1 or blocks[before].interval.seconds != block.interval.seconds) {
      untimed.add(letter)
    }

    previous[letter] = at
  }

  untimed
}

fn Block.first(self) -> Column { @columns[0] }

fn Block.last(self) -> Column { @columns[@columns.size - 1] }

fn Block.lettered_ramp(self) -> (Letter?, Effort, Effort) { (@given, @interval.from, @interval.to) }

// They can't be read as two blocks unless their letters differ.
fn run_together(left: Block, right: Block) -> Bool {
  right.first().continues(left.last()) or right.first().overlaps(left.last())
}

// Blocks are alike if the coach gave them the same letter, or none, and they have the same label.
type Alike { given: Letter?, meaning: Meaning }

type Legend {
  coach_letters: Set<Letter>,
  lines: List<Text> = [],
  letters: Map<Alike, List<Letter>> = Map(),
  taken: Set<Char> = Set(),
}

// Blocks that are alike share a letter, or take turns with two where one has to differ from the
// letter before it, which is then `to_avoid`. The coach's letter stays with the first block that
// had it. Any other letter is one that the coach didn't use.
fn Legend.letter_for(edit self, given: Letter?, meaning: Meaning, to_avoid: Letter?) -> Letter {
  alike = Alike { given, meaning }
  if @letters.get(alike)?.first_where(letter => letter != to_avoid) is some(letter) {
    return letter
  }

  text = describe(meaning)
  letter = if given is some(own) and not @taken.has(own) { own } else { @new_letter(text) }
  @letters.get_or_insert(alike, []).push(letter)
  @taken.add(letter)
  @lines.push("{letter} = {text}")
  letter
}

// Prefers a letter of the label itself, such as w for a warm-up.
fn Legend.new_letter(self, label: Str) -> Letter {
  for key in "{label.lower_ascii()}abcdefghijklmnopqrstuvwxyz".chars {
    if key is 'a'..='z' and @if_free(key) is some(letter) { return letter }
  }

  for code in u32('A')..=0x10ffff {
    if Char.of(code) is some(key) and @if_free(key) is some(letter) { return letter }
  }

  panic("a workout has fewer labels than Unicode has narrow letters")
}

fn Legend.if_free(self, key: Char) -> Letter? {
  if not unicode.is_letter(key) or @taken.has(key) or @coach_letters.has(key) { return none }
  Letter.of(key)
}

fn describe(meaning: Meaning) -> Text {
  var words = List<Text>()
  if not meaning.name.is_empty() { words.push("\"{meaning.name}\"") }
  if meaning.seconds is some(seconds) { words.push(clock(seconds)) }
  match meaning.role {
    :ordinary => {}
    :locked => words.push("locked")
    :easy(0) => words.push("easy")
    :easy(minimum) => words.push("easy min {clock(minimum)}")
  }

  if meaning.efforts is some((from, to)) { words.push("{from}%-{to}%") }
  words.join(" ")
}
