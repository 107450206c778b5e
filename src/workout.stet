// A workout as timed intervals.
import unicode
import ./axes { Scale }
import ./units { Effort, Length, Seconds }

pub const default_title = "Workout"
pub const default_hard_from: Effort = 80

// A letter of any other width would put those after it under the wrong blocks on screen.
pub type Letter = Char where unicode.char_width(it) == 1

// What shortening may do to an interval.
pub type Role =
  | ordinary       // It's never trimmed, but can go whole: with a round or a rung, or by --skip.
  | locked         // It always stays whole.
  | easy(Seconds)  // It can go in the same ways, and can also be trimmed, down to this minimum.

// A ramp goes evenly from one effort to another. A level interval has the same effort for both.
pub data Interval {
  seconds: Length,
  from: Effort,
  to: Effort,
  name: Text = "",
  role: Role = :ordinary,
}

pub fn Interval.peak(self) -> Effort { max(@from, @to) }

pub fn Interval.is_hard(self, hard_from: Effort) -> Bool {
  claim result == (@from >= hard_from or @to >= hard_from)

  @peak() >= hard_from
}

pub fn Interval.differs_only_in_time(self, other: Interval) -> Bool {
  Interval { ..self, seconds: other.seconds } == other
}

pub data Workout {
  title: Text,
  intervals: List<Interval>,
  hard_from: Effort,

  // How the coach drew it.
  width: Size,
  scale: Scale,
  levels: List<Effort>,                // The efforts on the axis, going upward from 0%.
  letters: Map<Size, Letter> = Map(),  // The letter under each interval, by its position.
  used_letters: Set<Letter> = Set(),   // These include the letters of intervals that have gone.
}

// The letters of the intervals that keep some time, by their positions once the others have gone.
pub fn Workout.letters_left(self, kept: [Int]) -> Map<Size, Letter> {
  require kept.size == @intervals.size

  var left = Map<Size, Letter>(), position: Size = 0
  for at, seconds in kept {
    if seconds == 0 { continue }
    if @letters.get(at) is some(letter) { left[position] = letter }
    position += 1
  }

  left
}

pub fn total_seconds(intervals: [Interval]) -> Int {
  intervals.sum(interval => Int(interval.seconds))
}
