// Small workouts for tests, written with one letter for each interval. Capitals are hard.
import ./repeats { Step }
import ./units { Effort }
import ./workout { Interval, Workout }

const kinds: List<(Char, Interval)> = [
  ('S', Interval { seconds: 30, from: 150, to: 150, name: "sprint" }),
  ('T', Interval { seconds: 240, from: 100, to: 100 }),
  ('U', Interval { seconds: 90, from: 60, to: 100 }),
  ('L', Interval { seconds: 10, from: 150, to: 150, role: :locked }),
  ('r', Interval { seconds: 60, from: 40, to: 40 }),
  ('b', Interval { seconds: 180, from: 40, to: 40, name: "break" }),
  ('m', Interval { seconds: 120, from: 70, to: 70 }),
  ('z', Interval { seconds: 45, from: 0, to: 0 }),
  ('e', Interval { seconds: 300, from: 60, to: 60, role: :easy(0) }),
  ('f', Interval { seconds: 200, from: 60, to: 40, role: :easy(100) }),
  ('w', Interval { seconds: 300, from: 40, to: 60, name: "warm-up", role: :locked }),

  // These are for ladders. A digit is a rung of that many minutes, and q is r with more time.
  ('1', Interval { seconds: 60, from: 110, to: 110 }),
  ('2', Interval { seconds: 120, from: 110, to: 110 }),
  ('3', Interval { seconds: 180, from: 110, to: 110 }),
  ('4', Interval { seconds: 240, from: 110, to: 110 }),
  ('q', Interval { seconds: 150, from: 40, to: 40 }),

  // These are for skipping. d and k have the same name, in different letter cases.
  ('d', Interval { seconds: 100, from: 60, to: 60, name: "drills" }),
  ('k', Interval { seconds: 50, from: 40, to: 60, name: "Drills" }),
  ('j', Interval { seconds: 400, from: 50, to: 50, name: "jog home", role: :easy(200) }),
]

pub fn intervals(letters: Str) -> List<Interval> {
  letters.char_list().map(letter => {
    kind = kinds.first_where(kind => kind.0 == letter) else panic("no such letter")
    kind.1
  })
}

// Spells intervals in letters. One that's been trimmed is followed by its seconds.
pub fn letters(found: [Interval]) -> Text {
  spelled = found.map(interval => {
    kind = kinds.first_where(kind => kind.1 == interval)
      else kinds.first_where(kind => Interval { ..kind.1, seconds: interval.seconds } == interval)
      else panic("no such interval")
    if kind.1 == interval { "{kind.0}" } else { "{kind.0}{interval.seconds}" }
  })

  spelled.join("")
}

pub fn session(letters: Str) -> Workout {
  Workout {
    title: "Sample",
    intervals: intervals(letters),
    hard_from: 80,
    width: 100,
    scale: 30,
    levels: [0, 40, 60, 100, 150],
  }
}

// Folds the intervals, and then finds the ladders in what's left.
pub fn with_ladders(drawn: [Interval], hard_from: Effort = 80) -> List<Step> {
  repeats.find_ladders(repeats.fold(drawn, hard_from), hard_from)
}

// Lists each stretch from one hard interval through the next.
pub fn recoveries(found: [Interval], hard_from: Int) -> List<[Interval]> {
  hard = List
    .filled_by(found.size, at => at)
    .filter(at => found[at].from >= hard_from or found[at].to >= hard_from)
  List.filled_by(max(hard.size - 1, 0), at => found[hard[at]..hard[at + 1] + 1])
}

pub type Percent = Int where 1 <= it <= 100

// These are on both sides of the default, and at or just above the efforts of m, T and S.
pub table HardLevel | hard_from: Effort {
  at_m              | 70
  above_m           | 71
  usual             | 80
  at_t              | 100
  above_t           | 101
  above_s           | 151
}

// Random intervals seldom repeat, so generated tests build their workouts from these.
pub type Kind = Int where 0 <= it < 11
pub type Rounds = Int where 1 <= it <= 4
pub data Part { work: Kind, rest: Kind?, reps: Rounds, sets: Rounds, pause: Kind?, has_last: Bool }
pub type Parts = List<Part> where it.size <= 4

pub fn spell(parts: Parts) -> Text {
  spelled = parts.map(part => {
    set = repeat_letters("{kinds[part.work].0}", part.rest, part.reps, part.has_last)
    repeat_letters(set, part.pause, part.sets, part.has_last)
  })

  spelled.join("")
}

fn repeat_letters(body: Str, rest: Kind?, rounds: Rounds, has_last: Bool) -> Text {
  between = if rest is some(kind) { "{kinds[kind].0}" } else { "" }
  "{body}{between}".repeat(rounds - 1) + body + if has_last { between } else { "" }
}

pub table Gap | letter: Str {
  short       | "r"
  long        | "q"
  named       | "b"
  harder      | "m"
  rest        | "z"
  easy        | "f"
  locked      | "w"
}

// Random rungs are seldom in order, so a generated climb skips some of 1, 2, 3, 4, 4, 3, 2 and 1.
pub type Sets = Int where 1 <= it <= 3

pub data Climb {
  skips_up: [Bool; 4],
  skips_down: [Bool; 4],
  long_gaps: [Bool; 8],
  sets: Sets,
  pause: Gap,
}

pub type Piece = climb(Climb) | part(Part)
pub type Pieces = List<(Piece, Gap)> where it.size <= 3

pub fn spell_pieces(pieces: Pieces) -> Text {
  spelled = pieces.map(((piece, gap)) => match piece {
    :climb(climb) => spell_climb(climb) + gap.letter
    :part(part) => spell([part]) + gap.letter
  })

  spelled.join("")
}

fn spell_climb(climb: Climb) -> Text {
  rungs = [1, 2, 3, 4].filter(rung => not climb.skips_up[rung - 1])
    + [4, 3, 2, 1].filter(rung => not climb.skips_down[rung - 1])
  var set = ""
  for at, rung in rungs {
    if at > 0 {
      set += if climb.long_gaps[at] { "q" } else { "r" }
    }

    set += "{rung}"
  }

  List.filled(climb.sets, set).join(climb.pause.letter)
}

pub table Aside | letter: Str {
  drills        | "d"
  ramp          | "k"
  jog           | "j"
  walk          | "r"
  tempo         | "m"
  rest          | "z"
  easy          | "e"
}

// What's before or after the work. Each pair is repeated, and may end without its second.
pub data Pair { first: Aside, second: Aside, rounds: Sets, has_last: Bool }
pub type Pairs = List<Pair> where it.size <= 2

pub fn spell_pairs(pairs: Pairs) -> Text {
  spelled = pairs.map(pair => {
    List.filled(pair.rounds, pair.first.letter).join(pair.second.letter)
      + if pair.has_last { pair.second.letter } else { "" }
  })

  spelled.join("")
}

// These are close enough in time and effort that one often nearly makes up for another.
pub type Tens = Int where 2 <= it <= 7
pub type Minutes = Int where 1 <= it <= 3
pub data Rest { minutes: Minutes, from: Tens, to: Tens? }
pub type Rests = List<Rest> where it.size <= 3

pub fn Rest.interval(self) -> Interval {
  Interval { seconds: @minutes * 60, from: @from * 10, to: (@to else @from) * 10 }
}

// Every ramp in these samples rises by a number of percents that divides this.
const ticks_per_second = 600

// A slow model of "as easy": at least as much time at or below each effort, in tenths of a percent.
pub fn is_as_easy(left: [Interval], drawn: [Interval]) -> Bool {
  ends = (left + drawn).map(interval => Int(interval.peak()))
  for tenths in 0..=(ends.max() else 0) * 10 {
    if time_at_or_below(left, tenths) < time_at_or_below(drawn, tenths) { return false }
  }

  true
}

fn time_at_or_below(intervals: [Interval], tenths: Int) -> Int {
  intervals.sum(it => {
    (low, high) = (min(it.from, it.to) * 10, max(it.from, it.to) * 10)
    ticks = it.seconds * ticks_per_second * 10
    if tenths >= high {
      ticks
    } else if tenths <= low {
      0
    } else {
      ticks * (tenths - low) / (high - low)
    }
  })
}
