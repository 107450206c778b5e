// Folds intervals into nested repeats, and finds the ladders in what's left.
import ./ladders { Ladder }
import ./patterns { Pattern, Patterns }
import ./units { Effort }
import ./workout { Interval }

pub type Step = single(Interval) | repeat(Repeat) | ladder(Ladder)

// `between` comes between rounds, and not after the last. That's how four sprints with three
// recoveries are one repeat.
pub data Repeat { rounds: Rounds, body: List<Step>, between: List<Interval> }

pub type Rounds = Int where it >= 1

// What a round is called: a rep, a set if it holds reps or a ladder, and a block if it holds sets.
pub fn Repeat.noun(self) -> Str {
  match depth(@body) {
    0 => "rep"
    1 => "set"
    else => "block"
  }
}

fn depth(steps: [Step]) -> Int {
  var deepest = 0
  for step in steps {
    match step {
      :single(_) => {}
      :repeat(repeat) => deepest = max(deepest, depth(repeat.body) + 1)
      :ladder(_) => deepest = max(deepest, 1)
    }
  }

  deepest
}

// What a client who follows the steps will do.
pub spec fn unfolded(steps: [Step]) -> [Interval] {
  last = steps.last() else return []
  before = unfolded(steps[..steps.size - 1])
  match last {
    :single(interval) => before + [interval]
    :repeat(repeat) => before + repeated(unfolded(repeat.body), repeat.between, repeat.rounds)
    :ladder(ladder) => before + ladder.intervals
  }
}

pub spec fn repeated<T: Exact>(body: [T], between: [T], rounds: Int) -> [T] {
  if rounds <= 0 { return [] }
  if rounds == 1 { body } else { repeated(body, between, rounds - 1) + between + body }
}

// Nothing hard goes between rounds, where it would vanish from a repeat that's cut to one round.
pub spec fn rests_between_rounds(steps: [Step], hard_from: Effort) -> Bool {
  every step in steps {
    if step is :repeat(repeat) {
      (every interval in repeat.between { not interval.is_hard(hard_from) })
        and rests_between_rounds(repeat.body, hard_from)
    }
  }
}

// The rungs and recoveries of every ladder, at any depth.
pub spec fn in_ladders(steps: [Step]) -> [Interval] {
  last = steps.last() else return []
  before = in_ladders(steps[..steps.size - 1])
  match last {
    :single(_) => before
    :repeat(repeat) => before + in_ladders(repeat.body)
    :ladder(ladder) => before + ladder.intervals
  }
}

pub fn fold(intervals: [Interval], hard_from: Effort) -> List<Step> {
  claim unfolded(result) == intervals
  claim rests_between_rounds(result, hard_from) and in_ladders(result) == []

  fold_part(intervals, 0, intervals.size, hard_from, Patterns.new(intervals, hard_from))
}

fn fold_part(
  intervals: [Interval],
  start: Size,
  end: Size,
  hard_from: Effort,
  found: Patterns,
) -> List<Step> {
  require start <= end <= intervals.size
  claim unfolded(result) == intervals[start..end]
  claim rests_between_rounds(result, hard_from) and in_ladders(result) == []

  var steps = List<Step>(), at = start
  while at < end {
    // This holds whatever is proposed, because `count_rounds` compares every round.
    invariant start <= at <= end and unfolded(steps) == intervals[start..at]

    if found.best(at, end) is some(pattern)
        and not has_hard_between(intervals[at..], pattern, hard_from) {
      body = intervals[at..at + pattern.body]
      between = intervals[at + pattern.body..at + pattern.body + pattern.between]
      (rounds, size) = count_rounds(intervals[at..end], body, between, pattern.rounds)
      steps.push(:repeat(Repeat {
        rounds,
        body: fold_part(intervals, at, at + body.size, hard_from, found),
        between: copy between,
      }))

      at += size
    } else {
      steps.push(:single(intervals[at]))
      at += 1
    }
  }

  steps
}

fn has_hard_between(rest: [Interval], pattern: Pattern, hard_from: Effort) -> Bool {
  rest[pattern.body..pattern.body + pattern.between].any(interval => interval.is_hard(hard_from))
}

// Returns how many rounds, up to `most`, `rest` begins with, and how many intervals they take.
fn count_rounds(rest: [Interval], body: [Interval], between: [Interval], most: Int) -> (Int, Size) {
  require body.size <= rest.size and rest[..body.size] == body
  claim result.1 <= rest.size and repeated(body, between, result.0) == rest[..result.1]

  var rounds = 1, size = body.size
  while rounds < most {
    next_body = size + between.size
    next_end = next_body + body.size
    if next_end > rest.size { break }
    if rest[size..next_body] != between or rest[next_body..next_end] != body { break }

    rounds += 1
    size = next_end
  }

  (rounds, size)
}

// Takes ladders from the left, each as long as it can be, and does the same inside each repeat.
pub fn find_ladders(steps: [Step], hard_from: Effort) -> List<Step> {
  claim unfolded(result) == unfolded(steps)
  claim if rests_between_rounds(steps, hard_from) { rests_between_rounds(result, hard_from) }

  var found = List<Step>(), at: Size = 0
  while at < steps.size {
    invariant at <= steps.size and unfolded(found) == unfolded(steps[..at])

    if longest_ladder(steps[at..], hard_from) is some((ladder, count)) {
      proof unfolds_in_parts(steps[..at], steps[at..at + count])
      found.push(:ladder(ladder))
      at += count
    } else {
      found.push(match steps[at] {
        :repeat(repeat) => :repeat(Repeat { ..repeat, body: find_ladders(repeat.body, hard_from) })
        else => steps[at]
      })

      at += 1
    }
  }

  found
}

// Returns the ladder that `steps` begins with, and how many of them it takes. It takes a repeat
// whole or not at all, and the only one that a ladder can hold is a pyramid's doubled top.
fn longest_ladder(steps: [Step], hard_from: Effort) -> (Ladder, Size)? {
  claim if result is some((ladder, count)) {
    count <= steps.size and ladder.intervals == unfolded(steps[..count])
  }

  var run = List<Interval>(), count: Size = 0
  for at in 0..steps.size {
    run.append(unfold_steps(steps[at..at + 1]))
    match ladders.judge(run, hard_from) {
      :complete => count = at + 1
      :unfinished => {}
      :ruled_out => break
    }
  }

  if count == 0 { none } else { (Ladder { intervals: unfold_steps(steps[..count]) }, count) }
}

fn unfold_steps(steps: [Step]) -> List<Interval> {
  claim result == unfolded(steps)

  var intervals = List<Interval>()
  for step in steps {
    match step {
      :single(interval) => intervals.push(interval)
      :repeat(repeat) => {
        intervals.append(repeat_items(unfold_steps(repeat.body), repeat.between, repeat.rounds))
      }
      :ladder(ladder) => intervals.extend(ladder.intervals)
    }
  }

  intervals
}

pub fn repeat_items<T: Copy>(body: [T], between: [T], rounds: Rounds) -> List<T> {
  claim identical(result, repeated(body, between, rounds))

  var items = List<T>()
  for round in 0..rounds {
    if round > 0 { items.extend(between) }
    items.extend(body)
  }

  items
}

proof fn unfolds_in_parts(first: [Step], second: [Step]) {
  claim unfolded(first + second) == unfolded(first) + unfolded(second)
}
