// Finds the stretches that a coach has asked to leave out, by their names.
part proofs/skipping

import unicode
import ./hard_work
import ./remains { all_seconds, shortened }
import ./safety { are_hard_neighbors, is_safe }
import ./units { Effort }
import ./workout { Interval }

pub table Reason | explanation: Str {
  empty          | "the name is empty"
  unknown        | "no interval has that name"
  hard           | "a hard interval has that name"
  locked         | "a locked interval has that name, and has to stay whole"
  recovery       | "a recovery between hard intervals has that name, and has to stay whole"
  nothing_left   | "that would leave no session at all"
}

// `names` are spelled as they were given.
pub data CannotSkip { names: List<Text>, reason: Reason }

pub spec fn is_called(interval: Interval, name: Text) -> Bool {
  unicode.name_key(interval.name) == unicode.name_key(name)
}

pub spec fn is_named(interval: Interval, names: [Text]) -> Bool {
  any name in names { is_called(interval, name) }
}

// It isn't locked or hard, and doesn't come between two hard intervals.
pub spec fn may_go(drawn: [Interval], hard_from: Effort, at: Int) -> Bool {
  0 <= at < drawn.size
    and drawn[at].role is not :locked
    and ((every before in 0..at + 1 { not drawn[before].is_hard(hard_from) })
      or every after in at..drawn.size { not drawn[after].is_hard(hard_from) })
}

// Each name is some interval's, all that have it may go, and something is left.
pub spec fn can_skip(drawn: [Interval], hard_from: Effort, names: [Text]) -> Bool {
  (every name in names {
    not unicode.name_key(name).is_empty() and any interval in drawn { is_called(interval, name) }
  })
    and (every at in 0..drawn.size {
      if is_named(drawn[at], names) { may_go(drawn, hard_from, at) }
    })
    and (names.size == 0 or any interval in drawn { not is_named(interval, names) })
}

// Marks the drawn intervals that have one of the names.
pub fn choose(drawn: [Interval], hard_from: Effort, names: [Text]) -> List<Bool> {
  claim succeeds == can_skip(drawn, hard_from, names)
  claim if succeeds { result == drawn.map(interval => is_named(interval, names)) }

  keys = drawn.map(interval => unicode.name_key(interval.name))
  work = hard_work.find(drawn, remains.whole(drawn), hard_from)
  var skipped = List.filled(drawn.size, false), distinct = List<Text>()
  for index, name in names {
    key = unicode.name_key(name)
    if key.is_empty() { fail CannotSkip { names: [name], reason: :empty } }

    first = keys.find(key) else fail CannotSkip { names: [name], reason: :unknown }
    if not skipped[first] { distinct.push(name) }
    for at, interval in drawn {
      invariant skipped.size == drawn.size and every other in 0..drawn.size {
        skipped[other]
            == (is_named(drawn[other], names[..index]) or (other < at and keys[other] == key))
          and if skipped[other] { may_go(drawn, hard_from, other) }
      }

      if keys[at] != key { continue }
      if must_stay(interval, hard_from, work.has(at)) is some(reason) {
        fail CannotSkip { names: [name], reason }
      }

      skipped[at] = true
    }
  }

  if not names.is_empty() and not skipped.has(false) {
    fail CannotSkip { names: distinct, reason: :nothing_left }
  }

  skipped
}

fn must_stay(interval: Interval, hard_from: Effort, is_in_work: Bool) -> Reason? {
  if interval.is_hard(hard_from) { return :hard }
  if interval.role is :locked { return :locked }
  if is_in_work { :recovery } else { none }
}

// `kept` has the seconds that remain of each drawn interval, as in the safety module.
pub spec fn after_skipping(skipped: [Bool], kept: [Int]) -> [Int] {
  claim result.size == kept.size

  range_list(0, kept.size).map(at => if skipped.get(at) == true { 0 } else { kept[at] })
}

pub fn skip(skipped: [Bool], kept: [Int]) -> List<Int> {
  require skipped.size == kept.size
  claim result == after_skipping(skipped, kept)

  List.filled_by(kept.size, at => if skipped[at] { 0 } else { kept[at] })
}
