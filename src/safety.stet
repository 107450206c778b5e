// What shortening may do. A shortened session is given as `kept`, which has the seconds that remain
// of each drawn interval. So there's no way to say that one is added, moved or made harder.
// `lost_rungs` marks the drawn intervals that went because a ladder was shortened.
import ./ease { is_as_easy }
import ./remains { is_allowed, shorten, shortened }
import ./units { Effort }
import ./workout { Interval }

pub spec fn is_safe(drawn: [Interval], kept: [Int], lost_rungs: [Bool], hard_from: Effort) -> Bool {
  kept.size == drawn.size
    and lost_rungs.size == drawn.size
    and (every at in 0..drawn.size { is_allowed(drawn[at], kept[at]) })
    and every second in 0..drawn.size {
      every first in 0..second {
        if are_hard_neighbors(drawn, kept, hard_from, first, second) {
          is_recovered(
            drawn[first],
            drawn[first + 1..second],
            drawn[second],
            kept[first + 1..second],
            lost_rungs[first + 1..second].has(true),
            hard_from,
          )
        }
      }
    }
}

pub spec fn remains_hard(drawn: [Interval], kept: [Int], hard_from: Effort, at: Int) -> Bool {
  0 <= at < drawn.size and at < kept.size and kept[at] > 0 and drawn[at].is_hard(hard_from)
}

// Both are hard and remain, and no other hard interval remains between them.
pub spec fn are_hard_neighbors(
  drawn: [Interval],
  kept: [Int],
  hard_from: Effort,
  first: Int,
  second: Int,
) -> Bool {
  remains_hard(drawn, kept, hard_from, first)
    and remains_hard(drawn, kept, hard_from, second)
    and every at in first + 1..second { not remains_hard(drawn, kept, hard_from, at) }
}

// `gap` is all that was drawn between the hard neighbors `before` and `after`. If it has no hard
// intervals, it stays whole. Otherwise what remains makes up for the recovery at each of its ends.
// It's also one of the recoveries in the gap, second for second. Where rungs went, it only has
// to be made of whole intervals.
pub spec fn is_recovered(
  before: Interval,
  gap: [Interval],
  after: Interval,
  kept: [Int],
  has_lost_rungs: Bool,
  hard_from: Effort,
) -> Bool {
  if kept.size != gap.size { return false }
  if has_no_hard(gap, hard_from) {
    return every at in 0..gap.size { kept[at] == gap[at].seconds }
  }

  is_whole = if has_lost_rungs {
    every at in 0..gap.size { kept[at] == 0 or kept[at] == gap[at].seconds }
  } else {
    has_recovery(before, gap, after, shortened(gap, kept))
  }

  if not is_whole { return false }

  every at in 0..gap.size {
    if gap[at].is_hard(hard_from) {
      (if has_no_hard(gap[..at], hard_from) { makes_up_for(gap, kept, gap[..at]) })
        and (if has_no_hard(gap[at + 1..], hard_from) { makes_up_for(gap, kept, gap[at + 1..]) })
    }
  }
}

// Somewhere in the gap, `recovery` was drawn between intervals that are just like these two.
spec fn has_recovery(
  before: Interval,
  gap: [Interval],
  after: Interval,
  recovery: [Interval],
) -> Bool {
  any start in 0..gap.size - recovery.size + 1 {
    end = start + recovery.size
    (start == 0 or gap[start - 1] == before)
      and (end == gap.size or gap[end] == after)
      and gap[start..end] == recovery
  }
}

spec fn has_no_hard(intervals: [Interval], hard_from: Effort) -> Bool {
  every interval in intervals { not interval.is_hard(hard_from) }
}

// What remains is at least as long as `recovery`, and as easy.
spec fn makes_up_for(gap: [Interval], kept: [Int], recovery: [Interval]) -> Bool {
  kept.sum() >= recovery.sum(interval => Int(interval.seconds))
    and is_as_easy(shortened(gap, kept), recovery)
}

pub fn check(drawn: [Interval], kept: [Int], lost_rungs: [Bool], hard_from: Effort) -> Bool {
  require kept.size == drawn.size, lost_rungs.size == drawn.size
  claim result == is_safe(drawn, kept, lost_rungs, hard_from)

  var previous: Size? = none
  for at, interval in drawn {
    invariant if previous is some(last) { last < at and remains_hard(drawn, kept, hard_from, last) }
    invariant every done in 0..at {
      if remains_hard(drawn, kept, hard_from, done) { previous is some(last) and done <= last }
    }

    // Every pair of hard neighbors so far has its recovery.
    invariant every second in 0..at {
      every first in 0..second {
        if are_hard_neighbors(drawn, kept, hard_from, first, second) {
          is_recovered(
            drawn[first],
            drawn[first + 1..second],
            drawn[second],
            kept[first + 1..second],
            lost_rungs[first + 1..second].has(true),
            hard_from,
          )
        }
      }
    }

    if not allows(interval, kept[at]) { return false }
    if kept[at] <= 0 or not interval.is_hard(hard_from) { continue }
    if previous is some(last) {
      (gap, has_lost_rungs) = (drawn[last + 1..at], lost_rungs[last + 1..at].has(true))
      if not recovers(drawn[last], gap, interval, kept[last + 1..at], has_lost_rungs, hard_from) {
        return false
      }
    }

    previous = at
  }

  true
}

fn allows(interval: Interval, kept: Int) -> Bool {
  claim result == is_allowed(interval, kept)

  if kept == interval.seconds { return true }
  if interval.role is :easy(minimum) and minimum <= kept < interval.seconds { return true }
  kept == 0 and interval.role != :locked
}

fn recovers(
  before: Interval,
  gap: [Interval],
  after: Interval,
  kept: [Int],
  has_lost_rungs: Bool,
  hard_from: Effort,
) -> Bool {
  proved require kept.size == gap.size and every at in 0..gap.size { is_allowed(gap[at], kept[at]) }
  claim result == is_recovered(before, gap, after, kept, has_lost_rungs, hard_from)

  first = gap.find_where(interval => interval.is_hard(hard_from)) else {
    for at, interval in gap {
      if kept[at] != interval.seconds { return false }
    }

    return true
  }

  last = gap.find_last_where(interval => interval.is_hard(hard_from)) else panic("one is hard")
  is_whole = if has_lost_rungs {
    is_untrimmed(gap, kept)
  } else {
    finds_recovery(before, gap, after, shorten(gap, kept))
  }

  is_whole
    and check_makes_up_for(gap, kept, gap[..first])
    and check_makes_up_for(gap, kept, gap[last + 1..])
}

fn is_untrimmed(gap: [Interval], kept: [Int]) -> Bool {
  for at, interval in gap {
    if kept[at] != 0 and kept[at] != interval.seconds { return false }
  }

  true
}

fn finds_recovery(
  before: Interval,
  gap: [Interval],
  after: Interval,
  recovery: [Interval],
) -> Bool {
  claim result == has_recovery(before, gap, after, recovery)

  for start in 0..gap.size - recovery.size + 1 {
    end = start + recovery.size
    if start > 0 and gap[start - 1] != before { continue }
    if end < gap.size and gap[end] != after { continue }
    if gap[start..end] == recovery { return true }
  }

  false
}

fn check_makes_up_for(gap: [Interval], kept: [Int], recovery: [Interval]) -> Bool {
  proved require kept.size == gap.size and every at in 0..gap.size { is_allowed(gap[at], kept[at]) }
  claim result == makes_up_for(gap, kept, recovery)

  kept.sum() >= workout.total_seconds(recovery) and ease.check_as_easy(shorten(gap, kept), recovery)
}
