// What it is for one recovery to be as easy as another.
part proofs/ease

import big { Integer }
import ./units { Effort }
import ./workout { Interval }

// An effort of `parts / steps` percent, which may be between two whole percents.
spec data Ceiling { parts: Int, steps: Int }

// `left` has at least as much time as `drawn` at or below every effort. So a longer stretch at 70%
// doesn't make up for a rest at 40%, or for a ramp down to it.
pub spec fn is_as_easy(left: [Interval], drawn: [Interval]) -> Bool {
  every ceiling: Ceiling {
    if ceiling.steps >= 1 { lead(left, drawn, ceiling) >= 0 }
  }
}

// How much more time `left` has at or below the ceiling, over a common denominator.
spec fn lead(left: [Interval], drawn: [Interval], ceiling: Ceiling) -> Int {
  time_within(left, ceiling) * denominator(drawn) - time_within(drawn, ceiling) * denominator(left)
}

// The seconds at or below the ceiling, times `steps * denominator(intervals)`.
spec fn time_within(intervals: [Interval], ceiling: Ceiling) -> Int {
  last = intervals.last() else return 0
  before = intervals[..intervals.size - 1]
  time_within(before, ceiling) * spread(last)
    + last.seconds * part_within(last, ceiling) * denominator(before)
}

spec fn denominator(intervals: [Interval]) -> Int {
  last = intervals.last() else return 1
  denominator(intervals[..intervals.size - 1]) * spread(last)
}

// How much of an interval is at or below the ceiling, out of `steps * spread`. A
// ramp's time is spread evenly between its ends.
spec fn part_within(interval: Interval, ceiling: Ceiling) -> Int {
  Ceiling { parts, steps } = ceiling
  if parts >= max(interval.from, interval.to) * steps { return spread(interval) * steps }
  max(parts - min(interval.from, interval.to) * steps, 0)
}

spec fn spread(interval: Interval) -> Int { max((interval.to - interval.from).abs(), 1) }

// Between two efforts at which intervals start or end, time builds up evenly. So it's enough to
// compare at each of those, and just below it.
pub fn check_as_easy(left: [Interval], drawn: [Interval]) -> Bool {
  claim result == is_as_easy(left, drawn)

  if left == drawn { return true }

  var ends = ends_of(left) + ends_of(drawn)
  ends.sort()
  ends.dedup()
  for at, end in ends {
    invariant every done in ends[..at] { leads_at(left, drawn, done) }

    if not (keeps_up(left, drawn, end, true) and keeps_up(left, drawn, end, false)) {
      proof every_end_counts(left, drawn, end)
      return false
    }
  }

  prove is_as_easy(left, drawn) by { ends_are_enough(left, drawn, ends) }
  true
}

fn ends_of(intervals: [Interval]) -> List<Effort> {
  claim has_ends(result, intervals)

  intervals.map(interval => interval.from) + intervals.map(interval => interval.to)
}

fn keeps_up(left: [Interval], drawn: [Interval], effort: Effort, is_inclusive: Bool) -> Bool {
  claim result == (lead_up_to(left, drawn, effort, is_inclusive) >= 0)

  // Most recoveries have no ramp, and whole seconds are much quicker to add up than fractions.
  if is_level(left) and is_level(drawn) {
    return level_seconds(left, effort, is_inclusive) >= level_seconds(drawn, effort, is_inclusive)
  }

  has = measure(left, effort, is_inclusive)
  needs = measure(drawn, effort, is_inclusive)
  has.numerator.mul(needs.denominator).compare(needs.numerator.mul(has.denominator)) >= 0
}

fn is_level(intervals: [Interval]) -> Bool {
  intervals.all(interval => interval.from == interval.to)
}

// As `measure`, where there are no ramps.
fn level_seconds(intervals: [Interval], effort: Effort, is_inclusive: Bool) -> Int {
  proved require is_level(intervals)
  claim result == time_up_to(intervals, effort, is_inclusive) and denominator(intervals) == 1

  var total = 0
  for at, interval in intervals {
    invariant denominator(intervals[..at]) == 1

    if interval.from < effort or (is_inclusive and interval.from == effort) {
      total += interval.seconds
    }
  }

  total
}

// Seconds, exactly. Nothing can be rounded, or a ramp mightn't count as being as easy as itself.
type Fraction { numerator: Integer, denominator: Integer }

// Returns the time below `effort`. If `is_inclusive`, level intervals that are at it count too.
fn measure(intervals: [Interval], effort: Effort, is_inclusive: Bool) -> Fraction {
  claim result.numerator.value() == time_up_to(intervals, effort, is_inclusive)
  claim result.denominator.value() == denominator(intervals)

  var time = Fraction { numerator: Integer.from_int(0), denominator: Integer.from_int(1) }
  for at, interval in intervals {
    invariant time.numerator.value() == time_up_to(intervals[..at], effort, is_inclusive)
    invariant time.denominator.value() == denominator(intervals[..at])

    low = min(interval.from, interval.to)
    rise = interval.peak() - low
    if rise > 0 {
      own = time.denominator.mul_int(interval.seconds * (effort - low).clamp(0, rise))
      time.numerator = time.numerator.mul_int(rise).add(own)
      time.denominator = time.denominator.mul_int(rise)
    } else if low < effort or (is_inclusive and low == effort) {
      time.numerator = time.numerator.add(time.denominator.mul_int(interval.seconds))
    }
  }

  time
}
