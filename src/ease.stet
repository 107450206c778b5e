// What it is for one recovery to be as easy as another.
import ./workout { Interval }

// `left` has at least as much time as `drawn` at or below every effort, even one between two whole
// percents. So a longer stretch at 70% doesn't make up for a rest at 40%, or for a ramp down to it.
pub spec fn is_as_easy(left: [Interval], drawn: [Interval]) -> Bool {
  every ceiling: Int {
    every steps: Int {
      if steps >= 1 { lead(left, drawn, ceiling, steps) >= 0 }
    }
  }
}

// How much more time `left` has at or below `ceiling / steps` percent, over a common denominator.
spec fn lead(left: [Interval], drawn: [Interval], ceiling: Int, steps: Int) -> Int {
  time_within(left, ceiling, steps) * denominator(drawn)
    - time_within(drawn, ceiling, steps) * denominator(left)
}

// The seconds at or below `ceiling / steps` percent, times `steps * denominator(intervals)`.
spec fn time_within(intervals: [Interval], ceiling: Int, steps: Int) -> Int {
  last = intervals.last() else return 0
  before = intervals[..intervals.size - 1]
  time_within(before, ceiling, steps) * spread(last)
    + last.seconds * part_within(last, ceiling, steps) * denominator(before)
}

spec fn denominator(intervals: [Interval]) -> Int {
  last = intervals.last() else return 1
  denominator(intervals[..intervals.size - 1]) * spread(last)
}

// How much of an interval is at or below `ceiling / steps` percent, out of `steps * spread`. A
// ramp's time is spread evenly between its ends.
spec fn part_within(interval: Interval, ceiling: Int, steps: Int) -> Int {
  if ceiling >= max(interval.from, interval.to) * steps { return spread(interval) * steps }
  max(ceiling - min(interval.from, interval.to) * steps, 0)
}

spec fn spread(interval: Interval) -> Int { max((interval.to - interval.from).abs(), 1) }
