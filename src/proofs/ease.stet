// Why it's enough to compare two recoveries at the efforts where their intervals start and end.
part of ease

// As `time_within` at a whole percent, but unless `is_inclusive`, without what's level there.
spec fn time_up_to(intervals: [Interval], effort: Int, is_inclusive: Bool) -> Int {
  last = intervals.last() else return 0
  before = intervals[..intervals.size - 1]
  time_up_to(before, effort, is_inclusive) * spread(last)
    + last.seconds * part_up_to(last, effort, is_inclusive) * denominator(before)
}

spec fn part_up_to(interval: Interval, effort: Int, is_inclusive: Bool) -> Int {
  if not is_inclusive and interval.from == interval.to == effort { return 0 }
  part_within(interval, Ceiling { parts: effort, steps: 1 })
}

spec fn lead_up_to(left: [Interval], drawn: [Interval], effort: Int, is_inclusive: Bool) -> Int {
  time_up_to(left, effort, is_inclusive) * denominator(drawn)
    - time_up_to(drawn, effort, is_inclusive) * denominator(left)
}

spec fn leads_at(left: [Interval], drawn: [Interval], effort: Int) -> Bool {
  lead_up_to(left, drawn, effort, true) >= 0 and lead_up_to(left, drawn, effort, false) >= 0
}

spec fn has_ends(ends: [Effort], intervals: [Interval]) -> Bool {
  every interval in intervals { ends.has(interval.from) and ends.has(interval.to) }
}

spec fn has_no_end_between(intervals: [Interval], low: Int, high: Int) -> Bool {
  every interval in intervals {
    not (low < interval.from < high) and not (low < interval.to < high)
  }
}

spec fn is_between(ceiling: Ceiling, low: Int, high: Int) -> Bool {
  ceiling.steps >= 1 and low < high and low * ceiling.steps <= ceiling.parts < high * ceiling.steps
}

proof fn part_is_even(interval: Interval, low: Int, high: Int, ceiling: Ceiling) {
  require is_between(ceiling, low, high)
  require not (low < interval.from < high), not (low < interval.to < high)
  claim part_within(interval, ceiling) * (high - low)
    == part_up_to(interval, low, true) * (high * ceiling.steps - ceiling.parts)
      + part_up_to(interval, high, false) * (ceiling.parts - low * ceiling.steps)
}

proof fn time_is_even(intervals: [Interval], low: Int, high: Int, ceiling: Ceiling) {
  require is_between(ceiling, low, high)
  require has_no_end_between(intervals, low, high)
  claim time_within(intervals, ceiling) * (high - low)
    == time_up_to(intervals, low, true) * (high * ceiling.steps - ceiling.parts)
      + time_up_to(intervals, high, false) * (ceiling.parts - low * ceiling.steps)

  last = intervals.last() else return
  time_is_even(intervals[..intervals.size - 1], low, high, ceiling)
  part_is_even(last, low, high, ceiling)
}

proof fn lead_is_even(left: [Interval], drawn: [Interval], low: Int, high: Int, ceiling: Ceiling) {
  require is_between(ceiling, low, high)
  require has_no_end_between(left, low, high), has_no_end_between(drawn, low, high)
  claim lead(left, drawn, ceiling) * (high - low)
    == lead_up_to(left, drawn, low, true) * (high * ceiling.steps - ceiling.parts)
      + lead_up_to(left, drawn, high, false) * (ceiling.parts - low * ceiling.steps)

  // Each side's time builds up evenly, so their difference does too.
  time_is_even(left, low, high, ceiling)
  time_is_even(drawn, low, high, ceiling)
}

// A shortfall just below an effort shows once `steps` is fine enough.
proof fn every_end_counts(left: [Interval], drawn: [Interval], end: Int) {
  claim if is_as_easy(left, drawn) { leads_at(left, drawn, end) }

  if not is_as_easy(left, drawn) { return }

  at_end = Ceiling { parts: end, steps: 1 }
  lead_is_even(left, drawn, end, end + 1, at_end)

  steps = lead_up_to(left, drawn, end - 1, true).abs() + 2
  just_below = Ceiling { parts: end * steps - 1, steps }
  lead_is_even(left, drawn, end - 1, end, just_below)
}

// The nearest of `ends` on each side of an effort.
spec fn end_before(ends: [Effort], effort: Int) -> Int? {
  claim if result is some(found) {
    found <= effort and any end in ends { end == found }
  }

  claim every end in ends {
    if end <= effort { result is some(found) and end <= found }
  }

  last = ends.last() else return none
  found = end_before(ends[..ends.size - 1], effort)
  if last <= effort { max(found else last, last) } else { found }
}

spec fn end_after(ends: [Effort], effort: Int) -> Int? {
  claim if result is some(found) {
    found > effort and any end in ends { end == found }
  }

  claim every end in ends {
    if end > effort { result is some(found) and end >= found }
  }

  last = ends.last() else return none
  found = end_after(ends[..ends.size - 1], effort)
  if last > effort { min(found else last, last) } else { found }
}

proof fn none_is_within(intervals: [Interval], ceiling: Ceiling) {
  require ceiling.steps >= 1
  require every interval in intervals {
    ceiling.parts < min(interval.from, interval.to) * ceiling.steps
  }

  claim time_within(intervals, ceiling) == 0
}

proof fn all_is_within(intervals: [Interval], low: Int, high: Int) {
  require low < high, every interval in intervals { interval.from <= low and interval.to <= low }
  claim time_up_to(intervals, high, false) == time_up_to(intervals, low, true)
}

proof fn leads_anywhere(left: [Interval], drawn: [Interval], ends: [Effort], ceiling: Ceiling) {
  require ceiling.steps >= 1, has_ends(ends, left), has_ends(ends, drawn)
  require every end in ends { leads_at(left, drawn, end) }
  claim lead(left, drawn, ceiling) >= 0

  effort = ceiling.parts.floor_div(ceiling.steps)
  low = end_before(ends, effort) else {
    none_is_within(left, ceiling)
    none_is_within(drawn, ceiling)
    return
  }

  high = end_after(ends, effort) else effort + 1
  if end_after(ends, effort) is none {
    all_is_within(left, low, high)
    all_is_within(drawn, low, high)
  }

  prove lead_up_to(left, drawn, low, true) >= 0
  prove lead_up_to(left, drawn, high, false) >= 0
  lead_is_even(left, drawn, low, high, ceiling)
}

proof fn ends_are_enough(left: [Interval], drawn: [Interval], ends: [Effort]) {
  require has_ends(ends, left), has_ends(ends, drawn)
  require every end in ends { leads_at(left, drawn, end) }
  claim is_as_easy(left, drawn)

  prove every ceiling: Ceiling {
    if ceiling.steps >= 1 { lead(left, drawn, ceiling) >= 0 }
  } by {
    if ceiling.steps >= 1 { leads_anywhere(left, drawn, ends, ceiling) }
  }
}
