import ./samples { Rests }

// Each interval is given as its seconds, and the efforts at its two ends.
fn stands_in(left: [(Int, Int, Int)], drawn: [(Int, Int, Int)]) -> Bool {
  check_as_easy(intervals(left), intervals(drawn))
}

fn intervals(parts: [(Int, Int, Int)]) -> List<Interval> {
  parts.map(((seconds, from, to)) => Interval { seconds, from, to })
}

test "the same ramp counts if it's as long or longer, whichever way it runs" {
  ends = each((70, 20), (20, 70))
  expect stands_in([(each(120, 121), ends.0, ends.1)], [(120, 70, 20)])
  expect not stands_in([(119, ends.0, ends.1)], [(120, 70, 20)])
}

test "a level recovery only stands in for a ramp if it's as low as the ramp goes" {
  expect stands_in([(120, 20, 20)], [(120, 70, 20)])
  expect not stands_in([(9999, each(21, 45, 70), 70)], [(120, 70, 20)])
  expect not stands_in([(9999, 21, 21)], [(120, 21, 20)])
}

test "a ramp stands in for a level recovery by the part of it that's as low" {
  expect stands_in([(240, 70, 20)], [(120, 45, 45)])
  expect not stands_in([(239, 70, 20)], [(120, 45, 45)])
}

test "the parts of a ramp stand in for the whole" {
  expect stands_in([(40, 70, 50), (60, 50, 20)], [(100, 70, 20)])
  expect not stands_in([(41, 70, 50), (59, 50, 20)], [(100, 70, 20)])
}

test "many long ramps are compared to the second" {
  ramps = List.filled_by(40, at => (units.max_seconds, 0, 1_000_000 - at))
  expect stands_in(ramps.reversed(), ramps)
  expect not stands_in(ramps[1..] + [(units.max_seconds - 1, 0, 1_000_000)], ramps)
}

test "any two recoveries compare as they do in a slow model" (left: Rests, drawn: Rests) {
  (has, needs) = (left.map(rest => rest.interval()), drawn.map(rest => rest.interval()))
  expect check_as_easy(has, needs) == samples.is_as_easy(has, needs)
}
