import ./samples

fn whole(letters: Str) -> List<Int> {
  samples.intervals(letters).map(interval => Int(interval.seconds))
}

fn trimmed(letters: Str, slot: Int) -> List<Int> {
  trim(samples.intervals(letters), whole(letters), 80, slot, 30)
}

test "easy stretches share the cut, in whole columns where they can" {
  expect trimmed("eSe", 630) == [300, 30, 300]
  expect trimmed("eSe", 510) == [240, 30, 240]
  expect trimmed("eSe", 500) == [230, 30, 240]
  expect trimmed("eSf", 410) == [210, 30, 170]
  expect trimmed("eSf", 130) == [0, 30, 100]
}

test "only an easy stretch outside the work can be trimmed, down to its minimum" {
  expect shortest(samples.intervals("wmeSeSf"), whole("wmeSeSf"), 80) == 880
  expect shortest(samples.intervals("eme"), whole("eme"), 80) == 120
}

test "a stretch stops being a recovery when the hard interval after it has gone" {
  expect shortest(samples.intervals("SeS"), [30, 300, 0], 80) == 30
}

test "what's still over goes to those that were rounded most, and to the earlier of equals" {
  expect share_out(60, [60, 120, 90], 30) == [0, 30, 30]
  expect share_out(40, [60, 90, 120], 30) == [0, 10, 30]
  expect share_out(40, [90, 90, 90], 30) == [30, 10, 0]
  expect share_out(50, [20, 20, 20], 30) == [20, 20, 10]
}

test "the longest stretches share a cut exactly" {
  spares = List.filled(100, 1_000_000_000)
  expect share_out(99_999_999_999, spares, 1) == spares[..99] + [999_999_999]
}

type Spare = Int where 0 <= it <= 200
type Column = Int where 1 <= it <= 60

test "a cut is shared as it is in a slow model" (spares: List<Spare>, cut: u16, scale: Column) {
  total = spares.sum(spare => Int(spare))
  excess = cut % (total + 1)
  var shares = spares.map(_ => 0), waiting = List.filled_by(spares.size, at => at)
  for at, spare in spares {
    while spare > 0 and (shares[at] + scale) * total <= excess * spare { shares[at] += scale }
  }

  while waiting.find_max_by(at => (excess * spares[at] - shares[at] * total, -at)) is some(next) {
    at = waiting.remove(next)
    for _ in 0..scale {
      if shares[at] < spares[at] and shares.sum() < excess { shares[at] += 1 }
    }
  }

  expect share_out(excess, spares.map(spare => Int(spare)), scale) == shares
}
