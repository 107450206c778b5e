import ./samples

fn whole(letters: Str) -> List<Int> {
  samples.intervals(letters).map(interval => Int(interval.seconds))
}

fn trimmed(letters: Str, slot: Int) -> List<Int> {
  trim(samples.intervals(letters), whole(letters), 80, slot, 30)
}

test "easy stretches share the cut, in whole columns where they can" {
  expect trimmed("eSe", 630) == [300, 30, 300]
  expect trimmed("eSe", 510) == [240, 30, 240]
  expect trimmed("eSe", 500) == [210, 30, 260]
  expect trimmed("eSf", 410) == [210, 30, 170]
  expect trimmed("eSf", 130) == [0, 30, 100]
}

test "only an easy stretch outside the work can be trimmed, down to its minimum" {
  expect shortest(samples.intervals("wmeSeSf"), whole("wmeSeSf"), 80) == 880
  expect shortest(samples.intervals("eme"), whole("eme"), 80) == 120
}

test "a stretch stops being a recovery when the hard interval after it has gone" {
  expect shortest(samples.intervals("SeS"), [30, 300, 0], 80) == 30
}
