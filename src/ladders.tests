import ./samples

fn verdict(letters: Str) -> Verdict { judge(samples.intervals(letters), 80) }

test "rungs keep getting bigger, or smaller, or bigger and then smaller" {
  expect verdict(each("1r2r3", "4r2r1", "1r3r2", "2r3r2r1", "1r2r2r1")) == :complete
  expect verdict(each("3r1r2", "1r3r2r3", "1r1", "3r2r2", "1r2r2r2", "1r2r2r3")) == :ruled_out
}

test "a ladder has three rungs or more, and doesn't end with a recovery or a doubled top" {
  expect verdict(each("", "1", "1r2", "1r2r3r", "1r2r2", "1r2r3r3")) == :unfinished
}

test "a rung is bigger if it's longer, or as long and harder" {
  expect verdict("Sr1r2rTr4") == :complete
  expect verdict("4rTr4") == :ruled_out
}

test "rungs are level and hard, with one interval between them that isn't hard" {
  expect verdict(each("1rUr2", "1rmr3", "1r23", "1rr2r3", "1S2S3", "1U2U3", "r1r2r3")) == :ruled_out
  expect judge(samples.intervals("1r2r3"), 110) == :complete
  expect judge(samples.intervals("1r2r3"), each(40, 111)) == :ruled_out
}

test "recoveries differ only in time" {
  expect verdict(each("1r2q3", "1f2f3", "1z2z3")) == :complete

  var run = samples.intervals("1e2e3")
  run[3] = each(
    Interval { ..run[1], from: 59 },
    Interval { ..run[1], to: 59 },
    Interval { ..run[1], name: "jog" },
    Interval { ..run[1], role: each(:ordinary, :locked, :easy(1)) },
  )
  expect judge(run, 80) == :ruled_out
}

test "only a ladder that goes up and then down is a pyramid" {
  expect Ladder { intervals: samples.intervals(each("1r3r2", "1r2r2r1")) }.is_pyramid()
  expect not Ladder { intervals: samples.intervals(each("1r2r3", "3r2r1")) }.is_pyramid()
}
