import ./samples

// `marks` has a character under each letter: + keeps it, - removes it and / halves it. An x removes
// it from a ladder.
fn passes(letters: Str, marks: Str) -> Bool {
  drawn = samples.intervals(letters)
  kept = List.filled_by(drawn.size, at => match marks[at] {
    '+' => Int(drawn[at].seconds)
    '/' => drawn[at].seconds / 2
    else => 0
  })

  check(drawn, kept, marks.bytes.map(mark => mark == 'x'), 80)
}

test "a locked interval stays whole, and only an easy one is trimmed" {
  expect passes("wefS", "+//+")
  expect not passes("wefS", each("-+++", "/+++", "+++/"))
  expect not check(samples.intervals("f"), [each(-1, 99, 201)], [false], 80)
}

test "the recovery between two hard intervals stays whole, even if it's marked easy" {
  expect passes("eSeSe", "-+++/")
  expect not passes("eSeSe", each("++/++", "++-++"))
  expect not passes("UerS", each("+-++", "++-+"))
}

test "a round can go if both neighbors keep their recovery" {
  expect passes("SrSrS", "+--++") and passes("SrSrS", "++--+") and passes("SrSrS", "+----")
  expect not passes("SrSrS", "+---+")
  expect passes("SrSbT", "+--++") and passes("SbSrS", "++--+")
  expect not passes("SbSrT", "++--+")  // That's long enough, but wasn't drawn between S and T.
  expect not passes("SrSbT", "++--+") and not passes("SbSrT", "+--++")
}

test "a longer but harder recovery doesn't make up for an easier one" {
  expect not passes("SrSmT", "+--++") and not passes("SmSrT", "++--+")
}

test "a break isn't cut once the hard intervals on both sides of it have gone" {
  expect passes("SSbbSS", "+-++-+")
  expect not passes("SSbbSS", each("+-+--+", "+-+/-+"))

  // What's left here is the recovery between T and T, and not the one between S and T.
  expect not passes("SrSrrrTrrT", "+--++----+")
}

test "only where rungs go may a recovery be one that wasn't drawn between such intervals" {
  expect passes("1q3r2", "++xx+") and not passes("1q3r2", "++--+")
  expect passes("1r2r3mS", "++++x++") and not passes("1r2r3mS", "++++-++")
  expect not passes("SbSrTm3r2", "++--++x++")
}

test "where rungs go, a recovery still makes up for both of those that were drawn" {
  expect not passes("1q3r2", "+xx++") and not passes("1r3q2", "++xx+")
  expect not passes("1r2r3mS", each("+++xx++", "++++x-+"))
}

test "where rungs go, nothing between hard intervals is trimmed" {
  expect passes("1r2r3qeS", "+++xx+++")
  expect not passes("1r2r3qeS", "++++x+/+") and not passes("1e2e3qeS", "+++/x+++")
}
