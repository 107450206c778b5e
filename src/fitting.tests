import ./drawing
import ./reading
import ./samples { Level, Parts, Percent, Pieces, recoveries }

fn fitted(letters: Str, slot: Length, with_ladders: Bool = false) -> Text {
  samples.letters(fit(samples.session(letters), slot, with_ladders).intervals)
}

test "easy stretches are trimmed before any round goes" {
  expect fitted("weSrSrSfw", 9999) == "weSrSrSfw"
  expect fitted("weSrSrSfw", 1310) == "weSrSrSfw"
  expect fitted("weSrSrSfw", 1309) == "we299SrSrSfw"
  expect fitted("weSrSrSfw", 910) == "wSrSrSf100w"
}

test "the time that a round frees goes back to the easy stretches" {
  expect fitted("weSrSrSfw", 909) == "we60SrSf129w"
}

test "a slot that's too short is refused, with the shortest that works" {
  expect fitted("weSrSrSfw", 730) == "wSf100w"
  expect fitted("weSrSrSfw", 729) fails DoesNotFit { shortest: 730 }
  expect fitted("SeT", 569) fails DoesNotFit { shortest: 570 }
}

test "a session with nothing hard can be trimmed anywhere" { expect fitted("eme", 121) == "me1" }

test "an easy stretch goes along with its round, whatever its minimum" {
  expect fitted("SfSfS", 260) == "SfS"
}

test "what's neither easy nor in a repeat is never dropped to meet a slot" {
  expect fitted("mSrSrSb", 330) == "mSb"
  expect fitted("mSrSrSb", 329) fails DoesNotFit { shortest: 330 }
}

test "changes are listed by their times in the drawing" {
  expect fit(samples.session("eSrSrSbSrSrSbSrSrSf"), 520).changes == [
    "at 0:00, 5:00 easy stretch left out",
    "at 5:00, 3 sets cut to 2",
    "at 5:00, 3 reps cut to 2 each time",
    "at 21:30, 3:20 easy stretch trimmed to 1:40",
  ]
}

// This looks only at the skyline that the coach gets, and uses nothing from the safety module.
test "the new skyline fits, and does no harm" (parts: Parts, percent: Percent) {
  session = samples.session("e{samples.spell(parts)}f")
  drawn = session.intervals
  var slot: Length = total_seconds(drawn) * percent / 100
  short = fit(session, slot) catch DoesNotFit { shortest } {
    expect shortest > slot
    slot = shortest
    fit(session, slot)
  }

  found =
    reading.read_workout(drawing.draw(Workout { ..session, intervals: short.intervals })).intervals
  expect found == short.intervals and total_seconds(found) <= slot
  expect found.filter(it => it.role is :locked) == drawn.filter(it => it.role is :locked)
  for recovery in recoveries(found, 80) { expect recoveries(drawn, 80).has(recovery) }
  for interval in found {
    if interval.role is :easy(minimum) { expect interval.seconds >= minimum }
    if not drawn.has(interval) { expect total_seconds(found) == slot }
  }

  // No kind of hard work disappears, and nothing changes in a session that already fits.
  expect drawn.all(interval => interval.peak() < 80 or found.has(interval))
  expect fit(session, total_seconds(drawn)).intervals == drawn
}

test "easy stretches are trimmed before any rung goes" {
  expect fitted("e1r2r3", 481, true) == "e11r2r3" and fitted("e1r2r3", 480, true) == "1r2r3"
  expect fitted("e1r2r3", 479, true) == "e2391r2"
}

test "a ladder's changes are listed after those of its sets" {
  expect fit(samples.session("w1r2r3b1r2r3b1r2r3"), 960, true).changes
    == ["at 5:00, 3 sets cut to 2", "at 5:00, 3 rungs cut to 2 each time"]
}

fn time_at_or_below(intervals: [Interval], ceiling: Int) -> Int {
  total_seconds(intervals.filter(it => it.from <= ceiling and it.to <= ceiling))
}

// This uses nothing from the safety module or the rungs module.
test "a skyline with ladders fits, and does no harm" (
  pieces: Pieces,
  percent: Percent,
  level: Level,
) {
  hard_from = level.hard_from
  session = Workout { ..samples.session("e{samples.spell_pieces(pieces)}f"), hard_from }
  drawn = session.intervals
  var slot: Length = total_seconds(drawn) * percent / 100
  short = fit(session, slot, true) catch DoesNotFit { shortest } {
    expect shortest > slot
    slot = shortest
    fit(session, slot, true)
  }

  found =
    reading.read_workout(drawing.draw(Workout { ..session, intervals: short.intervals })).intervals
  expect found == short.intervals and total_seconds(found) <= slot
  expect found.filter(it => it.role is :locked) == drawn.filter(it => it.role is :locked)

  hard = List.filled_by(drawn.size, at => at).filter(at => drawn[at].peak() >= hard_from)
  remaining = hard.filter(at => short.kept[at] > 0)
  expect found.filter(it => it.peak() >= hard_from) == remaining.map(at => drawn[at])
  for index, left in recoveries(found, hard_from) {
    (first, second) = (hard.find(remaining[index]), hard.find(remaining[index + 1]))
    for at in [first else panic("it's hard"), (second else panic("it's hard")) - 1] {
      needed = drawn[hard[at] + 1..hard[at + 1]]
      for ceiling in 0..hard_from by 10 {
        expect time_at_or_below(left, ceiling) >= time_at_or_below(needed, ceiling)
      }
    }
  }
}

test "a pyramid with a lock only loses half of its top if the slot would otherwise be refused" {
  expect fitted("Lr2r2r1bSrS", 700, true) == "Lr2r2r1bS"
  expect fitted("Lr2r2r1bSrS", 699, true) == fitted("Lr2r2r1bSrS", 699)
  expect fitted("Lr2r2r1bSrS", 519, true) fails DoesNotFit { shortest: 520 }
}

test "a slot that's met without ladders is met with them" (pieces: Pieces) {
  session = samples.session("{each("w", "Lr", "Lq")}{samples.spell_pieces(pieces)}")
  _ = fit(session, 1) catch DoesNotFit { shortest } {
    expect total_seconds(fit(session, shortest, true).intervals) <= shortest
  }
}
