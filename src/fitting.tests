import ./drawing
import ./reading
import ./samples { HardLevel, Pairs, Parts, Percent, Pieces, Rest, Rests, recoveries }
import ./skipping { CannotSkip }

fn fitted(letters: Str, slot: Length, with_ladders: Bool = false) -> Text {
  samples.letters(fit(samples.session(letters), slot, with_ladders).intervals)
}

// Fits a session to the slot, or else to the time that the refusal offers, and returns which. The
// skyline that the coach gets has to read back as the result, fit, and have every locked interval.
fn fit_unharmed(
  session: Workout,
  asked: Length,
  with_ladders: Bool = false,
  names_to_skip: [Text] = [],
) -> (Fitted, Length) {
  var slot = asked
  short = fit(session, slot, with_ladders, names_to_skip) catch DoesNotFit { shortest } {
    expect shortest > slot
    slot = shortest
    fit(session, slot, with_ladders, names_to_skip)
  }

  found = reading.read_workout(drawing.draw(short.to_workout(session))).intervals
  expect found == short.intervals and 0 < total_seconds(found) <= slot
  expect found.filter(it => it.role is :locked)
    == session.intervals.filter(it => it.role is :locked)
  (short, slot)
}

test "easy stretches are trimmed before any round goes" {
  expect fitted("weSrSrSfw", 9999) == "weSrSrSfw"
  expect fitted("weSrSrSfw", 1310) == "weSrSrSfw"
  expect fitted("weSrSrSfw", 1309) == "we299SrSrSfw"
  expect fitted("weSrSrSfw", 910) == "wSrSrSf100w"
}

test "the time that a round frees goes back to the easy stretches" {
  expect fitted("weSrSrSfw", 909) == "we60SrSf129w"
}

test "a slot that's too short is refused, with the shortest that works" {
  expect fitted("weSrSrSfw", 730) == "wSf100w"
  expect fitted("weSrSrSfw", 729) fails DoesNotFit { shortest: 730 }
  expect fitted("SeT", 569) fails DoesNotFit { shortest: 570 }
}

test "a session with nothing hard can be trimmed anywhere" { expect fitted("eme", 121) == "me1" }

test "an easy stretch goes along with its round, whatever its minimum" {
  expect fitted("SfSfS", 260) == "SfS"
}

test "what's neither easy nor in a repeat is never dropped to meet a slot" {
  expect fitted("mSrSrSb", 330) == "mSb"
  expect fitted("mSrSrSb", 329) fails DoesNotFit { shortest: 330 }
}

test "changes are listed by their times in the drawing" {
  expect fit(samples.session("eSrSrSbSrSrSbSrSrSf"), 520).changes == [
    "at 0:00, 5:00 easy stretch left out",
    "at 5:00, 3 sets cut to 2",
    "at 5:00, 3 reps cut to 2 each time",
    "at 21:30, 3:20 easy stretch trimmed to 1:40",
  ]
}

// This uses nothing from the safety module.
test "the new skyline fits, and does no harm" (parts: Parts, percent: Percent) {
  session = samples.session("e{samples.spell(parts)}f")
  drawn = session.intervals
  (short, slot) = fit_unharmed(session, total_seconds(drawn) * percent / 100)
  found = short.intervals
  for recovery in recoveries(found, 80) { expect recoveries(drawn, 80).has(recovery) }
  for interval in found {
    if interval.role is :easy(minimum) { expect interval.seconds >= minimum }
    if not drawn.has(interval) { expect total_seconds(found) == slot }
  }

  // No kind of hard work disappears, and nothing changes in a session that already fits.
  expect drawn.all(interval => interval.peak() < 80 or found.has(interval))
  expect fit(session, total_seconds(drawn)).intervals == drawn
}

test "easy stretches are trimmed before any rung goes" {
  expect fitted("e1r2r3", 481, true) == "e11r2r3" and fitted("e1r2r3", 480, true) == "1r2r3"
  expect fitted("e1r2r3", 479, true) == "e2391r2"
}

test "a ladder's changes are listed after those of its sets" {
  expect fit(samples.session("w1r2r3b1r2r3b1r2r3"), 960, true).changes
    == ["at 5:00, 3 sets cut to 2", "at 5:00, 3 rungs cut to 2 each time"]
}

// Each recovery that's left is as long and as easy as those drawn beside its two hard intervals.
fn expect_recoveries(drawn: [Interval], short: Fitted, hard_from: Effort) {
  hard = List.filled_by(drawn.size, at => at).filter(at => drawn[at].peak() >= hard_from)
  remaining = hard.filter(at => short.kept[at] > 0)
  expect short.intervals.filter(it => it.peak() >= hard_from) == remaining.map(at => drawn[at])
  for index, left in recoveries(short.intervals, hard_from) {
    (first, second) = (hard.find(remaining[index]), hard.find(remaining[index + 1]))
    for at in [first else panic("it's hard"), (second else panic("it's hard")) - 1] {
      expect samples.is_as_easy(left[1..left.size - 1], drawn[hard[at] + 1..hard[at + 1]])
    }
  }
}

// This uses nothing from the safety module or the rungs module.
test "a skyline with ladders fits, and does no harm" (
  pieces: Pieces,
  percent: Percent,
  level: HardLevel,
) {
  hard_from = level.hard_from
  session = Workout { ..samples.session("e{samples.spell_pieces(pieces)}f"), hard_from }
  (short, _) = fit_unharmed(session, total_seconds(session.intervals) * percent / 100, true)
  expect_recoveries(session.intervals, short, hard_from)
}

test "what's left between hard intervals is as easy as what was drawn, whatever the ramps" (
  before: Rests,
  between: Rest,
  after: Rests,
  percent: Percent,
) {
  var drawn = samples.intervals("T") + before.map(rest => rest.interval())
  for at, work in samples.intervals(each("SS", "SSS", "123", "321", "2331")) {
    if at > 0 { drawn.push(between.interval()) }
    drawn.push(work)
  }

  drawn += after.map(rest => rest.interval()) + samples.intervals("U")
  session = Workout { ..samples.session(""), intervals: drawn }
  (short, _) = fit_unharmed(session, total_seconds(drawn) * percent / 100, true)
  expect_recoveries(drawn, short, 80)
}

test "a pyramid with a lock only loses half of its top if the slot would otherwise be refused" {
  expect fitted("Lr2r2r1bSrS", 700, true) == "Lr2r2r1bS"
  expect fitted("Lr2r2r1bSrS", 699, true) == fitted("Lr2r2r1bSrS", 699)
  expect fitted("Lr2r2r1bSrS", 519, true) fails DoesNotFit { shortest: 520 }
}

test "a slot that's met without ladders is met with them" (pieces: Pieces) {
  session = samples.session("{each("w", "Lr", "Lq")}{samples.spell_pieces(pieces)}")
  _ = fit(session, 1) catch DoesNotFit { shortest } {
    expect total_seconds(fit(session, shortest, true).intervals) <= shortest
  }
}

fn without_drills(letters: Str, slot: Length, with_ladders: Bool = false) -> Fitted {
  fit(samples.session(letters), slot, with_ladders, ["drills"])
}

fn skipped(letters: Str, slot: Length, with_ladders: Bool = false) -> Text {
  samples.letters(without_drills(letters, slot, with_ladders).intervals)
}

test "skipping comes first, and the rest only makes up what's still over" {
  expect [9999, 810, 809, 510, 509].map(slot => skipped("wdeSrSrSk", slot))
    == ["weSrSrS", "weSrSrS", "we299SrSrS", "wSrSrS", "we89SrS"]
  expect skipped("wdeSrSrSk", 329) fails DoesNotFit { shortest: 330 }
  expect skipped("d1r2r3", 480, true) == "1r2r3" and skipped("d1r2r3", 479, true) == "1r2"
}

test "a skipped stretch isn't held back by its min, and doesn't get freed time" {
  short = fit(samples.session("eTrTj"), 539, false, ["jog home"])
  expect samples.letters(short.intervals) == "e299T"
}

test "a name that can't be skipped is refused before the slot is" {
  expect skipped("SdS", each(1, 9999)) fails CannotSkip { reason: :recovery, .. }
}

test "stretches that only meet once others are skipped aren't a repeat" {
  expect skipped("rdrS", 149) fails DoesNotFit { shortest: 150 }
  expect skipped("rdrS", 150) == "rrS"
}

test "what's between skipped rounds stays if there's room" {
  expect [150, 149, 89].map(slot => skipped("drdrdS", slot)) == ["rrS", "rS", "S"]
}

test "a session never loses the last of what's between skipped rounds" {
  letters = each("drd", "drdrd", "ddrddrdd")
  expect skipped(letters, 60) == "r" and skipped(letters, 59) fails DoesNotFit { shortest: 60 }
}

test "each skipped stretch is listed among the changes, as the drawing spells it" {
  expect without_drills("deSrSrSk", 130).changes == [
    "at 0:00, 1:40 drills skipped",
    "at 1:40, 5:00 easy stretch trimmed to 0:10",
    "at 6:40, 3 reps cut to 2",
    "at 10:10, 0:50 Drills skipped",
  ]

  expect without_drills("dmdmS", 150).changes
    == ["at 0:00, 2 reps cut to 1", "at 0:00, 1:40 drills skipped", "at 3:40, 1:40 drills skipped"]
}

test "a repeat that's skipped whole isn't said to be cut" {
  expect without_drills("ddSrS", 30).changes
    == ["at 0:00, 1:40 drills skipped", "at 1:40, 1:40 drills skipped", "at 3:20, 2 reps cut to 1"]
}

// This uses nothing from the skipping module or the safety module.
test "a skyline with stretches skipped fits, and does no harm" (
  before: Pairs,
  pieces: Pieces,
  after: Pairs,
  percent: Percent,
  with_ladders: Bool,
) {
  letters =
    "{samples.spell_pairs(before)}d{samples.spell_pieces(pieces)}{samples.spell_pairs(after)}"
  session = samples.session(letters)
  drawn = session.intervals
  left = samples.intervals(letters.replace("d", "").replace("k", ""))
  if left.is_empty() {
    expect without_drills(letters, 1, with_ladders) fails CannotSkip { reason: :nothing_left, .. }
    return
  }

  expect without_drills(letters, total_seconds(left), with_ladders).intervals == left

  slot = max(total_seconds(left) * percent / 100, 1)
  (short, _) = fit_unharmed(session, slot, with_ladders, ["drills"])
  found = short.intervals
  expect found.all(interval => interval.name is not "drills" | "Drills")
  expect short.changes.count(change => change.ends_with("skipped")) == drawn.size - left.size
  if not with_ladders {
    for recovery in recoveries(found, 80) { expect recoveries(drawn, 80).has(recovery) }
  }
}

test "a slot that's met without skipping is met with it" (
  before: Pairs,
  parts: Parts,
  after: Pairs,
) {
  letters = "{samples.spell_pairs(before)}dS{samples.spell(parts)}{samples.spell_pairs(after)}"
  _ = fitted(letters, 1) catch DoesNotFit { shortest } {
    expect total_seconds(without_drills(letters, shortest).intervals) <= shortest
  }
}
