import ./samples

// Writes steps as 3(body/between), with a ladder in square brackets.
fn formula(steps: [Step]) -> Text {
  parts = steps.map(step => match step {
    :single(interval) => samples.letters([interval])
    :repeat(repeat) => {
      between = if repeat.between.is_empty() { "" } else { "/{samples.letters(repeat.between)}" }
      "{repeat.rounds}({formula(repeat.body)}{between})"
    }
    :ladder(ladder) => "[{samples.letters(ladder.intervals)}]"
  })

  parts.join("")
}

fn folded(letters: Str) -> Text { formula(fold(samples.intervals(letters), 80)) }

test "three sets of four sprints, however their recoveries are drawn" {
  expect folded("wSrSrSrSbSrSrSrSbSrSrSrSe") == "w3(4(S/r)/b)e"
  expect folded("SrSrSrSb".repeat(3)) == "3(4(S/r)b)"
  expect folded("SrSrSrSrb".repeat(3)) == "3(4(Sr)b)"
  expect folded("SrSrSrSrbSrSrSrSrbSrSrSrSr") == "3(4(Sr)/b)"
}

test "repeats nest to any depth" { expect folded("SrSbSrSeSrSbSrS") == "2(2(2(S/r)/b)/e)" }

test "a round begins with its work" { expect folded("rSrSrSr") == "r3(Sr)" }

test "only a recovery goes between rounds" {
  expect folded("rSr") == "rSr"
  expect folded("STSTS") == "2(ST)S"
  expect folded("TfzmTfzmT") == "3(T/fzm)"
}

test "at most three intervals go between rounds" { expect folded("TfzmrT") == "TfzmrT" }

test "intervals only fold together if all of their parts match" {
  first = Interval { seconds: 60, from: 50, to: 50 }
  second = each(
    Interval { ..first, seconds: 61 },
    Interval { ..first, from: 49 },
    Interval { ..first, to: 49 },
    Interval { ..first, name: "spin" },
    Interval { ..first, role: :locked },
  )
  expect fold([first, second], 80).size == 2 and fold([first, first], 80).size == 1
}

test "what doesn't repeat is left as it is" {
  letters = each("", "S", "wUTSe", "SrTrUrTrS")
  expect folded(letters) == letters
}

// Counts the lines of the shortest folding, by trying every way.
fn fewest_lines(letters: Str) -> Int {
  var fewest: Int = letters.size
  for cut in 1..letters.size {
    fewest = min(fewest, fewest_lines(letters[..cut]) + fewest_lines(letters[cut..]))
    for gap in 0..=min(3, letters.size - cut) {
      (body, between) = (letters[..cut], letters[cut..cut + gap])
      is_recovery = gap == 0 or (body.has('S') and not between.has('S'))
      if is_recovery
          and (between + body).repeat((letters.size - cut) / (cut + gap)) == letters[cut..] {
        fewest = min(fewest, fewest_lines(body) + gap)
      }
    }
  }

  fewest
}

test "every short workout folds into the fewest lines" {
  var letters = ""
  for _ in 0..7 { letters += each("S", "r", "b") }
  expect folded(letters).bytes.count(byte => byte.is_letter()) == fewest_lines(letters)
}

fn with_ladders(letters: Str) -> Text { formula(samples.with_ladders(samples.intervals(letters))) }

test "ladders are taken from the left, each as long as it can be" {
  expect with_ladders("wr1r2r3r4re") == "wr[1r2r3r4]re"
  expect with_ladders("4r3r1r2r3r4") == "[4r3r1]r[2r3r4]"
  expect with_ladders("3r1r2r4") == "3r[1r2r4]"
  expect with_ladders("Sm1r2r3") == "Sm[1r2r3]"
}

test "repeats are found first, and ladders inside their rounds" {
  expect with_ladders("1r2r3q3") == "1r2r2(3/q)"
  expect with_ladders("1r2r3b1r2r3") == "2([1r2r3]/b)"
  expect with_ladders("1r2r2r2r1") == folded("1r2r2r2r1")
}

test "a pyramid keeps its doubled top, however its recoveries would have folded" {
  letters = "1{each("r", "q")}2{each("r", "q")}2{each("r", "q")}1"
  expect with_ladders(letters) == "[{letters}]"
  expect with_ladders("{letters}b{letters}") == "2([{letters}]/b)"
}

test "two equal rungs stay a repeat unless a pyramid takes them" {
  expect with_ladders("4r3r1q2b2q1") == "[4r3r1]q2(2/b)q1"
  expect with_ladders("4r3r1r2q2r1") == "[4r3r1]r2(2/q)r1"
  expect with_ladders("3q3r2r1") == "2(3/q)r2r1"
}

// A plain model, on digits and recoveries that alternate. It tries every place for the top.
fn is_ladder(letters: Str) -> Bool {
  rungs = letters.bytes.filter(byte => byte.is_digit())
  gaps = letters.bytes.filter(byte => not byte.is_digit())
  if rungs.size < 3 or gaps.size != rungs.size - 1 or (gaps.has('b') and gaps.has('r')) {
    return false
  }

  for top in 0..rungs.size {
    if rises(rungs[..top + 1]) and rises(rungs[top..].reversed()) { return true }
    if 0 < top < rungs.size - 2
        and rungs[top] == rungs[top + 1]
        and rises(rungs[..top + 1])
        and rises(rungs[top + 1..].reversed()) {
      return true
    }
  }

  false
}

fn rises(rungs: [u8]) -> Bool { rungs.is_sorted() and Set.of(rungs).size == rungs.size }

fn model_ladders(steps: [Step]) -> Text {
  first = steps.first() else return ""
  for count in reverse 1..=steps.size {
    letters = samples.letters(unfold_steps(steps[..count]))
    if is_ladder(letters) { return "[{letters}]" + model_ladders(steps[count..]) }
  }

  :repeat(repeat) = first else return formula(steps[..1]) + model_ladders(steps[1..])
  between = if repeat.between.is_empty() { "" } else { "/{samples.letters(repeat.between)}" }
  "{repeat.rounds}({model_ladders(repeat.body)}{between})" + model_ladders(steps[1..])
}

test "every short run of rungs has the ladders that a plain model finds" {
  var letters = each("1", "2", "3")
  odd_gap = each(0..4)
  for at in 1..7 {
    letters += (if at == odd_gap { "b" } else { "r" }) + each("1", "2", "3")
  }

  steps = fold(samples.intervals(letters), 80)
  expect samples.letters(unfold_steps(steps)) == letters
  expect with_ladders(letters) == model_ladders(steps)
}
