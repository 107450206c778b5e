import ./samples

// Writes steps as 3(body/between).
fn formula(steps: [Step]) -> Text {
  parts = steps.map(step => match step {
    :single(interval) => samples.letters([interval])
    :repeat(repeat) => {
      between = if repeat.between.is_empty() { "" } else { "/{samples.letters(repeat.between)}" }
      "{repeat.rounds}({formula(repeat.body)}{between})"
    }
  })

  parts.join("")
}

fn folded(letters: Str) -> Text { formula(fold(samples.intervals(letters), 80)) }

test "three sets of four sprints, however their recoveries are drawn" {
  expect folded("wSrSrSrSbSrSrSrSbSrSrSrSe") == "w3(4(S/r)/b)e"
  expect folded("SrSrSrSb".repeat(3)) == "3(4(S/r)b)"
  expect folded("SrSrSrSrb".repeat(3)) == "3(4(Sr)b)"
  expect folded("SrSrSrSrbSrSrSrSrbSrSrSrSr") == "3(4(Sr)/b)"
}

test "repeats nest to any depth" { expect folded("SrSbSrSeSrSbSrS") == "2(2(2(S/r)/b)/e)" }

test "a round begins with its work" { expect folded("rSrSrSr") == "r3(Sr)" }

test "only a recovery goes between rounds" {
  expect folded("rSr") == "rSr"
  expect folded("STSTS") == "2(ST)S"
  expect folded("TfzmTfzmT") == "3(T/fzm)"
}

test "at most three intervals go between rounds" { expect folded("TfzmrT") == "TfzmrT" }

test "intervals only fold together if all of their parts match" {
  first = Interval { seconds: 60, from: 50, to: 50 }
  second = each(
    Interval { ..first, seconds: 61 },
    Interval { ..first, from: 49 },
    Interval { ..first, to: 49 },
    Interval { ..first, name: "spin" },
    Interval { ..first, role: :locked },
  )
  expect fold([first, second], 80).size == 2 and fold([first, first], 80).size == 1
}

test "what doesn't repeat is left as it is" {
  letters = each("", "S", "wUTSe", "SrTrUrTrS")
  expect folded(letters) == letters
}

// Counts the lines of the shortest folding, by trying every way.
fn fewest_lines(letters: Str) -> Int {
  var fewest: Int = letters.size
  for cut in 1..letters.size {
    fewest = min(fewest, fewest_lines(letters[..cut]) + fewest_lines(letters[cut..]))
    for gap in 0..=min(3, letters.size - cut) {
      (body, between) = (letters[..cut], letters[cut..cut + gap])
      is_recovery = gap == 0 or (body.has('S') and not between.has('S'))
      if is_recovery
          and (between + body).repeat((letters.size - cut) / (cut + gap)) == letters[cut..] {
        fewest = min(fewest, fewest_lines(body) + gap)
      }
    }
  }

  fewest
}

test "every short workout folds into the fewest lines" {
  var letters = ""
  for _ in 0..7 { letters += each("S", "r", "b") }
  expect folded(letters).bytes.count(byte => byte.is_letter()) == fewest_lines(letters)
}
