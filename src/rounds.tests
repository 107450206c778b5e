import ./repeats
import ./samples

// Returns + for each interval that stays, and - for each that goes.
fn marks(letters: Str, choices: [(Rounds, Bool)]) -> Text {
  steps = repeats.fold(samples.intervals(letters), 80)
  cut = remove_rounds(
    steps,
    choices.map(((count, keeps_first)) => Choice.rounds(count, keeps_first)),
  )
  cut.kept.map(seconds => if seconds > 0 { "+" } else { "-" }).join("")
}

test "the rounds that go are the first ones, or those just after the first" {
  expect marks("wSrSrSrSe", [(2, false)]) == "+----++++"
  expect marks("wSrSrSrSe", [(2, true)]) == "++----+++"
}

test "each repeat takes its own choice, and a nested one is cut in every set" {
  expect marks("SrSbSrSeTzTzT", [(2, true), (1, true), (2, false)]) == "+--++--+--+++"
}
