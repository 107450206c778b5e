import ./cut_sites { Choice }
import ./repeats
import ./samples

// Returns + for each interval that stays, and - for each that goes.
fn marks(letters: Str, wanted: [(Rounds, Bool)]) -> Text {
  drawn = samples.intervals(letters)
  steps = repeats.fold(drawn, 80)
  choices = wanted.map(((count, keeps_first)) => Choice.rounds(count, keeps_first))
  cut = remove_rounds(steps, cut_sites.find(drawn, steps, 80).choose(choices))
  cut.kept.map(seconds => if seconds > 0 { "+" } else { "-" }).join("")
}

test "the rounds that go are the first ones, or those just after the first" {
  expect marks("wSrSrSrSe", [(2, false)]) == "+----++++"
  expect marks("wSrSrSrSe", [(2, true)]) == "++----+++"
}

test "each repeat takes its own choice, and a nested one is cut in every set" {
  expect marks("SrSbSrSeTzTzT", [(2, true), (1, true), (2, false)]) == "+--++--+--+++"
}
