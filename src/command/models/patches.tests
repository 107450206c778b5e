// Generates small skylines whose letters are often shared, and finds the letter under each block.
import ../../reading

pub table Look | rows: [Str; 3] {
  low          | [" ", " ", "#"]
  middle       | [" ", "#", "#"]
  high         | ["#", "#", "#"]
  ramp         | ["/", "/", "#"]
}

pub table Meaning | words: Str {
  nothing         | ""
  named           | `"x"`
  locked          | "locked"
  easy            | "easy"
  one_column      | "1:00"
  short           | "20s"
}

pub type Key = a | b | e
pub data Patch { look: Look, is_wide: Bool, key: Key? }
pub type Patches = List<Patch> where 1 <= it.size <= 6

// Draws the patches side by side, and then again for each further round. It may not be readable.
pub fn lettered_skyline(patches: [Patch], rounds: Int, meanings: [Meaning; 3]) -> Text {
  columns =
    patches.flat_map(patch => List.filled(if patch.is_wide { 2 } else { 1 }, patch)).repeat(rounds)
  var skyline = "hard: 95%\n"
  for row, effort in [90, 60, 40] {
    skyline += "{effort}% |{columns.map(column => column.look.rows[row]).join("")}\n"
  }

  skyline += "    ++\n     1m\n     {columns.map(column => column.key?.name else " ").join("")}\n"
  for key in Key.all {
    if patches.any(patch => patch.key == key) {
      skyline += "{key.name} = {meanings[Int(key)].words}\n"
    }
  }

  skyline
}

// Returns the letter under each interval, or "" if it has none, by making each letter its own name.
pub fn letters_under(skyline: Str) -> List<Text> {
  lines = skyline.replace(`"x"`, "").lines().map(line => {
    if line.cut_text(" =") is (key, some(_)) { "{line} \"{key}\"" } else { "{line}" }
  })

  reading.read_workout(lines.join("\n")).intervals.map(interval => interval.name)
}
