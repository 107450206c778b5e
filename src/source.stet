// The lines of a file that a coach wrote, and mistakes that point back at them.

pub data Line { number: Int, text: Text }

// Lines and columns count from 1. A mistake in the file as a whole has neither.
pub data Mistake { message: Text, line: Int? = none, column: Int? = none }

// Splits a file into lines, without their trailing spaces. Comments are left out.
pub fn lines(file: Str) -> List<Line> {
  var found = List<Line>()
  for index, text in file.lines() {
    if text.trim_start().starts_with("//") { continue }

    line = Line { number: index + 1, text: text.trim_end() }
    if line.text.char_list().find_where(c => c.is_unsafe_to_print()) is some(at) {
      fail line.mistake_at(at, "use spaces in place of tabs and other control characters")
    }

    found.push(line)
  }

  found
}

pub fn Line.mistake(self, message: Str) -> Mistake { Mistake { message, line: @number } }

// `at` counts characters from 0.
pub fn Line.mistake_at(self, at: Int, message: Str) -> Mistake {
  Mistake { message, line: @number, column: at + 1 }
}

// Words the mistake as compilers do, so that an editor can jump to it.
pub fn Mistake.describe(self, file_name: Str) -> Text {
  var place = "{file_name}"
  if @line is some(line) { place += ":{line}" }
  if @column is some(column) { place += ":{column}" }
  "{place}: {@message}"
}

test "lines keep their numbers when comments are dropped" {
  expect lines("a  \r\n  // note\nb")
    == [Line { number: 1, text: "a" }, Line { number: 3, text: "b" }]
}

expect lines("a\né\t#") fails Mistake { line: some(2), column: some(2), .. }
expect Mistake { message: "no", line: 2, column: 7 }.describe("a.sky") == "a.sky:2:7: no"
