// Times and efforts, as a coach writes them.

// These bounds are far beyond any workout. They're only here so that sums can't overflow.
pub const max_seconds = 1_000_000_000
pub type Seconds = Int where 0 <= it <= max_seconds
pub type Effort = Int where 0 <= it <= 1_000_000  // In percent of a client's baseline.

pub type Length = Seconds where it > 0

const time_units: List<(Ascii, Int)> = [('h', 3600), ('m', 60), ('s', 1)]

// Reads a time such as 45s, 5m, 1h30m, 2:30 or 1:05:00. Only 0 can go without a unit.
pub fn parse_time(text: Str) -> Seconds? {
  if text == "0" { return 0 }
  if text.has(':') { parse_clock(text) } else { parse_with_units(text) }
}

fn parse_clock(text: Str) -> Seconds? {
  fields = text.split(':').list()
  if fields.size > 3 { return none }

  var total = try Seconds.of(try fields[0].parse_digits(10))
  for field in fields[1..] {
    number = try field.parse_digits(10)
    if field.size != 2 or number >= 60 { return none }
    total = try Seconds.of(total * 60 + number)
  }

  total
}

fn parse_with_units(text: Str) -> Seconds? {
  var rest = text, total: Seconds = 0
  for (unit, seconds_each) in time_units {
    (digits, some(after)) = rest.cut(unit) else continue
    count = try Seconds.of(try digits.parse_digits(10))
    total = try Seconds.of(total + count * seconds_each)
    rest = after
  }

  if rest.is_empty() and not text.is_empty() { total } else { none }
}

// Writes a time as 2:30 or 1:05:00.
pub fn clock(seconds: Int) -> Text {
  require seconds >= 0

  if seconds < 3600 { return "{seconds / 60}:{(seconds % 60).zero_pad(2)}" }
  "{seconds / 3600}:{(seconds / 60 % 60).zero_pad(2)}:{(seconds % 60).zero_pad(2)}"
}

// Reads an effort such as 85%.
pub fn parse_effort(text: Str) -> Effort? {
  digits = try text.strip_suffix("%")
  Effort.of(try digits.parse_digits(10))
}
