// Reads a coach's list of clients, which has a line such as "Ana: 250 W" for each.
import unicode
import ./directions
import ./source { Mistake }
import ./targets { Baseline }

pub data Client { name: Text, baseline: Baseline }

pub fn Client.is_called(self, name: Str) -> Bool {
  unicode.name_key(@name) == unicode.name_key(name)
}

pub fn read_clients(file: Str) -> List<Client> {
  var clients = List<Client>(), names = Set<Text>()
  for line in source.lines(file) {
    if line.text.is_empty() { continue }

    (name, rest) = cut_name(line.text)
    baseline = targets.parse_baseline(rest) else fail line.mistake(baseline_hint())
    if name.is_blank() { fail line.mistake("this client has no name") }
    if not names.add(unicode.name_key(name)) { fail line.mistake("{name.trim()} is listed twice") }
    clients.push(Client { name: name.trim(), baseline })
  }

  if clients.is_empty() { fail Mistake { message: "no clients are listed" } }
  clients
}

fn baseline_hint() -> Text {
  "expected a line such as 'Ana: 250 W', or a pace as m:ss, as in 'Ben: 4:30 /km, max 3:10'. "
    + "A plain number needs a rate such as km/h, or one of these units: "
    + directions.rising_units.join(", ")
}

const digits = ascii_set("0123456789")

// The colon in a time doesn't end a name, or "Ben 7:30 mile" would give Ben 7 a baseline of 30.
fn cut_name(line: Str) -> (Str, Str) {
  (name, some(rest)) = line.cut(':') else return (line, "")
  is_in_time = name.bytes.last() is some(last) and last.is_digit() and rest.skip(0, digits) == 2
  if is_in_time { (line, "") } else { (name, rest) }
}

test "each client has their own baseline" {
  clients = read_clients("// Tuesday\nAna Díaz: 250 W\n\n Ben : 4:30 /km\n")
  expect clients.map(client => "{client.name}={client.baseline.describe_target(100)}")
    == ["Ana Díaz=250 W", "Ben=4:30 /km"]
  expect clients[0].is_called("ANA DÍAZ") and not clients[0].is_called("Ana")
}

test "a bad list is refused" {
  expect read_clients("Ana: 250 W\nana: 200 W") fails Mistake { line: some(2), .. }
  expect read_clients(each("Ana 250 W", "Ben 4:30 /km", ": 250 W")) fails Mistake {
    line: some(1),
    ..,
  }

  expect read_clients("\n") fails Mistake { line: none, .. }
}

test "the colon in a pace isn't taken for the one after a name" {
  expect read_clients("Ben 7:30 mile") fails Mistake { line: some(1), .. }
}

test "a name may still end in a number" {
  expect read_clients(each("Lane 4: 30 W", "Lane 4:250 W", "Lane 4:7:30 /mile"))[0].name == "Lane 4"
}

test "no line is accepted without the colon after its name" {
  name = each("Ben", "Lane 4", "Ben -")
  number = each("250", "12.5", "7:30", "20:00", "1:05:00")
  baseline = "{number}{each("", " ")}{each("W", "km/h", "/km", "km", "mile", "level")}"
  expect read_clients("{name} {baseline}{each("", ", max 300", ", max 6:00")}") fails Mistake { .. }
}
