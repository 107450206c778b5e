// Reads a coach's list of clients, which has a line such as "Ana: 250 W" for each.
import unicode
import ./source { Mistake }
import ./targets { Baseline }

pub data Client { name: Text, baseline: Baseline }

pub fn Client.is_called(self, name: Str) -> Bool {
  unicode.name_key(@name) == unicode.name_key(name)
}

pub fn read_clients(file: Str) -> List<Client> {
  var clients = List<Client>(), names = Set<Text>()
  for line in source.lines(file) {
    if line.text.is_empty() { continue }

    (name, rest) = line.text.cut(':')
    baseline = targets.parse_baseline(rest else "") else fail line.mistake(
      "expected a line such as 'Ana: 250 W', or a pace as m:ss, as in 'Ben: 4:30 /km, max 3:10'"
    )

    if name.is_blank() { fail line.mistake("this client has no name") }
    if not names.add(unicode.name_key(name)) { fail line.mistake("{name.trim()} is listed twice") }
    clients.push(Client { name: name.trim(), baseline })
  }

  if clients.is_empty() { fail Mistake { message: "no clients are listed" } }
  clients
}

test "each client has their own baseline" {
  clients = read_clients("// Tuesday\nAna Díaz: 250 W\n\n Ben : 4:30 /km\n")
  expect clients.map(client => "{client.name}={client.baseline.describe_target(100)}")
    == ["Ana Díaz=250 W", "Ben=4:30 /km"]
  expect clients[0].is_called("ANA DÍAZ") and not clients[0].is_called("Ana")
}

test "a bad list is refused" {
  expect read_clients("Ana: 250 W\nana: 200 W") fails Mistake { line: some(2), .. }
  expect read_clients(each("Ana 250 W", "Ben 4:30 /km", ": 250 W")) fails Mistake {
    line: some(1),
    ..,
  }

  expect read_clients("\n") fails Mistake { line: none, .. }
}

test "the colon in a pace isn't taken for the one after a name" {
  expect read_clients("Ben 7:30 mile") fails Mistake { line: some(1), .. }
}

test "no line is accepted without the colon after its name" {
  name = each("Ben", "Lane 4", "Ben -")
  number = each("250", "12.5", "7:30", "20:00", "1:05:00")
  baseline = "{number}{each("", " ")}{each("W", "km/h", "/km", "km", "mile", "level")}"
  expect read_clients("{name} {baseline}{each("", ", max 300", ", max 6:00")}") fails Mistake { .. }
}
