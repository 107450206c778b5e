// These tests run the real main on a simulated machine.
import server/scenarios { CommandResult, run_command, start_command, write_file }
import ./samples { Percent }

const hill = `
  title: Hill
  90% |    #\
  50% |######  #
      +---+
      0   2:00
  `

const sprints: [u8] = embed "../examples/sprints.sky"
const client_list: [u8] = embed "../examples/clients.txt"

pub fn with_tool(scene: fn()) {
  scenarios.run(
    main,
    autostart: false,
    files: [("hill", hill.bytes), ("sprints", sprints), ("clients", client_list)],
    scene,
  )
}

pub fn printed(lines: Str) -> CommandResult { CommandResult { stdout: "{lines}\n" } }

pub fn refused(exit_code: u8, message: Str) -> CommandResult {
  CommandResult { exit_code, stderr: "skyline: {message}\n" }
}

test "a skyline is listed from a file or from standard input" with scenarios {
  expected = printed(`
    Hill, 4:30
      0:00  2:00 at 50%
      2:00  0:30 at 90%
      2:30  0:30 ramp from 90% to 50%
      3:00  1:00 rest
      4:00  0:30 at 50%
    `)
  with_tool(() => {
    expect run_command("steps hill --flat") == expected
    expect run_command("steps - --flat", input: hill) == expected
  })
}

// At the usual level nothing here is hard, so the float could be trimmed like the spin.
pub const tempo = `
  hard: 70%
  75% |##    ###
  50% |############
      +---+
      0   4:00
         ffff   sss

  f = "float" easy
  s = "spin" easy
  `

test "a skyline that would read back differently isn't fit to print" {
  intervals = reading.read_workout(tempo).intervals
  expect reads_as(tempo, intervals, 70)
  changed =
    each(tempo.replace("70%", "71%"), tempo.replace("4:00", "4:04"), tempo.replace(" easy", ""), "")
  expect not reads_as(changed, intervals, 70)
}

// Fits a skyline to a share of its time, or else to the time that the refusal offers.
pub fn refit(skyline: Str, percent: Percent) -> (Text, Int) {
  slot = max(workout.total_seconds(reading.read_workout(skyline).intervals) * percent / 100, 1)
  first = run_command("fit - {slot}s", input: skyline)
  if first.exit_code == 0 { return (first.stdout, slot) }

  offer = first.stderr.words().last() else panic("a refusal has a message")
  offered = units.parse_time(offer) else panic("a refusal ends with a time")
  second = run_command("fit - {offer}", input: skyline)
  expect first.exit_code == 1 and first.stdout == "" and offered > slot and second.exit_code == 0
  (second.stdout, offered)
}

test "input that can't be read is reported with its place" with scenarios {
  with_tool(() => {
    expect run_command("steps x") == refused(2, `"x": no such file or folder`)
    expect run_command("steps -", input: [0xff]) == refused(2, "-: this isn't UTF-8 text")
    expect run_command("steps -", input: hill.replace("######", "####"))
      == refused(2, "-:2:10: this mark has a gap under it")
  })
}

test "a reader that goes away ends the tool with 141" with scenarios {
  with_tool(() => {
    process = start_command("steps hill")
    process.close_output()
    expect process.wait_for_exit(1m) == 141
  })
}

test "a block doesn't get the letter of another that no longer needs it" with scenarios {
  skyline = `
    150% |   #
    110% |## # #
     40% |######
         +---------+
         0         10:00
          tt s s

    t = 2:00
    s = 20s
    `
  expected = printed(`
    // At 4:40, this already fits in 1:00:00.
    title: Workout

    150% |   #
    110% |## # #
     40% |######
         +---------+
         0         10:00
             s s

    s = 0:20
    `)
  with_tool(() => { expect run_command("fit - 1h", input: skyline) == expected })
}

test "two letters that mean the same stay with their own blocks" with scenarios {
  skyline = `
    110% |   ##  ##  ##
     50% |#####  ##  #####
     40% |################
         +---------+---------+
         0         10:00     20:00
          www          ccc

    w = locked
    c = locked
    `
  expected = printed(`
    // Shortened from 16:00 to 12:00, to fit in 12:00. In the original:
    //   at 3:00, 3 reps cut to 2
    title: Workout

    110% |   ##  ##
     50% |#####  #####
     40% |############
         +---------+---------+
         0         10:00     20:00
          www      ccc

    w = locked
    c = locked
    `)
  with_tool(() => { expect run_command("fit - 12m", input: skyline) == expected })
}

table Look | rows: [Str; 3] {
  low      | [" ", " ", "#"]
  middle   | [" ", "#", "#"]
  high     | ["#", "#", "#"]
  ramp     | ["/", "/", "#"]
}

table Meaning | words: Str {
  nothing     | ""
  named       | `"x"`
  locked      | "locked"
  easy        | "easy"
  one_column  | "1:00"
  short       | "20s"
}

type Key = a | b | e
data Patch { look: Look, is_wide: Bool, key: Key? }
type Patches = List<Patch> where 1 <= it.size <= 6

// Draws the patches side by side, and then again for each further round. It may not be readable.
fn lettered_skyline(patches: [Patch], rounds: Int, meanings: [Meaning; 3]) -> Text {
  columns =
    patches.flat_map(patch => List.filled(if patch.is_wide { 2 } else { 1 }, patch)).repeat(rounds)
  var skyline = "hard: 95%\n"
  for row, effort in [90, 60, 40] {
    skyline += "{effort}% |{columns.map(column => column.look.rows[row]).join("")}\n"
  }

  skyline += "    ++\n     1m\n     {columns.map(column => column.key?.name else " ").join("")}\n"
  for key in Key.all {
    if patches.any(patch => patch.key == key) {
      skyline += "{key.name} = {meanings[Int(key)].words}\n"
    }
  }

  skyline
}

// Returns the letter under each interval, or "" if it has none, by making each letter its own name.
fn letters_under(skyline: Str) -> List<Text> {
  lines = skyline.replace(`"x"`, "").lines().map(line => {
    if line.cut_text(" =") is (key, some(_)) { "{line} \"{key}\"" } else { "{line}" }
  })

  reading.read_workout(lines.join("\n")).intervals.map(interval => interval.name)
}

test "a block that's drawn with a letter has its own, or else one that the coach didn't use" (
  patches: Patches,
  rounds: samples.Sets,
  meanings: [Meaning; 3],
  percent: Percent?,
) with scenarios {
  skyline = lettered_skyline(patches, rounds, meanings)
  session = reading.read_workout(skyline) catch _ { return }
  given = letters_under(skyline)
  with_tool(() => {
    (short, slot) = refit(skyline, percent else 100)
    kept = fitting.fit(session, slot).kept
    own = List.filled_by(given.size, at => at).filter(at => kept[at] > 0).map(at => given[at])
    var seen = Set<Text>()
    for at, letter in letters_under(short) {
      if letter.is_empty() { continue }

      // Only shortening can make blocks that shared a letter need different ones.
      if not own[at].is_empty() and (seen.add(own[at]) or percent is none) {
        expect letter == own[at]
      } else {
        expect letter == own[at] or not given.has(letter)
      }
    }
  })
}
