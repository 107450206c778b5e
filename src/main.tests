// These tests run the real main on a simulated machine.
import server/scenarios { CommandResult, run_command, start_command, write_file }
import ./samples { Level, Parts, Percent, recoveries }

const hill = `
  title: Hill
  90% |    #\
  50% |######  #
      +---+
      0   2:00
  `

const sprints: [u8] = embed "../examples/sprints.sky"
const client_list: [u8] = embed "../examples/clients.txt"

pub fn with_tool(scene: fn()) {
  scenarios.run(
    main,
    autostart: false,
    files: [("hill", hill.bytes), ("sprints", sprints), ("clients", client_list)],
    scene,
  )
}

pub fn printed(lines: Str) -> CommandResult { CommandResult { stdout: "{lines}\n" } }

pub fn refused(exit_code: u8, message: Str) -> CommandResult {
  CommandResult { exit_code, stderr: "skyline: {message}\n" }
}

test "a skyline is listed from a file or from standard input" with scenarios {
  expected = printed(`
    Hill, 4:30
      0:00  2:00 at 50%
      2:00  0:30 at 90%
      2:30  0:30 ramp from 90% to 50%
      3:00  1:00 rest
      4:00  0:30 at 50%
    `)
  with_tool(() => {
    expect run_command("steps hill --flat") == expected
    expect run_command("steps - --flat", input: hill) == expected
  })
}

test "a shortened skyline says what changed, and can be read as steps" with scenarios {
  changes = `
    // Shortened from 36:00 to 25:00, to fit in 25:00. In the original:
    //   at 5:00, 3:00 spin trimmed to 1:00
    //   at 8:00, 4 reps cut to 3 each time
    //   at 27:00, 6:00 ride home trimmed to 1:00
    title: Tuesday sprints
    `
  expected = printed(`
    Tuesday sprints, 25:00
      3:00 ramp from 40% to 70% - warm-up [locked]
      2:00 at 70% - warm-up [locked]
      1:00 at 55% - spin [easy]
      3 sets of:
        3 reps of:
          0:20 at 150% - sprint
          between reps: 1:00 at 40%
        between sets: 3:00 at 40%
      1:00 at 55% - ride home [easy]
      3:00 ramp from 55% to 25% - cool-down [locked]
    `)
  with_tool(() => {
    short = run_command("fit sprints 25m")
    expect short.exit_code == 0 and short.stdout.starts_with(changes)
    expect run_command("steps -", input: short.stdout) == expected
  })
}

test "a slot that's long enough, too short or not a time" with scenarios {
  with_tool(() => {
    same = run_command("fit sprints 1h").stdout
    expect same.starts_with("// At 36:00, this already fits in 1:00:00.\n")
    expect run_command("steps -", input: same) == run_command("steps sprints")
    expect run_command("fit sprints 9:19")
      == refused(1, "this can't fit in 9:19: the shortest safe version found is 9:20")
    for slot in ["0", "30"] {
      expect run_command("fit sprints {slot}")
        == refused(2, "expected a slot such as 30m, 1h15m or 22:30, not '{slot}'")
    }
  })
}

const openers = `
  title: Openers
  120% |    #  #  #
  100% |    #  #  #    ####  ####
   50% |###########################
       +---------+---------+---------+
       0         5:00
        wwwwwwwwwwwwwww

  w = "warm-up" locked
  `

test "a locked warm-up keeps all of its openers" with scenarios {
  with_tool(() => {
    expect run_command("fit - 10m", input: openers)
      == refused(1, "this can't fit in 10:00: the shortest safe version found is 10:30")
    expect reading.read_workout(run_command("fit - 10:30", input: openers).stdout).intervals[..7]
      == reading.read_workout(openers).intervals[..7]
  })
}

// At the usual level nothing here is hard, so the float could be trimmed like the spin.
pub const tempo = `
  hard: 70%
  75% |##    ###
  50% |############
      +---+
      0   4:00
         ffff   sss

  f = "float" easy
  s = "spin" easy
  `

test "a drawing's own hard level protects its recoveries, in a second fit too" with scenarios {
  expected = printed(`
    Workout, 10:00
       0:00  2:00 at 75%
       2:00  4:00 at 50% - float [easy]
       6:00  3:00 at 75%
       9:00  1:00 at 50% - spin [easy]
    `)
  too_short = refused(1, "this can't fit in 8:59: the shortest safe version found is 9:00")
  with_tool(() => {
    short = run_command("fit - 10m", input: tempo).stdout
    expect run_command("steps - --flat", input: short) == expected
    expect run_command("fit - 8:59", input: tempo) == too_short
    expect run_command("fit - 8:59", input: short) == too_short
    expect run_command("fit - 8:59", input: tempo.replace("70%", "76%")).exit_code == 0
  })
}

test "a skyline that would read back differently isn't fit to print" {
  intervals = reading.read_workout(tempo).intervals
  expect reads_as(tempo, intervals, 70)
  changed =
    each(tempo.replace("70%", "71%"), tempo.replace("4:00", "4:04"), tempo.replace(" easy", ""), "")
  expect not reads_as(changed, intervals, 70)
}

// Fits a skyline to a share of its time, or else to the time that the refusal offers.
fn refit(skyline: Str, percent: Percent) -> (Text, Int) {
  slot = max(workout.total_seconds(reading.read_workout(skyline).intervals) * percent / 100, 1)
  first = run_command("fit - {slot}s", input: skyline)
  if first.exit_code == 0 { return (first.stdout, slot) }

  offer = first.stderr.words().last() else panic("a refusal has a message")
  offered = units.parse_time(offer) else panic("a refusal ends with a time")
  second = run_command("fit - {offer}", input: skyline)
  expect first.exit_code == 1 and first.stdout == "" and offered > slot and second.exit_code == 0
  (second.stdout, offered)
}

test "fitting a skyline twice does no harm, at any hard level" (
  parts: Parts,
  level: Level,
  percents: [Percent; 2],
) with scenarios {
  session = samples.session("e{samples.spell(parts)}f")
  (drawn, hard_from) = (session.intervals, level.hard_from)
  with_tool(() => {
    var skyline = "hard: {hard_from}%\n{drawing.draw(session)}"
    for percent in percents {
      (short, slot) = refit(skyline, percent)
      found = reading.read_workout(short)
      expect found.hard_from == hard_from and workout.total_seconds(found.intervals) <= slot
      expect found.intervals.filter(it => it.role is :locked)
        == drawn.filter(it => it.role is :locked)
      expect drawn.all(interval => interval.peak() < hard_from or found.intervals.has(interval))
      for recovery in recoveries(found.intervals, hard_from) {
        expect recoveries(drawn, hard_from).has(recovery)
      }

      skyline = short
    }
  })
}

test "input that can't be read is reported with its place" with scenarios {
  with_tool(() => {
    expect run_command("steps x") == refused(2, `"x": no such file or folder`)
    expect run_command("steps -", input: [0xff]) == refused(2, "-: this isn't UTF-8 text")
    expect run_command("steps -", input: hill.replace("######", "####"))
      == refused(2, "-:2:10: this mark has a gap under it")
  })
}

test "a reader that goes away ends the tool with 141" with scenarios {
  with_tool(() => {
    process = start_command("steps hill")
    process.close_output()
    expect process.wait_for_exit(1m) == 141
  })
}

test "a rep stays if the only ramped recovery would go with it" with scenarios {
  skyline = `
    150% |#          #
    110% |#  ##  ##  #
     70% |#####\ #####
     45% |######\#####
     20% |############
         +---------+
         0         10:00
    `
  expected = refused(1, "this can't fit in 8:00: the shortest safe version found is 12:00")
  with_tool(() => { expect run_command("fit - 8m", input: skyline) == expected })
}

test "short easy stretches don't take the whole cut" with scenarios {
  skyline = `
    110% |      #####
     60% |# # # #####
     50% |# # # ###################################
     40% |#########################################
         +---------+---------+---------+---------+
         0         10:00     20:00     30:00     40:00
          dddddd     hhhhhhhhhhhhhhhhhhhhhhhhhhhhhh

    d = "drills" easy
    h = "ride home" easy
    `
  expected = printed(`
    // Shortened from 41:00 to 35:00, to fit in 35:00. In the original:
    //   at 0:00, 1:00 drills left out
    //   at 11:00, 30:00 ride home trimmed to 25:00
    title: Workout

    110% |     #####
     60% | # # #####
     50% | # # ##############################
     40% |###################################
         +---------+---------+---------+---------+
         0         10:00     20:00     30:00     40:00
          ddddd     hhhhhhhhhhhhhhhhhhhhhhhhh

    d = "drills" easy
    h = "ride home" easy
    `)
  with_tool(() => { expect run_command("fit - 35m", input: skyline) == expected })
}

test "a block doesn't get the letter of another that no longer needs it" with scenarios {
  skyline = `
    150% |   #
    110% |## # #
     40% |######
         +---------+
         0         10:00
          tt s s

    t = 2:00
    s = 20s
    `
  expected = printed(`
    // At 4:40, this already fits in 1:00:00.
    title: Workout

    150% |   #
    110% |## # #
     40% |######
         +---------+
         0         10:00
             s s

    s = 0:20
    `)
  with_tool(() => { expect run_command("fit - 1h", input: skyline) == expected })
}

test "two letters that mean the same stay with their own blocks" with scenarios {
  skyline = `
    110% |   ##  ##  ##
     50% |#####  ##  #####
     40% |################
         +---------+---------+
         0         10:00     20:00
          www          ccc

    w = locked
    c = locked
    `
  expected = printed(`
    // Shortened from 16:00 to 12:00, to fit in 12:00. In the original:
    //   at 3:00, 3 reps cut to 2
    title: Workout

    110% |   ##  ##
     50% |#####  #####
     40% |############
         +---------+---------+
         0         10:00     20:00
          www      ccc

    w = locked
    c = locked
    `)
  with_tool(() => { expect run_command("fit - 12m", input: skyline) == expected })
}

table Look | rows: [Str; 3] {
  low      | [" ", " ", "#"]
  middle   | [" ", "#", "#"]
  high     | ["#", "#", "#"]
  ramp     | ["/", "/", "#"]
}

table Meaning | words: Str {
  nothing     | ""
  named       | `"x"`
  locked      | "locked"
  easy        | "easy"
  one_column  | "1:00"
  short       | "20s"
}

type Key = a | b | e
data Patch { look: Look, is_wide: Bool, key: Key? }
type Patches = List<Patch> where 1 <= it.size <= 6

// Draws the patches side by side, and then again for each further round. It may not be readable.
fn lettered_skyline(patches: [Patch], rounds: Int, meanings: [Meaning; 3]) -> Text {
  columns =
    patches.flat_map(patch => List.filled(if patch.is_wide { 2 } else { 1 }, patch)).repeat(rounds)
  var skyline = "hard: 95%\n"
  for row, effort in [90, 60, 40] {
    skyline += "{effort}% |{columns.map(column => column.look.rows[row]).join("")}\n"
  }

  skyline += "    ++\n     1m\n     {columns.map(column => column.key?.name else " ").join("")}\n"
  for key in Key.all {
    if patches.any(patch => patch.key == key) {
      skyline += "{key.name} = {meanings[Int(key)].words}\n"
    }
  }

  skyline
}

// Returns the letter under each interval, or "" if it has none, by making each letter its own name.
fn letters_under(skyline: Str) -> List<Text> {
  lines = skyline.replace(`"x"`, "").lines().map(line => {
    if line.cut_text(" =") is (key, some(_)) { "{line} \"{key}\"" } else { "{line}" }
  })

  reading.read_workout(lines.join("\n")).intervals.map(interval => interval.name)
}

test "a block that's drawn with a letter has its own, or else one that the coach didn't use" (
  patches: Patches,
  rounds: samples.Sets,
  meanings: [Meaning; 3],
  percent: Percent?,
) with scenarios {
  skyline = lettered_skyline(patches, rounds, meanings)
  session = reading.read_workout(skyline) catch _ { return }
  given = letters_under(skyline)
  with_tool(() => {
    (short, slot) = refit(skyline, percent else 100)
    kept = fitting.fit(session, slot).kept
    own = List.filled_by(given.size, at => at).filter(at => kept[at] > 0).map(at => given[at])
    var seen = Set<Text>()
    for at, letter in letters_under(short) {
      if letter.is_empty() { continue }

      // Only shortening can make blocks that shared a letter need different ones.
      if not own[at].is_empty() and (seen.add(own[at]) or percent is none) {
        expect letter == own[at]
      } else {
        expect letter == own[at] or not given.has(letter)
      }
    }
  })
}
