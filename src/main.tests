// Runs the real main on a simulated machine. The tests here are of input and output. Those of each
// subcommand are in command/, and share these helpers.
import server/scenarios { CommandResult, run_command, start_command }
import ./samples { Percent }

const hill = `
  title: Hill
  90% |    #\
  50% |######  #
      +---+
      0   2:00
  `

// At the usual level nothing here is hard, so the float could be trimmed like the spin.
pub const tempo = `
  hard: 70%
  75% |##    ###
  50% |############
      +---+
      0   4:00
         ffff   sss

  f = "float" easy
  s = "spin" easy
  `

const sprints: [u8] = embed "../examples/sprints.sky"
const client_list: [u8] = embed "../examples/clients.txt"

pub fn with_tool(scene: fn()) {
  scenarios.run(
    main,
    autostart: false,
    files: [("hill", hill.bytes), ("sprints", sprints), ("clients", client_list)],
    scene,
  )
}

pub fn printed(lines: Str) -> CommandResult { CommandResult { stdout: "{lines}\n" } }

pub fn refused(exit_code: u8, message: Str) -> CommandResult {
  CommandResult { exit_code, stderr: "skyline: {message}\n" }
}

// Fits a skyline to a share of its time, or else to the time that the refusal offers.
pub fn refit(skyline: Str, percent: Percent) -> (Text, Int) {
  slot = max(workout.total_seconds(reading.read_workout(skyline).intervals) * percent / 100, 1)
  first = run_command("fit - {slot}s", input: skyline)
  if first.exit_code == 0 { return (first.stdout, slot) }

  offer = first.stderr.words().last() else panic("a refusal has a message")
  offered = units.parse_time(offer) else panic("a refusal ends with a time")
  second = run_command("fit - {offer}", input: skyline)
  expect first.exit_code == 1 and first.stdout == "" and offered > slot and second.exit_code == 0
  (second.stdout, offered)
}

test "a skyline is listed from a file or from standard input" with scenarios {
  expected = printed(`
    Hill, 4:30
      0:00  2:00 at 50%
      2:00  0:30 at 90%
      2:30  0:30 ramp from 90% to 50%
      3:00  1:00 rest
      4:00  0:30 at 50%
    `)
  with_tool(() => {
    expect run_command("steps hill --flat") == expected
    expect run_command("steps - --flat", input: hill) == expected
  })
}

test "input that can't be read is reported with its place" with scenarios {
  with_tool(() => {
    expect run_command("steps x") == refused(2, `"x": no such file or folder`)
    expect run_command("steps -", input: [0xff]) == refused(2, "-: this isn't UTF-8 text")
    expect run_command("steps -", input: hill.replace("######", "####"))
      == refused(2, "-:2:10: this mark has a gap under it")
  })
}

test "a reader that goes away ends the tool with 141" with scenarios {
  with_tool(() => {
    process = start_command("steps hill")
    process.close_output()
    expect process.wait_for_exit(1m) == 141
  })
}

test "a skyline that would read back differently isn't fit to print" {
  intervals = reading.read_workout(tempo).intervals
  expect reads_as(tempo, intervals, 70)
  changed =
    each(tempo.replace("70%", "71%"), tempo.replace("4:00", "4:04"), tempo.replace(" easy", ""), "")
  expect not reads_as(changed, intervals, 70)
}
