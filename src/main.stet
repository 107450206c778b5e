// The skyline command. This is the only module that reads files or prints.
import cli
import io
import system
import ./instructions
import ./reading
import ./repeats
import ./source { Mistake }

// Reads workouts that are drawn as skylines. A FILE of - is standard input.
type Command =
  | steps(file: cli.FileOrDash, StepsOptions)  // write the workout out as instructions

data StepsOptions {
  flat: Bool,  // list every interval with its start time, in place of repeats
}

Command is cli.Cli

table Problem | exit_code: u8 {
  bad_input   | 2
  lost_output | 3
}

type Failure { problem: Problem, message: Text }

fn bad_input(message: Str) -> Failure { Failure { problem: :bad_input, message } }

// Reads a file, and passes its text to `parse`.
fn load<T: Owned>(file: cli.FileOrDash, parse: fn(Str) -> T fails Mistake) -> T {
  contents = io.reader_or_stdin(file.path()).read_all() catch e { fail bad_input("{e}") }
  text = contents.utf8() else fail bad_input("{file.text()}: this isn't UTF-8 text")
  parse(text) catch mistake { fail bad_input(mistake.describe(file.text())) }
}

fn steps(file: cli.FileOrDash, options: StepsOptions) -> Text {
  session = load(file, reading.read_workout)
  instructions.heading(session)
    + if options.flat {
      instructions.timeline(session.intervals)
    } else {
      instructions.outline(repeats.fold(session.intervals, session.hard_from))
    }
}

fn run(command: Command) {
  output = match command {
    :steps(file, options) => steps(file, options)
  }

  io.with_stdout(print => print(output)) catch e {
    fail Failure { problem: :lost_output, message: "the output is incomplete: {e}" }
  }
}

fn main() -> u8 {
  command = cli.read<Command>("skyline") catch e { return cli.report(e) }
  run(command) catch failure {
    return io.report(failure.problem.exit_code, "skyline: {system.unquoted_line(failure.message)}")
  }

  0
}
