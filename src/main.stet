// The skyline command. This is the only module that reads files or prints.
import cli
import io
import system
import ./instructions
import ./reading
import ./source { Mistake }

// Reads workouts that are drawn as skylines. A FILE of - is standard input.
type Command =
  | steps(file: cli.FileOrDash)  // write the workout out as instructions

Command is cli.Cli

table Problem | exit_code: u8 {
  bad_input   | 2
  lost_output | 3
}

type Failure { problem: Problem, message: Text }

fn bad_input(message: Str) -> Failure { Failure { problem: :bad_input, message } }

// Reads a file, and passes its text to `parse`.
fn load<T: Owned>(file: cli.FileOrDash, parse: fn(Str) -> T fails Mistake) -> T {
  contents = io.reader_or_stdin(file.path()).read_all() catch e { fail bad_input("{e}") }
  text = contents.utf8() else fail bad_input("{file.text()}: this isn't UTF-8 text")
  parse(text) catch mistake { fail bad_input(mistake.describe(file.text())) }
}

fn run(command: Command) {
  output = match command {
    :steps(file) => instructions.timeline(load(file, reading.read_workout))
  }

  io.with_stdout(print => print(output)) catch e {
    fail Failure { problem: :lost_output, message: "the output is incomplete: {e}" }
  }
}

fn main() -> u8 {
  command = cli.read<Command>("skyline") catch e { return cli.report(e) }
  run(command) catch failure {
    return io.report(failure.problem.exit_code, "skyline: {system.unquoted_line(failure.message)}")
  }

  0
}
