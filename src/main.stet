// The skyline command. This is the only module that reads files or prints.
import cli
import io
import system
import ./clients { Client }
import ./drawing
import ./fitting { DoesNotFit }
import ./instructions
import ./reading
import ./repeats
import ./skipping { CannotSkip }
import ./source { Mistake }
import ./units { Effort, Length, clock }
import ./workout { Interval, Workout }

// Reads workouts that are drawn as skylines. A FILE of - is standard input.
type Command =
  | steps(file: cli.FileOrDash, StepsOptions)  // write the workout out as instructions
  // shorten it to a time such as 30m, and draw it again
  | fit(file: cli.FileOrDash, slot: Text, FitOptions)

data StepsOptions {
  clients: cli.FileOrDash?,  // give each client in this file their own targets
  only: Text?,               // write just this client's copy
  flat: Bool,                // list every interval with its start time, in place of repeats
  ladders: Bool,             // write out ladders and pyramids too
} where only is none or clients is not none, "--only needs --clients"

data FitOptions {
  ladders: Bool,     // shorten ladders and pyramids too, by their biggest rungs
  skip: List<Text>,  // leave out the stretches that have this name
}

StepsOptions is cli.Cli { clients as "-c --clients FILE", only as "--only NAME" }
FitOptions is cli.Cli { skip as "--skip NAME" }
Command is cli.Cli

table Problem | exit_code: u8 {
  too_long    | 1
  bad_input   | 2
  lost_output | 3
}

type Failure { problem: Problem, message: Text }

fn bad_input(message: Str) -> Failure { Failure { problem: :bad_input, message } }

// Reads a file, and passes its text to `parse`.
fn load<T: Owned>(file: cli.FileOrDash, parse: fn(Str) -> T fails Mistake) -> T {
  contents = io.reader_or_stdin(file.path()).read_all() catch e { fail bad_input("{e}") }
  text = contents.utf8() else fail bad_input("{file.text()}: this isn't UTF-8 text")
  parse(text) catch mistake { fail bad_input(mistake.describe(file.text())) }
}

fn steps(file: cli.FileOrDash, options: StepsOptions) -> Text {
  session = load(file, reading.read_workout)
  readers = choose_readers(options)
  folded = if options.flat {
    none
  } else {
    found = repeats.fold(session.intervals, session.hard_from)
    some(if options.ladders { repeats.find_ladders(found, session.hard_from) } else { found })
  }

  copies = readers.map(client => {
    body = match folded {
      some(steps) => instructions.outline(steps, client)
      none => instructions.timeline(session.intervals, client)
    }

    instructions.heading(session, client) + body
  })

  copies.join("\n")
}

// Returns who gets a copy of the instructions. None stands for the coach.
fn choose_readers(options: StepsOptions) -> List<Client?> {
  file = options.clients else return [none]
  listed = load(file, clients.read_clients)
  name = options.only else return listed.map(client => some(client))
  client = listed.first_where(client => client.is_called(name))
    else fail bad_input("{file.text()}: no client is called {name}")

  [client]
}

// The output is itself a skyline file, with what changed in its comments.
fn fit(file: cli.FileOrDash, slot_text: Str, options: FitOptions) -> Text {
  // This carries the claims of `fitting.fit` from the session that was read to the text that's
  // printed, with the drawing's own hard level at both ends.
  claim if succeeds {
    any load<Workout>(_, _) returned drawn {
      any fitting.fit(given, time, with_ladders, names) returned short {
        identical(given, drawn)
          and units.parse_time(slot_text) == some(time)
          and with_ladders == options.ladders
          and names == options.skip
          and reads_as(result, short.intervals, drawn.hard_from)
      }
    }
  }

  slot = Length.of(units.parse_time(slot_text) else 0)
    else fail bad_input("expected a slot such as 30m, 1h15m or 22:30, not '{slot_text}'")

  session = load(file, reading.read_workout)
  fitted = fitting.fit(session, slot, options.ladders, options.skip) catch e {
    match e {
      CannotSkip { names, reason } => {
        fail bad_input("can't skip '{names.join("' and '")}': {reason.explanation}")
      }
      DoesNotFit { shortest } => {
        message =
          "this can't fit in {clock(slot)}: the shortest safe version found is {clock(shortest)}"
        fail Failure { problem: :too_long, message }
      }
    }
  }

  before = clock(workout.total_seconds(session.intervals))
  after = clock(workout.total_seconds(fitted.intervals))
  summary = if fitted.changes.is_empty() {
    "// At {before}, this already fits in {clock(slot)}.\n"
  } else {
    "// Shortened from {before} to {after}, to fit in {clock(slot)}. In the original:\n"
  }

  changes = fitted.changes.map(change => "//   {change}\n").join("")
  skyline = summary + changes + drawing.draw(fitted.to_workout(session))
  if not reads_as(skyline, fitted.intervals, session.hard_from) {
    panic("the new skyline doesn't read back as the shortened session")
  }

  skyline
}

// Drawing isn't proved, so a skyline is read back before it's printed.
fn reads_as(skyline: Str, intervals: [Interval], hard_from: Effort) -> Bool {
  found = reading.read_workout(skyline) catch _ { return false }
  found.intervals == intervals and found.hard_from == hard_from
}

fn run(command: Command) {
  output = match command {
    :steps(file, options) => steps(file, options)
    :fit(file, slot, options) => fit(file, slot, options)
  }

  io.with_stdout(print => print(output)) catch e {
    fail Failure { problem: :lost_output, message: "the output is incomplete: {e}" }
  }
}

fn main() -> u8 {
  command = cli.read<Command>("skyline") catch e { return cli.report(e) }
  run(command) catch failure {
    return io.report(failure.problem.exit_code, "skyline: {system.unquoted_line(failure.message)}")
  }

  0
}
