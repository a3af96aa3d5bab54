// The hindsight command. This is the only module that reads files or prints.
import cli
import io
import system
import ./dating { Dating }
import ./explanation
import ./forest { Plan }
import ./logbook { Logbook }
import ./records { Stamp }
import ./report
import ./spreadsheet
import ./trial { Score }

// Dates the readings of loggers whose clocks restart at every boot.
type Command =
  | simulate(Plan)  // run a season in a simulated forest, and print the station's log
  | date(log: cli.FileOrDash, DateOptions)  // give each reading in a station's log a date range
  | explain(log: cli.FileOrDash, stamp: Text)  // spell out the chains of a stamp, such as 3/1@0
  | trial(Plan)  // simulate, date, and compare with the true times

data DateOptions {
  csv: Bool,  // print the readings as a CSV table, in place of the report
}

Command is cli.Cli

const exit_inconsistent = 1
const exit_failed = 2

type Refusal = not_text | not_a_stamp | unknown_stamp(Stamp)

Refusal is Shown {
  fn text(self) -> Text {
    match self {
      :not_text => "the log isn't UTF-8 text"
      :not_a_stamp => logbook.Problem.bad_stamp.message()
      :unknown_stamp(stamp) => "the log has nothing at {stamp}"
    }
  }
}

fn exit_code(dating: Dating) -> u8 {
  if dating.contradictions.is_empty() { 0 } else { exit_inconsistent }
}

fn read_logbook(file: cli.FileOrDash) -> Logbook {
  bytes = io.reader_or_stdin(file.path()).read_all()
  if bytes.utf8() is some(text) { return logbook.parse(text) }

  // A log may be cut off inside a character. Its last line is then refused for having no newline.
  whole_lines = bytes[..bytes.find_last('\n') else 0]
  if whole_lines.utf8() is none { fail Refusal.not_text }
  logbook.parse(bytes.utf8_lossy())
}

fn simulate(plan: Plan) -> u8 {
  season = forest.simulate(plan)
  io.with_stdout(add => add(season.log()))
  0
}

fn date(file: cli.FileOrDash, options: DateOptions) -> u8 {
  log = read_logbook(file)
  dating = Dating.of(log)
  if options.csv {
    io.with_stdout(add => spreadsheet.write(log, dating, add))
    warn_of_contradictions(dating.contradictions.size)
  } else {
    io.with_stdout(add => report.write(log, dating, add))
  }

  exit_code(dating)
}

// A contradiction among runs with no readings leaves no sign in the table.
fn warn_of_contradictions(count: Int) {
  if count == 0 { return }
  io.print_error("hindsight: contradictions in this log: {count}; leave out --csv to see them")
}

fn explain(file: cli.FileOrDash, stamp: Str) -> u8 {
  at = Stamp.parse(stamp) else fail Refusal.not_a_stamp
  dating = Dating.of(read_logbook(file))
  if not dating.knows(at) { fail Refusal.unknown_stamp(at) }
  io.with_stdout(add => add(explanation.explain(dating, at)))
  exit_code(dating)
}

fn run_trial(plan: Plan) -> u8 {
  score = Score.of(forest.simulate(plan))
  io.with_stdout(add => add(score.report()))
  if score.is_clean() { 0 } else { exit_inconsistent }
}

fn run(command: Command) -> u8 {
  match command {
    :simulate(plan) => simulate(plan)
    :date(file, options) => date(file, options)
    :explain(file, stamp) => explain(file, stamp)
    :trial(plan) => run_trial(plan)
  }
}

fn main() -> u8 {
  command = cli.read<Command>("hindsight") catch e { return cli.report(e) }
  run(command) catch e {
    io.report(exit_failed, "hindsight: {system.unquoted_line("{e}")}")
  }
}
