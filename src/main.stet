// The hindsight command. This is the only module that reads files or prints.
import cli
import io
import system
import ./dating { Dating }
import ./logbook { Logbook }
import ./report

// Dates the readings of loggers whose clocks restart at every boot.
type Command =
  | date(log: cli.FileOrDash)  // give each reading in a station's log a date range

Command is cli.Cli

const exit_contradicted = 1
const exit_failed = 2

fn read_logbook(file: cli.FileOrDash) -> Logbook {
  bytes = io.reader_or_stdin(file.path()).read_all()
  logbook.parse(bytes.utf8() else fail NotText {})
}

type NotText {}

NotText is Shown {
  fn text(self) -> Text { "the log isn't UTF-8 text" }
}

fn date(file: cli.FileOrDash) -> u8 {
  log = read_logbook(file)
  dating = Dating.of(log)
  io.with_stdout(add => report.write(log, dating, add))
  if dating.contradictions.is_empty() { 0 } else { exit_contradicted }
}

fn run(command: Command) -> u8 {
  match command {
    :date(file) => date(file)
  }
}

fn main() -> u8 {
  command = cli.read<Command>("hindsight") catch e { return cli.report(e) }
  run(command) catch e {
    io.report(exit_failed, "hindsight: {system.unquoted_line("{e}")}")
  }
}
