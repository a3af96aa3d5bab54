// These tests run the real main on a simulated machine.
import time
import server/scenarios { CommandResult, run_command }
import ./printed { section }

const ridge_log: Str = embed "../examples/ridge.log"

fn with_tool(scene: fn()) {
  scenarios.run(main, autostart: false, files: [("ridge.log", ridge_log)], scene)
}

fn refusal(message: Str) -> CommandResult {
  CommandResult { exit_code: 2, stderr: "hindsight: {message}\n" }
}

test "a log that can't be read is refused" with scenarios {
  with_tool(() => {
    expect run_command("date x") == refusal("\"x\": no such file or folder")
    expect run_command(
      "date -",
      input: "limits drift_ppm=1 delay_ms=0 fix_error_ms=0\nfix 1/1@0 noon",
    ) == refusal("line 2: expected a time such as 2027-01-01T06:00:00Z")
  })
}

const ridge_report: Str = embed "../examples/ridge.report"

test "the report has ranges, chains, undated runs and contradictions" with scenarios {
  with_tool(() => {
    expect run_command("date ridge.log") == CommandResult { exit_code: 1, stdout: ridge_report }
  })
}

// The clock is nearly as fast as it may be, so each fix is better for one end of the range.
const two_fixes = """
  limits drift_ppm=1000 delay_ms=0 fix_error_ms=0
  fix 1/1@0 2027-01-01T00:00:00Z
  reading 1/1@43240 7
  fix 1/1@86480 2027-01-02T00:00:00Z
  """

test "each end of a range may have its own chain" with scenarios {
  with_tool(() => {
    outcome = run_command("date -", input: two_fixes)
    expect outcome.exit_code == 0
    expect outcome.stdout.lines().last()
      == "  1/1@43240  7  2027-01-01T11:59:55Z to 2027-01-01T12:00:05Z  chains 2 and 4"
  })
}

test "the largest counters and limits don't overflow" with scenarios {
  log = """
    limits drift_ppm=999999 delay_ms=4294967295 fix_error_ms=4294967295
    fix 1/1@4294967295 9999-12-31T23:59:59Z
    encounter 4294967295/4294967295@0 heard 1/1@0
    reading 4294967295/4294967295@4294967295 7
    """
  with_tool(() => {
    expect run_command("date -", input: log).stdout
      .ends_with("before-year-0 to after-year-9999  chain 2>3\n")
  })
}

test "a damaged log is refused, or has all of its readings reported" (
  position: u16,
  new_byte: u8?,
) {
  var bytes = copy ridge_log.bytes
  index = Int(position) % bytes.size
  if new_byte is some(byte) { bytes[index] = byte } else { bytes.truncate(index) }
  log = logbook.parse(bytes.utf8() else return) catch logbook.BadLine(_) { return }
  var output = List<u8>()
  report.write(log, Dating.of(log), piece => output.extend(piece))
  for reading in log.readings {
    expect output.contains("\n  {reading.at}  {reading.value}  ")
  }
}

test "explain walks from a fix to the stamp" with scenarios {
  expected = """
    1/1@43240  2027-01-01T11:59:55Z to 2027-01-01T12:00:05Z  chains 2 and 4

    The earliest that each counter was reached
      2026-12-31T23:59:58Z  1/1@0           line 2: fix 1/1@0 2027-01-01T00:00:00.000Z
      2027-01-01T11:59:55Z  1/1@43240       the clock of 1/1 counted from 0 to 43240

    The latest that each counter was reached
      2027-01-02T00:00:00Z  1/1@86480       line 4: fix 1/1@86480 2027-01-02T00:00:00.000Z
      2027-01-01T12:00:04Z  1/1@43240       the clock of 1/1 counted from 43240 to 86480

    The range ends one tick later, since the counter showed 43240 for that long.

    """
  with_tool(() => {
    expect run_command("explain - 1/1@43240", input: two_fixes)
      == CommandResult { stdout: expected }
  })
}

test "explain says why a stamp has no date" with scenarios {
  with_tool(() => {
    expect run_command("explain ridge.log 3/2@0").stdout
      == "3/2@0  no date: no usable chain of notes reaches a satellite fix\n"
    expect run_command("explain ridge.log 5/1@0").stdout.contains("line 8: encounter 5/1@40")
    expect run_command("explain ridge.log 3/3@0") == refusal("the log has nothing at 3/3@0")
    expect run_command("explain ridge.log 3") == refusal(logbook.Problem.bad_stamp.message)
  })
}

test "a simulated season can be dated, or tried against the truth" with scenarios {
  with_tool(() => {
    options = "--loggers 3 --days 5 --fix-hours 24"
    expect run_command("date -", input: run_command("simulate {options}").stdout).exit_code == 0
    outcome = run_command("trial {options}")
    expect outcome.exit_code == 0 and outcome.stdout.contains("outside the range: 0\n")
    expect run_command("trial {options} --bad-clocks 1").exit_code == 1
    expect run_command("trial {options} --bad-clocks 4").exit_code == 2
  })
}

test "the printed ranges of a simulated season hold the true times" (seed: u16) with scenarios {
  season =
    forest.simulate(Plan { seed, loggers: 4, days: 4, receivers: 4, fix_hours: 12, run_hours: 12 })
  options = "--seed {seed} --loggers 4 --days 4 --receivers 4 --fix-hours 12 --run-hours 12"
  with_tool(() => {
    log = run_command("simulate {options}").stdout
    outcome = run_command("date -", input: log)
    expect outcome.exit_code == 0

    rows = section(outcome.stdout, "Readings\n").map(row => row.words().map(word => copy word))
    expect rows.map(row => "reading {row[0]} {row[1]}")
      == log.lines().filter(line => line.starts_with("reading ")).map(line => copy line)

    for row in rows {
      [stamp, _, earliest, "to", latest, ..] = row else {
        expect row[2..].join(" ") == "no date: no usable chain of notes reaches a satellite fix"
        continue
      }

      at = Stamp.parse(stamp) else panic("a row begins with a stamp")
      true_time = season.true_times.get(at) else panic("each reading has a true time")
      expect time.parse(earliest) is some(from) and from <= true_time
      expect time.parse(latest) is some(to) and true_time <= to
    }
  })
}

test "a trial fails when a false fix that nothing contradicts makes ranges miss" with scenarios {
  expected = """
    Readings taken: 112
      still in the forest: 1
      lost on the way: 0
      in unanchored runs: 65
      in contradicted runs: 0
      dated, with the true time inside the range: 0
      dated, with the true time outside the range: 46
    Contradictions: 0
    Width of a range: median 8 s, widest 14 s

    """
  options = "--seed 2 --loggers 2 --days 3 --receivers 1 --fix-hours 48 --false-fixes 100"
  with_tool(() => {
    expect run_command("trial {options}") == CommandResult { exit_code: 1, stdout: expected }
  })
}
