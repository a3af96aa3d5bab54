// The report's ranges, chains and contradictions, and the exit code.
import server/scenarios { CommandResult, run_command }
import ../main { with_tool }
import ../model { Sketch, Slot, could_be_true, log_text, sketch_log, stamp_in }
import ./samples { two_fixes }

const ridge_report: Str = embed "../../examples/ridge.report"

test "the report has ranges, chains, undated runs and contradictions" with scenarios {
  with_tool(() => {
    expect run_command("date ridge.log") == CommandResult { exit_code: 1, stdout: ridge_report }
  })
}

test "each end of a range may have its own chain" with scenarios {
  with_tool(() => {
    outcome = run_command("date -", input: two_fixes)
    expect outcome.exit_code == 0
    expect outcome.stdout.lines().last()
      == "  1/1@43240  7  2027-01-01T11:59:55Z to 2027-01-01T12:00:05Z  chains 2 and 4"
  })
}

test "a boot between two dated ones is reported with no date" with scenarios {
  log = """
    limits drift_ppm=50 delay_ms=200 fix_error_ms=100
    fix 1/1@0 2027-03-01T00:00:00Z
    fix 1/1@864000 2027-03-11T00:00:20Z
    fix 1/3@0 2027-03-13T00:00:00Z
    reading 1/1@432000 21.5
    reading 1/2@0 21.6

    """
  expected = """
    Readings dated: 1 of 2
    Runs dated: 2 of 3
    Contradictions: 0

    Runs that can't be dated
      1/2  no date: no usable chain of notes reaches a satellite fix

    When each run began
      1/1  2027-02-28T23:59:58Z to 2027-03-01T00:00:02Z  chain 2
      1/3  2027-03-12T23:59:58Z to 2027-03-13T00:00:02Z  chain 4

    Readings
      1/1@432000  21.5  2027-03-05T23:59:57Z to 2027-03-06T00:00:23Z  chains 3 and 2
      1/2@0  21.6  no date: no usable chain of notes reaches a satellite fix

    """
  with_tool(() => {
    expect run_command("date -", input: log) == CommandResult { stdout: expected }
  })
}

test "the largest counters and limits don't overflow" with scenarios {
  log = """
    limits drift_ppm=999999 delay_ms=4294967295 fix_error_ms=4294967295
    fix 1/1@4294967295 9999-12-31T23:59:59Z
    encounter 4294967295/4294967295@0 heard 1/1@0
    reading 4294967295/4294967295@4294967295 7

    """
  with_tool(() => {
    expect run_command("date -", input: log).stdout
      .ends_with("before-year-0 to after-year-9999  chain 2>3\n")
  })
}

test "a command that exits with 1 for a log says how many contradictions it has" (
  drawn: List<Sketch>,
  slot: Slot,
) with scenarios {
  sketches = sketch_log(drawn)
  with_tool(() => {
    dated = run_command("date -", input: log_text(sketches))
    explained = run_command("explain - {stamp_in(slot)}", input: log_text(sketches))
    count = dated.stdout.lines()[2].trim_prefix("Contradictions: ")
    if could_be_true(sketches) {
      expect dated.exit_code == 0 and explained.exit_code == 0
      expect count == "0" and not explained.stdout.contains("Contradiction")
      expect not dated.stdout.contains("doubtful")
    } else {
      expect dated.exit_code == 1 and explained.exit_code == 1 and count != "0"
      expect explained.stdout.ends_with(
        "\n\nContradictions in this log: {count}. A fault that only their runs could expose may remain.\n"
      )
    }
  })
}
