// The explain command.
import server/scenarios { CommandResult, run_command }
import ../logbook
import ../main { refusal, with_tool }
import ./samples { disputed_log, late_disagreement, two_fixes }

test "explain walks from a fix to the stamp" with scenarios {
  expected = """
    1/1@43240  2027-01-01T11:59:55Z to 2027-01-01T12:00:05Z  chains 2 and 4

    The earliest that each counter was reached
      2026-12-31T23:59:58Z  1/1@0           line 2: fix 1/1@0 2027-01-01T00:00:00.000Z
      2027-01-01T11:59:55Z  1/1@43240       the clock of 1/1 counted from 0 to 43240

    The latest that each counter was reached
      2027-01-02T00:00:00Z  1/1@86480       line 4: fix 1/1@86480 2027-01-02T00:00:00.000Z
      2027-01-01T12:00:04Z  1/1@43240       the clock of 1/1 counted from 43240 to 86480

    The range ends one tick later, since the counter showed 43240 for that long.

    """
  with_tool(() => {
    expect run_command("explain - 1/1@43240", input: two_fixes)
      == CommandResult { stdout: expected }
  })
}

test "explain says why a stamp has no date" with scenarios {
  with_tool(() => {
    expect run_command("explain ridge.log 3/2@0").stdout
      == "3/2@0  no date: no usable chain of notes reaches a satellite fix\n\n"
        + "Contradictions in this log: 1. A fault that only their runs could expose may remain.\n"
    expect run_command("explain ridge.log 5/1@0").stdout.contains("line 8: encounter 5/1@40")
    expect run_command("explain ridge.log 3/3@0") == refusal("the log has nothing at 3/3@0")
    expect run_command("explain ridge.log 3") == refusal(logbook.Problem.bad_stamp.message())
  })
}

test "explain spells out a contradiction that rests on the order of boots" with scenarios {
  log = """
    limits drift_ppm=0 delay_ms=0 fix_error_ms=0
    fix 1/1@7200 2027-01-01T02:00:00Z
    fix 1/5@3600 2027-01-01T02:30:00Z
    reading 1/5@0 20.1

    """
  expected = """
    1/5@0  no date: its run is in contradiction 1

    Contradiction 1: these disagree by 1799 s more than the limits allow
      line 3: fix 1/5@3600 2027-01-01T02:30:00.000Z
      the clock of 1/5 counted from 0 to 3600
      1/5 booted after 1/1@7200
      line 2: fix 1/1@7200 2027-01-01T02:00:00.000Z

    Contradictions in this log: 1. A fault that only their runs could expose may remain.

    """
  with_tool(() => {
    expect run_command("explain - 1/5@0", input: log)
      == CommandResult { exit_code: 1, stdout: expected }
  })
}

test "explain ends with the number of contradictions in the log" with scenarios {
  undated = """
    4/1@0  no date: no usable chain of notes reaches a satellite fix

    Contradictions in this log: 3. A fault that only their runs could expose may remain.

    """
  dated = """
    1/1@3600  2027-03-01T00:59:58Z to 2027-03-01T01:00:02Z  chain 2  doubtful clock

    The earliest that each counter was reached
      2027-02-28T23:59:58Z  1/1@0           line 2: fix 1/1@0 2027-03-01T00:00:00.000Z
      2027-03-01T00:59:58Z  1/1@3600        the clock of 1/1 counted from 0 to 3600

    The latest that each counter was reached
      2027-03-01T00:00:01Z  1/1@0           line 2: fix 1/1@0 2027-03-01T00:00:00.000Z
      2027-03-01T01:00:01Z  1/1@3600        the clock of 1/1 counted from 0 to 3600

    The range ends one tick later, since the counter showed 3600 for that long.

    Contradictions in this log: 1. A fault that only their runs could expose may remain.

    """
  with_tool(() => {
    expect run_command("explain - 4/1@0", input: disputed_log)
      == CommandResult { exit_code: 1, stdout: undated }
    expect run_command("explain - 1/1@3600", input: late_disagreement)
      == CommandResult { exit_code: 1, stdout: dated }
  })
}

test "explain refuses a counter that the log doesn't have, even in a dated run" with scenarios {
  log = """
    limits drift_ppm=50 delay_ms=200 fix_error_ms=100
    fix 1/1@0 2027-03-01T00:00:00Z
    reading 1/1@3600 20.1

    """
  with_tool(() => {
    expect run_command("explain - 1/1@1800", input: log)
      == refusal("the log has nothing at 1/1@1800")
  })
}
