// Pairs of runs that disagree, disputed runs, and the clocks to check.
import server/scenarios { CommandResult, run_command }
import ../main { with_tool }
import ../printed { section }
import ./samples { bad_clock_log, disputed_log, late_disagreement }

test "two encounters may disagree though each agrees with the first" with scenarios {
  expected = """
    Readings dated: 1 of 1
    Runs dated: 1 of 2
    Contradictions: 1

    Contradiction 1: these disagree by 3498.79495 s more than the limits allow
      line 3: fix 2/1@0 2027-03-01T00:00:00.000Z
      the clock of 2/1 counted from 0 to 100
      line 4: fix 2/1@100 2027-03-01T01:00:00.000Z

    The dates below avoid these runs, but a fault that only they could expose may remain.

    Runs that can't be dated
      2/1  no date: its run is in contradiction 1

    Runs whose encounters disagree
      1/1 and 2/1  lines 6 and 7

    Clocks to check
      logger 1  disagrees with 1 of 1 met  needs at least drift_ppm=1236
      logger 2  disagrees with 1 of 1 met  needs at least drift_ppm=1237

    When each run began
      1/1  2027-02-28T23:59:58Z to 2027-03-01T00:00:02Z  chain 2  doubtful clock

    Readings
      1/1@3600  21.5  2027-03-01T00:59:58Z to 2027-03-01T01:00:02Z  chain 2  doubtful clock

    """
  with_tool(() => {
    expect run_command("date -", input: late_disagreement)
      == CommandResult { exit_code: 1, stdout: expected }
  })
}

test "pairs are listed in numeric order, and only if they're beyond the limits" with scenarios {
  log = """
    limits drift_ppm=50 delay_ms=200 fix_error_ms=100
    fix 1/1@0 2027-03-01T00:00:00Z
    fix 2/1@0 2027-03-01T00:00:00Z
    fix 2/1@100 2027-03-01T01:00:00Z
    encounter 10/1@900 heard 2/1@900
    encounter 10/1@100913 heard 2/1@100900
    encounter 1/1@900 heard 2/1@900
    encounter 1/1@100912 heard 2/1@100900
    encounter 9/1@100887 heard 2/1@100900
    encounter 9/1@900 heard 2/1@900
    reading 1/1@3600 21.5

    """
  expected = """
    Readings dated: 1 of 1
    Runs dated: 1 of 4
    Contradictions: 1

    Contradiction 1: these disagree by 3498.79495 s more than the limits allow
      line 3: fix 2/1@0 2027-03-01T00:00:00.000Z
      the clock of 2/1 counted from 0 to 100
      line 4: fix 2/1@100 2027-03-01T01:00:00.000Z

    The dates below avoid these runs, but a fault that only they could expose may remain.

    Runs that can't be dated
      2/1  no date: its run is in contradiction 1
      9/1  no date: no usable chain of notes reaches a satellite fix
      10/1  no date: no usable chain of notes reaches a satellite fix

    Runs whose encounters disagree
      2/1 and 9/1  lines 9 and 10
      2/1 and 10/1  lines 5 and 6

    Clocks to check
      logger 2  disagrees with 2 of 3 met  needs at least drift_ppm=59
      logger 9  disagrees with 1 of 1 met  needs at least drift_ppm=59
      logger 10  disagrees with 1 of 1 met  needs at least drift_ppm=58

    When each run began
      1/1  2027-02-28T23:59:58Z to 2027-03-01T00:00:02Z  chain 2

    Readings
      1/1@3600  21.5  2027-03-01T00:59:58Z to 2027-03-01T01:00:02Z  chain 2

    """
  with_tool(() => {
    expect run_command("date -", input: log) == CommandResult { exit_code: 1, stdout: expected }
  })
}

test "a run that two other loggers dispute isn't dated, and dates no other" with scenarios {
  with_tool(() => {
    report = run_command("date -", input: disputed_log).stdout
    expect section(report, "Contradiction 3: ").filter(step => step.starts_with("line ")).sorted()
      == [
        "line 7: encounter 1/1@1010 heard 2/1@1000",
        "line 8: encounter 1/1@21210 heard 2/1@21000",
      ]
    expect section(report, "Runs that can't be dated") == [
      "1/1  no date: its run is in contradiction 3",
      "2/1  no date: its run is in contradiction 1",
      "3/1  no date: its run is in contradiction 2",
      "4/1  no date: no usable chain of notes reaches a satellite fix",
    ]
    expect section(report, "Runs whose encounters disagree")
      == ["1/1 and 2/1  lines 7 and 8", "1/1 and 3/1  lines 9 and 10"]
  })
}

test "a run that two boots of one logger dispute is listed, and still dated" with scenarios {
  log = """
    limits drift_ppm=50 delay_ms=200 fix_error_ms=100
    fix 1/1@0 2027-03-01T00:00:00Z
    fix 2/1@0 2027-03-01T00:00:00Z
    fix 2/1@100 2027-03-01T01:00:00Z
    fix 2/2@0 2027-03-02T00:00:00Z
    fix 2/2@100 2027-03-02T02:00:00Z
    encounter 1/1@1000 heard 2/1@1010
    encounter 1/1@21000 heard 2/1@21210
    encounter 2/2@1010 heard 1/1@87400
    encounter 1/1@107400 heard 2/2@21210
    reading 1/1@3600 21.5

    """
  expected = """
    Readings dated: 1 of 1
    Runs dated: 1 of 3
    Contradictions: 2

    Contradiction 1: these disagree by 3498.79495 s more than the limits allow
      line 3: fix 2/1@0 2027-03-01T00:00:00.000Z
      the clock of 2/1 counted from 0 to 100
      line 4: fix 2/1@100 2027-03-01T01:00:00.000Z

    Contradiction 2: these disagree by 7098.79495 s more than the limits allow
      line 5: fix 2/2@0 2027-03-02T00:00:00.000Z
      the clock of 2/2 counted from 0 to 100
      line 6: fix 2/2@100 2027-03-02T02:00:00.000Z

    The dates below avoid these runs, but a fault that only they could expose may remain.

    Runs that can't be dated
      2/1  no date: its run is in contradiction 1
      2/2  no date: its run is in contradiction 2

    Runs whose encounters disagree
      1/1 and 2/1  lines 7 and 8
      1/1 and 2/2  lines 9 and 10

    Clocks to check
      logger 1  disagrees with 1 of 1 met  needs at least drift_ppm=9753
      logger 2  disagrees with 1 of 1 met  needs at least drift_ppm=9849

    When each run began
      1/1  2027-02-28T23:59:58Z to 2027-03-01T00:00:02Z  chain 2  doubtful clock

    Readings
      1/1@3600  21.5  2027-03-01T00:59:58Z to 2027-03-01T01:00:02Z  chain 2  doubtful clock

    """
  with_tool(() => {
    expect run_command("date -", input: log) == CommandResult { exit_code: 1, stdout: expected }
  })
}

test "the loggers in pairs that disagree are listed, the likeliest first" with scenarios {
  expected = """
    Readings dated: 0 of 3
    Runs dated: 0 of 4
    Contradictions: 1

    Contradiction 1: these disagree by 195.789901 s more than the limits allow
      line 3: encounter 7/1@1010 heard 2/1@1000
      the clock of 2/1 counted from 1000 to 21000
      line 4: encounter 7/1@21210 heard 2/1@21000
      the clock of 7/1 counted from 1010 to 21210

    The dates below avoid these runs, but a fault that only they could expose may remain.

    Runs that can't be dated
      2/1  no date: its run is in contradiction 1
      4/1  no date: no usable chain of notes reaches a satellite fix
      7/1  no date: its run is in contradiction 1
      10/1  no date: no usable chain of notes reaches a satellite fix

    Runs whose encounters disagree
      2/1 and 7/1  lines 3 and 4
      7/1 and 10/1  lines 5 and 6

    Clocks to check
      logger 7  disagrees with 2 of 2 met  needs at least drift_ppm=9876
      logger 10  disagrees with 1 of 1 met  needs at least drift_ppm=9780
      logger 2  disagrees with 1 of 2 met  needs at least drift_ppm=9744

    Readings
      2/1@36000  22.0  no date: its run is in contradiction 1
      7/1@3600  21.5  no date: its run is in contradiction 1
      10/1@3600  22.5  no date: no usable chain of notes reaches a satellite fix

    """
  with_tool(() => {
    expect run_command("date -", input: bad_clock_log)
      == CommandResult { exit_code: 1, stdout: expected }
  })
}

test "no drift limit is enough for a clock that's more than twice too fast" with scenarios {
  log = """
    limits drift_ppm=50 delay_ms=200 fix_error_ms=100
    encounter 1/1@0 heard 2/1@0
    encounter 1/1@100 heard 2/1@3000000

    """
  expected = """
    Readings dated: 0 of 0
    Runs dated: 0 of 2
    Contradictions: 1

    Contradiction 1: these disagree by 2999747.802397 s more than the limits allow
      line 2: encounter 1/1@0 heard 2/1@0
      the clock of 1/1 counted from 0 to 100
      line 3: encounter 1/1@100 heard 2/1@3000000
      the clock of 2/1 counted from 0 to 3000000

    The dates below avoid these runs, but a fault that only they could expose may remain.

    Runs that can't be dated
      1/1  no date: its run is in contradiction 1
      2/1  no date: its run is in contradiction 1

    Runs whose encounters disagree
      1/1 and 2/1  lines 2 and 3

    Clocks to check
      logger 1  disagrees with 1 of 1 met  needs at least drift_ppm=999967
      logger 2  disagrees with 1 of 1 met  no drift limit is enough

    """
  with_tool(() => {
    expect run_command("date -", input: log) == CommandResult { exit_code: 1, stdout: expected }
  })
}
