// Clock lines, and fixes with errors of their own.
import server/scenarios { CommandResult, run_command }
import ../main { with_tool }
import ./samples { bad_clock_log }

test "a bad clock's own limit gets every date back" with scenarios {
  expected = """
    Readings dated: 3 of 3
    Runs dated: 4 of 4
    Contradictions: 0

    When each run began
      2/1  2027-02-28T23:59:58Z to 2027-03-01T00:00:02Z  chain 2
      4/1  2027-03-01T00:01:37Z to 2027-03-01T00:01:43Z  chain 2>7
      7/1  2027-02-28T23:59:27Z to 2027-03-01T00:00:13Z  chain 2>3
      10/1  2027-02-28T23:59:46Z to 2027-03-01T00:00:35Z  chain 2>3>5

    Readings
      2/1@36000  22.0  2027-03-01T09:59:57Z to 2027-03-01T10:00:03Z  chain 2
      7/1@3600  21.5  2027-03-01T00:58:57Z to 2027-03-01T01:00:46Z  chain 2>3
      10/1@3600  22.5  2027-03-01T00:59:46Z to 2027-03-01T01:00:35Z  chain 2>3>5

    """
  with_tool(() => {
    expect run_command("date -", input: "{bad_clock_log}clock 7 drift_ppm=20000\n")
      == CommandResult { stdout: expected }
  })
}

test "a clock line or an error governs only what it names" with scenarios {
  log = """
    limits drift_ppm=50 delay_ms=200 fix_error_ms=100
    clock 1/2 drift_ppm=0
    fix 1/1@0 2027-03-01T00:00:00Z
    fix 1/2@0 2027-04-01T00:00:00Z error_ms=60500
    fix 2/1@0 2027-03-01T00:00:00Z
    fix 2/1@100 2027-03-01T00:03:00Z error_ms=120000
    reading 1/1@900000 a
    reading 1/2@900000 b
    reading 1/3@0 c
    reading 2/1@900000 d
    clock 1 drift_ppm=1000
    clock 1 drift_ppm=1000
    clock 2/2 drift_ppm=7
    clock 9 drift_ppm=999999

    """
  expected = """
    Readings dated: 3 of 4
    Runs dated: 3 of 4
    Contradictions: 0

    Runs that can't be dated
      1/3  no date: no usable chain of notes reaches a satellite fix

    When each run began
      1/1  2027-02-28T23:59:58Z to 2027-03-01T00:00:02Z  chain 3
      1/2  2027-03-31T23:58:58Z to 2027-04-01T00:01:02Z  chain 4
      2/1  2027-02-28T23:59:58Z to 2027-03-01T00:00:02Z  chain 5

    Readings
      1/1@900000  a  2027-03-11T09:44:59Z to 2027-03-11T10:15:03Z  chain 3
      1/2@900000  b  2027-04-11T09:58:58Z to 2027-04-11T10:01:02Z  chain 4
      1/3@0  c  no date: no usable chain of notes reaches a satellite fix
      2/1@900000  d  2027-03-11T09:59:13Z to 2027-03-11T10:00:47Z  chain 5

    """
  with_tool(() => {
    expect run_command("date -", input: log) == CommandResult { stdout: expected }
  })
}

test "a tighter limit can make a contradiction, which cites it" with scenarios {
  log = """
    limits drift_ppm=50 delay_ms=200 fix_error_ms=100
    fix 1/1@0 2027-03-01T00:00:00Z
    fix 1/1@864000 2027-03-11T00:00:20Z
    reading 1/1@0 21.5
    clock 1 drift_ppm=5

    """
  expected = """
    Readings dated: 0 of 1
    Runs dated: 0 of 1
    Contradictions: 1

    Contradiction 1: these disagree by 14.479973 s more than the limits allow
      line 2: fix 1/1@0 2027-03-01T00:00:00.000Z
      the clock of 1/1 counted from 0 to 864000, within 5 ppm by line 5
      line 3: fix 1/1@864000 2027-03-11T00:00:20.000Z

    The dates below avoid these runs, but a fault that only they could expose may remain.

    Runs that can't be dated
      1/1  no date: its run is in contradiction 1

    Readings
      1/1@0  21.5  no date: its run is in contradiction 1

    """
  with_tool(() => {
    expect run_command("date -", input: log) == CommandResult { exit_code: 1, stdout: expected }
  })
}

test "an error bar allows for a clock's own limit and a fix's own error" with scenarios {
  log = """
    limits drift_ppm=50 delay_ms=200 fix_error_ms=100
    reading 7/3@1830 18.0
    reading 7/3@5400 18.4
    fix 7/3@5400 2027-03-05T12:00:00Z error_ms=60000
    clock 7 drift_ppm=20000

    """
  expected = """
    logger,boot,counter,value,time,plus_minus_s,status,chains
    7,3,1830,18.0,2027-03-05T11:00:29Z,133,dated,4
    7,3,5400,18.4,2027-03-05T12:00:00Z,62,dated,4

    """
  with_tool(() => {
    expect run_command("date --csv -", input: log) == CommandResult { stdout: expected }
  })
}

test "explain cites the first clock line, and quotes a fix's error" with scenarios {
  log = """
    limits drift_ppm=50 delay_ms=200 fix_error_ms=100
    clock 2 drift_ppm=750000
    fix 1/1@0 2027-03-01T00:00:00Z error_ms=30500
    encounter 2/1@70 heard 1/1@1000
    reading 2/1@140 21.5
    clock 2 drift_ppm=750000

    """
  expected = """
    2/1@140  2027-03-01T00:16:44Z to 2027-03-01T00:21:56Z  chain 3>4

    The earliest that each counter was reached
      2027-02-28T23:59:28Z  1/1@0           line 3: fix 1/1@0 2027-03-01T00:00:00.000Z error_ms=30500
      2027-03-01T00:16:08Z  1/1@1000        the clock of 1/1 counted from 0 to 1000
      2027-03-01T00:16:04Z  2/1@70          line 4: encounter 2/1@70 heard 1/1@1000
      2027-03-01T00:16:44Z  2/1@140         the clock of 2/1 counted from 70 to 140, within 750000 ppm by line 2

    The latest that each counter was reached
      2027-03-01T00:00:31Z  1/1@0           line 3: fix 1/1@0 2027-03-01T00:00:00.000Z error_ms=30500
      2027-03-01T00:17:11Z  1/1@1000        the clock of 1/1 counted from 0 to 1000
      2027-03-01T00:17:12Z  2/1@70          line 4: encounter 2/1@70 heard 1/1@1000
      2027-03-01T00:21:52Z  2/1@140         the clock of 2/1 counted from 70 to 140, within 750000 ppm by line 2

    The range ends one tick later, since the counter showed 140 for that long.

    """
  with_tool(() => {
    expect run_command("explain - 2/1@140", input: log) == CommandResult { stdout: expected }
  })
}
