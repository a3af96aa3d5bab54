// Runs the real main on a simulated machine, for the tests in commands/, which go by subject.
import server/scenarios { CommandResult, run_command }
import ./commands/samples { bad_clock_log }

pub const ridge_log: Str = embed "../examples/ridge.log"

pub fn with_tool(scene: fn()) {
  scenarios.run(main, autostart: false, files: [("ridge.log", ridge_log)], scene)
}

pub fn refusal(message: Str) -> CommandResult {
  CommandResult { exit_code: 2, stderr: "hindsight: {message}\n" }
}

pub fn table_warning(contradictions: Int) -> Text {
  "hindsight: contradictions in this log: {contradictions}; leave out --csv to see them\n"
}

test "a bad clock's own limit gets every date back" with scenarios {
  expected = """
    Readings dated: 3 of 3
    Runs dated: 4 of 4
    Contradictions: 0

    When each run began
      2/1  2027-02-28T23:59:58Z to 2027-03-01T00:00:02Z  chain 2
      4/1  2027-03-01T00:01:37Z to 2027-03-01T00:01:43Z  chain 2>7
      7/1  2027-02-28T23:59:27Z to 2027-03-01T00:00:13Z  chain 2>3
      10/1  2027-02-28T23:59:46Z to 2027-03-01T00:00:35Z  chain 2>3>5

    Readings
      2/1@36000  22.0  2027-03-01T09:59:57Z to 2027-03-01T10:00:03Z  chain 2
      7/1@3600  21.5  2027-03-01T00:58:57Z to 2027-03-01T01:00:46Z  chain 2>3
      10/1@3600  22.5  2027-03-01T00:59:46Z to 2027-03-01T01:00:35Z  chain 2>3>5

    """
  with_tool(() => {
    expect run_command("date -", input: "{bad_clock_log}clock 7 drift_ppm=20000\n")
      == CommandResult { stdout: expected }
  })
}

test "a clock line or an error governs only what it names" with scenarios {
  log = """
    limits drift_ppm=50 delay_ms=200 fix_error_ms=100
    clock 1/2 drift_ppm=0
    fix 1/1@0 2027-03-01T00:00:00Z
    fix 1/2@0 2027-04-01T00:00:00Z error_ms=60500
    fix 2/1@0 2027-03-01T00:00:00Z
    fix 2/1@100 2027-03-01T00:03:00Z error_ms=120000
    reading 1/1@900000 a
    reading 1/2@900000 b
    reading 1/3@0 c
    reading 2/1@900000 d
    clock 1 drift_ppm=1000
    clock 1 drift_ppm=1000
    clock 2/2 drift_ppm=7
    clock 9 drift_ppm=999999

    """
  expected = """
    Readings dated: 3 of 4
    Runs dated: 3 of 4
    Contradictions: 0

    Runs that can't be dated
      1/3  no date: no usable chain of notes reaches a satellite fix

    When each run began
      1/1  2027-02-28T23:59:58Z to 2027-03-01T00:00:02Z  chain 3
      1/2  2027-03-31T23:58:58Z to 2027-04-01T00:01:02Z  chain 4
      2/1  2027-02-28T23:59:58Z to 2027-03-01T00:00:02Z  chain 5

    Readings
      1/1@900000  a  2027-03-11T09:44:59Z to 2027-03-11T10:15:03Z  chain 3
      1/2@900000  b  2027-04-11T09:58:58Z to 2027-04-11T10:01:02Z  chain 4
      1/3@0  c  no date: no usable chain of notes reaches a satellite fix
      2/1@900000  d  2027-03-11T09:59:13Z to 2027-03-11T10:00:47Z  chain 5

    """
  with_tool(() => {
    expect run_command("date -", input: log) == CommandResult { stdout: expected }
  })
}

test "explain cites the first clock line, and quotes a fix's error" with scenarios {
  log = """
    limits drift_ppm=50 delay_ms=200 fix_error_ms=100
    clock 2 drift_ppm=750000
    fix 1/1@0 2027-03-01T00:00:00Z error_ms=30500
    encounter 2/1@70 heard 1/1@1000
    reading 2/1@140 21.5
    clock 2 drift_ppm=750000

    """
  expected = """
    2/1@140  2027-03-01T00:16:44Z to 2027-03-01T00:21:56Z  chain 3>4

    The earliest that each counter was reached
      2027-02-28T23:59:28Z  1/1@0           line 3: fix 1/1@0 2027-03-01T00:00:00.000Z error_ms=30500
      2027-03-01T00:16:08Z  1/1@1000        the clock of 1/1 counted from 0 to 1000
      2027-03-01T00:16:04Z  2/1@70          line 4: encounter 2/1@70 heard 1/1@1000
      2027-03-01T00:16:44Z  2/1@140         the clock of 2/1 counted from 70 to 140, within 750000 ppm by line 2

    The latest that each counter was reached
      2027-03-01T00:00:31Z  1/1@0           line 3: fix 1/1@0 2027-03-01T00:00:00.000Z error_ms=30500
      2027-03-01T00:17:11Z  1/1@1000        the clock of 1/1 counted from 0 to 1000
      2027-03-01T00:17:12Z  2/1@70          line 4: encounter 2/1@70 heard 1/1@1000
      2027-03-01T00:21:52Z  2/1@140         the clock of 2/1 counted from 70 to 140, within 750000 ppm by line 2

    The range ends one tick later, since the counter showed 140 for that long.

    """
  with_tool(() => {
    expect run_command("explain - 2/1@140", input: log) == CommandResult { stdout: expected }
  })
}

test "a tighter limit can make a contradiction, which cites it" with scenarios {
  log = """
    limits drift_ppm=50 delay_ms=200 fix_error_ms=100
    fix 1/1@0 2027-03-01T00:00:00Z
    fix 1/1@864000 2027-03-11T00:00:20Z
    reading 1/1@0 21.5
    clock 1 drift_ppm=5

    """
  expected = """
    Readings dated: 0 of 1
    Runs dated: 0 of 1
    Contradictions: 1

    Contradiction 1: these disagree by 14.479973 s more than the limits allow
      line 2: fix 1/1@0 2027-03-01T00:00:00.000Z
      the clock of 1/1 counted from 0 to 864000, within 5 ppm by line 5
      line 3: fix 1/1@864000 2027-03-11T00:00:20.000Z

    The dates below avoid these runs, but a fault that only they could expose may remain.

    Runs that can't be dated
      1/1  no date: its run is in contradiction 1

    Readings
      1/1@0  21.5  no date: its run is in contradiction 1

    """
  with_tool(() => {
    expect run_command("date -", input: log) == CommandResult { exit_code: 1, stdout: expected }
  })
}

test "an error bar allows for a clock's own limit and a fix's own error" with scenarios {
  log = """
    limits drift_ppm=50 delay_ms=200 fix_error_ms=100
    reading 7/3@1830 18.0
    reading 7/3@5400 18.4
    fix 7/3@5400 2027-03-05T12:00:00Z error_ms=60000
    clock 7 drift_ppm=20000

    """
  expected = """
    logger,boot,counter,value,time,plus_minus_s,status,chains
    7,3,1830,18.0,2027-03-05T11:00:29Z,133,dated,4
    7,3,5400,18.4,2027-03-05T12:00:00Z,62,dated,4

    """
  with_tool(() => {
    expect run_command("date --csv -", input: log) == CommandResult { stdout: expected }
  })
}

// Logger 2's receiver is five hours late, and only its third fix goes uncontradicted.
const late_receiver = """
  limits drift_ppm=50 delay_ms=200 fix_error_ms=100
  fix 2/1@0 2027-03-01T05:00:00Z
  fix 3/1@0 2027-03-01T00:00:00Z
  encounter 2/1@0 heard 3/1@0
  fix 2/2@0 2027-03-03T05:00:00Z
  fix 4/1@0 2027-03-03T00:00:00Z
  encounter 2/2@0 heard 4/1@0
  fix 2/3@0 2027-03-05T05:00:00Z
  encounter 5/1@0 heard 2/3@600
  fix 3/2@0 2027-03-07T00:00:00Z
  encounter 2/4@0 heard 3/2@600
  reading 2/3@0 20.1
  reading 5/1@0 20.2
  reading 3/2@0 20.3
  reading 2/4@0 20.4

  """

test "a date from a logger whose fixes are in two contradictions is marked" with scenarios {
  expected = """
    Readings dated: 4 of 4
    Runs dated: 4 of 8
    Contradictions: 2

    Contradiction 1: these disagree by 17997.5999 s more than the limits allow
      line 3: fix 3/1@0 2027-03-01T00:00:00.000Z
      line 4: encounter 2/1@0 heard 3/1@0
      line 2: fix 2/1@0 2027-03-01T05:00:00.000Z

    Contradiction 2: these disagree by 17997.5999 s more than the limits allow
      line 6: fix 4/1@0 2027-03-03T00:00:00.000Z
      line 7: encounter 2/2@0 heard 4/1@0
      line 5: fix 2/2@0 2027-03-03T05:00:00.000Z

    The dates below avoid these runs, but a fault that only they could expose may remain.

    Runs that can't be dated
      2/1  no date: its run is in contradiction 1
      2/2  no date: its run is in contradiction 2
      3/1  no date: its run is in contradiction 1
      4/1  no date: its run is in contradiction 2

    When each run began
      2/3  2027-03-05T04:59:58Z to 2027-03-05T05:00:02Z  chain 8  doubtful fix
      2/4  2027-03-07T00:09:57Z to 2027-03-07T00:10:03Z  chain 10>11
      3/2  2027-03-06T23:59:58Z to 2027-03-07T00:00:02Z  chain 10
      5/1  2027-03-05T05:09:57Z to 2027-03-05T05:10:03Z  chain 8>9  doubtful fix

    Readings
      2/3@0  20.1  2027-03-05T04:59:58Z to 2027-03-05T05:00:02Z  chain 8  doubtful fix
      5/1@0  20.2  2027-03-05T05:09:57Z to 2027-03-05T05:10:03Z  chain 8>9  doubtful fix
      3/2@0  20.3  2027-03-06T23:59:58Z to 2027-03-07T00:00:02Z  chain 10
      2/4@0  20.4  2027-03-07T00:09:57Z to 2027-03-07T00:10:03Z  chain 10>11

    """
  with_tool(() => {
    expect run_command("date -", input: late_receiver)
      == CommandResult { exit_code: 1, stdout: expected }
  })
}

test "in the table, a mark is the status" with scenarios {
  expected = """
    logger,boot,counter,value,time,plus_minus_s,status,chains
    2,3,0,20.1,2027-03-05T05:00:00Z,2,doubtful fix,8
    5,1,0,20.2,2027-03-05T05:10:00Z,3,doubtful fix,8>9
    3,2,0,20.3,2027-03-07T00:00:00Z,2,dated,10
    2,4,0,20.4,2027-03-07T00:10:00Z,3,dated,10>11

    """
  with_tool(() => {
    expect run_command("date --csv -", input: late_receiver)
      == CommandResult { exit_code: 1, stdout: expected, stderr: table_warning(2) }
  })
}

// Clock 7 is 1% fast, and the only run that disagrees with it is set aside for its own fixes.
const lone_dispute = """
  limits drift_ppm=50 delay_ms=200 fix_error_ms=100
  fix 7/1@0 2027-01-01T00:00:00Z
  reading 7/1@87264 20.1
  encounter 7/1@0 heard 2/1@0
  encounter 7/1@87264 heard 2/1@86400
  fix 2/1@0 2027-01-01T00:00:00Z
  fix 2/1@10 2027-01-02T00:00:00Z

  """

test "a date that rests on a run in a listed pair is marked, and other boots aren't"
    with scenarios {
  more = """
    encounter 8/1@0 heard 7/1@87264
    reading 8/1@0 20.2
    fix 7/2@0 2027-01-05T00:00:00Z
    reading 7/2@0 20.3
    fix 2/2@0 2027-01-06T00:00:00Z
    reading 2/2@0 20.4

    """
  expected = """
    logger,boot,counter,value,time,plus_minus_s,status,chains
    7,1,87264,20.1,2027-01-02T00:14:24Z,6,doubtful clock,2
    8,1,0,20.2,2027-01-02T00:14:24Z,7,doubtful clock,2>8
    7,2,0,20.3,2027-01-05T00:00:00Z,2,dated,10
    2,2,0,20.4,2027-01-06T00:00:00Z,2,dated,12

    """
  with_tool(() => {
    expect run_command("date --csv -", input: lone_dispute + more)
      == CommandResult { exit_code: 1, stdout: expected, stderr: table_warning(1) }
  })
}

test "explain has the mark on its first line" with scenarios {
  expected = """
    7/1@87264  2027-01-02T00:14:18Z to 2027-01-02T00:14:30Z  chain 2  doubtful clock

    The earliest that each counter was reached
      2026-12-31T23:59:58Z  7/1@0           line 2: fix 7/1@0 2027-01-01T00:00:00.000Z
      2027-01-02T00:14:18Z  7/1@87264       the clock of 7/1 counted from 0 to 87264

    The latest that each counter was reached
      2027-01-01T00:00:01Z  7/1@0           line 2: fix 7/1@0 2027-01-01T00:00:00.000Z
      2027-01-02T00:14:29Z  7/1@87264       the clock of 7/1 counted from 0 to 87264

    The range ends one tick later, since the counter showed 87264 for that long.

    Contradictions in this log: 1. A fault that only their runs could expose may remain.

    """
  with_tool(() => {
    expect run_command("explain - 7/1@87264", input: lone_dispute)
      == CommandResult { exit_code: 1, stdout: expected }
  })
}

test "a doubtful fix outranks a doubtful clock, and one chain is enough" with scenarios {
  log = """
    limits drift_ppm=50 delay_ms=200 fix_error_ms=100
    fix 2/1@0 2027-03-01T05:00:00Z
    fix 3/1@0 2027-03-01T00:00:00Z
    encounter 2/1@0 heard 3/1@0
    fix 2/2@0 2027-03-03T05:00:00Z
    fix 4/1@0 2027-03-03T00:00:00Z
    encounter 2/2@0 heard 4/1@0
    fix 2/3@0 2027-03-05T05:00:00Z
    encounter 2/3@0 heard 9/1@0
    encounter 2/3@87264 heard 9/1@86400
    fix 9/1@0 2027-03-05T00:00:00Z
    fix 9/1@10 2027-03-06T00:00:00Z
    reading 2/3@3600 20.1
    fix 2/4@0 2027-04-01T00:00:00Z
    encounter 6/1@0 heard 2/4@0
    fix 6/1@864000 2027-04-11T00:00:20Z
    reading 6/1@432000 20.2
    reading 6/1@864000 20.3

    """
  expected = """
    logger,boot,counter,value,time,plus_minus_s,status,chains
    2,3,3600,20.1,2027-03-05T06:00:00Z,2,doubtful fix,8
    6,1,432000,20.2,2027-04-06T00:00:10Z,14,doubtful fix,16 and 14>15
    6,1,864000,20.3,2027-04-11T00:00:20Z,2,dated,16

    """
  with_tool(() => {
    expect run_command("date --csv -", input: log)
      == CommandResult { exit_code: 1, stdout: expected, stderr: table_warning(3) }
  })
}
