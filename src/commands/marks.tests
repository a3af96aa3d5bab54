// The marks on doubtful dates, in the report, the table and explain.
import server/scenarios { CommandResult, run_command }
import ../main { table_warning, with_tool }

// Logger 2's receiver is five hours late, and only its third fix goes uncontradicted.
const late_fixes = """
  limits drift_ppm=50 delay_ms=200 fix_error_ms=100
  fix 2/1@0 2027-03-01T05:00:00Z
  fix 3/1@0 2027-03-01T00:00:00Z
  encounter 2/1@0 heard 3/1@0
  fix 2/2@0 2027-03-03T05:00:00Z
  fix 4/1@0 2027-03-03T00:00:00Z
  encounter 2/2@0 heard 4/1@0
  fix 2/3@0 2027-03-05T05:00:00Z

  """

// Two runs are dated from that third fix, and two from a good one.
const late_receiver = late_fixes + """
  encounter 5/1@0 heard 2/3@600
  fix 3/2@0 2027-03-07T00:00:00Z
  encounter 2/4@0 heard 3/2@600
  reading 2/3@0 20.1
  reading 5/1@0 20.2
  reading 3/2@0 20.3
  reading 2/4@0 20.4

  """

test "a date from a logger whose fixes are in two contradictions is marked" with scenarios {
  expected = """
    Readings dated: 4 of 4
    Runs dated: 4 of 8
    Contradictions: 2

    Contradiction 1: these disagree by 17997.5999 s more than the limits allow
      line 3: fix 3/1@0 2027-03-01T00:00:00.000Z
      line 4: encounter 2/1@0 heard 3/1@0
      line 2: fix 2/1@0 2027-03-01T05:00:00.000Z

    Contradiction 2: these disagree by 17997.5999 s more than the limits allow
      line 6: fix 4/1@0 2027-03-03T00:00:00.000Z
      line 7: encounter 2/2@0 heard 4/1@0
      line 5: fix 2/2@0 2027-03-03T05:00:00.000Z

    The dates below avoid these runs, but a fault that only they could expose may remain.

    Runs that can't be dated
      2/1  no date: its run is in contradiction 1
      2/2  no date: its run is in contradiction 2
      3/1  no date: its run is in contradiction 1
      4/1  no date: its run is in contradiction 2

    When each run began
      2/3  2027-03-05T04:59:58Z to 2027-03-05T05:00:02Z  chain 8  doubtful fix
      2/4  2027-03-07T00:09:57Z to 2027-03-07T00:10:03Z  chain 10>11
      3/2  2027-03-06T23:59:58Z to 2027-03-07T00:00:02Z  chain 10
      5/1  2027-03-05T05:09:57Z to 2027-03-05T05:10:03Z  chain 8>9  doubtful fix

    Readings
      2/3@0  20.1  2027-03-05T04:59:58Z to 2027-03-05T05:00:02Z  chain 8  doubtful fix
      5/1@0  20.2  2027-03-05T05:09:57Z to 2027-03-05T05:10:03Z  chain 8>9  doubtful fix
      3/2@0  20.3  2027-03-06T23:59:58Z to 2027-03-07T00:00:02Z  chain 10
      2/4@0  20.4  2027-03-07T00:09:57Z to 2027-03-07T00:10:03Z  chain 10>11

    """
  with_tool(() => {
    expect run_command("date -", input: late_receiver)
      == CommandResult { exit_code: 1, stdout: expected }
  })
}

test "in the table, a mark is the status" with scenarios {
  expected = """
    logger,boot,counter,value,time,plus_minus_s,status,chains
    2,3,0,20.1,2027-03-05T05:00:00Z,2,doubtful fix,8
    5,1,0,20.2,2027-03-05T05:10:00Z,3,doubtful fix,8>9
    3,2,0,20.3,2027-03-07T00:00:00Z,2,dated,10
    2,4,0,20.4,2027-03-07T00:10:00Z,3,dated,10>11

    """
  with_tool(() => {
    expect run_command("date --csv -", input: late_receiver)
      == CommandResult { exit_code: 1, stdout: expected, stderr: table_warning(2) }
  })
}

// Clock 7 is 1% fast, and the only run that disagrees with it is set aside for its own fixes.
const lone_dispute = """
  limits drift_ppm=50 delay_ms=200 fix_error_ms=100
  fix 7/1@0 2027-01-01T00:00:00Z
  reading 7/1@87264 20.1
  encounter 7/1@0 heard 2/1@0
  encounter 7/1@87264 heard 2/1@86400
  fix 2/1@0 2027-01-01T00:00:00Z
  fix 2/1@10 2027-01-02T00:00:00Z

  """

test "a date that rests on a run in a listed pair is marked, and other boots aren't"
    with scenarios {
  more = """
    encounter 8/1@0 heard 7/1@87264
    reading 8/1@0 20.2
    fix 7/2@0 2027-01-05T00:00:00Z
    reading 7/2@0 20.3
    fix 2/2@0 2027-01-06T00:00:00Z
    reading 2/2@0 20.4

    """
  expected = """
    logger,boot,counter,value,time,plus_minus_s,status,chains
    7,1,87264,20.1,2027-01-02T00:14:24Z,6,doubtful clock,2
    8,1,0,20.2,2027-01-02T00:14:24Z,7,doubtful clock,2>8
    7,2,0,20.3,2027-01-05T00:00:00Z,2,dated,10
    2,2,0,20.4,2027-01-06T00:00:00Z,2,dated,12

    """
  with_tool(() => {
    expect run_command("date --csv -", input: lone_dispute + more)
      == CommandResult { exit_code: 1, stdout: expected, stderr: table_warning(1) }
  })
}

test "explain has the mark on its first line" with scenarios {
  expected = """
    7/1@87264  2027-01-02T00:14:18Z to 2027-01-02T00:14:30Z  chain 2  doubtful clock

    The earliest that each counter was reached
      2026-12-31T23:59:58Z  7/1@0           line 2: fix 7/1@0 2027-01-01T00:00:00.000Z
      2027-01-02T00:14:18Z  7/1@87264       the clock of 7/1 counted from 0 to 87264

    The latest that each counter was reached
      2027-01-01T00:00:01Z  7/1@0           line 2: fix 7/1@0 2027-01-01T00:00:00.000Z
      2027-01-02T00:14:29Z  7/1@87264       the clock of 7/1 counted from 0 to 87264

    The range ends one tick later, since the counter showed 87264 for that long.

    Contradictions in this log: 1. A fault that only their runs could expose may remain.

    """
  with_tool(() => {
    expect run_command("explain - 7/1@87264", input: lone_dispute)
      == CommandResult { exit_code: 1, stdout: expected }
  })
}

test "a doubtful fix outranks a doubtful clock, and one chain is enough" with scenarios {
  log = late_fixes + """
    encounter 2/3@0 heard 9/1@0
    encounter 2/3@87264 heard 9/1@86400
    fix 9/1@0 2027-03-05T00:00:00Z
    fix 9/1@10 2027-03-06T00:00:00Z
    reading 2/3@3600 20.1
    fix 2/4@0 2027-04-01T00:00:00Z
    encounter 6/1@0 heard 2/4@0
    fix 6/1@864000 2027-04-11T00:00:20Z
    reading 6/1@432000 20.2
    reading 6/1@864000 20.3

    """
  expected = """
    logger,boot,counter,value,time,plus_minus_s,status,chains
    2,3,3600,20.1,2027-03-05T06:00:00Z,2,doubtful fix,8
    6,1,432000,20.2,2027-04-06T00:00:10Z,14,doubtful fix,16 and 14>15
    6,1,864000,20.3,2027-04-11T00:00:20Z,2,dated,16

    """
  with_tool(() => {
    expect run_command("date --csv -", input: log)
      == CommandResult { exit_code: 1, stdout: expected, stderr: table_warning(3) }
  })
}
