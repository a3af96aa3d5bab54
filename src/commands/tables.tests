// The table that date --csv prints.
import server/scenarios { CommandResult, run_command }
import ../main { refusal, table_warning, with_tool }
import ./samples { disputed_log }

test "--csv prints a table in place of the report" with scenarios {
  command = each("date --csv ridge.log", "date ridge.log --csv")
  expected = """
    logger,boot,counter,value,time,plus_minus_s,status,chains
    3,1,0,23.9,2027-03-03T09:10:30Z,13,dated,5>4>3
    3,2,0,24.6,,,unanchored,
    5,1,0,22.1,,,contradiction 1,

    """
  with_tool(() => {
    expect run_command(command)
      == CommandResult { exit_code: 1, stdout: expected, stderr: table_warning(1) }
  })
}

test "only date takes --csv, and its help says so" with scenarios {
  other = each("trial", "simulate", "explain ridge.log 3/1@0")
  with_tool(() => {
    expect run_command("{other} --csv") == refusal("unknown option --csv (see --help)")
    expect run_command("date --help").stdout.contains("--csv")
  })
}

test "a table with no readings still has its header" with scenarios {
  log = """
    limits drift_ppm=50 delay_ms=200 fix_error_ms=100
    fix 1/1@0 2027-03-05T12:00:00Z

    """
  with_tool(() => {
    expect run_command("date - --csv", input: log)
      == CommandResult { stdout: "logger,boot,counter,value,time,plus_minus_s,status,chains\n" }
  })
}

test "the table keeps the readings' order, repeats and spelling" with scenarios {
  log = """
    limits drift_ppm=50 delay_ms=200 fix_error_ms=100
    # out of order, with a repeat
    reading 10/2@3700 -1.50
    reading 2/1@5 wet
    reading 10/2@40 007
    reading 10/2@3700 -1.50
    fix 10/2@100 2027-03-05T23:00:00Z

    """
  expected = """
    logger,boot,counter,value,time,plus_minus_s,status,chains
    10,2,3700,-1.50,2027-03-06T00:00:00Z,2,dated,7
    2,1,5,wet,,,unanchored,
    10,2,40,007,2027-03-05T22:59:00Z,2,dated,7
    10,2,3700,-1.50,2027-03-06T00:00:00Z,2,dated,7

    """
  with_tool(() => {
    expect run_command("date --csv -", input: log) == CommandResult { stdout: expected }
  })
}

test "the table quotes a value only if CSV needs it" with scenarios {
  log = """
    limits drift_ppm=0 delay_ms=0 fix_error_ms=0
    fix 1/1@0 2027-03-05T12:00:10.5Z
    reading 1/1@0 23,9
    reading 1/1@60 2"
    reading 1/1@120 =1+1

    """
  expected = """
    logger,boot,counter,value,time,plus_minus_s,status,chains
    1,1,0,"23,9",2027-03-05T12:00:10Z,2,dated,2
    1,1,60,"2\"\"\",2027-03-05T12:01:10Z,2,dated,2
    1,1,120,=1+1,2027-03-05T12:02:10Z,2,dated,2

    """
  with_tool(() => {
    expect run_command("date --csv -", input: log) == CommandResult { stdout: expected }
  })
}

test "a row has both of its chains" with scenarios {
  log = """
    limits drift_ppm=50 delay_ms=200 fix_error_ms=100
    fix 1/1@0 2027-03-01T00:00:00Z
    fix 1/1@864000 2027-03-11T00:00:20Z
    reading 1/1@432000 21.5

    """
  expected = """
    logger,boot,counter,value,time,plus_minus_s,status,chains
    1,1,432000,21.5,2027-03-06T00:00:10Z,13,dated,3 and 2

    """
  with_tool(() => {
    expect run_command("date --csv -", input: log) == CommandResult { stdout: expected }
  })
}

// Four loggers take turns to boot, a day apart.
fn run_on_day(day: Int) -> Text { "{day % 4 + 1}/{day / 4 + 1}" }

test "a row has the whole of a chain through forty encounters" with scenarios {
  var log = "limits drift_ppm=50 delay_ms=200 fix_error_ms=100\n"
  for day in 0..40 {
    log.add("encounter {run_on_day(day + 1)}@900 heard {run_on_day(day)}@87300\n")
  }

  log.add("fix 1/11@900 2027-04-10T00:15:00Z\nreading 1/1@0 20.1\n")

  chain = List.filled_by(41, step => "{42 - step}").join(">")
  expected = """
    logger,boot,counter,value,time,plus_minus_s,status,chains
    1,1,0,20.1,2027-02-28T23:59:56Z,218,dated,{chain}

    """
  with_tool(() => {
    expect run_command("date --csv -", input: log) == CommandResult { stdout: expected }
  })
}

test "a contradiction empties only its own runs' rows" with scenarios {
  log = """
    limits drift_ppm=50 delay_ms=200 fix_error_ms=100
    fix 1/1@0 2027-03-01T00:00:00Z
    encounter 1/1@100 heard 7/1@0
    encounter 1/1@100100 heard 7/1@101000
    reading 7/1@3600 20.2
    fix 2/1@0 2027-03-02T00:00:00Z
    reading 2/1@3600 19.7

    """
  expected = """
    logger,boot,counter,value,time,plus_minus_s,status,chains
    7,1,3600,20.2,,,contradiction 1,
    2,1,3600,19.7,2027-03-02T01:00:00Z,2,dated,6

    """
  with_tool(() => {
    expect run_command("date --csv -", input: log)
      == CommandResult { exit_code: 1, stdout: expected, stderr: table_warning(1) }
  })
}

test "a ring of twelve runs is set aside, and passes no time on" with scenarios {
  var log = "limits drift_ppm=0 delay_ms=0 fix_error_ms=0\nencounter 1/1@0 heard 2/1@2\n"
  for logger in 2..=12 {
    log.add("encounter {logger}/1@0 heard {logger % 12 + 1}/1@1\n")
  }

  log.add("""
    fix 20/1@0 2027-03-01T00:00:00Z
    encounter 20/1@0 heard 1/1@0
    encounter 21/1@0 heard 6/1@0
    reading 6/1@0 20.1
    reading 20/1@0 20.2
    reading 21/1@0 20.3

    """)

  expected = """
    logger,boot,counter,value,time,plus_minus_s,status,chains
    6,1,0,20.1,,,contradiction 1,
    20,1,0,20.2,2027-03-01T00:00:00Z,1,dated,14
    21,1,0,20.3,,,unanchored,

    """
  with_tool(() => {
    expect run_command("date --csv -", input: log)
      == CommandResult { exit_code: 1, stdout: expected, stderr: table_warning(1) }
  })
}

test "--csv says why it exits with 1, even if no row shows a contradiction" with scenarios {
  with_tool(() => {
    outcome = run_command("date --csv -", input: disputed_log)
    expect outcome.stdout.lines()[1..] == ["4,1,0,21.5,,,unanchored,"]
    expect outcome.exit_code == 1 and outcome.stderr == table_warning(3)
  })
}

test "--csv exits with 1 for a contradiction, though every row is dated" with scenarios {
  log = """
    limits drift_ppm=50 delay_ms=200 fix_error_ms=100
    fix 1/1@0 2027-03-01T00:00:00Z
    fix 1/1@100 2027-03-01T01:00:00Z
    fix 2/1@0 2027-03-02T00:00:00Z
    reading 2/1@7200 19.7

    """
  expected = """
    logger,boot,counter,value,time,plus_minus_s,status,chains
    2,1,7200,19.7,2027-03-02T02:00:00Z,2,dated,4

    """
  with_tool(() => {
    expect run_command("date --csv -", input: log)
      == CommandResult { exit_code: 1, stdout: expected, stderr: table_warning(1) }
  })
}
