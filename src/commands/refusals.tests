// Which logs are refused, and what's said of them.
import server/scenarios { CommandResult, run_command }
import ../logbook
import ../main { refusal, ridge_log, with_tool }
import ../printed { printed_report }

test "a log that can't be read is refused" with scenarios {
  with_tool(() => {
    expect run_command("date x") == refusal("\"x\": no such file or folder")
    expect run_command(
      "date -",
      input: "limits drift_ppm=1 delay_ms=0 fix_error_ms=0\nfix 1/1@0 noon\n",
    ) == refusal("line 2: expected a time such as 2027-01-01T06:00:00Z")
  })
}

const whole_log = """
  limits drift_ppm=50 delay_ms=200 fix_error_ms=100
  reading 3/1@0 23.9
  fix 2/1@600 2027-03-05T12:00:00Z
  encounter 2/1@600 heard 3/1@7200

  """

fn cut_off_at(line: Int) -> CommandResult {
  refusal("line {line}: the log may be cut off; if this line is whole, end it with a newline")
}

test "a log whose last line has no newline is refused" with scenarios {
  command = each("date -", "explain - 3/1@0")
  with_tool(() => {
    expect run_command(command, input: whole_log.trim_suffix("00\n")) == cut_off_at(4)
    expect run_command(command, input: "{whole_log}# copied on the 6th") == cut_off_at(5)
  })
}

test "wherever a log is cut inside a line, that line is named" with scenarios {
  log = "{whole_log} \n# Río Napo\r\nreading 3/1@60 24.1°\n".into_bytes()
  with_tool(() => {
    for size in 1..=log.size {
      kept = log[..size]
      outcome = run_command("date -", input: kept)
      if kept.ends_with("\n") {
        expect outcome.exit_code == 0
      } else {
        expect outcome == cut_off_at(kept.count(byte => byte == '\n') + 1)
      }
    }
  })
}

test "a bad line before the cut is named first, and an empty log has no limits" with scenarios {
  cut_line = "reading 3/1@60 24.1°".bytes[..20]  // It ends inside a character.
  with_tool(() => {
    expect run_command("date -", input: concat([whole_log, "fix 1/1@0 noon\n", cut_line]))
      == refusal("line 5: {logbook.Problem.bad_time.message()}")
    expect run_command("date -", input: concat([whole_log, cut_line, "\n", cut_line]))
      == refusal("the log isn't UTF-8 text")
    expect run_command("date -") == refusal("line 1: {logbook.Problem.bad_limits.message()}")
  })
}

test "a log that's refused gets no table or header" with scenarios {
  log = """
    limits drift_ppm=50 delay_ms=200 fix_error_ms=100
    fix 1/1@0 2027-03-01T00:00:00Z
    reading 1/1@0 20.1
    reading 1/1@3600 2
    """
  with_tool(() => {
    expect run_command("date --csv -", input: log) == cut_off_at(4)
    expect run_command("date --csv x") == refusal("\"x\": no such file or folder")
  })
}

test "a log that ends with a newline is dated" with scenarios {
  expected = """
    Readings dated: 1 of 1
    Runs dated: 2 of 2
    Contradictions: 0

    When each run began
      2/1  2027-03-05T11:49:58Z to 2027-03-05T11:50:02Z  chain 3
      3/1  2027-03-05T09:59:57Z to 2027-03-05T10:00:03Z  chain 3>4

    Readings
      3/1@0  23.9  2027-03-05T09:59:57Z to 2027-03-05T10:00:03Z  chain 3>4

    """
  with_tool(() => {
    expect run_command("date -", input: whole_log) == CommandResult { stdout: expected }
  })
}

test "a log may have a byte-order mark, CR LF, a time zone and a leap second" with scenarios {
  log = """
    \u{feff}limits drift_ppm=50 delay_ms=200 fix_error_ms=100
    fix 1/1@0 2027-03-05T07:00:00-05:00
    fix 2/1@0 2027-06-30T23:59:60Z
    reading 1/1@0 24.1°
    reading 2/1@0 24.2°

    """
  expected = """
    logger,boot,counter,value,time,plus_minus_s,status,chains
    1,1,0,24.1°,2027-03-05T12:00:00Z,2,dated,2
    2,1,0,24.2°,2027-07-01T00:00:00Z,2,dated,3

    """
  with_tool(() => {
    expect run_command("date --csv -", input: log.replace("\n", "\r\n"))
      == CommandResult { stdout: expected }
  })
}

test "a damaged log is refused, or has all of its readings reported" (
  position: u16,
  new_byte: u8?,
) {
  var bytes = copy ridge_log.bytes
  index = Int(position) % bytes.size
  if new_byte is some(byte) { bytes[index] = byte } else { bytes.truncate(index) }
  text = bytes.utf8() else return
  log = logbook.parse(text) catch logbook.BadLine(_) { return }
  output = printed_report(text)
  for reading in log.readings {
    expect output.contains("\n  {reading.at}  {reading.value}  ")
  }
}

test "a clock's limit that's changed or too large is refused" with scenarios {
  changed = """
    limits drift_ppm=50 delay_ms=200 fix_error_ms=100
    clock 7 drift_ppm=20000
    clock 7/1 drift_ppm=100
    clock 7 drift_ppm=100
    reading 7/1@0 21.5

    """
  too_large = """
    limits drift_ppm=50 delay_ms=200 fix_error_ms=100
    fix 7/1@0 2027-03-01T00:00:00Z error_ms=4294967295
    clock 7 drift_ppm=1000000

    """
  with_tool(() => {
    expect run_command("date -", input: changed)
      == refusal("line 4: this clock already has a different limit")
    expect run_command("date -", input: too_large)
      == refusal("line 3: {logbook.Problem.bad_clock.message()}")
  })
}

fn changed_value(line: Int, earlier_line: Int) -> CommandResult {
  refusal(
    "line {line}: this stamp has a different value on line {earlier_line}, so a boot number may have been used twice"
  )
}

test "two different values at one stamp are refused" with scenarios {
  command = each("date -", "date --csv -", "explain - 7/1@0")
  log = """
    limits drift_ppm=50 delay_ms=200 fix_error_ms=100
    fix 7/1@0 2027-01-01T00:00:00Z
    reading 7/1@0 20.1
    limits drift_ppm=50 delay_ms=200 fix_error_ms=100
    reading 7/1@0 27.5

    """
  with_tool(() => {
    expect run_command(command, input: log) == changed_value(5, 3)
  })
}

test "values are compared as text, and a changed one is named before a later bad line"
    with scenarios {
  log = """
    limits drift_ppm=50 delay_ms=200 fix_error_ms=100
    fix 7/1@0 2027-01-01T00:00:00Z
    reading 8/2@60 20.1
    reading 8/2@60 20.1
    reading 8/2@60 20.10
    nonsense

    """
  with_tool(() => {
    expect run_command("explain - 7/1@0", input: log) == changed_value(5, 3)
  })
}

test "a value may be repeated, and may differ at another logger, boot or counter" with scenarios {
  log = """
    limits drift_ppm=50 delay_ms=200 fix_error_ms=100
    fix 7/1@0 2027-01-01T00:00:00Z
    reading 7/1@0 20.1
    reading 7/2@0 27.5
    reading 8/1@0 27.5
    reading 7/1@1 27.5
    reading 7/1@0 20.1

    """
  expected = """
    logger,boot,counter,value,time,plus_minus_s,status,chains
    7,1,0,20.1,2027-01-01T00:00:00Z,2,dated,2
    7,2,0,27.5,,,unanchored,
    8,1,0,27.5,,,unanchored,
    7,1,1,27.5,2027-01-01T00:00:01Z,2,dated,2
    7,1,0,20.1,2027-01-01T00:00:00Z,2,dated,2

    """
  with_tool(() => {
    expect run_command("date --csv -", input: log) == CommandResult { stdout: expected }
  })
}
