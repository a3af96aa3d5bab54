const limits_line = "limits drift_ppm=50 delay_ms=200 fix_error_ms=10\n"

test "a log is read with its line numbers, and written back" {
  body = "fix 1/1@60 2027-01-01T06:00:00.250Z\nencounter 2/7@5 heard 1/1@90\n"
  logbook = parse("# Ridge plot\n{limits_line}\nreading 2/7@4294967295 -1.5\r\n{body}")
  expect logbook.limits.defaults == Defaults { drift_ppm: 50, delay_ms: 200, fix_error_ms: 10 }
  expect logbook.readings.map(reading => "{reading.at} {reading.value}") == ["2/7@4294967295 -1.5"]
  expect logbook.notes.map(cited => cited.line) == [5, 6]
  expect format(logbook.limits.defaults, logbook.notes.map(cited => Record.note(cited.note)))
    == "{limits_line}{body}"
}

test "any limits, reading and fix read back the same" (
  defaults: Defaults,
  at: Stamp,
  micros: u32,
  error_ms: u32?,
) {
  reading = Reading { at, value: "24.5" }
  note = Note.fix(Fix { at, time: Moment.epoch() + 1us * Int(micros), error_ms })
  expect parse(format(defaults, [:reading(reading), :note(note)])) == Logbook {
    limits: Limits { defaults },
    readings: [reading],
    notes: [CitedNote { line: 3, note }],
  }
}

fn expect_refused(line: Str, problem: Problem) {
  expect parse("{limits_line}{line}\n") fails BadLine { line: 2, problem }
}

test "a bad line is refused" {
  expect_refused("reading 1/1@0", :bad_record)
  expect_refused("reading 1@0 5", :bad_stamp)
  expect_refused("reading 1/1@-1 5", :bad_stamp)
  expect_refused("reading 1/1@4294967296 5", :bad_stamp)
  expect_refused("reading 1/1@0 \u{1b}[2J", :bad_value)
  expect_refused("fix 1/1@0 2027-02-30T00:00:00Z", :bad_time)
  expect_refused("encounter 1/2@0 heard 1/1@9", :heard_itself)
  expect_refused("limits drift_ppm=51 delay_ms=200 fix_error_ms=10", :changed_limits)
  expect_refused("limits drift_ppm=1000000 delay_ms=200 fix_error_ms=10", :bad_limits)
}

test "a fix's error is a number that fits, and comes last" {
  fix = "fix 1/1@0 2027-03-01T00:00:00.000Z"
  ending =
    each("error_ms=4294967296", "error_ms=-1", "error_ms=1.5", "error_ms=", "fix_error_ms=5", "5")
  expect_refused("{fix} {ending}", :bad_error)
  expect_refused("{fix} error_ms=5 error_ms=5", :bad_record)
  expect_refused("encounter 1/1@0 heard 2/1@0 error_ms=5", :bad_record)

  line = "{fix} error_ms={each(0, 10, 4_294_967_295)}"
  expect format_note(parse("{limits_line}{line}\n").notes[0].note) == line
}

test "the limits come first, and may be repeated" {
  expect parse("") fails BadLine { line: 1, problem: :bad_limits }
  expect parse("reading 1/1@0 5\n{limits_line}") fails BadLine { line: 1, problem: :bad_limits }
  expect parse(limits_line.repeat(2)) == parse(limits_line)
}

test "a malformed clock line is refused" {
  line = each(
    "clock",
    "clock 7",
    "clock drift_ppm=5",
    "clock 7 5",
    "clock 7 delay_ms=5",
    "clock 7 drift_ppm=",
    "clock 7 drift_ppm=-1",
    "clock 7 drift_ppm=1000000",
    "clock 7 drift_ppm=5 drift_ppm=5",
    "clock 7/ drift_ppm=5",
    "clock /3 drift_ppm=5",
    "clock 7/3@0 drift_ppm=5",
    "clock 4294967296 drift_ppm=5",
    "clock 7/4294967296 drift_ppm=5",
  )

  expect_refused(line, :bad_clock)
}

expect parse("clock 7 drift_ppm=5\n{limits_line}") fails BadLine { line: 1, problem: :bad_limits }

test "a run's own line comes before its logger's, in either order, looser or tighter" {
  drift_ppm: DriftPpm = each(0, 999_999)
  (own, loggers) = ("clock 7/3 drift_ppm={drift_ppm}\n", "clock 7 drift_ppm=20000\n")
  limits = parse(limits_line + each(own + loggers, loggers + own)).limits
  expect limits.drift_of(Run { logger: 7, boot: 3 }) == drift_ppm
  expect limits.drift_of(Run { logger: 7, boot: 4 }) == 20_000
  expect limits.drift_of(Run { logger: 3, boot: each(3, 7) }) == 50
}

test "a clock line may be repeated but not changed, even in logs that were joined" {
  owner = each("7", "7/3")
  log = "{limits_line}clock {owner} drift_ppm=5\n"
  expect parse(log.repeat(2)) == parse(log)
  expect parse("{log}{limits_line}clock 0{owner} drift_ppm={each(4, 6, 50)}\n") fails BadLine {
    line: 4,
    problem: :changed_clock,
  }
}

type Bit = Int where 0 <= it <= 1

test "the first line that changes a stamp's value is refused, and no other" (
  drawn: List<(Bit, Bit, Bit, Bit)>,
) {
  var text: Text = limits_line, expected: BadLine? = none
  for index, (logger, boot, counter, zeros) in drawn {
    // A stamp is the same however it's spelled, and a value isn't.
    text.add("reading {logger}/{boot}@{counter.zero_pad(index % 3)} 20.1{"0".repeat(zeros)}\n")
    clash = drawn[..index].find((logger, boot, counter, 1 - zeros))
    if expected is none and clash is some(earlier) {
      expected = BadLine { line: index + 2, problem: :changed_value(earlier + 2) }
    }
  }

  if expected is some(BadLine { line, problem }) {
    expect parse(text) fails BadLine { line, problem }
  } else {
    expect parse(text).readings.size == drawn.size
  }
}
