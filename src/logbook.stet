// The station's log as text: a line of limits, and then a record or a clock's limit on each line.
import time
import ./records {
  CitedDrift, ClockOwner, Defaults, DriftPpm, Encounter, Fix, Limits, LoggerId, Note, Reading,
  Record, Run, Stamp, parse_u32,
}

// Reports cite a note by its line in the log.
pub data CitedNote { line: Int, note: Note }

pub data Logbook { limits: Limits, readings: List<Reading> = [], notes: List<CitedNote> = [] }

// A stamp's value, and the first line that gives it.
data CitedValue { line: Int, value: Text }

pub type Problem =
  | bad_limits
  | changed_limits
  | bad_clock
  | changed_clock
  | bad_record
  | bad_stamp
  | bad_time
  | bad_error
  | bad_value
  | changed_value(earlier_line: Int)
  | heard_itself
  | cut_off

pub table Problem.message(self) -> Text {
  :bad_limits                  => "expected limits drift_ppm=N delay_ms=N fix_error_ms=N, with a drift below 1000000"
  :changed_limits              => "these limits differ from the first ones"
  :bad_clock                   => "expected clock LOGGER drift_ppm=N or clock LOGGER/BOOT drift_ppm=N, with a drift below 1000000"
  :changed_clock               => "this clock already has a different limit"
  :bad_record                  => "expected reading STAMP VALUE, fix STAMP TIME or encounter STAMP heard STAMP"
  :bad_stamp                   => "a stamp is LOGGER/BOOT@COUNTER, each a number from 0 to 4294967295"
  :bad_time                    => "expected a time such as 2027-01-01T06:00:00Z"
  :bad_error                   => "a fix may only end with error_ms=N, from 0 to 4294967295"
  :bad_value                   => "a value can't hold control characters"
  :changed_value(earlier_line) => "this stamp has a different value on line {earlier_line}, so a boot number may have been used twice"
  :heard_itself                => "a logger can't hear its own beacon"
  :cut_off                     => "the log may be cut off; if this line is whole, end it with a newline"
}

pub data BadLine { line: Int, problem: Problem }

pub BadLine is Shown {
  fn text(self) -> Text { "line {@line}: {@problem.message()}" }
}

spec fn limits_on(line: Str) -> Defaults? { parse_limits(line.words().list()) }

spec fn clock_on(line: Str) -> (ClockOwner, DriftPpm)? { parse_clock(line.words().list()) }

spec fn record_on(line: Str) -> Record? {
  parse_record(line.words().list()) catch _ { none }
}

// If the line gives a clock a limit, the clock has it, by that line or an earlier one.
spec fn Logbook.has_clock(self, number: Int, line: Str) -> Bool {
  (owner, drift_ppm) = clock_on(line) else return true
  @limits.clocks.get(owner) is some(cited) and cited.drift_ppm == drift_ppm and cited.line <= number
}

// Whatever the line says is in the log.
spec fn Logbook.has_line(self, number: Int, line: Str) -> Bool {
  @has_clock(number, line)
    and (limits_on(line) is none or limits_on(line) == @limits.defaults)
    and match record_on(line) {
      some(:reading(reading)) => @readings.has(reading)
      some(:note(note)) => any cited in @notes { cited.line == number and cited.note == note }
      none => true
    }
}

pub fn parse(text: Str) -> Logbook {
  spec rows = text.trim_prefix("\u{feff}").lines()

  // The text states the log's limits, and a note's number is that of a line that says it.
  claim if succeeds {
    any row in rows { limits_on(row) == result.limits.defaults }
  }

  claim if succeeds {
    every cited in result.notes {
      1 <= cited.line <= rows.size and record_on(rows[cited.line - 1]) == Record.note(cited.note)
    }
  }

  // A clock has a limit of its own only by a line that gives it that limit.
  claim if succeeds {
    every owner, cited in result.limits.clocks {
      1 <= cited.line <= rows.size and clock_on(rows[cited.line - 1]) == (owner, cited.drift_ppm)
    }
  }

  // Every line that's read is whole.
  claim if succeeds { text.ends_with("\n") }

  // No line is left out.
  claim if succeeds {
    every index, row in rows { result.has_line(index + 1, row) }
  }

  // A logger takes one reading at a stamp, so two values there would be from two boots.
  claim if succeeds {
    every a in result.readings, b in result.readings { a.at != b.at or a.value == b.value }
  }

  lines = text.trim_prefix("\u{feff}").lines()
  var logbook: Logbook? = none, values = Map<Stamp, CitedValue>()
  for index, line in lines {
    invariant index < lines.size or logbook is none or text.ends_with("\n")
    invariant if logbook is some(started) {
      every cited in started.notes {
        1 <= cited.line <= index and record_on(lines[cited.line - 1]) == Record.note(cited.note)
      }
    }

    invariant if logbook is some(started) {
      every owner, cited in started.limits.clocks {
        1 <= cited.line <= index and clock_on(lines[cited.line - 1]) == (owner, cited.drift_ppm)
      }
    }

    invariant if logbook is some(started) {
      every reading in started.readings { values.get(reading.at)?.value == reading.value }
    }

    invariant every done in 0..index {
      if logbook is some(started) {
        started.has_line(done + 1, lines[done])
      } else {
        limits_on(lines[done]) is none
          and clock_on(lines[done]) is none
          and record_on(lines[done]) is none
      }
    }

    if index == lines.size - 1 and not text.ends_with("\n") {
      fail BadLine { line: index + 1, problem: :cut_off }
    }

    words = line.words().list()
    if words.is_empty() or words[0].starts_with("#") { continue }
    {
      if edit logbook is some(started) {
        started.add_line(index + 1, words, edit values)
      } else {
        defaults = parse_limits(words) else fail Problem.bad_limits
        logbook = Logbook { limits: Limits { defaults } }
      }
    } catch problem {
      fail BadLine { line: index + 1, problem }
    }
  }

  logbook else fail BadLine { line: lines.size + 1, problem: :bad_limits }
}

fn Logbook.add_line(edit self, line: Int, words: [Str], edit values: Map<Stamp, CitedValue>) {
  // Logs that were joined end to end repeat their limits.
  if words is ["limits", ..] {
    defaults = parse_limits(words) else fail Problem.bad_limits
    if defaults != @limits.defaults { fail Problem.changed_limits }
    return
  }

  if words is ["clock", ..] {
    (owner, drift_ppm) = parse_clock(words) else fail Problem.bad_clock
    first = @limits.clocks.get_or_insert(owner, CitedDrift { line, drift_ppm })
    if first.drift_ppm != drift_ppm { fail Problem.changed_clock }
    return
  }

  match parse_record(words) {
    :reading(reading) => {
      first = values.get_or_insert(reading.at, CitedValue { line, value: reading.value })
      if first.value != reading.value { fail Problem.changed_value(first.line) }
      @readings.push(reading)
    }
    :note(note) => @notes.push(CitedNote { line, note })
  }
}

fn parse_limits(words: [Str]) -> Defaults? {
  ["limits", drift, delay, fix_error] = words else return none
  Defaults {
    drift_ppm: try parse_drift(drift),
    delay_ms: try parse_setting(delay, "delay_ms="),
    fix_error_ms: try parse_setting(fix_error, "fix_error_ms="),
  }
}

fn parse_clock(words: [Str]) -> (ClockOwner, DriftPpm)? {
  ["clock", name, drift] = words else return none
  owner: ClockOwner = if Run.parse(name) is some(run) {
    :run(run)
  } else {
    :logger(try parse_u32(name))
  }

  (owner, try parse_drift(drift))
}

fn parse_drift(word: Str) -> DriftPpm? { DriftPpm.of(try parse_setting(word, "drift_ppm=")) }

fn parse_setting(word: Str, label: Str) -> u32? { parse_u32(try word.strip_prefix(label)) }

fn parse_record(words: [Str]) -> Record {
  match words {
    ["reading", at, value] => {
      if value.chars.any(char => char.is_unsafe_to_print()) { fail Problem.bad_value }
      :reading(Reading { at: parse_stamp(at), value })
    }
    ["fix", at, moment] => :note(:fix(parse_fix(at, moment)))
    ["fix", at, moment, error] => {
      fix = parse_fix(at, moment)
      error_ms = parse_setting(error, "error_ms=") else fail Problem.bad_error
      :note(:fix(Fix { ..fix, error_ms }))
    }
    ["encounter", heard, "heard", sent] => {
      encounter = Encounter { heard: parse_stamp(heard), sent: parse_stamp(sent) }
      if encounter.heard.run.logger == encounter.sent.run.logger { fail Problem.heard_itself }
      :note(:encounter(encounter))
    }
    else => fail Problem.bad_record
  }
}

fn parse_fix(at: Str, moment: Str) -> Fix {
  Fix { at: parse_stamp(at), time: time.parse(moment) else fail Problem.bad_time }
}

fn parse_stamp(word: Str) -> Stamp { Stamp.parse(word) else fail Problem.bad_stamp }

pub fn format(defaults: Defaults, entries: [Record]) -> Text {
  var text = "limits drift_ppm={defaults.drift_ppm} delay_ms={defaults.delay_ms}"
  text.add(" fix_error_ms={defaults.fix_error_ms}\n")
  for record in entries {
    match record {
      :reading(reading) => text.add("reading {reading.at} {reading.value}\n")
      :note(note) => text.add("{format_note(note)}\n")
    }
  }

  text
}

pub fn format_clock(logger: LoggerId, drift_ppm: DriftPpm) -> Text {
  "clock {logger} drift_ppm={drift_ppm}"
}

pub fn format_note(note: Note) -> Text {
  match note {
    :fix(fix) => {
      ending = if fix.error_ms is some(error_ms) { " error_ms={error_ms}" } else { "" }
      "fix {fix.at} {time.format(fix.time)}{ending}"
    }
    :encounter(encounter) => "encounter {encounter.heard} heard {encounter.sent}"
  }
}
