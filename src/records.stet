// What loggers write down, and the limits that their hardware is stated to keep.
import ./truth { drift_limit }

pub type LoggerId = u32

// The whole seconds that a logger's own clock has counted since it booted.
pub type Counter = u32

// The time from one boot of a logger until its power fails.
pub data Run { logger: LoggerId, boot: u32 }

// All that a logger knows about when something happened.
pub data Stamp { run: Run, counter: Counter }

pub Run is Ordered
pub Stamp is Ordered

pub Run is Shown {
  fn text(self) -> Text { "{@logger}/{@boot}" }
}

pub Stamp is Shown {
  fn text(self) -> Text { "{@run}@{@counter}" }
}

pub fn Run.at(self, counter: Counter) -> Stamp {
  // Other claims and their code both call this, so a slip here would fool them.
  claim result.run == self and result.counter == counter

  Stamp { run: self, counter }
}

// Reads LOGGER/BOOT, as in 7/2.
pub fn Run.parse(text: Str) -> Run? {
  (logger, some(boot)) = text.cut('/') else return none
  Run { logger: try parse_u32(logger), boot: try parse_u32(boot) }
}

// Reads LOGGER/BOOT@COUNTER, as in 7/2@3600.
pub fn Stamp.parse(text: Str) -> Stamp? {
  (run, some(counter)) = text.cut('@') else return none
  Stamp { run: try Run.parse(run), counter: try parse_u32(counter) }
}

pub fn parse_u32(digits: Str) -> u32? { u32.of(try digits.to_u64()) }

pub data Reading { at: Stamp, value: Text }

// A satellite or a person told a logger the time. An error of its own replaces the log's.
pub data Fix { at: Stamp, time: Moment, error_ms: u32? = none }

// A logger heard a neighbor's beacon, which carried the neighbor's stamp.
pub data Encounter { heard: Stamp, sent: Stamp }

pub type Note = fix(Fix) | encounter(Encounter)
pub type Record = reading(Reading) | note(Note)

// A clock that may be slow by a million parts per million may have stopped, and bounds nothing.
pub type DriftPpm = Int where 0 <= it < 1_000_000

// What the log's line of limits says, for each clock and fix that has no limit of its own.
pub data Defaults {
  drift_ppm: DriftPpm,  // how far a clock's rate may be from the true one, at any moment
  delay_ms: u32,        // how long a beacon may take to be heard
  fix_error_ms: u32,    // how far a fix may be from the true time
}

// What a clock line names.
pub type ClockOwner = logger(LoggerId) | run(Run)

// A clock's own limit, and the first line of the log that states it.
pub data CitedDrift { line: Int, drift_ppm: DriftPpm }

pub data Limits { defaults: Defaults, clocks: Map<ClockOwner, CitedDrift> = Map() }

// The clock line that governs a run.
pub fn Limits.clock_of(self, run: Run) -> CitedDrift? {
  if @clocks.is_empty() { return none }
  @clocks.get(:run(run)) else @clocks.get(:logger(run.logger))
}

pub fn Limits.drift_of(self, run: Run) -> DriftPpm {
  claim result == drift_limit(self, run)

  @clock_of(run)?.drift_ppm else @defaults.drift_ppm
}
