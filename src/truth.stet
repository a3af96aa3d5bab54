// What it means for notes to be true and for clocks to keep their limit. Only claims use this, and
// it shares no arithmetic with the code. Times are microseconds since 1970.
import ./chain { Link, Point }
import ./logbook { CitedNote, Logbook }
import ./records { Defaults, DriftPpm, Encounter, Fix, Limits, Note, Run, Stamp }

// One way that things could really have gone: when each counter reached each value.
pub type History = Map<Stamp, Int>

pub spec fn tick_time(history: History, stamp: Stamp) -> Int { history.get(stamp) else 0 }

pub spec fn time_of(history: History, point: Point) -> Int {
  match point {
    :epoch => 0
    :tick(stamp) => tick_time(history, stamp)
  }
}

// A run's limit is its own line's, or else its logger's, or else the log's.
pub spec fn drift_limit(limits: Limits, run: Run) -> DriftPpm {
  if limits.clocks.get(:run(run)) is some(own) { return own.drift_ppm }
  if limits.clocks.get(:logger(run.logger)) is some(loggers) { return loggers.drift_ppm }
  limits.defaults.drift_ppm
}

// The clock's rate, which is seconds counted over seconds passed, is within the drift limit of 1.
pub spec fn is_within_drift(drift_ppm: DriftPpm, counted: Int, micros: Int) -> Bool {
  micros * (1_000_000 - drift_ppm) <= counted * 1_000_000_000_000
    and counted * 1_000_000_000_000 <= micros * (1_000_000 + drift_ppm)
}

// At `time` the counter had reached this value, and the slowest allowed clock hadn't passed it.
pub spec fn shows(history: History, limits: Limits, stamp: Stamp, time: Int) -> Bool {
  since_tick = time - tick_time(history, stamp)
  since_tick >= 0 and since_tick * (1_000_000 - drift_limit(limits, stamp.run)) <= 1_000_000_000_000
}

spec fn error_micros(limits: Limits, fix: Fix) -> Int {
  1000 * Int(if fix.error_ms is some(own) { own } else { limits.defaults.fix_error_ms })
}

pub spec fn is_true(history: History, limits: Limits, note: Note) -> Bool {
  match note {
    :fix(fix) => any time: Int {
      shows(history, limits, fix.at, time)
        and -error_micros(limits, fix) <= time - fix.time.micros() <= error_micros(limits, fix)
    }
    :encounter(encounter) => any sent: Int {
      any heard: Int {
        shows(history, limits, encounter.sent, sent)
          and shows(history, limits, encounter.heard, heard)
          and 0 <= heard - sent <= 1000 * Int(limits.defaults.delay_ms)
      }
    }
  }
}

pub spec fn holds(history: History, limits: Limits, link: Link) -> Bool {
  match link {
    :clock(run, from, to) => {
      passed = tick_time(history, run.at(to)) - tick_time(history, run.at(from))
      if from <= to {
        is_within_drift(drift_limit(limits, run), Int(to) - Int(from), passed)
      } else {
        is_within_drift(drift_limit(limits, run), Int(from) - Int(to), -passed)
      }
    }
    :forward(cited) | :backward(cited) => is_true(history, limits, cited.note)
    :reboot(order) => tick_time(history, order.earlier) <= tick_time(history, order.later)
  }
}

pub spec fn all_hold(history: History, limits: Limits, links: [Link]) -> Bool {
  every link in links { holds(history, limits, link) }
}

// Each link begins where the one before it ended. Only a note or a reboot link leaves a run.
pub spec fn joins(links: [Link], start: Point, end: Point) -> Bool {
  if links.size == 0 { return start == end }
  links[0].start() == start
    and links[links.size - 1].end() == end
    and every i in 1..links.size { links[i - 1].end() == links[i].start() }
}

pub spec fn lies_in(point: Point, run: Run) -> Bool { point is :tick(stamp) and stamp.run == run }

pub spec fn touches(link: Link, run: Run) -> Bool {
  lies_in(link.start(), run) or lies_in(link.end(), run)
}

pub spec fn passes_through(links: [Link], run: Run) -> Bool {
  any link in links { touches(link, run) }
}

// A clock stays in its run, so an unbroken chain can't get into another by clocks alone.
pub proof fn stays_out(links: [Link], start: Point, end: Point, run: Run) {
  require joins(links, start, end) and not lies_in(start, run)
  require every link in links { link is :clock(_, _, _) or not touches(link, run) }
  claim not passes_through(links, run)

  if links.size > 0 { stays_out(links[1..], links[0].end(), end, run) }
}

spec fn is_stamp_of(note: Note, stamp: Stamp) -> Bool {
  match note {
    :fix(fix) => fix.at == stamp
    :encounter(encounter) => encounter.heard == stamp or encounter.sent == stamp
  }
}

pub spec fn is_written(log: Logbook, stamp: Stamp) -> Bool {
  (any reading in log.readings { reading.at == stamp })
    or any cited in log.notes { is_stamp_of(cited.note, stamp) }
}

// A log speaks of the stamps that are written in it, and of the boots of their runs.
pub spec fn names(log: Logbook, stamp: Stamp) -> Bool {
  is_written(log, stamp)
    or (stamp.counter == 0
      and any other: Stamp { other.run == stamp.run and is_written(log, other) })
}

// The link rests on nothing but the log. A note has to be there under the same line number.
pub spec fn is_from(log: Logbook, link: Link) -> Bool {
  match link {
    :clock(run, from, to) => names(log, run.at(from)) and names(log, run.at(to))
    :forward(cited) | :backward(cited) => log.notes.has(cited)
    :reboot(order) => names(log, order.earlier) and names(log, order.later)
  }
}

pub spec fn all_from(log: Logbook, links: [Link]) -> Bool {
  every link in links { is_from(log, link) }
}

// The log's notes are true, and each clock kept its own limit. This asks only about the stamps
// that it names, since a history is finite, and no history would do for every stamp of every run.
pub spec fn keeps_limits(history: History, log: Logbook) -> Bool {
  (every cited in log.notes { is_true(history, log.limits, cited.note) })
    and every a: Stamp, b: Stamp {
      if names(log, a) and names(log, b) and a.run == b.run and a.counter <= b.counter {
        passed = tick_time(history, b) - tick_time(history, a)
        is_within_drift(drift_limit(log.limits, a.run), Int(b.counter) - Int(a.counter), passed)
      }
    }
}

pub spec fn boots_are_in_order(history: History, log: Logbook) -> Bool {
  every a: Stamp, b: Stamp {
    if names(log, a)
        and names(log, b)
        and a.run.logger == b.run.logger
        and a.run.boot < b.run.boot {
      tick_time(history, a) <= tick_time(history, b)
    }
  }
}

pub proof fn links_hold(history: History, log: Logbook, links: [Link]) {
  require keeps_limits(history, log) and all_from(log, links)
  require boots_are_in_order(history, log) or every link in links { link is not :reboot(_) }
  claim all_hold(history, log.limits, links)
}

// If no history could keep a log's limits, the claims that suppose one would say nothing.
pub proof fn limits_can_be_kept() {
  spec (ridge, creek) = (Run { logger: 1, boot: 1 }, Run { logger: 2, boot: 1 })
  spec fix = Note.fix(Fix { at: ridge.at(0), time: Moment.epoch() })
  spec encounter = Note.encounter(Encounter { heard: creek.at(0), sent: ridge.at(60) })
  spec log = Logbook {
    limits: Limits { defaults: Defaults { drift_ppm: 50, delay_ms: 200, fix_error_ms: 100 } },
    notes: [CitedNote { line: 2, note: fix }, CitedNote { line: 3, note: encounter }],
  }

  spec history =
    Map.of_pairs([(ridge.at(0), 0), (ridge.at(60), 60_000_000), (creek.at(0), 60_000_000)])
  claim keeps_limits(history, log) and boots_are_in_order(history, log)

  prove shows(history, log.limits, ridge.at(60), 60_000_000)
  prove shows(history, log.limits, creek.at(0), 60_000_000)
}
