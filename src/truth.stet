// What it means for notes to be true and for clocks to keep their limit. Only claims use this, and
// it shares no arithmetic with the code. Times are microseconds since 1970.
import ./chain { Link, Point }
import ./records { Limits, Note, Stamp }

// One way that things could really have gone: when each counter reached each value.
pub type History = Map<Stamp, Int>

pub spec fn tick_time(history: History, stamp: Stamp) -> Int { history.get(stamp) else 0 }

pub spec fn time_of(history: History, point: Point) -> Int {
  match point {
    :epoch => 0
    :tick(stamp) => tick_time(history, stamp)
  }
}

// The clock's rate, which is seconds counted over seconds passed, is within the drift limit of 1.
pub spec fn is_within_drift(limits: Limits, counted: Int, micros: Int) -> Bool {
  micros * (1_000_000 - limits.drift_ppm) <= counted * 1_000_000_000_000
    and counted * 1_000_000_000_000 <= micros * (1_000_000 + limits.drift_ppm)
}

// At `time` the counter had reached this value, and the slowest allowed clock hadn't passed it.
pub spec fn shows(history: History, limits: Limits, stamp: Stamp, time: Int) -> Bool {
  since_tick = time - tick_time(history, stamp)
  since_tick >= 0 and since_tick * (1_000_000 - limits.drift_ppm) <= 1_000_000_000_000
}

pub spec fn is_true(history: History, limits: Limits, note: Note) -> Bool {
  match note {
    :fix(fix) => any time: Int {
      shows(history, limits, fix.at, time)
        and -1000 * Int(limits.fix_error_ms)
          <= time - fix.time.micros()
          <= 1000 * Int(limits.fix_error_ms)
    }
    :encounter(encounter) => any sent: Int {
      any heard: Int {
        shows(history, limits, encounter.sent, sent)
          and shows(history, limits, encounter.heard, heard)
          and 0 <= heard - sent <= 1000 * Int(limits.delay_ms)
      }
    }
  }
}

pub spec fn holds(history: History, limits: Limits, link: Link) -> Bool {
  match link {
    :clock(run, from, to) => {
      passed = tick_time(history, run.at(to)) - tick_time(history, run.at(from))
      if from <= to {
        is_within_drift(limits, Int(to) - Int(from), passed)
      } else {
        is_within_drift(limits, Int(from) - Int(to), -passed)
      }
    }
    :forward(cited) | :backward(cited) => is_true(history, limits, cited.note)
    :reboot(order) => tick_time(history, order.earlier) <= tick_time(history, order.later)
  }
}

pub spec fn all_hold(history: History, limits: Limits, links: [Link]) -> Bool {
  every link in links { holds(history, limits, link) }
}

// Each link begins where the one before it ended. Only a note or a reboot link leaves a run.
pub spec fn joins(links: [Link], start: Point, end: Point) -> Bool {
  if links.size == 0 { return start == end }
  links[0].start() == start
    and links[links.size - 1].end() == end
    and every i in 1..links.size { links[i - 1].end() == links[i].start() }
}
