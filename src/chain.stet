// A chain is an argument about time. Each link says how much later its end can be than its start,
// so a chain's links add up to a bound on its two ends. Bounds are in picoseconds, since a tick's
// length is rounded before it's multiplied, and a microsecond a tick comes to 30 seconds a year.
import ./logbook { CitedNote }
import ./records { Counter, Limits, Note, Run, Stamp }
import ./truth {
  History, all_hold, holds, is_true, is_within_drift, joins, shows, tick_time, time_of,
}

// The start of 1970, or the instant when a run's counter reached a value.
pub type Point = epoch | tick(Stamp)

pub data BootOrder { later: Stamp, earlier: Stamp }
  where later.run.logger == earlier.run.logger and later.run.boot > earlier.run.boot

pub type Link =
  | clock(run: Run, from: Counter, to: Counter)  // It names one run, so it can't span a reboot.
  | forward(CitedNote)  // from the epoch to a fix, or from a beacon's sender to its listener
  | backward(CitedNote)  // the other way
  | reboot(BootOrder)  // from a later boot back to an earlier one

pub fn Link.ends(self) -> (Point, Point) {
  match self {
    :clock(run, from, to) => (:tick(run.at(from)), :tick(run.at(to)))
    :forward(cited) => (source(cited.note), target(cited.note))
    :backward(cited) => (target(cited.note), source(cited.note))
    :reboot(order) => (:tick(order.later), :tick(order.earlier))
  }
}

pub fn Link.start(self) -> Point { @ends().0 }
pub fn Link.end(self) -> Point { @ends().1 }

fn source(note: Note) -> Point {
  match note {
    :fix(_) => :epoch
    :encounter(encounter) => :tick(encounter.sent)
  }
}

fn target(note: Note) -> Point {
  match note {
    :fix(fix) => :tick(fix.at)
    :encounter(encounter) => :tick(encounter.heard)
  }
}

pub const picos_per_micro = 1_000_000
const picos_per_ms = 1_000_000_000
const picos_per_second = 1_000_000_000_000
const million = 1_000_000

spec fn in_picos(micros: Int) -> Int { micros * picos_per_micro }

spec fn picos_between(history: History, start: Point, end: Point) -> Int {
  in_picos(time_of(history, end) - time_of(history, start))
}

pub fn seconds_rounded_down(picos: i128) -> i128 { picos.floor_div(picos_per_second) }
pub fn seconds_rounded_up(picos: i128) -> i128 { -seconds_rounded_down(-picos) }

// How long one count of a clock can really take, rounded outward.
pub fn shortest_tick(limits: Limits) -> Int {
  claim 0 < result and result * (1_000_000 + limits.drift_ppm) <= picos_per_second * 1_000_000

  picos_per_second * million / (million + limits.drift_ppm)
}

pub fn longest_tick(limits: Limits) -> Int {
  claim 0 < result <= picos_per_second * 1_000_000 <= result * (1_000_000 - limits.drift_ppm)

  (picos_per_second * million).ceil_div(million - limits.drift_ppm)
}

// An event comes at most one tick after its counter changes.
pub proof fn event_follows_tick(limits: Limits, stamp: Stamp) {
  claim every history: History, time: Int {
    if shows(history, limits, stamp, time) {
      0 <= in_picos(time - tick_time(history, stamp)) <= longest_tick(limits)
    }
  }
}

// The most time that passes while a clock advances by `ticks`. Both are negative going backward.
pub fn most_elapsed(ticks: Int, limits: Limits) -> i128 {
  i128(ticks) * if ticks >= 0 { longest_tick(limits) } else { shortest_tick(limits) }
}

// Stating this for plain numbers keeps the search for the next proof short.
proof fn ticks_take_time(limits: Limits, ticks: Int, micros: Int) {
  require ticks >= 0 and is_within_drift(limits, ticks, micros)
  claim ticks * shortest_tick(limits) <= in_picos(micros) <= ticks * longest_tick(limits)
}

fn clock_bound(run: Run, from: Counter, to: Counter, limits: Limits) -> i128 {
  claim every history: History {
    if holds(history, limits, :clock(run, from, to)) {
      in_picos(tick_time(history, run.at(to)) - tick_time(history, run.at(from))) <= result
    }
  } by {
    passed = tick_time(history, run.at(to)) - tick_time(history, run.at(from))
    if from <= to {
      ticks_take_time(limits, Int(to) - Int(from), passed)
    } else {
      // Going backward, the most that passes is minus the least that those ticks take.
      ticks_take_time(limits, Int(from) - Int(to), -passed)
    }
  }

  // However long the run, rounding allows it less than 10 ms more than the drift limit does.
  spec rate = 1_000_000 + if from <= to { -limits.drift_ppm } else { limits.drift_ppm }
  claim (result - in_picos(10_000)) * rate < in_picos((Int(to) - Int(from)) * 1_000_000_000_000)

  most_elapsed(Int(to) - Int(from), limits)
}

data Gap { least: i128, most: i128 }

// How long after a note's source its target comes.
fn gap(note: Note, limits: Limits) -> Gap {
  claim every history: History {
    if is_true(history, limits, note) {
      result.least <= picos_between(history, source(note), target(note)) <= result.most
    }
  }

  tick = i128(longest_tick(limits))
  match note {
    :fix(fix) => {
      // The counter may have changed up to a tick before the fix.
      proof event_follows_tick(limits, fix.at)
      time = i128(fix.time.micros()) * picos_per_micro
      error = i128(fix.error_ms else limits.fix_error_ms) * picos_per_ms
      Gap { least: time - error - tick, most: time + error }
    }
    :encounter(encounter) => {
      // A beacon that's sent late in its tick gives the most.
      proof event_follows_tick(limits, encounter.sent)

      // One that's heard late in its tick gives the least.
      proof event_follows_tick(limits, encounter.heard)
      Gap { least: -tick, most: tick + i128(limits.delay_ms) * picos_per_ms }
    }
  }
}

// The most by which the link's end can follow its start.
pub fn Link.bound(self, limits: Limits) -> i128 {
  claim every history: History {
    if holds(history, limits, self) { picos_between(history, @start(), @end()) <= result }
  }

  match self {
    :clock(run, from, to) => clock_bound(run, from, to, limits)
    :forward(cited) => gap(cited.note, limits).most
    :backward(cited) => -gap(cited.note, limits).least
    :reboot(_) => 0
  }
}

// The most by which `end` can follow `start`, or none unless the links lead from one to the other.
pub fn total_bound(links: [Link], start: Point, end: Point, limits: Limits) -> i128? {
  claim every history: History {
    if result is some(most) and all_hold(history, limits, links) {
      picos_between(history, start, end) <= most
    }
  }

  claim (result is not none) == joins(links, start, end)

  var reached = start, total = i128(0)
  for index, link in links {
    invariant joins(links[..index], start, reached)
    invariant every history: History {
      if all_hold(history, limits, links) { picos_between(history, start, reached) <= total }
    }

    if link.start() != reached { return none }
    total += link.bound(limits)
    reached = link.end()
  }

  if reached == end { total } else { none }
}

// The link, and then the clock if it ends elsewhere in the stamp's run.
pub fn leading_to(link: Link, stamp: Stamp) -> List<Link> {
  :tick(end) = link.end() else panic("an encounter ends in a run")
  if end.run != stamp.run { panic("a clock stays in its own run") }
  if end == stamp { [link] } else { [link, :clock(end.run, end.counter, stamp.counter)] }
}

// The lines of the log that these links rest on, in order.
pub fn cited_lines(links: [Link]) -> List<Int> {
  links.filter_map(link => match link {
    :forward(cited) | :backward(cited) => cited.line
    :clock(_, _, _) | :reboot(_) => none
  })
}
