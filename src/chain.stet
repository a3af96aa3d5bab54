// A chain is an argument about time. Each link says how much later its end can be than its start,
// so a chain's links add up to a bound on its two ends. Bounds are in picoseconds, since a tick's
// length is rounded before it's multiplied, and a microsecond a tick comes to 30 seconds a year.
import ./logbook { CitedNote }
import ./records { ClockOwner, Counter, Defaults, DriftPpm, Fix, Limits, Note, Run, Stamp }
import ./truth {
  History, all_hold, drift_limit, holds, is_true, is_within_drift, joins, shows, tick_time, time_of,
  touches,
}

// The start of 1970, or the instant when a run's counter reached a value.
pub type Point = epoch | tick(Stamp)

pub data BootOrder { later: Stamp, earlier: Stamp }
  where later.run.logger == earlier.run.logger and later.run.boot > earlier.run.boot

pub type Link =
  | clock(run: Run, from: Counter, to: Counter)  // It names one run, so it can't span a reboot.
  | forward(CitedNote)  // from the epoch to a fix, or from a beacon's sender to its listener
  | backward(CitedNote)  // the other way
  | reboot(BootOrder)  // from a later boot back to an earlier one

pub fn Link.ends(self) -> (Point, Point) {
  match self {
    :clock(run, from, to) => (:tick(run.at(from)), :tick(run.at(to)))
    :forward(cited) => (source(cited.note), target(cited.note))
    :backward(cited) => (target(cited.note), source(cited.note))
    :reboot(order) => (:tick(order.later), :tick(order.earlier))
  }
}

pub fn Link.start(self) -> Point { @ends().0 }
pub fn Link.end(self) -> Point { @ends().1 }

fn source(note: Note) -> Point {
  match note {
    :fix(_) => :epoch
    :encounter(encounter) => :tick(encounter.sent)
  }
}

fn target(note: Note) -> Point {
  match note {
    :fix(fix) => :tick(fix.at)
    :encounter(encounter) => :tick(encounter.heard)
  }
}

pub const picos_per_micro = 1_000_000
const picos_per_ms = 1_000_000_000
const picos_per_second = 1_000_000_000_000
const million = 1_000_000

spec fn in_picos(micros: Int) -> Int { micros * picos_per_micro }

spec fn picos_between(history: History, start: Point, end: Point) -> Int {
  in_picos(time_of(history, end) - time_of(history, start))
}

pub fn seconds_rounded_down(picos: i128) -> i128 { picos.floor_div(picos_per_second) }
pub fn seconds_rounded_up(picos: i128) -> i128 { -seconds_rounded_down(-picos) }

// How long one count of a clock can really take, rounded outward.
pub fn shortest_tick(drift_ppm: DriftPpm) -> Int {
  claim 0 < result and result * (1_000_000 + drift_ppm) <= picos_per_second * 1_000_000

  picos_per_second * million / (million + drift_ppm)
}

pub fn longest_tick(drift_ppm: DriftPpm) -> Int {
  claim 0 < result <= picos_per_second * 1_000_000 <= result * (1_000_000 - drift_ppm)

  (picos_per_second * million).ceil_div(million - drift_ppm)
}

// An event comes at most one tick after its counter changes.
pub proof fn event_follows_tick(limits: Limits, stamp: Stamp) {
  claim every history: History, time: Int {
    if shows(history, limits, stamp, time) {
      0
        <= in_picos(time - tick_time(history, stamp))
        <= longest_tick(drift_limit(limits, stamp.run))
    }
  }
}

// The most time that passes while a clock advances by `ticks`. Both are negative going backward.
pub fn most_elapsed(ticks: Int, drift_ppm: DriftPpm) -> i128 {
  i128(ticks) * if ticks >= 0 { longest_tick(drift_ppm) } else { shortest_tick(drift_ppm) }
}

pub proof fn looser_allows_more(ticks: Int, tighter: DriftPpm, looser: DriftPpm) {
  require tighter <= looser and -(1 << 32) < ticks < (1 << 32)
  claim longest_tick(tighter) <= longest_tick(looser)
  claim most_elapsed(ticks, tighter) <= most_elapsed(ticks, looser)
}

// Stating this for plain numbers keeps the search for the next proof short.
proof fn ticks_take_time(drift_ppm: DriftPpm, ticks: Int, micros: Int) {
  require ticks >= 0 and is_within_drift(drift_ppm, ticks, micros)
  claim ticks * shortest_tick(drift_ppm) <= in_picos(micros) <= ticks * longest_tick(drift_ppm)
}

fn clock_bound(run: Run, from: Counter, to: Counter, drift_ppm: DriftPpm) -> i128 {
  claim every history: History, limits: Limits {
    if drift_limit(limits, run) == drift_ppm and holds(history, limits, :clock(run, from, to)) {
      in_picos(tick_time(history, run.at(to)) - tick_time(history, run.at(from))) <= result
    }
  } by {
    passed = tick_time(history, run.at(to)) - tick_time(history, run.at(from))
    if from <= to {
      ticks_take_time(drift_ppm, Int(to) - Int(from), passed)
    } else {
      // Going backward, the most that passes is minus the least that those ticks take.
      ticks_take_time(drift_ppm, Int(from) - Int(to), -passed)
    }
  }

  // However long the run, rounding allows it less than 10 ms more than the drift limit does.
  spec rate = 1_000_000 + if from <= to { -drift_ppm } else { drift_ppm }
  claim (result - in_picos(10_000)) * rate < in_picos((Int(to) - Int(from)) * 1_000_000_000_000)

  most_elapsed(Int(to) - Int(from), drift_ppm)
}

fn time_in_picos(fix: Fix) -> i128 { i128(fix.time.micros()) * picos_per_micro }

fn error_in_picos(fix: Fix, defaults: Defaults) -> i128 {
  i128(fix.error_ms else defaults.fix_error_ms) * picos_per_ms
}

// A link's bound depends on only one run's clock, since a note's worst case has a whole tick at one
// end and none at the other.
pub fn Link.timing_run(self) -> Run {
  match @ends() {
    (:tick(stamp), _) | (:epoch, :tick(stamp)) => stamp.run
    (:epoch, :epoch) => panic("a link has an end in some run")
  }
}

// The most by which the link's end can follow its start.
pub fn Link.bound(self, limits: Limits) -> i128 {
  claim every history: History {
    if holds(history, limits, self) { picos_between(history, @start(), @end()) <= result }
  }

  if self is :forward(cited) | :backward(cited) {
    proof note_bounds_hold(cited, limits)
  }

  @bound_with(limits.drift_of(@timing_run()), limits.defaults)
}

proof fn note_bounds_hold(cited: CitedNote, limits: Limits) {
  spec (forward, backward) = (Link.forward(cited), Link.backward(cited))
  claim every history: History {
    if is_true(history, limits, cited.note) {
      -backward.bound_with(drift_limit(limits, backward.timing_run()), limits.defaults)
        <= picos_between(history, source(cited.note), target(cited.note))
        <= forward.bound_with(drift_limit(limits, forward.timing_run()), limits.defaults)
    }
  }

  match cited.note {
    :fix(fix) => event_follows_tick(limits, fix.at)
    :encounter(encounter) => {
      event_follows_tick(limits, encounter.sent)
      event_follows_tick(limits, encounter.heard)
    }
  }
}

// What that bound would be if the link's timing run had this drift limit.
pub fn Link.bound_with(self, drift_ppm: DriftPpm, defaults: Defaults) -> i128 {
  match self {
    :clock(run, from, to) => clock_bound(run, from, to, drift_ppm)
    :forward(cited) => match cited.note {
      :fix(fix) => time_in_picos(fix) + error_in_picos(fix, defaults)
      // The beacon may have been sent late in its sender's tick.
      :encounter(_) => i128(defaults.delay_ms) * picos_per_ms + longest_tick(drift_ppm)
    }
    :backward(cited) => match cited.note {
      // The counter may have changed up to a tick before the fix.
      :fix(fix) => error_in_picos(fix, defaults) + longest_tick(drift_ppm) - time_in_picos(fix)
      // The beacon may have been heard late in its listener's tick.
      :encounter(_) => longest_tick(drift_ppm)
    }
    :reboot(_) => 0
  }
}

// Adding, changing or removing a clock line changes no bound but those in the runs that it names.
pub proof fn clock_line_is_local(a: Limits, b: Limits, owner: ClockOwner, link: Link) {
  require a.defaults == b.defaults
  require every other: ClockOwner { other == owner or a.clocks.get(other) == b.clocks.get(other) }
  require every run: Run {
    if touches(link, run) { owner != :run(run) and owner != :logger(run.logger) }
  }

  claim link.bound(a) == link.bound(b)
}

// The most by which `end` can follow `start`, or none unless the links lead from one to the other.
pub fn total_bound(links: [Link], start: Point, end: Point, limits: Limits) -> i128? {
  claim every history: History {
    if result is some(most) and all_hold(history, limits, links) {
      picos_between(history, start, end) <= most
    }
  }

  claim (result is not none) == joins(links, start, end)

  var reached = start, total = i128(0)
  for index, link in links {
    invariant joins(links[..index], start, reached)
    invariant every history: History {
      if all_hold(history, limits, links) { picos_between(history, start, reached) <= total }
    }

    if link.start() != reached { return none }
    total += link.bound(limits)
    reached = link.end()
  }

  if reached == end { total } else { none }
}

// An encounter of this run, as a link that starts there.
pub fn leaving(run: Run, cited: CitedNote) -> Link {
  if cited.note is :encounter(encounter) and encounter.sent.run == run {
    :forward(cited)
  } else {
    :backward(cited)
  }
}

// The two ends of an encounter's link.
pub fn stamps_of(link: Link) -> (Stamp, Stamp) {
  (:tick(start), :tick(end)) = link.ends() else panic("an encounter lies between two runs")
  (start, end)
}

// The cycle that goes to another run by one encounter, along that run's clock, back by a second
// encounter, and along the first run's clock.
pub fn round_trip(there: Link, back: Link) -> List<Link> {
  leading_to(there, stamps_of(back).0) + leading_to(back, stamps_of(there).0)
}

// The link, and then the clock if it ends elsewhere in the stamp's run.
fn leading_to(link: Link, stamp: Stamp) -> List<Link> {
  (_, end) = stamps_of(link)
  if end.run != stamp.run { panic("a clock stays in its own run") }
  if end == stamp { [link] } else { [link, :clock(end.run, end.counter, stamp.counter)] }
}

// The lines of the log that these links rest on, in order.
pub fn cited_lines(links: [Link]) -> List<Int> {
  links.filter_map(link => match link {
    :forward(cited) | :backward(cited) => cited.line
    :clock(_, _, _) | :reboot(_) => none
  })
}

pub fn crosses_reboot(links: [Link]) -> Bool { links.any(link => link is :reboot(_)) }

// The runs that these links start in. For a cycle, that's all of its runs.
pub fn starting_runs(links: [Link]) -> Set<Run> {
  Set.of(links.filter_map(link => if link.start() is :tick(stamp) { stamp.run } else { none }))
}
