// Two runs disagree if some two encounters between them can't both be true.
import ./chain {
  Link, longest_tick, looser_allows_more, most_elapsed, round_trip, shortest_tick, stamps_of,
}
import ./corners { Corner, find_below }
import ./evidence { Contradiction }
import ./logbook { CitedNote, Logbook }
import ./records { Defaults, DriftPpm, Limits, LoggerId, Run, Stamp }
import ./truth { all_from, drift_limit, is_from, lies_in }

// The contradiction is made of two encounters between the runs, and their clocks.
pub data Disagreement { trips: Trips, contradiction: Contradiction }

pub fn Disagreement.lower(self) -> Run { @trips.home }
pub fn Disagreement.higher(self) -> Run { @trips.away }

pub spec fn Disagreement.runs(self) -> (Run, Run) { (@lower(), @higher()) }

spec fn is_encounter(link: Link) -> Bool {
  link is :forward(cited) | :backward(cited) and cited.note is :encounter(_)
}

// The link is one of the log's encounters, taken from one of its runs to the other.
spec fn leads(log: Logbook, link: Link, from: Run, to: Run) -> Bool {
  link is :forward(_) | :backward(_)
    and is_from(log, link)
    and lies_in(link.start(), from)
    and lies_in(link.end(), to)
}

// The limits on a round trip, from a run at home to one that's away, and back.
data TripLimits { home_ppm: DriftPpm, away_ppm: DriftPpm, defaults: Defaults }

fn TripLimits.of(limits: Limits, home: Run, away: Run) -> TripLimits {
  // Other claims and their code both call this, so a slip here would fool them.
  claim result.home_ppm == drift_limit(limits, home)
    and result.away_ppm == drift_limit(limits, away)

  TripLimits {
    home_ppm: limits.drift_of(home),
    away_ppm: limits.drift_of(away),
    defaults: limits.defaults,
  }
}

// Going there, along one clock, back, and along the other, an instant comes before itself.
spec fn clash(there: Link, back: Link, limits: TripLimits) -> Bool {
  (:tick(left), :tick(arrived)) = there.ends() else return false
  (:tick(turned), :tick(returned)) = back.ends() else return false
  away = most_elapsed(Int(turned.counter) - Int(arrived.counter), limits.away_ppm)
  home = most_elapsed(Int(left.counter) - Int(returned.counter), limits.home_ppm)
  going = there.bound_with(limits.home_ppm, limits.defaults)
  coming = back.bound_with(limits.away_ppm, limits.defaults)
  going + away + coming + home < 0
}

pub spec fn disagree(log: Logbook, a: Run, b: Run) -> Bool {
  a.logger != b.logger and any there: Link, back: Link {
    leads(log, there, a, b)
      and leads(log, back, b, a)
      and clash(there, back, TripLimits.of(log.limits, a, b))
  }
}

// They would disagree if the first had this limit, and the second kept its own.
pub spec fn would_disagree(log: Logbook, a: Run, home_ppm: DriftPpm, b: Run) -> Bool {
  limits = TripLimits { ..TripLimits.of(log.limits, a, b), home_ppm }
  any there: Link, back: Link {
    leads(log, there, a, b) and leads(log, back, b, a) and clash(there, back, limits)
  }
}

// The run disagrees with runs of two other loggers.
pub spec fn is_disputed(log: Logbook, run: Run) -> Bool {
  any a: Run, b: Run {
    a.logger != b.logger and disagree(log, run, a) and disagree(log, run, b)
  }
}

// The pair's contradiction is under the log's limits, and its only notes are two of the log's
// encounters between those runs.
pub spec fn Disagreement.is_shown_by(self, log: Logbook) -> Bool {
  links = @contradiction.links
  identical(@contradiction.limits, log.limits)
    and all_from(log, links)
    and any there in links, back in links {
      leads(log, there, @lower(), @higher())
        and leads(log, back, @higher(), @lower())
        and every link in links { link == there or link == back or link is :clock(_, _, _) }
    }
}

pub spec fn are_listed(pairs: [Disagreement], a: Run, b: Run) -> Bool {
  any pair in pairs {
    (pair.lower() == a and pair.higher() == b) or (pair.lower() == b and pair.higher() == a)
  }
}

pub spec fn lists_all(pairs: [Disagreement], log: Logbook) -> Bool {
  every a: Run, b: Run {
    if disagree(log, a, b) { are_listed(pairs, a, b) }
  }
}

// All the encounters between two runs, as links from one of them and back to it.
pub type Trips {
  pub readonly home: Run,
  pub readonly away: Run,
  limits: TripLimits,
  outward: List<Link>,
  homeward: List<Link>,
} where home.logger != away.logger
  claim every link in @outward + @homeward { is_encounter(link) }

pub spec fn Trips.are_from(self, log: Logbook) -> Bool {
  @limits == TripLimits.of(log.limits, @home, @away)
    and (every link: Link { @outward.has(link) == leads(log, link, @home, @away) })
    and every link: Link { @homeward.has(link) == leads(log, link, @away, @home) }
}

// The same encounters, as the other run sees them.
pub fn Trips.reversed(self) -> Trips {
  claim result.home == @away and result.away == @home
  claim every log: Logbook {
    if @are_from(log) { result.are_from(log) }
  }

  limits = TripLimits { ..@limits, home_ppm: @limits.away_ppm, away_ppm: @limits.home_ppm }
  Trips { home: @away, away: @home, limits, outward: @homeward, homeward: @outward }
}

// Whether the runs would disagree if the one at home had this limit.
pub fn Trips.would_clash(self, home_ppm: DriftPpm) -> Bool {
  claim every log: Logbook {
    if @are_from(log) { result == would_disagree(log, @home, home_ppm, @away) }
  }

  find_clash(@outward, @homeward, TripLimits { ..@limits, home_ppm }) is not none
}

// Gives each pair of runs that disagree once, in order.
pub fn find_all(log: Logbook) -> List<Disagreement> {
  claim every pair in result { pair.is_shown_by(log) }
  claim every pair in result { pair.trips.are_from(log) }
  claim lists_all(result, log)
  claim every pair in result { pair.lower() <= pair.higher() }
  claim every i in 1..result.size { result[i - 1].runs() < result[i].runs() }

  var found = List<Disagreement>()
  by_pair = encounters_by_pair(log.notes)
  met = by_pair.keys().sorted()
  prove every i in 1..met.size { met[i - 1] < met[i] }
  for index, (lower, higher) in met {
    invariant every (a, b) in met[..index] {
      if disagree(log, a, b) { are_listed(found, a, b) }
    }

    invariant every i in 1..found.size { found[i - 1].runs() < found[i].runs() }
    invariant if found.last() is some(last) { index > 0 and last.runs() <= met[index - 1] }

    notes = by_pair.get((lower, higher)) else panic("it's one of the keys")
    if find_between(lower, higher, notes, log) is some(pair) { found.push(pair) }
  }

  prove every a: Run, b: Run {
    if disagree(log, a, b) { disagree(log, b, a) }
  }

  prove every a: Run, b: Run {
    if a <= b and disagree(log, a, b) { by_pair.has((a, b)) }
  }

  prove every a: Run, b: Run {
    if a <= b and disagree(log, a, b) { are_listed(found, a, b) }
  }

  found
}

fn find_between(lower: Run, higher: Run, notes: [CitedNote], log: Logbook) -> Disagreement? {
  proved require every cited in notes { log.notes.has(cited) and is_between(cited, lower, higher) }
  proved require every cited in log.notes {
    if is_between(cited, lower, higher) { notes.has(cited) }
  }

  claim if result is some(pair) {
    pair.lower() == lower and pair.higher() == higher and pair.is_shown_by(log)
  }

  claim if result is some(pair) { pair.trips.are_from(log) }
  claim if disagree(log, lower, higher) { result is not none }

  outward = notes.map(cited => leaving(lower, cited))
  homeward = notes.map(cited => leaving(higher, cited))
  prove every link in outward { leads(log, link, lower, higher) }
  prove every link in homeward { leads(log, link, higher, lower) }
  prove every link: Link {
    if lower != higher and leads(log, link, lower, higher) { outward.has(link) }
  }

  prove every link: Link {
    if lower != higher and leads(log, link, higher, lower) { homeward.has(link) }
  }

  limits = TripLimits.of(log.limits, lower, higher)
  (there, back) = try find_clash(outward, homeward, limits)
  links = round_trip(there, back)
  prove links.has(there) and links.has(back)
  prove all_from(log, links)
  contradiction = Contradiction.of(links, log.limits) else panic("a clash is a contradiction")
  trips = Trips { home: lower, away: higher, limits, outward, homeward }
  Disagreement { trips, contradiction }
}

// The runs that disagree with runs of two or more other loggers.
pub fn disputed_runs(pairs: [Disagreement]) -> Set<Run> {
  claim every run: Run, a: Run, b: Run {
    if a.logger != b.logger and are_listed(pairs, run, a) and are_listed(pairs, run, b) {
      result.has(run)
    }
  }

  var disputed = Set<Run>(), first_disputers = Map<Run, LoggerId>()
  sides = pairs.map(pair => (pair.lower(), pair.higher()))
    + pairs.map(pair => (pair.higher(), pair.lower()))
  for index, (run, other) in sides {
    invariant every (a, b) in sides[..index] {
      disputed.has(a) or first_disputers.get(a) == b.logger
    }

    if first_disputers.get_or_insert(run, other.logger) != other.logger { disputed.add(run) }
  }

  disputed
}

spec fn is_between(cited: CitedNote, a: Run, b: Run) -> Bool {
  :encounter(encounter) = cited.note else return false
  runs = (encounter.heard.run, encounter.sent.run)
  runs == (a, b) or runs == (b, a)
}

// The lower run comes first in a key.
fn encounters_by_pair(notes: [CitedNote]) -> Map<(Run, Run), List<CitedNote>> {
  claim every (lower, higher), group in result {
    lower <= higher
      and every cited in group { notes.has(cited) and is_between(cited, lower, higher) }
  }

  claim every cited in notes, lower: Run, higher: Run {
    if lower <= higher and is_between(cited, lower, higher) {
      result.get((lower, higher)) is some(group) and group.has(cited)
    }
  }

  var by_pair = Map<(Run, Run), List<CitedNote>>()
  for cited in notes {
    :encounter(encounter) = cited.note else continue
    (heard, sent) = (encounter.heard.run, encounter.sent.run)
    by_pair.get_or_insert(if heard < sent { (heard, sent) } else { (sent, heard) }, []).push(cited)
  }

  by_pair
}

fn leaving(run: Run, cited: CitedNote) -> Link {
  if cited.note is :encounter(encounter) and encounter.sent.run == run {
    :forward(cited)
  } else {
    :backward(cited)
  }
}

// A clock's bound is the greater of two, with its longest tick and with its shortest. So two links
// clash if their round trip is negative for every choice of the two clocks' ticks. With the ticks
// chosen, each link has its own share of that total, and a corner holds its share for each choice.
// Both being longest needs no trying: if that total were the greatest, it would be positive.
fn find_clash(outward: [Link], homeward: [Link], limits: TripLimits) -> (Link, Link)? {
  proved require every link in outward + homeward { is_encounter(link) }
  claim if result is some((there, back)) {
    outward.has(there) and homeward.has(back) and clash(there, back, limits)
  }

  claim if result is none {
    every there in outward, back in homeward { not clash(there, back, limits) }
  }

  lows = outward.map(link => low_corner(link, limits))
  highs = homeward.map(link => high_corner(link, limits))
  prove every i in 0..outward.size, j in 0..homeward.size {
    if clash(outward[i], homeward[j], limits) { lows[i].is_below(highs[j]) }
  } by {
    clash_is_below(outward[i], homeward[j], limits)
  }

  (there, back) = try find_below(lows, highs)
  proof below_is_clash(outward[there], homeward[back], limits)
  (outward[there], homeward[back])
}

fn ticks(drift_ppm: DriftPpm) -> (Int, Int) { (shortest_tick(drift_ppm), longest_tick(drift_ppm)) }

fn low_corner(there: Link, limits: TripLimits) -> Corner {
  (home_short, home_long) = ticks(limits.home_ppm)
  (away_short, away_long) = ticks(limits.away_ppm)
  bound = there.bound_with(limits.home_ppm, limits.defaults)
  Corner {
    x: bound + head_start(there, home_long, away_short),
    y: bound + head_start(there, home_short, away_long),
    z: bound + head_start(there, home_short, away_short),
  }
}

fn high_corner(back: Link, limits: TripLimits) -> Corner {
  (home_short, home_long) = ticks(limits.home_ppm)
  (away_short, away_long) = ticks(limits.away_ppm)
  bound = back.bound_with(limits.away_ppm, limits.defaults)
  Corner {
    x: -bound - head_start(back, away_short, home_long),
    y: -bound - head_start(back, away_long, home_short),
    z: -bound - head_start(back, away_short, home_short),
  }
}

proof fn clash_is_below(there: Link, back: Link, limits: TripLimits) {
  claim if clash(there, back, limits) {
    low_corner(there, limits).is_below(high_corner(back, limits))
  }

  if clash(there, back, limits) {
    (home_short, home_long) = ticks(limits.home_ppm)
    (away_short, away_long) = ticks(limits.away_ppm)
    shares_add_up(there, back, home_long, away_short, limits)
    shares_add_up(there, back, home_short, away_long, limits)
    shares_add_up(there, back, home_short, away_short, limits)
  }
}

proof fn below_is_clash(there: Link, back: Link, limits: TripLimits) {
  require is_encounter(there) and is_encounter(back)
  claim if low_corner(there, limits).is_below(high_corner(back, limits)) {
    clash(there, back, limits)
  }
}

proof fn shares_add_up(
  there: Link,
  back: Link,
  home_tick: Int,
  away_tick: Int,
  limits: TripLimits,
) {
  require clash(there, back, limits)
  require shortest_tick(limits.home_ppm) <= home_tick <= longest_tick(limits.home_ppm)
  require shortest_tick(limits.away_ppm) <= away_tick <= longest_tick(limits.away_ppm)
  claim there.bound_with(limits.home_ppm, limits.defaults) + head_start(there, home_tick, away_tick)
    < -back.bound_with(limits.away_ppm, limits.defaults) - head_start(back, away_tick, home_tick)

  ((left, arrived), (turned, returned)) = (stamps_of(there), stamps_of(back))
  (away, home) =
    (Int(turned.counter) - Int(arrived.counter), Int(left.counter) - Int(returned.counter))
  prove away * away_tick <= most_elapsed(away, limits.away_ppm)
  prove home * home_tick <= most_elapsed(home, limits.home_ppm)
}

// How much longer the run at the link's start had been going than the run at its end, if their
// ticks are this long. With the link's bound, that's the bound from one's boot to the other's.
fn head_start(link: Link, start_tick: Int, end_tick: Int) -> i128 {
  (start, end) = stamps_of(link)
  i128(start.counter) * start_tick - i128(end.counter) * end_tick
}

// A looser limit never makes two runs disagree.
pub proof fn tighter_still_disagrees(
  log: Logbook,
  a: Run,
  b: Run,
  tighter: DriftPpm,
  looser: DriftPpm,
) {
  require tighter <= looser
  claim if would_disagree(log, a, looser, b) { would_disagree(log, a, tighter, b) }

  limits = TripLimits { ..TripLimits.of(log.limits, a, b), home_ppm: looser }
  prove every there: Link, back: Link {
    if is_encounter(there) and clash(there, back, limits) {
      clash(there, back, TripLimits { ..limits, home_ppm: tighter })
    }
  } by {
    looser_allows_more(
      Int(stamps_of(there).0.counter) - Int(stamps_of(back).1.counter),
      tighter,
      looser,
    )
  }
}
