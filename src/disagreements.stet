// Two runs disagree if some two encounters between them can't both be true.
import ./chain { Link, looser_allows_more, round_trip, stamps_of }
import ./clashes { TripLimits, clash, find_clash, is_encounter }
import ./evidence { Contradiction }
import ./logbook { CitedNote, Logbook }
import ./records { DriftPpm, Run }
import ./truth { all_from, is_from, lies_in }

// The contradiction is made of two encounters between the runs, and their clocks.
pub data Disagreement { trips: Trips, contradiction: Contradiction }

pub fn Disagreement.lower(self) -> Run { @trips.home }
pub fn Disagreement.higher(self) -> Run { @trips.away }

pub spec fn Disagreement.runs(self) -> (Run, Run) { (@lower(), @higher()) }

// The link is one of the log's encounters, taken from one of its runs to the other.
spec fn leads(log: Logbook, link: Link, from: Run, to: Run) -> Bool {
  link is :forward(_) | :backward(_)
    and is_from(log, link)
    and lies_in(link.start(), from)
    and lies_in(link.end(), to)
}

pub spec fn disagree(log: Logbook, a: Run, b: Run) -> Bool {
  a.logger != b.logger and any there: Link, back: Link {
    leads(log, there, a, b)
      and leads(log, back, b, a)
      and clash(there, back, TripLimits.of(log.limits, a, b))
  }
}

// They would disagree if the first had this limit, and the second kept its own.
pub spec fn would_disagree(log: Logbook, a: Run, home_ppm: DriftPpm, b: Run) -> Bool {
  limits = TripLimits { ..TripLimits.of(log.limits, a, b), home_ppm }
  any there: Link, back: Link {
    leads(log, there, a, b) and leads(log, back, b, a) and clash(there, back, limits)
  }
}

// The pair's contradiction is under the log's limits, and its only notes are two of the log's
// encounters between those runs.
pub spec fn Disagreement.is_shown_by(self, log: Logbook) -> Bool {
  links = @contradiction.links
  identical(@contradiction.limits, log.limits)
    and all_from(log, links)
    and any there in links, back in links {
      leads(log, there, @lower(), @higher())
        and leads(log, back, @higher(), @lower())
        and every link in links { link == there or link == back or link is :clock(_, _, _) }
    }
}

pub spec fn are_listed(pairs: [Disagreement], a: Run, b: Run) -> Bool {
  any pair in pairs {
    (pair.lower() == a and pair.higher() == b) or (pair.lower() == b and pair.higher() == a)
  }
}

pub spec fn lists_all(pairs: [Disagreement], log: Logbook) -> Bool {
  every a: Run, b: Run {
    if disagree(log, a, b) { are_listed(pairs, a, b) }
  }
}

// All the encounters between two runs, as links from one of them and back to it.
pub type Trips {
  pub readonly home: Run,
  pub readonly away: Run,
  limits: TripLimits,
  outward: List<Link>,
  homeward: List<Link>,
} where home.logger != away.logger
  claim every link in @outward + @homeward { is_encounter(link) }

pub spec fn Trips.are_from(self, log: Logbook) -> Bool {
  @limits == TripLimits.of(log.limits, @home, @away)
    and (every link: Link { @outward.has(link) == leads(log, link, @home, @away) })
    and every link: Link { @homeward.has(link) == leads(log, link, @away, @home) }
}

// The same encounters, as the other run sees them.
pub fn Trips.reversed(self) -> Trips {
  claim result.home == @away and result.away == @home
  claim every log: Logbook {
    if @are_from(log) { result.are_from(log) }
  }

  limits = TripLimits { ..@limits, home_ppm: @limits.away_ppm, away_ppm: @limits.home_ppm }
  Trips { home: @away, away: @home, limits, outward: @homeward, homeward: @outward }
}

// Whether the runs would disagree if the one at home had this limit.
pub fn Trips.would_clash(self, home_ppm: DriftPpm) -> Bool {
  claim every log: Logbook {
    if @are_from(log) { result == would_disagree(log, @home, home_ppm, @away) }
  }

  find_clash(@outward, @homeward, TripLimits { ..@limits, home_ppm }) is not none
}

// Gives each pair of runs that disagree once, in order.
pub fn find_all(log: Logbook) -> List<Disagreement> {
  claim every pair in result { pair.is_shown_by(log) }
  claim every pair in result { pair.trips.are_from(log) }
  claim lists_all(result, log)
  claim every pair in result { pair.lower() <= pair.higher() }
  claim every i in 1..result.size { result[i - 1].runs() < result[i].runs() }

  var found = List<Disagreement>()
  by_pair = encounters_by_pair(log.notes)
  met = by_pair.keys().sorted()
  prove every i in 1..met.size { met[i - 1] < met[i] }
  for index, (lower, higher) in met {
    invariant every (a, b) in met[..index] {
      if disagree(log, a, b) { are_listed(found, a, b) }
    }

    invariant every i in 1..found.size { found[i - 1].runs() < found[i].runs() }
    invariant if found.last() is some(last) { index > 0 and last.runs() <= met[index - 1] }

    notes = by_pair.get((lower, higher)) else panic("it's one of the keys")
    if find_between(lower, higher, notes, log) is some(pair) { found.push(pair) }
  }

  prove every a: Run, b: Run {
    if disagree(log, a, b) { disagree(log, b, a) }
  }

  prove every a: Run, b: Run {
    if a <= b and disagree(log, a, b) { by_pair.has((a, b)) }
  }

  prove every a: Run, b: Run {
    if a <= b and disagree(log, a, b) { are_listed(found, a, b) }
  }

  found
}

fn find_between(lower: Run, higher: Run, notes: [CitedNote], log: Logbook) -> Disagreement? {
  proved require every cited in notes { log.notes.has(cited) and is_between(cited, lower, higher) }
  proved require every cited in log.notes {
    if is_between(cited, lower, higher) { notes.has(cited) }
  }

  claim if result is some(pair) {
    pair.lower() == lower and pair.higher() == higher and pair.is_shown_by(log)
  }

  claim if result is some(pair) { pair.trips.are_from(log) }
  claim if disagree(log, lower, higher) { result is not none }

  outward = notes.map(cited => leaving(lower, cited))
  homeward = notes.map(cited => leaving(higher, cited))
  prove every link in outward { leads(log, link, lower, higher) }
  prove every link in homeward { leads(log, link, higher, lower) }
  prove every link: Link {
    if lower != higher and leads(log, link, lower, higher) { outward.has(link) }
  }

  prove every link: Link {
    if lower != higher and leads(log, link, higher, lower) { homeward.has(link) }
  }

  limits = TripLimits.of(log.limits, lower, higher)
  (there, back) = try find_clash(outward, homeward, limits)
  links = round_trip(there, back)
  prove links.has(there) and links.has(back)
  prove all_from(log, links)
  contradiction = Contradiction.of(links, log.limits) else panic("a clash is a contradiction")
  trips = Trips { home: lower, away: higher, limits, outward, homeward }
  Disagreement { trips, contradiction }
}

spec fn is_between(cited: CitedNote, a: Run, b: Run) -> Bool {
  :encounter(encounter) = cited.note else return false
  runs = (encounter.heard.run, encounter.sent.run)
  runs == (a, b) or runs == (b, a)
}

// The lower run comes first in a key.
fn encounters_by_pair(notes: [CitedNote]) -> Map<(Run, Run), List<CitedNote>> {
  claim every (lower, higher), group in result {
    lower <= higher
      and every cited in group { notes.has(cited) and is_between(cited, lower, higher) }
  }

  claim every cited in notes, lower: Run, higher: Run {
    if lower <= higher and is_between(cited, lower, higher) {
      result.get((lower, higher)) is some(group) and group.has(cited)
    }
  }

  var by_pair = Map<(Run, Run), List<CitedNote>>()
  for cited in notes {
    :encounter(encounter) = cited.note else continue
    (heard, sent) = (encounter.heard.run, encounter.sent.run)
    by_pair.get_or_insert(if heard < sent { (heard, sent) } else { (sent, heard) }, []).push(cited)
  }

  by_pair
}

fn leaving(run: Run, cited: CitedNote) -> Link {
  if cited.note is :encounter(encounter) and encounter.sent.run == run {
    :forward(cited)
  } else {
    :backward(cited)
  }
}

// A looser limit never makes two runs disagree.
pub proof fn tighter_still_disagrees(
  log: Logbook,
  a: Run,
  b: Run,
  tighter: DriftPpm,
  looser: DriftPpm,
) {
  require tighter <= looser
  claim if would_disagree(log, a, looser, b) { would_disagree(log, a, tighter, b) }

  limits = TripLimits { ..TripLimits.of(log.limits, a, b), home_ppm: looser }
  prove every there: Link, back: Link {
    if is_encounter(there) and clash(there, back, limits) {
      clash(there, back, TripLimits { ..limits, home_ppm: tighter })
    }
  } by {
    looser_allows_more(
      Int(stamps_of(there).0.counter) - Int(stamps_of(back).1.counter),
      tighter,
      looser,
    )
  }
}
