// Two runs disagree if some two encounters between them can't both be true. This module lists
// every such pair of runs.
import ./chain { Link, round_trip }
import ./clashes { TripLimits, clash }
import ./evidence { Contradiction }
import ./logbook { CitedNote, Logbook }
import ./records { Run }
import ./round_trips { Trips, is_between, leads }
import ./truth { all_from }

// The contradiction is made of two encounters between the runs, and their clocks.
pub data Disagreement { trips: Trips, contradiction: Contradiction }

pub fn Disagreement.lower(self) -> Run { @trips.home }
pub fn Disagreement.higher(self) -> Run { @trips.away }

pub spec fn Disagreement.runs(self) -> (Run, Run) { (@lower(), @higher()) }

pub spec fn disagree(log: Logbook, a: Run, b: Run) -> Bool {
  a.logger != b.logger and any there: Link, back: Link {
    leads(log, there, a, b)
      and leads(log, back, b, a)
      and clash(there, back, TripLimits.of(log.limits, a, b))
  }
}

// The pair's contradiction is under the log's limits, and its only notes are two of the log's
// encounters between those runs.
pub spec fn Disagreement.is_shown_by(self, log: Logbook) -> Bool {
  links = @contradiction.links
  identical(@contradiction.limits, log.limits)
    and all_from(log, links)
    and any there in links, back in links {
      leads(log, there, @lower(), @higher())
        and leads(log, back, @higher(), @lower())
        and every link in links { link == there or link == back or link is :clock(_, _, _) }
    }
}

pub spec fn are_listed(pairs: [Disagreement], a: Run, b: Run) -> Bool {
  any pair in pairs {
    (pair.lower() == a and pair.higher() == b) or (pair.lower() == b and pair.higher() == a)
  }
}

pub spec fn lists_all(pairs: [Disagreement], log: Logbook) -> Bool {
  every a: Run, b: Run {
    if disagree(log, a, b) { are_listed(pairs, a, b) }
  }
}

// Gives each pair of runs that disagree once, in order.
pub fn find_all(log: Logbook) -> List<Disagreement> {
  claim every pair in result { pair.is_shown_by(log) }
  claim every pair in result { pair.trips.are_from(log) }
  claim lists_all(result, log)
  claim every pair in result { pair.lower() <= pair.higher() }
  claim every i in 1..result.size { result[i - 1].runs() < result[i].runs() }

  var found = List<Disagreement>()
  by_pair = encounters_by_pair(log.notes)
  met = by_pair.keys().sorted()
  prove every i in 1..met.size { met[i - 1] < met[i] }
  for index, (lower, higher) in met {
    invariant every (a, b) in met[..index] {
      if disagree(log, a, b) { are_listed(found, a, b) }
    }

    invariant every i in 1..found.size { found[i - 1].runs() < found[i].runs() }
    invariant if found.last() is some(last) { index > 0 and last.runs() <= met[index - 1] }

    notes = by_pair.get((lower, higher)) else panic("it's one of the keys")
    if find_between(lower, higher, notes, log) is some(pair) { found.push(pair) }
  }

  prove every a: Run, b: Run {
    if disagree(log, a, b) { disagree(log, b, a) }
  }

  prove every a: Run, b: Run {
    if a <= b and disagree(log, a, b) { by_pair.has((a, b)) }
  }

  prove every a: Run, b: Run {
    if a <= b and disagree(log, a, b) { are_listed(found, a, b) }
  }

  found
}

fn find_between(lower: Run, higher: Run, notes: [CitedNote], log: Logbook) -> Disagreement? {
  proved require every cited in notes { log.notes.has(cited) and is_between(cited, lower, higher) }
  proved require every cited in log.notes {
    if is_between(cited, lower, higher) { notes.has(cited) }
  }

  claim if result is some(pair) {
    pair.lower() == lower and pair.higher() == higher and pair.is_shown_by(log)
  }

  claim if result is some(pair) { pair.trips.are_from(log) }
  claim if disagree(log, lower, higher) { result is not none }

  trips = Trips.between(lower, higher, notes, log)
  (there, back) = try trips.clashing_links()
  links = round_trip(there, back)
  prove links.has(there) and links.has(back)
  prove all_from(log, links)
  contradiction = Contradiction.of(links, log.limits) else panic("a clash is a contradiction")
  Disagreement { trips, contradiction }
}

// The lower run comes first in a key.
fn encounters_by_pair(notes: [CitedNote]) -> Map<(Run, Run), List<CitedNote>> {
  claim every (lower, higher), group in result {
    lower <= higher
      and every cited in group { notes.has(cited) and is_between(cited, lower, higher) }
  }

  claim every cited in notes, lower: Run, higher: Run {
    if lower <= higher and is_between(cited, lower, higher) {
      result.get((lower, higher)) is some(group) and group.has(cited)
    }
  }

  var by_pair = Map<(Run, Run), List<CitedNote>>()
  for cited in notes {
    :encounter(encounter) = cited.note else continue
    (heard, sent) = (encounter.heard.run, encounter.sent.run)
    by_pair.get_or_insert(if heard < sent { (heard, sent) } else { (sent, heard) }, []).push(cited)
  }

  by_pair
}
