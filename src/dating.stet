// Works out what a log says about the time of each of its stamps.
import ./anchors { anchored_runs, is_usable }
import ./chain { Link }
import ./contradictions
import ./disagreements { Disagreement, lists_all }
import ./disputes { is_disputed }
import ./doubts { Doubt, Doubts, has_doubtful_clock, has_doubtful_fix }
import ./evidence { Contradiction, DateRange, is_set_aside }
import ./graph { Graph }
import ./logbook { Logbook }
import ./records { Limits, Run, Stamp }
import ./search { Direction, Search }
import ./truth {
  History, all_from, boots_are_in_order, keeps_limits, links_hold, names, passes_through, shows,
  stays_out,
}

pub type Verdict =
  | dated(DateRange, Doubt?)
  | unanchored              // No chain reaches a fix, or none avoids the runs set aside.
  | set_aside(number: Int)  // The first contradiction that the run is in. They count from 1.

spec fn is_first_with(found: [Contradiction], number: Int, run: Run) -> Bool {
  1 <= number <= found.size
    and passes_through(found[number - 1].links, run)
    and every earlier in 0..number - 1 { not passes_through(found[earlier].links, run) }
}

pub type Dating {
  pub readonly log: ProofOnly<Logbook>,
  pub readonly runs: List<Run>,  // all that the log names, in order
  pub readonly contradictions: List<Contradiction>,
  pub readonly disagreements: List<Disagreement>,
  contradiction_numbers: Map<Run, Int>,
  anchored: Set<Run>,
  doubts: Doubts,
  graph: Graph,
  earliest: Search,
  latest: Search,
}
  claim identical(@graph.log, @log) and @earliest.is_over(@log) and @latest.is_over(@log)

  // A contradiction is under the log's limits, and cites only the log's notes.
  claim every found in @contradictions {
    identical(found.limits, @log.limits) and all_from(@log, found.links)
  }

  // Just the pairs that disagree are listed, once each, in order, with two encounters that show it.
  claim lists_all(@disagreements, @log)
  claim every pair in @disagreements { pair.is_shown_by(@log) and pair.lower() <= pair.higher() }
  claim every pair in @disagreements { pair.trips.are_from(@log) }
  claim every i in 1..@disagreements.size {
    @disagreements[i - 1].runs() < @disagreements[i].runs()
  }

  claim every run: Run {
    if is_disputed(@log, run) { is_set_aside(@contradictions, run) }
  }

  // The runs on contradictions' chains are the ones with numbers, and the searches leave them out.
  claim every run: Run {
    @contradiction_numbers.has(run) == is_set_aside(@contradictions, run)
  }
  claim every run, _ in @contradiction_numbers { @earliest.avoids(run) and @latest.avoids(run) }
  claim every run, number in @contradiction_numbers { is_first_with(@contradictions, number, run) }

  claim every links: List<Link>, at: Stamp {
    if is_usable(@log, @contradictions, links, at) { @anchored.has(at.run) }
  }

  claim @doubts.are_from(@contradictions, @disagreements)

// A log that could be true is never called contradictory.
pub proof fn no_false_alarm(dating: Dating, history: History) {
  require keeps_limits(history, dating.log) and boots_are_in_order(history, dating.log)
  claim dating.contradictions.is_empty()

  if dating.contradictions.first() is some(found) { links_hold(history, dating.log, found.links) }
}

pub fn Dating.of(log: Logbook) -> Dating {
  claim identical(result.log, log)

  var graph = Graph.of(log)
  runs = graph.tracks.map(track => track.run)
  pairs = disagreements.find_all(log)
  found = contradictions.remove_all(edit graph, pairs)
  contradiction_numbers = number_runs(found)
  anchored = anchored_runs(log, found)
  doubts = Doubts.of(found, pairs)

  // No chain reaches these runs, so searching them would only take time.
  graph.disconnect(Set.of(runs).difference(anchored))
  earliest = tightest_chains(graph, :to_epoch)
  latest = tightest_chains(graph, :from_epoch)
  Dating {
    log: proof_only(log),
    runs,
    contradictions: found,
    disagreements: pairs,
    contradiction_numbers,
    anchored,
    doubts,
    graph,
    earliest,
    latest,
  }
}

fn number_runs(found: [Contradiction]) -> Map<Run, Int> {
  claim every run: Run {
    if is_set_aside(found, run) { result.has(run) }
  }

  claim every run, number in result { is_first_with(found, number, run) }

  var numbers = Map<Run, Int>()
  for index, contradiction in found {
    for run in contradiction.runs() { _ = numbers.get_or_insert(run, index + 1) }
  }

  numbers
}

// The reboot edges are left out, so that no date passes from one boot to the next.
fn tightest_chains(graph: Graph, direction: Direction) -> Search {
  claim result.is_over(graph.log)
  claim every run: Run {
    if graph.avoids(run) { result.avoids(run) }
  }

  var search = Search(graph, graph.note_edges, direction)
  while search.improve(graph) {}
  search
}

pub fn Dating.limits(self) -> read Limits { @graph.limits }

// Whether the stamp is in the log, or is counter 0 of one of its runs.
pub fn Dating.knows(self, at: Stamp) -> Bool {
  claim result == names(@log, at)

  @graph.find(at) is not none
}

pub fn Dating.verdict(self, at: Stamp) -> Verdict {
  require @knows(at)

  // A range is about this stamp, under the log's limits, and cites only the log's notes.
  claim if result is :dated(range, _) {
    range.at == at
      and identical(range.limits, @log.limits)
      and all_from(@log, range.earliest_chain)
      and all_from(@log, range.latest_chain)
  }

  // If the log's clocks and notes keep to its limits, the true time is inside the range.
  claim every history: History, time: Int {
    if result is :dated(range, _)
        and keeps_limits(history, @log)
        and shows(history, @log.limits, at, time) {
      range.earliest * 1_000_000 <= time <= range.latest * 1_000_000
    }
  } by {
    if result is :dated(range, _) {
      links_hold(history, @log, range.earliest_chain)
      links_hold(history, @log, range.latest_chain)
    }
  }

  // No date rests on a run that's on a contradiction's chain.
  claim every run: Run {
    if result is :dated(range, _) and is_set_aside(@contradictions, run) {
      not passes_through(range.earliest_chain, run) and not passes_through(range.latest_chain, run)
    }
  } by {
    if result is :dated(range, _) {
      stays_out(range.earliest_chain, :tick(at), :epoch, run)
      stays_out(range.latest_chain, :epoch, :tick(at), run)
    }
  }

  // A run that two other loggers dispute is never dated, and never helps to date another.
  claim every run: Run {
    if result is :dated(range, _) and is_disputed(@log, run) {
      at.run != run
        and not passes_through(range.earliest_chain, run)
        and not passes_through(range.latest_chain, run)
    }
  }

  // The runs on contradictions' chains, and no others, are referred to the first that they're in.
  claim (result is :set_aside(_)) == is_set_aside(@contradictions, at.run)
  claim if result is :set_aside(number) { is_first_with(@contradictions, number, at.run) }

  // A stamp is dated exactly when a usable chain reaches it.
  claim if result is :dated(range, _) { is_usable(@log, @contradictions, range.latest_chain, at) }
  claim every links: List<Link> {
    if is_usable(@log, @contradictions, links, at) { result is :dated(_, _) }
  }

  // A date is marked just when it rests on a logger's repeatedly contradicted fixes, or else on a
  // run that disagrees.
  claim if result is :dated(range, doubt) {
    (doubt is some(:fix)) == has_doubtful_fix(range, @contradictions)
      and (doubt is some(:clock))
        == (has_doubtful_clock(range, @disagreements)
          and not has_doubtful_fix(range, @contradictions))
  }

  if @contradiction_numbers.get(at.run) is some(number) { return :set_aside(number) }
  if not @anchored.has(at.run) { return :unanchored }
  node = @graph.node(:tick(at))
  earliest_chain = @earliest.chain(@graph, @graph.epoch(), node) else panic("the run is anchored")
  latest_chain = @latest.chain(@graph, @graph.epoch(), node) else panic("notes lead both ways")
  range = DateRange.of(at, earliest_chain, latest_chain, @graph.limits)
    else panic("a path's links join up")
  doubt = @doubts.about(range)
  :dated(range, doubt)
}
