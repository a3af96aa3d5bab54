// Finds the notes that can't all be true.
import ./chain { Link, crosses_reboot, round_trip, starting_runs }
import ./disagreements { Disagreement, lists_all }
import ./disputes { disputed_runs, is_disputed }
import ./evidence { Contradiction, is_set_aside }
import ./graph { Edge, Graph }
import ./logbook { Logbook }
import ./records { Run }
import ./search { Search }
import ./truth { all_from, is_from }

// Narrow searches go first, so that a run whose own fixes disagree takes no other run down with it.
type Scope = fixes | first_encounters | notes | notes_and_reboots

// The contradictions that have been found so far, and the runs on their chains.
type Findings { contradictions: List<Contradiction> = [], set_aside: Set<Run> = Set() }
  claim every run: Run { @set_aside.has(run) == is_set_aside(@contradictions, run) }

spec fn Findings.are_from(self, log: Logbook) -> Bool {
  every found in @contradictions {
    identical(found.limits, log.limits) and all_from(log, found.links)
  }
}

// Sets aside the runs of one contradiction after another, until what's left of the graph could all
// be true. A chain doesn't show which of its notes or clocks is wrong, so all of its runs go.
// The runs that two other loggers dispute go too.
pub fn remove_all(edit graph: Graph, pairs: [Disagreement]) -> List<Contradiction> {
  proved require every pair in pairs { pair.is_shown_by(graph.log) }
  proved require lists_all(pairs, graph.log)
  claim identical(graph.log, old graph.log)
  claim every found in result {
    identical(found.limits, graph.limits) and all_from(graph.log, found.links)
  }

  claim every run: Run {
    if is_set_aside(result, run) { graph.avoids(run) }
  }

  claim every run: Run {
    if is_disputed(graph.log, run) { is_set_aside(result, run) }
  }

  var findings = Findings {}
  for scope in Scope.all {
    while findings.search(graph, scope) { graph.disconnect(findings.set_aside) }
  }

  // This comes last so that it costs no other run its dates. What's left of the graph could all be
  // true, so each pair has a run that's set aside already.
  findings.add_disputed(graph, pairs)
  graph.disconnect(findings.set_aside)
  findings.contradictions
}

fn Findings.add(edit self, take contradiction: Contradiction) {
  claim identical(@contradictions, old @contradictions + [old contradiction])

  @set_aside.add_all(contradiction.runs())
  @contradictions.push(contradiction)
}

// Takes the cycles in order, and skips any that has a run that's already set aside. That run may be
// to blame there too, so the cycle's other runs are spared.
fn Findings.add_cycles(edit self, graph: Graph, cycles: [List<Link>]) {
  proved require every links in cycles { all_from(graph.log, links) }
  claim if (old self).are_from(graph.log) { @are_from(graph.log) }

  for links in cycles {
    if @set_aside.has_any(starting_runs(links)) { continue }
    @add(Contradiction.of(links, graph.limits) else panic("the cycle is negative"))
  }
}

// Gives each disputed run that has no contradiction yet the one from its first pair.
fn Findings.add_disputed(edit self, graph: Graph, pairs: [Disagreement]) {
  proved require every pair in pairs { pair.is_shown_by(graph.log) }
  proved require lists_all(pairs, graph.log)
  claim if (old self).are_from(graph.log) { @are_from(graph.log) }
  claim every run: Run {
    if is_disputed(graph.log, run) { @set_aside.has(run) }
  }

  disputed = disputed_runs(pairs)
  for index, pair in pairs {
    invariant every done in pairs[..index], run in disputed {
      if run == done.lower() or run == done.higher() { @set_aside.has(run) }
    }

    if [pair.lower(), pair.higher()].any(run => disputed.has(run) and not @set_aside.has(run)) {
      @add(pair.contradiction)
    }
  }
}

// Searches a graph whose runs aren't set aside, and returns whether that found any contradictions.
// If it did, there may be more among the runs that are left.
fn Findings.search(edit self, graph: Graph, scope: Scope) -> Bool {
  claim if (old self).are_from(graph.log) { @are_from(graph.log) }

  known = @contradictions.size
  match scope {
    :fixes => @search_edges(graph, graph.fix_edges())
    :first_encounters => @add_cycles(graph, cycles_with_first_encounters(graph))
    :notes => @search_edges(graph, graph.note_edges)
    :notes_and_reboots => @search_edges(graph, graph.note_edges + graph.reboot_edges())
  }

  @contradictions.size > known
}

// Stops at the first round that closes a cycle, which favors short chains and so spares more runs.
// A long search is too costly to repeat for every few cycles, so it cuts them out and goes on.
fn Findings.search_edges(edit self, graph: Graph, take edges: List<Edge>) {
  proved require every edge in edges { is_from(graph.log, edge.link) }
  claim if (old self).are_from(graph.log) { @are_from(graph.log) }

  var search = Search(graph, edges, :from_epoch)
  while search.next_cycles(graph) is some(cycles) {
    // With these boots set aside, those around them are compared, which takes new edges. In this
    // search, those would close far longer cycles than they do in a new one.
    needs_new_edges = cycles.any(links => crosses_reboot(links))
    if needs_new_edges or not search.has_begun(:cutting_out) {
      @add_cycles(graph, cycles)
      return
    }

    @add_cycles(graph, cycles.sorted_by(links => links.size))
    search.cut_out(graph, @set_aside)
  }
}

// Compares each encounter with the first one of the same two runs. That finds most bad clocks in
// one pass, where the search would start afresh for every few of them.
//
// disagreements.find_all compares encounters too, for another purpose. It has to list every pair
// that disagrees, set aside or not, and may cite any two of its encounters. This pass chooses which
// runs to set aside, in the log's order, and may leave a pair to the later scopes. Using that list
// here would print other contradictions, and date other runs.
fn cycles_with_first_encounters(graph: Graph) -> List<List<Link>> {
  claim every links in result { all_from(graph.log, links) }

  var cycles = List<List<Link>>(), first_edges = Map<(Run, Run), Int>()
  for index, edge in graph.note_edges {
    (:tick(from), :tick(to)) = edge.link.ends() else continue
    _ = first_edges.get_or_insert((from.run, to.run), index)
    back = graph.note_edges[first_edges.get((to.run, from.run)) else continue]
    links = round_trip(back.link, edge.link)
    if Contradiction.of(links, graph.limits) is some(found) { cycles.push(found.links) }
  }

  cycles
}
