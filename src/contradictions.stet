// Finds the notes that can't all be true.
import ./chain { Link, crosses_reboot, leading_to, starting_runs }
import ./disagreements { Disagreement, disputed_runs, is_disputed, lists_all }
import ./evidence { Contradiction, is_suspect }
import ./graph { Edge, Graph }
import ./records { Run }
import ./search { Search }
import ./truth { all_from, is_from }

// Narrow searches go first, so that a run whose own fixes disagree takes no other run down with it.
type Scope = fixes | pairs | notes | notes_and_reboots

// Sets aside the runs of one contradiction after another, until what's left of the graph could all
// be true. A chain doesn't show which of its notes or clocks is wrong, so all of its runs go.
// The runs that two other loggers dispute go too.
pub fn remove_all(edit graph: Graph, pairs: [Disagreement]) -> List<Contradiction> {
  proved require every pair in pairs { pair.is_shown_by(graph.log) }
  proved require lists_all(pairs, graph.log)
  claim identical(graph.log, old graph.log)
  claim every found in result {
    identical(found.limits, graph.limits) and all_from(graph.log, found.links)
  }

  claim every run: Run {
    if is_suspect(result, run) { graph.avoids(run) }
  }

  claim every run: Run {
    if is_disputed(graph.log, run) { is_suspect(result, run) }
  }

  var found = List<Contradiction>(), suspects = Set<Run>()
  for scope in Scope.all {
    while first_cycles(graph, scope) is some(cycles) {
      for links in cycles {
        contradiction = Contradiction.of(links, graph.limits) else panic("the cycle is negative")

        // A run that's already suspect may be to blame here too, so the others are spared.
        if suspects.has_any(contradiction.runs()) { continue }
        suspects.add_all(contradiction.runs())
        found.push(contradiction)
      }

      graph.set_aside(suspects)
    }
  }

  // This comes last so that it costs no other run its dates. What's left of the graph could all be
  // true, so each pair has a run that's suspect already.
  disputed = disputed_runs(pairs)
  for index, pair in pairs {
    invariant every run: Run { is_suspect(found, run) == suspects.has(run) }
    invariant every done in pairs[..index], run in disputed {
      if run == done.lower or run == done.higher { suspects.has(run) }
    }

    if [pair.lower, pair.higher].any(run => disputed.has(run) and not suspects.has(run)) {
      suspects.add_all(pair.contradiction.runs())
      found.push(pair.contradiction)
    }
  }

  graph.set_aside(suspects)
  found
}

fn first_cycles(graph: Graph, scope: Scope) -> List<List<Link>>? {
  claim if result is some(cycles) {
    every links in cycles { all_from(graph.log, links) }
  }

  cycles = match scope {
    :fixes => search_for_cycles(
      graph,
      graph.note_edges.filter(edge => edge.from == graph.epoch() or edge.to == graph.epoch()),
    )
    :pairs => cycles_in_pairs(graph)
    :notes => search_for_cycles(graph, graph.note_edges)
    :notes_and_reboots => search_for_cycles(graph, graph.note_edges + graph.reboot_edges())
  }

  if cycles.is_empty() { none } else { cycles }
}

// Stops at the first round that closes a cycle, which favors short chains and so spares more runs.
// A long search is too costly to repeat for every few cycles, so it cuts them out and goes on.
fn search_for_cycles(graph: Graph, take edges: List<Edge>) -> List<List<Link>> {
  proved require every edge in edges { is_from(graph.log, edge.link) }
  claim every links in result { all_from(graph.log, links) }

  var search = Search(graph, edges, :from_epoch)
  var found = List<List<Link>>(), cut = Set<Run>()
  loop {
    has_improved = search.improve(graph)
    cycles = search.cycles(graph)
    if cycles.is_empty() {
      if has_improved { continue }
      return found
    }

    // With these boots set aside, those around them are compared, which takes new edges. In this
    // search, those would close far longer cycles than they do in a new one.
    needs_new_edges = cycles.any(links => crosses_reboot(links))
    if not search.has_begun(:cutting_out) or needs_new_edges { return found + cycles }

    for links in cycles.sorted_by(cycle => cycle.size) {
      if cut.has_any(starting_runs(links)) { continue }
      cut.add_all(starting_runs(links))
      found.push(links)
    }

    search.cut_out(graph, cut)
  }
}

// Compares each encounter with the first one of the same two runs. That finds most bad clocks in
// one pass, where the search would start afresh for every few of them.
fn cycles_in_pairs(graph: Graph) -> List<List<Link>> {
  claim every links in result { all_from(graph.log, links) }

  var cycles = List<List<Link>>(), first_edges = Map<(Run, Run), Int>()
  for index, edge in graph.note_edges {
    (:tick(from), :tick(to)) = edge.link.ends() else continue
    _ = first_edges.get_or_insert((from.run, to.run), index)
    back = graph.note_edges[first_edges.get((to.run, from.run)) else continue]
    links = leading_to(back.link, from) + leading_to(edge.link, graph.stamps[back.from])
    if Contradiction.of(links, graph.limits) is some(found) { cycles.push(found.links) }
  }

  cycles
}
