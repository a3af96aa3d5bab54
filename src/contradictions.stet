// Finds the notes that can't all be true.
import ./chain { Link }
import ./evidence { Contradiction, is_suspect }
import ./graph { Edge, Graph }
import ./records { Run }
import ./search { Search }
import ./truth { all_from }

// Narrow searches go first, so that a run whose own fixes disagree takes no other run down with it.
type Scope = fixes | notes | notes_and_reboots

fn Scope.edges(self, graph: Graph) -> List<Edge> {
  match self {
    :fixes =>
      graph.note_edges.filter(edge => edge.from == graph.epoch() or edge.to == graph.epoch())
    :notes => graph.note_edges
    :notes_and_reboots => graph.note_edges + graph.reboot_edges()
  }
}

// Sets aside the runs of one contradiction after another, until what's left of the graph could all
// be true. A chain doesn't show which of its notes or clocks is wrong, so all of its runs go.
pub fn remove_all(edit graph: Graph) -> List<Contradiction> {
  claim graph.log == old graph.log
  claim every found in result {
    found.limits == graph.limits and all_from(graph.log, found.links)
  }

  claim every run: Run {
    if is_suspect(result, run) { graph.avoids(run) }
  }

  var found = List<Contradiction>(), suspects = Set<Run>()
  for scope in Scope.all {
    while first_cycles(graph, scope) is some(cycles) {
      for links in cycles {
        invariant every run: Run {
          if is_suspect(found, run) { suspects.has(run) }
        }

        contradiction = Contradiction.of(links, graph.limits) else panic("the cycle is negative")

        // A run that's already suspect may be to blame here too, so the others are spared.
        if suspects.has_any(contradiction.runs()) { continue }
        suspects.add_all(contradiction.runs())
        found.push(contradiction)
      }

      graph.set_aside(suspects)
    }
  }

  found
}

// Stops at the first round that closes a cycle, which favors short chains and so spares more runs.
fn first_cycles(graph: Graph, scope: Scope) -> List<List<Link>>? {
  claim if result is some(cycles) {
    every links in cycles { all_from(graph.log, links) }
  }

  var search = Search(graph, scope.edges(graph), :from_epoch)
  while search.improve(graph) {
    cycles = search.cycles(graph)
    if not cycles.is_empty() { return cycles }
  }

  none
}
