import ./chain { cited_lines }
import ./logbook

test "every cycle between fixes is found at once, from the shortest" {
  graph = Graph.of(logbook.parse("""
    limits drift_ppm=0 delay_ms=0 fix_error_ms=0
    fix 1/1@0 2027-01-01T00:00:00Z
    encounter 2/1@0 heard 1/1@0
    fix 2/1@0 2027-01-09T00:00:00Z
    fix 3/1@0 2027-01-01T00:00:00Z
    fix 3/1@0 2027-01-02T00:00:00Z
    """))

  var search = Search(graph, graph.note_edges, :from_epoch)
  expect search.improve(graph)
  expect search.cycles(graph).map(links => cited_lines(links)) == [[5, 6], [2, 3, 4]]
}
