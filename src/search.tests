import random
import ./chain { cited_lines }
import ./forest { Plan, simulate }
import ./logbook
import ./printed { iso }

test "every cycle between fixes is found at once, from the shortest" {
  graph = Graph.of(logbook.parse("""
    limits drift_ppm=0 delay_ms=0 fix_error_ms=0
    fix 1/1@0 2027-01-01T00:00:00Z
    encounter 2/1@0 heard 1/1@0
    fix 2/1@0 2027-01-09T00:00:00Z
    fix 3/1@0 2027-01-01T00:00:00Z
    fix 3/1@0 2027-01-02T00:00:00Z

    """))

  var search = Search(graph, graph.note_edges, :from_epoch)
  expect search.improve(graph)
  expect search.cycles(graph).map(links => cited_lines(links)) == [[5, 6], [2, 3, 4]]
}

// Searches to the end, with no speed-ups.
fn plain_search(graph: Graph, direction: Direction) -> Search {
  var search = Search(graph, graph.note_edges, direction)
  loop {
    search.rounds += 1
    if search.plain_round(graph) is none { return search }
  }
}

test "the speed-ups end a long search sooner, with the same distances" {
  season = simulate(Plan { seed: each(1, 2, 3), loggers: 8, days: 90, receivers: 0 })
  fix = each("", "fix 4/12@0 2027-02-15T00:00:00Z\n")
  graph = Graph.of(logbook.parse(season.log() + fix))
  direction = each(Direction.all)

  plain = plain_search(graph, direction)
  var search = Search(graph, graph.note_edges, direction)
  while search.improve(graph) {}
  expect search.distances == plain.distances and search.rounds < plain.rounds
}

const relay_runs = 200

type Leg = Int where 0 <= it < relay_runs

// Four loggers take turns to boot, an hour apart, and each run hears the two before it. The fixes
// are true, and each has its own error.
fn relay_log(fixes: [(Leg, u32)], seed: u64) -> Text {
  var lines =
    fixes.map(((leg, error)) => "fix {leg % 4}/{leg}@0 {iso(leg * 3600)} error_ms={error}\n")
  var rng = random.new(seed)
  for leg in 0..relay_runs {
    for earlier in max(leg - 2, 0)..leg {
      counter = rng.below(3600)
      sent = "{earlier % 4}/{earlier}@{counter + (leg - earlier) * 3600}"
      lines.push("encounter {leg % 4}/{leg}@{counter} heard {sent}\n")
    }
  }

  rng.shuffle(edit lines)
  "limits drift_ppm=50 delay_ms=200 fix_error_ms=100\n{lines.join("")}"
}

test "wherever the fixes are, a search takes far fewer rounds than its chains have notes" (
  exact: Leg,
  others: List<(Leg, u32)>,
  seed: u64,
) {
  graph = Graph.of(logbook.parse(relay_log(others + [(exact, 0)], seed)))
  direction = each(Direction.all)

  plain = plain_search(graph, direction)
  var search = Search(graph, graph.note_edges, direction)
  while search.improve(graph) {}
  expect search.distances == plain.distances
  expect search.rounds <= 40
}
