// Finds the tightest chains as shortest paths, by Bellman-Ford. A round carries bounds along the
// whole of each run, so the number of rounds depends on a chain's notes and not on its stamps.
// A long search also uses the speed-ups that speedups.stet lists.
import ./chain { Link, most_elapsed }
import ./graph { Edge, Graph, Node, Track }
import ./logbook { Logbook }
import ./records { Run }
import ./speedups { Speedup }
import ./truth { all_from, is_from, touches }

// Chains from the epoch give latest times, and chains to it give earliest ones.
pub type Direction = from_epoch | to_epoch

// This is far above any chain's bound. It's treated as an ordinary distance, so that the search
// also finds contradictions among runs that no fix reaches.
const unbounded = i128(1) << 120

// An edge's position, and its start again, so that tracing a path needn't wait to load each edge.
data Entry { index: Int, from: Node }

pub type Search {
  direction: Direction,
  edges: List<Edge>,       // turned to lead away from the epoch
  track_of: List<Int>,     // for each node, with the epoch's after the graph's last track
  exits: List<List<Int>>,  // for each track, the edges that leave it
  distances: List<i128>,
  entered_by: List<Entry?>,  // for each node, the edge by which its best path enters its run
  rounds: Size = 0,
}

pub spec fn Search.is_over(self, log: Logbook) -> Bool {
  every edge in @edges { is_from(log, edge.link) }
}

pub spec fn Search.avoids(self, run: Run) -> Bool {
  every edge in @edges { not touches(edge.link, run) }
}

pub fn Search.new(graph: Graph, take edges: List<Edge>, direction: Direction) -> Search {
  claim if every edge in old edges { is_from(graph.log, edge.link) } { result.is_over(graph.log) }
  claim every run: Run {
    if every edge in old edges { not touches(edge.link, run) } { result.avoids(run) }
  }

  if direction is :to_epoch {
    for edit edge in edges { swap(edit edge.from, edit edge.to) }
  }

  var track_of = List.filled(graph.node_count(), graph.tracks.size)
  for index, track in graph.tracks { track_of[track.first..track.last + 1].fill(index) }

  var exits = List.filled(graph.tracks.size + 1, List<Int>())
  for index, edge in edges { exits[track_of[edge.from]].push(index) }

  var distances = List.filled(graph.node_count(), unbounded)
  distances[graph.epoch()] = 0
  entered_by: List<Entry?> = List.filled(graph.node_count(), none)
  Search { direction, edges, track_of, exits, distances, entered_by }
}

// Does one round. Returns false once every path is as short as it can be, which never happens if
// there's a negative cycle among the runs.
pub fn Search.improve(edit self, graph: Graph) -> Bool {
  claim @edges == old @edges

  @rounds += 1
  if @has_begun(:remeasuring) { @remeasure_paths(graph) }
  gains = @plain_round(graph) else return false
  if @has_begun(:spreading) { @spread_gains(graph, gains) }
  true
}

pub fn Search.has_begun(self, speedup: Speedup) -> Bool { @rounds > speedup.after_round }

// Follows every clock and then every edge. Returns each track's gain, which is the most that an
// edge shortened a path into it, or none if no track gained.
fn Search.plain_round(edit self, graph: Graph) -> List<i128>? {
  for track in graph.tracks { @follow_track(graph, track) }

  var gains = List.filled(graph.tracks.size, i128(0))
  for index in 0..@edges.size { _ = @follow_edge(graph, index, edit gains) }

  if gains.any(gain => gain > 0) { gains } else { none }
}

// Records each track's greatest gain, and returns the edge's track if this one sets its record.
fn Search.follow_edge(edit self, graph: Graph, index: Int, edit gains: [i128]) -> Int? {
  edge = @edges[index]
  gain = @distances[edge.to] - (@distances[edge.from] + edge.bound)

  // Moving the epoch would hide every cycle through it but the worst.
  if gain <= 0 or edge.to == graph.epoch() { return none }
  @distances[edge.to] -= gain
  @entered_by[edge.to] = Entry { index, from: edge.from }

  track = @track_of[edge.to]
  if gain <= gains[track] { return none }
  gains[track] = gain
  track
}

// Carries gains on to runs whose best paths come from elsewhere, so that a lone fix reaches a whole
// season in one round. As in Dijkstra's search, the greatest goes first and each run goes once.
fn Search.spread_gains(edit self, graph: Graph, take gains: List<i128>) {
  var waiting = Heap<(i128, Int)>(), is_done = List.filled(gains.size, false)
  for track, gain in gains {
    if gain > 0 { waiting.push((gain, track), is_greater) }
  }

  while waiting.pop(is_greater) is some((_, track)) {
    if is_done[track] { continue }
    is_done[track] = true
    @follow_track(graph, graph.tracks[track])
    for exit in 0..@exits[track].size {
      next = @follow_edge(graph, @exits[track][exit], edit gains) else continue
      waiting.push((gains[next], next), is_greater)
    }
  }
}

fn is_greater(a: (i128, Int), b: (i128, Int)) -> Bool { a > b }

// Adds up each best path afresh, from its start. What the last round gained near the start would
// otherwise move along by one note a round, and a path can be a whole season long.
fn Search.remeasure_paths(edit self, graph: Graph) {
  var is_seen = List.filled(graph.node_count(), false), path = List<(Node, Int)>()
  for end in 0..graph.node_count() {
    var node = end
    while not is_seen[node] and @entered_by[node] is some(entry) {
      is_seen[node] = true
      path.push((node, entry.index))
      node = entry.from
    }

    while path.pop() is some((next, index)) {
      edge = @edges[index]
      @distances[next] = @distances[edge.from] + edge.bound + @clock_bound(graph, edge.to, next)
    }
  }
}

fn Search.clock_bound(self, graph: Graph, from: Node, to: Node) -> i128 {
  ticks = Int(graph.stamps[to].counter) - Int(graph.stamps[from].counter)
  most_elapsed(if @direction is :from_epoch { ticks } else { -ticks }, graph.drifts[from])
}

fn Search.follow_track(edit self, graph: Graph, track: Track) {
  for node in track.first..track.last { @follow_clock(graph, node, node + 1) }
  for node in reverse track.first..track.last { @follow_clock(graph, node + 1, node) }
}

fn Search.follow_clock(edit self, graph: Graph, from: Node, to: Node) {
  bound = @clock_bound(graph, from, to)
  if @distances[from] + bound < @distances[to] {
    @distances[to] = @distances[from] + bound
    @entered_by[to] = @entered_by[from]
  }
}

// Lets the search for cycles go on without these runs. The paths that came through them keep their
// distances, which hides no cycle among the other runs, but only a new search is sure to find those
// between fixes.
pub fn Search.cut_out(edit self, graph: Graph, runs: Set<Run>) {
  claim if (old self).is_over(graph.log) { @is_over(graph.log) }

  var is_cut = List.filled(graph.node_count(), false)
  for track in graph.tracks {
    if runs.has(track.run) { is_cut[track.first..track.last + 1].fill(true) }
  }

  for edit edge in @edges {
    // No path is shortened by an edge that's this long.
    if is_cut[edge.from] { edge.bound = 2 * unbounded }
  }

  for edit entry in @entered_by {
    if entry?.from is some(from) and is_cut[from] { entry = none }
  }
}

// Goes on until a round closes some negative cycles. Returns none if the search ends with no more.
pub fn Search.next_cycles(edit self, graph: Graph) -> List<List<Link>>? {
  claim @edges == old @edges
  claim if result is some(cycles) and @is_over(graph.log) {
    every links in cycles { all_from(graph.log, links) }
  }

  loop {
    has_improved = @improve(graph)
    cycles = @cycles(graph)
    if not cycles.is_empty() { return cycles }
    if not has_improved { return none }
  }
}

// The negative cycles that the best paths have closed so far.
fn Search.cycles(self, graph: Graph) -> List<List<Link>> {
  claim if @is_over(graph.log) {
    every links in result { all_from(graph.log, links) }
  }

  cycles = @cycles_among_runs(graph)
  if cycles.is_empty() { @cycles_between_fixes(graph) } else { cycles }
}

fn Search.cycles_among_runs(self, graph: Graph) -> List<List<Link>> {
  claim if @is_over(graph.log) {
    every links in result { all_from(graph.log, links) }
  }

  var cycles = List<List<Link>>()
  var reached_from: List<Node?> = List.filled(graph.node_count(), none)
  for start in 0..graph.node_count() {
    var node = start
    while reached_from[node] is none and @entered_by[node] is some(entry) {
      reached_from[node] = start
      node = entry.from
    }

    if reached_from[node] == start {
      cycles.push(@chain(graph, node, node) else panic("a cycle leads back to its start"))
    }
  }

  cycles
}

// There mustn't be a cycle among the runs, since tracing a path that led into one would never end.
fn Search.cycles_between_fixes(self, graph: Graph) -> List<List<Link>> {
  require @direction is :from_epoch
  claim if @is_over(graph.log) {
    every links in result { all_from(graph.log, links) }
  }

  var cycles = List<List<Link>>()
  for edge in @edges {
    if edge.to == graph.epoch() and @distances[edge.from] + edge.bound < 0 {
      // The path may have come through a run that has been cut out since.
      links = @chain(graph, graph.epoch(), edge.from) else continue
      cycles.push(links + [edge.link])
    }
  }

  // The shortest go first, since they cost the fewest runs their dates.
  cycles.sort_by(links => links.size)
  cycles
}

// Traces a node's best path back to `origin`, or returns none if it doesn't come from there.
pub fn Search.chain(self, graph: Graph, origin: Node, destination: Node) -> List<Link>? {
  claim if result is some(links) and @is_over(graph.log) { all_from(graph.log, links) }
  claim every run: Run {
    if result is some(links) and @avoids(run) {
      every link in links { link is :clock(_, _, _) or not touches(link, run) }
    }
  }

  var links = List<Link>(), node = destination
  loop {
    Entry { index, from } = try @entered_by[node]
    edge = @edges[index]
    if edge.to != node {
      (entry, exit) = (graph.stamps[edge.to], graph.stamps[node])
      if entry.run != exit.run { panic("a clock carries a path only along its own run") }
      links.push(match @direction {
        :from_epoch => :clock(entry.run, entry.counter, exit.counter)
        :to_epoch => :clock(entry.run, exit.counter, entry.counter)
      })
    }

    links.push(edge.link)
    node = from
    if node == origin { break }
  }

  if @direction is :from_epoch { links.reverse() }
  links
}
