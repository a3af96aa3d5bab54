// A log as a graph, whose nodes are its stamps and the epoch. Notes are edges between nodes. The
// edges that a clock makes aren't stored, since a run's stamps lie side by side.
import ./chain { BootOrder, Link, Point }
import ./logbook { Logbook }
import ./records { DriftPpm, Limits, Run, Stamp }
import ./truth { is_from, is_written, names, touches }

// A position in the graph's stamps. The epoch comes after them all.
pub type Node = Int

// A run's nodes. The first is its boot, at counter 0.
pub data Track { run: Run, first: Node, last: Node }

pub data Edge { from: Node, to: Node, bound: i128, link: Link }

pub type Graph {
  pub readonly log: ProofOnly<Logbook>,
  pub readonly limits: Limits,
  pub readonly stamps: List<Stamp>,     // sorted, with no repeats
  pub readonly drifts: List<DriftPpm>,  // the limit of each stamp's run
  pub readonly tracks: List<Track>,
  pub readonly note_edges: List<Edge> = [],
}
  // It holds nothing that isn't in the log.
  claim identical(@limits, @log.limits)
  claim every stamp in @stamps { names(@log, stamp) }
  claim every edge in @note_edges { is_from(@log, edge.link) }

  // And no stamp is left out.
  claim @stamps.is_sorted()
  claim every stamp: Stamp {
    if names(@log, stamp) { @stamps.has(stamp) }
  }

pub fn Graph.of(log: Logbook) -> Graph {
  claim identical(result.log, log)

  stamps = sorted_stamps(log)
  drifts = stamps.map(stamp => log.limits.drift_of(stamp.run))
  var graph = Graph {
    log: proof_only(log),
    limits: log.limits,
    tracks: tracks_of(stamps),
    stamps,
    drifts,
  }

  for cited in log.notes {
    for link in [Link.forward(cited), Link.backward(cited)] {
      graph.note_edges.push(graph.edge(link))
    }
  }

  graph
}

fn sorted_stamps(log: Logbook) -> List<Stamp> {
  claim result.is_sorted()
  claim every stamp in result { names(log, stamp) }
  claim every stamp: Stamp {
    if names(log, stamp) { result.has(stamp) }
  }

  var stamps = written_stamps(log)
  boots = boots_of(stamps)
  prove every boot in boots { names(log, boot) }
  prove every stamp: Stamp {
    if names(log, stamp) { stamps.has(stamp) or boots.has(stamp) }
  }

  stamps.extend(boots)
  prove every stamp: Stamp {
    if names(log, stamp) { stamps.has(stamp) }
  }

  stamps.sort()
  prove every stamp in stamps { names(log, stamp) }

  stamps.dedup()
  stamps
}

fn written_stamps(log: Logbook) -> List<Stamp> {
  claim every stamp: Stamp { result.has(stamp) == is_written(log, stamp) }

  var stamps = log.readings.map(reading => reading.at)
  for cited in log.notes {
    match cited.note {
      :fix(fix) => stamps.push(fix.at)
      :encounter(encounter) => stamps.extend([encounter.heard, encounter.sent])
    }
  }

  stamps
}

fn boots_of(stamps: [Stamp]) -> List<Stamp> {
  claim every boot in result {
    boot.counter == 0 and any stamp in stamps { stamp.run == boot.run }
  }

  claim every stamp in stamps { result.has(stamp.run.at(0)) }

  Set.of(stamps.map(stamp => stamp.run)).map(run => run.at(0))
}

fn tracks_of(stamps: [Stamp]) -> List<Track> {
  var tracks = List<Track>()
  for node, stamp in stamps {
    if edit tracks.last() is some(track) and track.run == stamp.run {
      track.last = node
    } else {
      tracks.push(Track { run: stamp.run, first: node, last: node })
    }
  }

  tracks
}

pub fn Graph.epoch(self) -> Node { @stamps.size }

pub fn Graph.node_count(self) -> Int { @stamps.size + 1 }

// There's a node for each stamp in the log, and for the boot of each of its runs.
pub fn Graph.find(self, stamp: Stamp) -> Node? {
  claim (result is not none) == names(@log, stamp)

  node = @stamps.partition_point(other => other < stamp)
  if @stamps.get(node) == stamp { node } else { none }
}

pub fn Graph.node(self, point: Point) -> Node {
  :tick(stamp) = point else return @epoch()
  @find(stamp) else panic("the stamp is in the log")
}

fn Graph.edge(self, link: Link) -> Edge {
  Edge { from: @node(link.start()), to: @node(link.end()), bound: link.bound(@limits), link }
}

pub fn Graph.fix_edges(self) -> List<Edge> {
  @note_edges.filter(edge => edge.from == @epoch() or edge.to == @epoch())
}

// These say that each run began after the last stamp of its logger's previous run.
pub fn Graph.reboot_edges(self) -> List<Edge> {
  claim every edge in result { is_from(@log, edge.link) }

  var edges = List<Edge>()
  for index in 1..@tracks.size {
    earlier = @stamps[@tracks[index - 1].last]
    later = @stamps[@tracks[index].first]
    if earlier.run.logger == later.run.logger {
      edges.push(@edge(:reboot(BootOrder { later, earlier })))
    }
  }

  edges
}

pub spec fn Graph.avoids(self, run: Run) -> Bool {
  every edge in @note_edges { not touches(edge.link, run) }
}

// Drops these runs' tracks and edges, so that no chain passes through them. Nodes keep their
// numbers.
pub fn Graph.disconnect(edit self, runs: Set<Run>) {
  claim identical(@log, old @log)
  claim every run in runs { @avoids(run) }
  claim every run: Run {
    if (old self).avoids(run) { @avoids(run) }
  }

  @tracks.retain(track => not runs.has(track.run))
  @note_edges.retain(
    edge => not is_in(edge.link.start(), runs) and not is_in(edge.link.end(), runs)
  )
}

fn is_in(point: Point, runs: Set<Run>) -> Bool { point is :tick(stamp) and runs.has(stamp.run) }
