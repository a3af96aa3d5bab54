import time
import ./chain { cited_lines }
import ./disagreements
import ./logbook
import ./logs { log_of }
import ./records { Counter }

// The lines that each contradiction cites. The first note is on line 2.
fn contradicting(notes: [Str], drift_ppm: Int = 100) -> List<List<Int>> {
  log = log_of("drift_ppm={drift_ppm} delay_ms=0", notes)
  var graph = Graph.of(log)
  remove_all(edit graph, disagreements.find_all(log))
    .map(found => cited_lines(found.links).sorted())
    .sorted()
}

expect contradicting([]) == []

test "a clock may drift up to its limit and no further" {
  // In a day, 100 ppm is 8.64 seconds, and a tick explains one more.
  first = "fix 1/1@0 2027-01-01T00:00:00Z"
  expect contradicting([first, "fix 1/1@{each(86_391, 86_409)} 2027-01-02T00:00:00Z"]) == []
  expect contradicting([first, "fix 1/1@{each(86_390, 86_410)} 2027-01-02T00:00:00Z"]) == [[2, 3]]
}

test "the limit is as strict over a hundred days" {
  // That's 864 seconds, and a tick.
  first = "fix 1/1@0 2027-01-01T00:00:00Z"
  expect contradicting([first, "fix 1/1@{each(8_639_136, 8_640_864)} 2027-04-11T00:00:00Z"]) == []
  too_far = each(8_639_128, 8_639_134, 8_640_866)
  expect contradicting([first, "fix 1/1@{too_far} 2027-04-11T00:00:00Z"]) == [[2, 3]]
}

// A slower clock could run on beyond the last year that a fix can name.
type ModestDrift = Int where 0 <= it <= 900_000

test "any clock is held to its stated limit" (drift_ppm: ModestDrift, counter: Counter) {
  // Each fix may come at either end of its tick.
  longest = Int((i128(counter) + 1) * 1_000_000_000_000 / (1_000_000 - drift_ppm))
  shortest = Int((i128(counter) * 1_000_000_000_000) / (1_000_000 + drift_ppm))
    + 1
    - 1_000_000_000_000 / (1_000_000 - drift_ppm)

  micros = each(shortest - 10_000, shortest, longest, longest + 10_000)
  second = "fix 1/1@{counter} {time.format(Moment.epoch() + 1us * micros)}"
  found = contradicting(["fix 1/1@0 1970-01-01T00:00:00Z", second], drift_ppm)
  expect found.is_empty() == (shortest <= micros <= longest)
}

test "a fix's own error loosens that fix, and no other" {
  first = "fix 1/1@0 2027-01-01T00:00:00Z"
  late = "fix 1/1@0 2027-01-01T00:01:01Z"
  expect contradicting([first, "{late} error_ms=60000"], drift_ppm: 0) == []
  expect contradicting([first, "{late} error_ms=59999"], drift_ppm: 0) == [[2, 3]]
  expect contradicting([first, "{late} error_ms=60000", late], drift_ppm: 0) == [[2, 4]]
}

test "fixes contradict each other through an encounter" {
  expect contradicting([
    "fix 1/1@0 2027-01-01T00:00:00Z",
    "encounter 3/1@5 heard 1/1@50",
    "encounter 2/1@0 heard 1/1@100",
    "fix 2/1@0 2027-01-01T01:00:00Z",
  ]) == [[2, 4, 5]]
}

test "encounters contradict each other with no fix at all" {
  expect contradicting([
    "encounter 1/1@10 heard 2/1@10",
    "encounter 2/1@20 heard 3/1@20",
    "encounter 3/1@30 heard 1/1@{each(0, 90)}",
  ]) == [[2, 3, 4]]
}

test "a contradiction is found however many runs it passes through" {
  hops = each(10, 30, 100)
  var ring = List.filled_by(hops, id => "encounter {id}/1@0 heard {(id + 1) % hops}/1@1")

  // Each encounter explains one second, which is just what the ring needs.
  expect contradicting(ring, drift_ppm: 0) == []
  ring[0] = "encounter 0/1@0 heard 1/1@2"
  expect contradicting(ring, drift_ppm: 0) == [List.filled_by(hops, index => index + 2)]
}

test "a boot number that was used twice shows as a contradiction" {
  expect contradicting(["encounter 1/1@500 heard 2/1@400", "encounter 1/1@900 heard 2/1@3"])
    == [[2, 3]]
  expect contradicting(["encounter 1/1@500 heard 2/1@400", "encounter 1/1@900 heard 2/2@3"]) == []
}

test "a boot can't begin before the one before it has ended" {
  first = "fix 1/1@7200 2027-01-01T02:00:00Z"
  expect contradicting([first, "fix 1/5@3600 2027-01-01T03:00:00Z"]) == []
  expect contradicting([first, "fix 1/5@3600 2027-01-01T02:30:00Z"]) == [[2, 3]]
}

test "boots are still compared when one between them is set aside" {
  expect contradicting([
    "fix 1/1@0 2027-03-01T00:00:00Z",
    "fix 1/2@0 2027-02-01T00:00:00Z",
    "fix 1/2@0 2027-02-02T00:00:00Z",
    "fix 1/3@0 2027-01-01T00:00:00Z",
  ]) == [[2, 5], [3, 4]]
}

test "a run that's in one contradiction takes no more of its neighbors down" {
  found = contradicting([
    "encounter 1/1@0 heard 2/1@0",
    "encounter 1/1@900 heard 2/1@100",
    "encounter 1/1@5000 heard 3/1@0",
    "encounter 1/1@5900 heard 3/1@100",
  ])
  expect found == [[2, 3]] or found == [[4, 5]]
}

test "a run that two loggers dispute gets a contradiction only if it has none" {
  // 2/1 and 3/1 go first, and then 1/1 for disagreeing with both. 4/1 disagrees with just one.
  expect contradicting([
    "encounter 2/1@0 heard 3/1@0",
    "encounter 2/1@900 heard 3/1@100",
    "encounter 1/1@0 heard 2/1@0",
    "encounter 1/1@500 heard 2/1@900",
    "encounter 1/1@0 heard 3/1@0",
    "encounter 1/1@500 heard 3/1@100",
    "encounter 4/1@0 heard 3/1@0",
    "encounter 4/1@500 heard 3/1@100",
  ]) == [[2, 3], [4, 5]]
}

test "two runs whose own encounters disagree take no third run down" {
  // The chain between the fixes is as impossible, but it passes through all three runs.
  expect contradicting([
    "fix 1/1@0 2027-01-01T00:00:00Z",
    "encounter 2/1@0 heard 1/1@0",
    "encounter 3/1@0 heard 2/1@0",
    "encounter 2/1@9000 heard 3/1@100",
    "encounter 1/1@100 heard 2/1@9000",
    "fix 3/1@100 2027-01-01T00:01:40Z",
  ]) == [[4, 5]]
}

test "one pass finds each pair whose clocks part, whichever is fast and whichever listens" {
  second = each("1/1@900 heard 2/1@100", "1/1@100 heard 2/1@900", "2/1@900 heard 1/1@0")
  graph = Graph.of(logbook.parse("""
    limits drift_ppm=100 delay_ms=0 fix_error_ms=0
    encounter 1/1@0 heard 2/1@0
    encounter 1/2@0 heard 2/2@0
    encounter {second}
    encounter 1/2@50 heard 2/2@50
    encounter 1/2@90 heard 2/2@99

    """))
  expect cycles_with_first_encounters(graph).map(links => cited_lines(links)) == [[2, 4], [3, 6]]
}

type LongRing = Int where 12 <= it <= 60

test "one search finds every long contradiction, however their lengths differ" (
  rings: [(LongRing, Bool); 5],
) {
  var log = "limits drift_ppm=0 delay_ms=0 fix_error_ms=0\n"
  for boot, (hops, has_fix) in rings {
    if has_fix { log.add("fix 0/{boot}@0 2027-01-01T00:00:00Z\n") }

    // Only one encounter is out, so it takes a round a note to close the ring.
    log.add("encounter 0/{boot}@0 heard 1/{boot}@2\n")
    for id in 1..hops {
      log.add("encounter {id}/{boot}@0 heard {(id + 1) % hops}/{boot}@1\n")
    }
  }

  var findings = Findings {}
  expect findings.search(Graph.of(logbook.parse(log)), :notes)
  expect findings.contradictions.map(found => cited_lines(found.links).size).sorted()
    == rings.map(ring => Int(ring.0)).sorted()
}
