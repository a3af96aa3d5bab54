import ./chain { cited_lines, leaving, stamps_of }
import ./logs { log_of }
import ./records { CitedDrift, Defaults, DriftPpm, Encounter, Limits }

// The lines that show each disagreement. The first encounter is on line 2.
fn disagreeing_lines(limits: Str, encounters: [Str]) -> List<List<Int>> {
  lines = encounters.map(encounter => "encounter {encounter}")
  find_all(log_of(limits, lines)).map(pair => cited_lines(pair.contradiction.links).sorted())
}

test "two clocks may part by their drift, two ticks and a delay, and no further" {
  // In 100,000 seconds, twice 50 ppm is about 10 seconds.
  limits = "drift_ppm=50 delay_ms=1600"
  first = "1/1@0 heard 2/1@0"
  expect disagreeing_lines(limits, [first, "1/1@{each(99_987, 100_013)} heard 2/1@100000"]) == []
  expect disagreeing_lines(limits, [first, "1/1@{each(99_986, 100_014)} heard 2/1@100000"])
    == [[2, 3]]

  // Heard the other way, both delays fall on the same side.
  expect disagreeing_lines(limits, [first, "2/1@100000 heard 1/1@{each(99_985, 100_012)}"]) == []
  expect disagreeing_lines(limits, [first, "2/1@100000 heard 1/1@{each(99_984, 100_013)}"])
    == [[2, 3]]
}

test "a slow beacon may arrive after a later one, if the clocks could have been fast enough" {
  // The ticks and the delay explain 12 seconds, in which the two clocks count up to 18.
  limits = "drift_ppm=500000 delay_ms=8000"
  expect disagreeing_lines(limits, ["1/1@9 heard 2/1@0", "1/1@0 heard 2/1@9"]) == []
  expect disagreeing_lines(limits, ["1/1@9 heard 2/1@0", "1/1@0 heard 2/1@10"]) == [[2, 3]]
}

const ridge = Run { logger: 1, boot: 1 }
const creek = Run { logger: 2, boot: 1 }

// The counters stay close, so that few encounters disagree, and those only just.
type Offset = Int where 0 <= it <= 7
data Meeting { time: u8, offset: Offset, ridge_listens: Bool }

fn Meeting.note(self, line: Int) -> CitedNote {
  (here, there) = (ridge.at(u32(@time) + 4), creek.at(u32(@time + @offset)))
  (heard, sent) = if @ridge_listens { (here, there) } else { (there, here) }
  CitedNote { line, note: :encounter(Encounter { heard, sent }) }
}

fn is_contradiction(first: CitedNote, second: CitedNote, limits: Limits) -> Bool {
  (there, back) = (leaving(ridge, first), leaving(creek, second))
  ((left, arrived), (turned, returned)) = (stamps_of(there), stamps_of(back))
  away = Link.clock(creek, arrived.counter, turned.counter)
  home = Link.clock(ridge, returned.counter, left.counter)
  Contradiction.of([there, away, back, home], limits) is not none
}

test "under any limits, the sweep finds what trying every two encounters does" (
  meetings: List<Meeting>,
  any_drift: DriftPpm,
  creek_drift: DriftPpm,
) {
  drift_ppm = each(0, 5_000, 200_000, any_drift)
  defaults = Defaults { drift_ppm, delay_ms: each(0, 2500), fix_error_ms: 0 }
  var log = Logbook { limits: Limits { defaults } }
  log.limits.clocks[:run(creek)] = CitedDrift {
    line: 2,
    drift_ppm: each(drift_ppm, 0, 100_000, creek_drift),
  }

  for line, meeting in meetings {
    cited = meeting.note(line)
    disagrees = log.notes.any(
      other => is_contradiction(cited, other, log.limits)
        or is_contradiction(other, cited, log.limits)
    )

    log.notes.push(cited)
    expect find_all(log).size == if disagrees { 1 } else { 0 }

    // Only those that agree are kept, so that one disagreement can't stand in for another.
    if disagrees { _ = log.notes.pop() }
  }
}
