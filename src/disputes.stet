// A run is disputed if it disagrees with runs of two or more other loggers.
import ./disagreements { Disagreement, are_listed, disagree }
import ./logbook { Logbook }
import ./records { LoggerId, Run }

pub spec fn is_disputed(log: Logbook, run: Run) -> Bool {
  any a: Run, b: Run {
    a.logger != b.logger and disagree(log, run, a) and disagree(log, run, b)
  }
}

pub fn disputed_runs(pairs: [Disagreement]) -> Set<Run> {
  claim every run: Run, a: Run, b: Run {
    if a.logger != b.logger and are_listed(pairs, run, a) and are_listed(pairs, run, b) {
      result.has(run)
    }
  }

  var disputed = Set<Run>(), first_disputers = Map<Run, LoggerId>()
  sides = pairs.map(pair => (pair.lower(), pair.higher()))
    + pairs.map(pair => (pair.higher(), pair.lower()))
  for index, (run, other) in sides {
    invariant every (a, b) in sides[..index] {
      disputed.has(a) or first_disputers.get(a) == b.logger
    }

    if first_disputers.get_or_insert(run, other.logger) != other.logger { disputed.add(run) }
  }

  disputed
}
