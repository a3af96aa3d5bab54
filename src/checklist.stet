// Which clocks to suspect, going by the pairs of runs that disagree. No date depends on this.
import ./disagreements { Disagreement, Trips }
import ./logbook { Logbook }
import ./records { DriftPpm, LoggerId }

pub data ClockToCheck {
  logger: LoggerId,
  disagrees_with: Int,     // how many loggers it shares a listed pair with
  met: Int,                // how many it shares an encounter with
  least_drift: DriftPpm?,  // that would make all its listed pairs agree, if any would
}

// Gives each logger that's in a pair, the likeliest to be at fault first.
pub fn clocks_to_check(log: Logbook, pairs: [Disagreement]) -> List<ClockToCheck> {
  if pairs.is_empty() { return [] }
  neighbors = loggers_met(log)
  sides = pairs.map(pair => pair.trips) + pairs.map(pair => pair.trips.reversed())
  var clocks = sides.group_by(side => side.home.logger).map((logger, own) => ClockToCheck {
    logger,
    disagrees_with: Set.of(own.map(side => side.away.logger)).size,
    met: (neighbors.get(logger) else panic("its pairs are made of encounters")).size,
    least_drift: least_drift(own),
  })

  clocks.sort_by(clock => (-clock.disagrees_with, clock.met, clock.logger))
  clocks
}

fn loggers_met(log: Logbook) -> Map<LoggerId, Set<LoggerId>> {
  var met = Map<LoggerId, Set<LoggerId>>()
  for cited in log.notes {
    :encounter(encounter) = cited.note else continue
    (listener, sender) = (encounter.heard.run.logger, encounter.sent.run.logger)
    met.get_or_insert(listener, Set()).add(sender)
    met.get_or_insert(sender, Set()).add(listener)
  }

  met
}

// A binary search, since a looser limit never makes two encounters clash. Each try looks at all of
// the encounters, because the two that a pair is listed with needn't be its worst.
fn least_drift(sides: [Trips]) -> DriftPpm? {
  var low = 0, high = 1_000_000
  while low < high {
    middle = (low + high) / 2
    if sides.any(side => side.would_clash(middle)) { low = middle + 1 } else { high = middle }
  }

  DriftPpm.of(low)
}
