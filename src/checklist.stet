// Which clocks to suspect, going by the pairs of runs that disagree. No date depends on this.
import ./disagreements { Disagreement, are_listed }
import ./logbook { Logbook }
import ./records { DriftPpm, LoggerId, Run }
import ./round_trips { Trips, tighter_still_disagrees, would_disagree }

pub data ClockToCheck {
  logger: LoggerId,
  disagrees_with: Int,     // how many loggers it shares a listed pair with
  met: Int,                // how many it shares an encounter with
  least_drift: DriftPpm?,  // that would make all its listed pairs agree, if any would
}

// The logger's listed pairs would all agree, if its runs had this limit and the others kept theirs.
spec fn is_enough(log: Logbook, pairs: [Disagreement], logger: LoggerId, limit: DriftPpm) -> Bool {
  every own: Run, other: Run {
    if own.logger == logger and are_listed(pairs, own, other) {
      not would_disagree(log, own, limit, other)
    }
  }
}

// Gives each logger that's in a pair, the likeliest to be at fault first.
pub fn clocks_to_check(log: Logbook, pairs: [Disagreement]) -> List<ClockToCheck> {
  proved require every pair in pairs { pair.trips.are_from(log) }
  claim every logger: LoggerId {
    (any clock in result { clock.logger == logger }) == any pair in pairs {
      pair.lower().logger == logger or pair.higher().logger == logger
    }
  }

  // The limit that's given is enough, as is every higher one, and no other.
  claim every clock in result, limit: DriftPpm {
    is_enough(log, pairs, clock.logger, limit)
      == (clock.least_drift is some(least) and limit >= least)
  }

  if pairs.is_empty() { return [] }
  neighbors = loggers_met(log)
  var clocks = List<ClockToCheck>()
  for logger, sides in sides_by_logger(pairs, log) {
    clocks.push(ClockToCheck {
      logger,
      disagrees_with: Set.of(sides.map(side => side.away.logger)).size,
      met: (neighbors.get(logger) else panic("its pairs are made of encounters")).size,
      least_drift: least_drift(sides, log),
    })
  }

  clocks.sort_by(clock => (-clock.disagrees_with, clock.met, clock.logger))
  clocks
}

// Each logger's pairs, with its own run at home.
fn sides_by_logger(pairs: [Disagreement], log: Logbook) -> Map<LoggerId, List<Trips>> {
  proved require every pair in pairs { pair.trips.are_from(log) }
  claim every logger, sides in result {
    sides.size > 0 and every side in sides {
      side.home.logger == logger and side.are_from(log) and are_listed(pairs, side.home, side.away)
    }
  }

  claim every own: Run, other: Run {
    if are_listed(pairs, own, other) {
      result.get(own.logger) is some(sides)
        and any side in sides { side.home == own and side.away == other }
    }
  }

  both = pairs.map(pair => pair.trips) + pairs.map(pair => pair.trips.reversed())
  prove every side in both {
    side.are_from(log) and are_listed(pairs, side.home, side.away)
  }

  both.group_by(side => side.home.logger)
}

fn loggers_met(log: Logbook) -> Map<LoggerId, Set<LoggerId>> {
  var met = Map<LoggerId, Set<LoggerId>>()
  for cited in log.notes {
    :encounter(encounter) = cited.note else continue
    (listener, sender) = (encounter.heard.run.logger, encounter.sent.run.logger)
    met.get_or_insert(listener, Set()).add(sender)
    met.get_or_insert(sender, Set()).add(listener)
  }

  met
}

spec fn all_agree(log: Logbook, sides: [Trips], limit: DriftPpm) -> Bool {
  every side in sides { not would_disagree(log, side.home, limit, side.away) }
}

// A binary search, since a looser limit never makes two encounters clash. Each try looks at all of
// the encounters, because the two that a pair is listed with needn't be its worst.
fn least_drift(sides: [Trips], log: Logbook) -> DriftPpm? {
  proved require every side in sides { side.are_from(log) }
  claim every limit: DriftPpm {
    all_agree(log, sides, limit) == (result is some(least) and limit >= least)
  }

  prove every side in sides, tighter: DriftPpm, looser: DriftPpm {
    if tighter <= looser and would_disagree(log, side.home, looser, side.away) {
      would_disagree(log, side.home, tighter, side.away)
    }
  } by {
    tighter_still_disagrees(log, side.home, side.away, tighter, looser)
  }

  var low = 0, high = 1_000_000
  while low < high {
    invariant every limit: DriftPpm {
      if limit < low { not all_agree(log, sides, limit) }
    }

    invariant every limit: DriftPpm {
      if limit >= high { all_agree(log, sides, limit) }
    }

    middle = (low + high) / 2
    if sides.any(side => side.would_clash(middle)) { low = middle + 1 } else { high = middle }
  }

  DriftPpm.of(low)
}
