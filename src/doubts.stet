// Marks the dates that use no run that's set aside, but that the log still gives cause to doubt.
import ./chain { Link }
import ./disagreements { Disagreement }
import ./evidence { Contradiction, DateRange }
import ./records { LoggerId, Run }
import ./truth { passes_through }

pub table Doubt | mark: Str {
  fix           | "doubtful fix"
  clock         | "doubtful clock"
}

spec fn is_fix_of(link: Link, logger: LoggerId) -> Bool {
  link is :forward(cited) | :backward(cited)
    and cited.note is :fix(fix)
    and fix.at.run.logger == logger
}

spec fn cites_fix_of(contradiction: Contradiction, logger: LoggerId) -> Bool {
  any link in contradiction.links { is_fix_of(link, logger) }
}

spec fn is_cited_twice(found: [Contradiction], logger: LoggerId) -> Bool {
  any later in 0..found.size, earlier in 0..later {
    cites_fix_of(found[earlier], logger) and cites_fix_of(found[later], logger)
  }
}

// One of its chains begins at a fix of a logger whose fixes two contradictions cite.
pub spec fn has_doubtful_fix(range: DateRange, found: [Contradiction]) -> Bool {
  any logger: LoggerId {
    is_cited_twice(found, logger)
      and ((range.earliest_chain.last() is some(last) and is_fix_of(last, logger))
        or (range.latest_chain.first() is some(first) and is_fix_of(first, logger)))
  }
}

spec fn is_listed(pairs: [Disagreement], run: Run) -> Bool {
  any pair in pairs { run == pair.lower() or run == pair.higher() }
}

// Its own run, or one on either of its chains, is in a pair that disagrees.
pub spec fn has_doubtful_clock(range: DateRange, pairs: [Disagreement]) -> Bool {
  any run: Run {
    is_listed(pairs, run)
      and (range.at.run == run
        or passes_through(range.earliest_chain, run)
        or passes_through(range.latest_chain, run))
  }
}

pub type Doubts { receivers: Set<LoggerId>, runs: Set<Run> }

pub spec fn Doubts.are_from(self, found: [Contradiction], pairs: [Disagreement]) -> Bool {
  (every logger: LoggerId { @receivers.has(logger) == is_cited_twice(found, logger) })
    and every run: Run { @runs.has(run) == is_listed(pairs, run) }
}

pub fn Doubts.of(found: [Contradiction], pairs: [Disagreement]) -> Doubts {
  claim result.are_from(found, pairs)

  runs = Set.of(pairs.flat_map(pair => [pair.lower(), pair.higher()]))
  Doubts { receivers: twice_cited(found), runs }
}

fn twice_cited(found: [Contradiction]) -> Set<LoggerId> {
  claim every logger: LoggerId { result.has(logger) == is_cited_twice(found, logger) }

  var once = Set<LoggerId>(), twice = Set<LoggerId>()
  for index, contradiction in found {
    invariant every logger: LoggerId {
      once.has(logger) == any done in found[..index] { cites_fix_of(done, logger) }
    }

    invariant every logger: LoggerId { twice.has(logger) == is_cited_twice(found[..index], logger) }

    cited = Set.of(contradiction.links.filter_map(receiver))
    twice.add_all(cited.intersection(once))
    once.add_all(cited)
  }

  twice
}

// The logger that took the fix, if the link is one.
fn receiver(link: Link) -> LoggerId? {
  if link is :forward(cited) | :backward(cited) and cited.note is :fix(fix) {
    fix.at.run.logger
  } else {
    none
  }
}

pub fn Doubts.about(self, range: DateRange) -> Doubt? {
  claim every found: List<Contradiction>, pairs: List<Disagreement> {
    if @are_from(found, pairs) {
      (result is some(:fix)) == has_doubtful_fix(range, found)
        and (result is not none)
          == (has_doubtful_fix(range, found) or has_doubtful_clock(range, pairs))
    }
  }

  fixes = [range.earliest_chain[range.earliest_chain.size - 1], range.latest_chain[0]]
  if fixes.any(link => receiver(link) is some(logger) and @receivers.has(logger)) { return :fix }
  if @leaves_listed_run(range.earliest_chain) or @leaves_listed_run(range.latest_chain) {
    return :clock
  }

  none
}

// Between them, a range's two chains leave every run that they enter.
fn Doubts.leaves_listed_run(self, links: [Link]) -> Bool {
  not @runs.is_empty() and links.any(link => link.start() is :tick(stamp) and @runs.has(stamp.run))
}
