// Marks the dates that use no run that's set aside, but that the log still gives cause to doubt.
import ./chain { Link }
import ./evidence { Contradiction, DateRange }
import ./records { LoggerId }

pub table Doubt | mark: Str {
  fix           | "doubtful fix"
}

spec fn is_fix_of(link: Link, logger: LoggerId) -> Bool {
  link is :forward(cited) | :backward(cited)
    and cited.note is :fix(fix)
    and fix.at.run.logger == logger
}

spec fn cites_fix_of(contradiction: Contradiction, logger: LoggerId) -> Bool {
  any link in contradiction.links { is_fix_of(link, logger) }
}

spec fn is_cited_twice(found: [Contradiction], logger: LoggerId) -> Bool {
  any later in 0..found.size, earlier in 0..later {
    cites_fix_of(found[earlier], logger) and cites_fix_of(found[later], logger)
  }
}

// One of its chains begins at a fix of a logger whose fixes two contradictions cite.
pub spec fn has_doubtful_fix(range: DateRange, found: [Contradiction]) -> Bool {
  any logger: LoggerId {
    is_cited_twice(found, logger)
      and ((range.earliest_chain.last() is some(last) and is_fix_of(last, logger))
        or (range.latest_chain.first() is some(first) and is_fix_of(first, logger)))
  }
}

pub type Doubts { receivers: Set<LoggerId> }

pub spec fn Doubts.are_from(self, found: [Contradiction]) -> Bool {
  every logger: LoggerId { @receivers.has(logger) == is_cited_twice(found, logger) }
}

pub fn Doubts.of(found: [Contradiction]) -> Doubts {
  claim result.are_from(found)

  Doubts { receivers: twice_cited(found) }
}

fn twice_cited(found: [Contradiction]) -> Set<LoggerId> {
  claim every logger: LoggerId { result.has(logger) == is_cited_twice(found, logger) }

  var once = Set<LoggerId>(), twice = Set<LoggerId>()
  for index, contradiction in found {
    invariant every logger: LoggerId {
      once.has(logger) == any done in found[..index] { cites_fix_of(done, logger) }
    }

    invariant every logger: LoggerId { twice.has(logger) == is_cited_twice(found[..index], logger) }

    cited = Set.of(contradiction.links.filter_map(receiver))
    twice.add_all(cited.intersection(once))
    once.add_all(cited)
  }

  twice
}

// The logger that took the fix, if the link is one.
fn receiver(link: Link) -> LoggerId? {
  if link is :forward(cited) | :backward(cited) and cited.note is :fix(fix) {
    fix.at.run.logger
  } else {
    none
  }
}

pub fn Doubts.about(self, range: DateRange) -> Doubt? {
  claim every found: List<Contradiction> {
    if @are_from(found) { (result is some(:fix)) == has_doubtful_fix(range, found) }
  }

  fixes = [range.earliest_chain[range.earliest_chain.size - 1], range.latest_chain[0]]
  if fixes.any(link => receiver(link) is some(logger) and @receivers.has(logger)) { return :fix }
  none
}
