// The round trips that two runs' encounters allow, and whether any of them would clash under a
// given drift limit.
import ./chain { Link, leaving, looser_allows_more, stamps_of }
import ./clashes { TripLimits, clash, find_clash, is_encounter }
import ./logbook { CitedNote, Logbook }
import ./records { DriftPpm, Run }
import ./truth { is_from, lies_in }

pub spec fn is_between(cited: CitedNote, a: Run, b: Run) -> Bool {
  :encounter(encounter) = cited.note else return false
  runs = (encounter.heard.run, encounter.sent.run)
  runs == (a, b) or runs == (b, a)
}

// The link is one of the log's encounters, taken from one of its runs to the other.
pub spec fn leads(log: Logbook, link: Link, from: Run, to: Run) -> Bool {
  link is :forward(_) | :backward(_)
    and is_from(log, link)
    and lies_in(link.start(), from)
    and lies_in(link.end(), to)
}

// They would disagree if the first had this limit, and the second kept its own.
pub spec fn would_disagree(log: Logbook, a: Run, home_ppm: DriftPpm, b: Run) -> Bool {
  limits = TripLimits { ..TripLimits.of(log.limits, a, b), home_ppm }
  any there: Link, back: Link {
    leads(log, there, a, b) and leads(log, back, b, a) and clash(there, back, limits)
  }
}

// All the encounters between two runs, as links from one of them and back to it.
pub type Trips {
  pub readonly home: Run,
  pub readonly away: Run,
  limits: TripLimits,
  outward: List<Link>,
  homeward: List<Link>,
} where home.logger != away.logger
  claim every link in @outward + @homeward { is_encounter(link) }

pub spec fn Trips.are_from(self, log: Logbook) -> Bool {
  @limits == TripLimits.of(log.limits, @home, @away)
    and (every link: Link { @outward.has(link) == leads(log, link, @home, @away) })
    and every link: Link { @homeward.has(link) == leads(log, link, @away, @home) }
}

pub fn Trips.between(home: Run, away: Run, notes: [CitedNote], log: Logbook) -> Trips {
  proved require every cited in notes { log.notes.has(cited) and is_between(cited, home, away) }
  proved require every cited in log.notes {
    if is_between(cited, home, away) { notes.has(cited) }
  }

  claim result.home == home and result.away == away and result.are_from(log)

  outward = notes.map(cited => leaving(home, cited))
  homeward = notes.map(cited => leaving(away, cited))

  Trips { home, away, limits: TripLimits.of(log.limits, home, away), outward, homeward }
}

// A link from home and a link back that clash under the log's limits, if any do.
pub fn Trips.clashing_links(self) -> (Link, Link)? { find_clash(@outward, @homeward, @limits) }

// The same encounters, as the other run sees them.
pub fn Trips.reversed(self) -> Trips {
  claim result.home == @away and result.away == @home
  claim every log: Logbook {
    if @are_from(log) { result.are_from(log) }
  }

  limits = TripLimits { ..@limits, home_ppm: @limits.away_ppm, away_ppm: @limits.home_ppm }
  Trips { home: @away, away: @home, limits, outward: @homeward, homeward: @outward }
}

// Whether the runs would disagree if the one at home had this limit.
pub fn Trips.would_clash(self, home_ppm: DriftPpm) -> Bool {
  claim every log: Logbook {
    if @are_from(log) { result == would_disagree(log, @home, home_ppm, @away) }
  }

  find_clash(@outward, @homeward, TripLimits { ..@limits, home_ppm }) is not none
}

// A looser limit never makes two runs disagree.
pub proof fn tighter_still_disagrees(
  log: Logbook,
  a: Run,
  b: Run,
  tighter: DriftPpm,
  looser: DriftPpm,
) {
  require tighter <= looser
  claim if would_disagree(log, a, looser, b) { would_disagree(log, a, tighter, b) }

  limits = TripLimits { ..TripLimits.of(log.limits, a, b), home_ppm: looser }
  prove every there: Link, back: Link {
    if is_encounter(there) and clash(there, back, limits) {
      clash(there, back, TripLimits { ..limits, home_ppm: tighter })
    }
  } by {
    looser_allows_more(
      Int(stamps_of(there).0.counter) - Int(stamps_of(back).1.counter),
      tighter,
      looser,
    )
  }
}
