// The two things that chains can show: a date range and a contradiction. A search proposes the
// chains, but only this module can make either, and it works their numbers out afresh.
import ./chain {
  Link, crosses_reboot, event_follows_tick, longest_tick, starting_runs, seconds_rounded_down,
  seconds_rounded_up, total_bound,
}
import ./records { Limits, Run, Stamp }
import ./truth { History, all_hold, joins, passes_through, shows }

pub type DateRange {
  pub readonly at: Stamp,
  pub readonly limits: ProofOnly<Limits>,
  pub readonly earliest: i128,  // seconds since 1970
  pub readonly latest: i128,
  pub readonly earliest_chain: List<Link>,  // from the stamp to the epoch
  pub readonly latest_chain: List<Link>,    // from the epoch to the stamp
}
  // If the chains' notes are true and their clocks keep their limits, whatever happened at the
  // stamp happened inside the range.
  claim every history: History, time: Int {
    if shows(history, @limits, @at, time)
        and all_hold(history, @limits, @earliest_chain)
        and all_hold(history, @limits, @latest_chain) {
      @earliest * 1_000_000 <= time <= @latest * 1_000_000
    }
  }

  // No date is invented: both ends come from a fix.
  claim @latest_chain.first() is some(:forward(cited)) and cited.note is :fix(_)
  claim @earliest_chain.last() is some(:backward(cited)) and cited.note is :fix(_)

  // Two boots are never one run: the chains are unbroken, and only notes lead from run to run.
  claim joins(@earliest_chain, :tick(@at), :epoch) and joins(@latest_chain, :epoch, :tick(@at))
  claim every link in @earliest_chain + @latest_chain { link is not :reboot(_) }

// Returns none unless the chains lead from the stamp to the epoch and back, by notes and clocks.
pub fn DateRange.of(
  at: Stamp,
  take earliest_chain: List<Link>,
  take latest_chain: List<Link>,
  limits: Limits,
) -> DateRange? {
  claim if result is some(range) {
    range.at == at
      and identical(range.limits, limits)
      and range.earliest_chain == old earliest_chain
      and range.latest_chain == old latest_chain
  }

  if crosses_reboot(earliest_chain) or crosses_reboot(latest_chain) { return none }
  earliest_tick = -(try total_bound(earliest_chain, :tick(at), :epoch, limits))
  latest_tick = try total_bound(latest_chain, :epoch, :tick(at), limits)
  proof event_follows_tick(limits, at)
  earliest = seconds_rounded_down(earliest_tick)
  latest = seconds_rounded_up(latest_tick + longest_tick(limits.drift_of(at.run)))
  DateRange { at, limits: proof_only(limits), earliest, latest, earliest_chain, latest_chain }
}

// In seconds, with the middle counted from 1970.
pub data ErrorBar { middle: i128, plus_minus: i128 }

// Half an odd width is rounded up, or the bar would leave out the range's last second.
pub fn DateRange.error_bar(self) -> ErrorBar {
  claim 0 <= @earliest + @latest - 2 * result.middle <= 1
  claim 0 <= 2 * result.plus_minus - (@latest - @earliest) <= 1

  // The bar never rules out a time that the range allows.
  claim result.middle - result.plus_minus <= @earliest
  claim @latest <= result.middle + result.plus_minus

  middle = (@earliest + @latest).floor_div(2)
  ErrorBar { middle, plus_minus: @latest - middle }
}

// A chain that leads back to its start, and has that instant come before itself.
pub type Contradiction {
  pub readonly limits: ProofOnly<Limits>,
  pub readonly links: List<Link>,
  pub readonly excess_picos: i128,  // by how much, after allowing for every limit
}
  // It's no false alarm: however things really went, one of these notes or clocks is wrong.
  claim every history: History { not all_hold(history, @limits, @links) }

  claim @links.size > 0 and joins(@links, @links[0].start(), @links[0].start())

pub fn Contradiction.of(take links: List<Link>, limits: Limits) -> Contradiction? {
  claim if result is some(found) { found.links == old links and identical(found.limits, limits) }

  start = (try links.first()).start()
  total = try total_bound(links, start, start, limits)
  if total >= 0 { return none }
  Contradiction { limits: proof_only(limits), links, excess_picos: -total }
}

// A run on a contradiction's chain is set aside. It gets no date, and helps to date no other.
pub spec fn is_set_aside(found: [Contradiction], run: Run) -> Bool {
  any contradiction in found { passes_through(contradiction.links, run) }
}

pub fn Contradiction.runs(self) -> Set<Run> {
  claim every run: Run { result.has(run) == passes_through(@links, run) }

  starting_runs(@links)
}
