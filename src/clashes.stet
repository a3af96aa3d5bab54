// Two encounters clash if a round trip by them ends before it began. This module finds two that do,
// by turning each into a corner, and proves that the corners show just the clashes.
import ./chain { Link, longest_tick, most_elapsed, shortest_tick, stamps_of }
import ./corners { Corner, find_below }
import ./records { Defaults, DriftPpm, Limits, Run }
import ./truth { drift_limit }

pub spec fn is_encounter(link: Link) -> Bool {
  link is :forward(cited) | :backward(cited) and cited.note is :encounter(_)
}

// The limits on a round trip, from a run at home to one that's away, and back.
pub data TripLimits { home_ppm: DriftPpm, away_ppm: DriftPpm, defaults: Defaults }

pub fn TripLimits.of(limits: Limits, home: Run, away: Run) -> TripLimits {
  // Other claims and their code both call this, so a slip here would fool them.
  claim result.home_ppm == drift_limit(limits, home)
    and result.away_ppm == drift_limit(limits, away)

  TripLimits {
    home_ppm: limits.drift_of(home),
    away_ppm: limits.drift_of(away),
    defaults: limits.defaults,
  }
}

// Going there, along one clock, back, and along the other, an instant comes before itself.
pub spec fn clash(there: Link, back: Link, limits: TripLimits) -> Bool {
  (:tick(left), :tick(arrived)) = there.ends() else return false
  (:tick(turned), :tick(returned)) = back.ends() else return false
  away = most_elapsed(Int(turned.counter) - Int(arrived.counter), limits.away_ppm)
  home = most_elapsed(Int(left.counter) - Int(returned.counter), limits.home_ppm)
  going = there.bound_with(limits.home_ppm, limits.defaults)
  coming = back.bound_with(limits.away_ppm, limits.defaults)
  going + away + coming + home < 0
}

// A clock's bound is the greater of two, with its longest tick and with its shortest. So two links
// clash if their round trip is negative for every choice of the two clocks' ticks. With the ticks
// chosen, each link has its own share of that total, and a corner holds its share for each choice.
// Both being longest needs no trying: if that total were the greatest, it would be positive.
pub fn find_clash(outward: [Link], homeward: [Link], limits: TripLimits) -> (Link, Link)? {
  proved require every link in outward + homeward { is_encounter(link) }
  claim if result is some((there, back)) {
    outward.has(there) and homeward.has(back) and clash(there, back, limits)
  }

  claim if result is none {
    every there in outward, back in homeward { not clash(there, back, limits) }
  }

  lows = outward.map(link => low_corner(link, limits))
  highs = homeward.map(link => high_corner(link, limits))
  prove every i in 0..outward.size, j in 0..homeward.size {
    if clash(outward[i], homeward[j], limits) { lows[i].is_below(highs[j]) }
  } by {
    clash_is_below(outward[i], homeward[j], limits)
  }

  (there, back) = try find_below(lows, highs)
  proof below_is_clash(outward[there], homeward[back], limits)
  (outward[there], homeward[back])
}

fn ticks(drift_ppm: DriftPpm) -> (Int, Int) { (shortest_tick(drift_ppm), longest_tick(drift_ppm)) }

fn low_corner(there: Link, limits: TripLimits) -> Corner {
  (home_short, home_long) = ticks(limits.home_ppm)
  (away_short, away_long) = ticks(limits.away_ppm)
  bound = there.bound_with(limits.home_ppm, limits.defaults)
  Corner {
    x: bound + head_start(there, home_long, away_short),
    y: bound + head_start(there, home_short, away_long),
    z: bound + head_start(there, home_short, away_short),
  }
}

fn high_corner(back: Link, limits: TripLimits) -> Corner {
  (home_short, home_long) = ticks(limits.home_ppm)
  (away_short, away_long) = ticks(limits.away_ppm)
  bound = back.bound_with(limits.away_ppm, limits.defaults)
  Corner {
    x: -bound - head_start(back, away_short, home_long),
    y: -bound - head_start(back, away_long, home_short),
    z: -bound - head_start(back, away_short, home_short),
  }
}

proof fn clash_is_below(there: Link, back: Link, limits: TripLimits) {
  claim if clash(there, back, limits) {
    low_corner(there, limits).is_below(high_corner(back, limits))
  }

  if clash(there, back, limits) {
    (home_short, home_long) = ticks(limits.home_ppm)
    (away_short, away_long) = ticks(limits.away_ppm)
    shares_add_up(there, back, home_long, away_short, limits)
    shares_add_up(there, back, home_short, away_long, limits)
    shares_add_up(there, back, home_short, away_short, limits)
  }
}

proof fn below_is_clash(there: Link, back: Link, limits: TripLimits) {
  require is_encounter(there) and is_encounter(back)
  claim if low_corner(there, limits).is_below(high_corner(back, limits)) {
    clash(there, back, limits)
  }
}

proof fn shares_add_up(
  there: Link,
  back: Link,
  home_tick: Int,
  away_tick: Int,
  limits: TripLimits,
) {
  require clash(there, back, limits)
  require shortest_tick(limits.home_ppm) <= home_tick <= longest_tick(limits.home_ppm)
  require shortest_tick(limits.away_ppm) <= away_tick <= longest_tick(limits.away_ppm)
  claim there.bound_with(limits.home_ppm, limits.defaults) + head_start(there, home_tick, away_tick)
    < -back.bound_with(limits.away_ppm, limits.defaults) - head_start(back, away_tick, home_tick)

  ((left, arrived), (turned, returned)) = (stamps_of(there), stamps_of(back))
  (away, home) =
    (Int(turned.counter) - Int(arrived.counter), Int(left.counter) - Int(returned.counter))
  prove away * away_tick <= most_elapsed(away, limits.away_ppm)
  prove home * home_tick <= most_elapsed(home, limits.home_ppm)
}

// How much longer the run at the link's start had been going than the run at its end, if their
// ticks are this long. With the link's bound, that's the bound from one's boot to the other's.
fn head_start(link: Link, start_tick: Int, end_tick: Int) -> i128 {
  (start, end) = stamps_of(link)
  i128(start.counter) * start_tick - i128(end.counter) * end_tick
}
