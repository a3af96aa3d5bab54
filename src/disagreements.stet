// Two runs disagree if some two encounters between them can't both be true.
import ./chain { Link, leading_to, longest_tick, most_elapsed, shortest_tick }
import ./corners { Corner, find_below }
import ./evidence { Contradiction }
import ./logbook { CitedNote, Logbook }
import ./records { Limits, LoggerId, Run, Stamp }
import ./truth { is_from, lies_in }

// The contradiction is made of two encounters between the runs, and their clocks.
pub data Disagreement { lower: Run, higher: Run, contradiction: Contradiction }

// The link is one of the log's encounters, taken from one of its runs to the other.
spec fn leads(log: Logbook, link: Link, from: Run, to: Run) -> Bool {
  link is :forward(_) | :backward(_)
    and is_from(log, link)
    and lies_in(link.start(), from)
    and lies_in(link.end(), to)
}

// Going there, along one clock, back, and along the other, an instant comes before itself.
spec fn clash(there: Link, back: Link, limits: Limits) -> Bool {
  (:tick(left), :tick(arrived)) = there.ends() else return false
  (:tick(turned), :tick(returned)) = back.ends() else return false
  away = most_elapsed(Int(turned.counter) - Int(arrived.counter), limits)
  home = most_elapsed(Int(left.counter) - Int(returned.counter), limits)
  there.bound(limits) + away + back.bound(limits) + home < 0
}

pub spec fn disagree(log: Logbook, a: Run, b: Run) -> Bool {
  a.logger != b.logger and any there: Link, back: Link {
    leads(log, there, a, b) and leads(log, back, b, a) and clash(there, back, log.limits)
  }
}

// The run disagrees with runs of two other loggers.
pub spec fn is_disputed(log: Logbook, run: Run) -> Bool {
  any a: Run, b: Run {
    a.logger != b.logger and disagree(log, run, a) and disagree(log, run, b)
  }
}

// Gives each pair of runs that disagree once, in order.
pub fn find_all(log: Logbook) -> List<Disagreement> {
  var found = List<Disagreement>()
  for (lower, higher), notes in encounters_by_pair(log.notes) {
    outward = notes.map(cited => leaving(lower, cited))
    homeward = notes.map(cited => leaving(higher, cited))
    (there, back) = find_clash(outward, homeward, log.limits) else continue
    links = leading_to(there, stamps_of(back).0) + leading_to(back, stamps_of(there).0)
    contradiction = Contradiction.of(links, log.limits) else panic("a clash is a contradiction")
    found.push(Disagreement { lower, higher, contradiction })
  }

  found.sort_by(pair => (pair.lower, pair.higher))
  found
}

// The runs that disagree with runs of two or more other loggers.
pub fn disputed_runs(pairs: [Disagreement]) -> Set<Run> {
  var disputed = Set<Run>(), first_disputers = Map<Run, LoggerId>()
  for pair in pairs {
    for (run, other) in [(pair.lower, pair.higher), (pair.higher, pair.lower)] {
      if first_disputers.get_or_insert(run, other.logger) != other.logger { disputed.add(run) }
    }
  }

  disputed
}

// The lower run comes first in a key.
fn encounters_by_pair(notes: [CitedNote]) -> Map<(Run, Run), List<CitedNote>> {
  var by_pair = Map<(Run, Run), List<CitedNote>>()
  for cited in notes {
    :encounter(encounter) = cited.note else continue
    (heard, sent) = (encounter.heard.run, encounter.sent.run)
    by_pair.get_or_insert(if heard < sent { (heard, sent) } else { (sent, heard) }, []).push(cited)
  }

  by_pair
}

fn leaving(run: Run, cited: CitedNote) -> Link {
  if cited.note is :encounter(encounter) and encounter.sent.run == run {
    :forward(cited)
  } else {
    :backward(cited)
  }
}

fn stamps_of(link: Link) -> (Stamp, Stamp) {
  (:tick(start), :tick(end)) = link.ends() else panic("an encounter lies between two runs")
  (start, end)
}

// A clock's bound is the greater of two, with its longest tick and with its shortest. So two links
// clash if their round trip is negative for every choice of the two clocks' ticks. With the ticks
// chosen, each link has its own share of that total, and a corner holds its share for each choice.
// Both being longest needs no trying: if that total were the greatest, it would be positive.
fn find_clash(outward: [Link], homeward: [Link], limits: Limits) -> (Link, Link)? {
  (short, long) = (shortest_tick(limits), longest_tick(limits))
  lows = outward.map(link => Corner {
    x: share(link, long, short, limits),
    y: share(link, short, long, limits),
    z: share(link, short, short, limits),
  })

  highs = homeward.map(link => Corner {
    x: -share(link, short, long, limits),
    y: -share(link, long, short, limits),
    z: -share(link, short, short, limits),
  })

  (there, back) = try find_below(lows, highs)
  (outward[there], homeward[back])
}

// The bound from one run's boot to the other's by way of this link, if their ticks are this long.
fn share(link: Link, start_tick: Int, end_tick: Int, limits: Limits) -> i128 {
  (start, end) = stamps_of(link)
  i128(start.counter) * start_tick + link.bound(limits) - i128(end.counter) * end_tick
}
