// Two runs disagree if some two encounters between them can't both be true.
import ./chain { Link, most_elapsed }
import ./logbook { Logbook }
import ./records { Limits, Run }
import ./truth { is_from, lies_in }

// The link is one of the log's encounters, taken from one of its runs to the other.
spec fn leads(log: Logbook, link: Link, from: Run, to: Run) -> Bool {
  link is :forward(_) | :backward(_)
    and is_from(log, link)
    and lies_in(link.start(), from)
    and lies_in(link.end(), to)
}

// Going there, along one clock, back, and along the other, an instant comes before itself.
spec fn clash(there: Link, back: Link, limits: Limits) -> Bool {
  (:tick(left), :tick(arrived)) = there.ends() else return false
  (:tick(turned), :tick(returned)) = back.ends() else return false
  away = most_elapsed(Int(turned.counter) - Int(arrived.counter), limits)
  home = most_elapsed(Int(left.counter) - Int(returned.counter), limits)
  there.bound(limits) + away + back.bound(limits) + home < 0
}

pub spec fn disagree(log: Logbook, a: Run, b: Run) -> Bool {
  a.logger != b.logger and any there: Link, back: Link {
    leads(log, there, a, b) and leads(log, back, b, a) and clash(there, back, log.limits)
  }
}

// The run disagrees with runs of two other loggers.
pub spec fn is_disputed(log: Logbook, run: Run) -> Bool {
  any a: Run, b: Run {
    a.logger != b.logger and disagree(log, run, a) and disagree(log, run, b)
  }
}
