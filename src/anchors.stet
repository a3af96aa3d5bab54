// Finds the runs that notes tie to a fix. It takes no notice of times, and shares nothing with the
// search for the tightest chains, so a slip in that search can't leave a run undated.
import ./chain { Link }
import ./evidence { Contradiction, is_set_aside }
import ./logbook { CitedNote, Logbook }
import ./records { Note, Run, Stamp }
import ./truth { all_from, joins, passes_through }

// The links lead from a fix to the stamp, by the log's notes and clocks, and by no run that's set
// aside.
pub spec fn is_usable(log: Logbook, found: [Contradiction], links: [Link], at: Stamp) -> Bool {
  joins(links, :epoch, :tick(at))
    and all_from(log, links)
    and (every link in links { link is not :reboot(_) })
    and every run: Run {
      if is_set_aside(found, run) { not passes_through(links, run) }
    }
}

pub fn anchored_runs(log: Logbook, found: [Contradiction]) -> Set<Run> {
  claim every links: List<Link>, at: Stamp {
    if is_usable(log, found, links, at) { result.has(at.run) }
  }

  var set_aside = Set<Run>()
  for contradiction in found { set_aside.add_all(contradiction.runs()) }
  anchored = flood(log.notes, set_aside)
  prove every links: List<Link>, at: Stamp {
    if is_usable(log, found, links, at) { anchored.has(at.run) }
  } by {
    stays_anchored(anchored, set_aside, log, found, links, at)
  }

  anchored
}

// A note that involves no run that's set aside has both of its ends anchored, or neither.
spec fn is_followed(note: Note, anchored: Set<Run>, set_aside: Set<Run>) -> Bool {
  match note {
    :fix(fix) => set_aside.has(fix.at.run) or anchored.has(fix.at.run)
    :encounter(encounter) => set_aside.has(encounter.heard.run)
      or set_aside.has(encounter.sent.run)
      or anchored.has(encounter.heard.run) == anchored.has(encounter.sent.run)
  }
}

fn flood(notes: [CitedNote], set_aside: Set<Run>) -> Set<Run> {
  claim every cited in notes { is_followed(cited.note, result, set_aside) }

  var anchored = Set<Run>(), meetings = Set<(Run, Run)>()
  for index, cited in notes {
    invariant every done in notes[..index] {
      match done.note {
        :fix(_) => is_followed(done.note, anchored, set_aside)
        :encounter(met) => set_aside.has(met.heard.run)
          or set_aside.has(met.sent.run)
          or meetings.has((met.heard.run, met.sent.run))
      }
    }

    match cited.note {
      :fix(fix) => if not set_aside.has(fix.at.run) { anchored.add(fix.at.run) }
      :encounter(encounter) => {
        (heard, sent) = (encounter.heard.run, encounter.sent.run)
        if not set_aside.has(heard) and not set_aside.has(sent) { meetings.add((heard, sent)) }
      }
    }
  }

  spread(edit anchored, meetings)
  anchored
}

fn spread(edit anchored: Set<Run>, meetings: Set<(Run, Run)>) {
  claim anchored.has_all(old anchored)
  claim every (a, b) in meetings { anchored.has(a) == anchored.has(b) }

  loop {
    var has_grown = false
    for (a, b) in meetings {
      if anchored.has(a) != anchored.has(b) {
        anchored.extend([a, b])
        has_grown = true
      }
    }

    if not has_grown { return }
  }
}

// Once every note has been followed, no usable chain leaves the anchored runs.
proof fn stays_anchored(
  anchored: Set<Run>,
  set_aside: Set<Run>,
  log: Logbook,
  found: [Contradiction],
  links: [Link],
  at: Stamp,
) {
  require every cited in log.notes { is_followed(cited.note, anchored, set_aside) }
  require every run in set_aside { is_set_aside(found, run) }
  require is_usable(log, found, links, at)
  claim anchored.has(at.run)

  if links.last() is some(last) and last.start() is :tick(before) {
    stays_anchored(anchored, set_aside, log, found, links[..links.size - 1], before)
  }
}
