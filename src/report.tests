// These tests read a generated log's report as a user would, and check its words against the model.
import ./model {
  Model, ModelDrift, Quarrel, Sketch, avoiding, could_be_true, disagreeing, is_disputed_in,
  log_text, model_epoch, show_disagreement, sketch_log, stamp_in, under_clocks,
}
import ./printed { iso, printed_report, section, take_step }
import ./records { Run }

const runs: List<Run> = List.filled_by(model_epoch / 4, index => stamp_in(index * 4).run)

// A printed contradiction, as followed by hand.
data Cycle { excess_picos: Int, runs: List<Run> }

fn follow_cycle(sketches: [Sketch], steps: [Text], start: Int) -> Cycle? {
  var cycle = Cycle { excess_picos: 0, runs: [] }, at = start
  for step in steps {
    (out, _) = try take_step(sketches, step, at)
    cycle.excess_picos -= out.most
    at = out.to
    if at != model_epoch { cycle.runs.push(stamp_in(at).run) }
  }

  if at == start { cycle } else { none }
}

// Each contradiction's steps have to lead back to their start, and be out by as much as it says.
fn checked_cycles(sketches: [Sketch], report: Str) -> List<Cycle> {
  var cycles = List<Cycle>()
  for line in report.lines().filter(line => line.starts_with("Contradiction ")) {
    seconds = line.words().get(5) else panic("the heading has a number of seconds")
    expect line
      == "Contradiction {cycles.size + 1}: these disagree by {seconds} s more than the limits allow"
    (whole, fraction) = seconds.cut('.')
    micros = "{whole}{(fraction else "").pad_end(6, '0')}".to_int() else panic("that's a number")
    expect micros > 0

    steps = section(report, line)
    followed = List.filled_by(model_epoch + 1, start => follow_cycle(sketches, steps, start))
    cycle = followed
      .filter_map(cycle => cycle)
      .first_where(cycle => cycle.excess_picos.ceil_div(1_000_000) == micros)
    cycles.push(cycle else panic("the steps of \"{line}\" don't add up"))
  }

  cycles
}

fn notes_on(sketches: [Sketch], chain: Str) -> List<Sketch> {
  chain.split('>').map(line => sketches[(line.to_int() else panic("it's a number")) - 1])
}

// Checks that a chain such as 5>4>3 leads from a fix to the run, and returns the range that its
// lines would give by themselves.
fn checked_chain(trusted: [Sketch], chain: Str, slot: Int) -> (Int, Int)? {
  notes = notes_on(trusted, chain)
  expect notes[0] is :fix(_, _, _)

  var run = notes[0].runs()[0]
  for note in notes[1..] {
    expect note is :encounter(_, _) and note.runs().has(run)
    run = note.runs().first_where(other => other != run) else panic("it has two runs")
  }

  expect run == stamp_in(slot).run
  Model.of(under_clocks(trusted, notes), orders_boots: false).range(slot)
}

// What the model makes of a log, once the printed contradictions are set aside.
data Expected { cycles: List<Cycle>, listed: List<Run>, trusted: List<Sketch>, model: Model }

fn Expected.check_verdict(self, text: Str, slot: Int) {
  if @cycles.find_where(cycle => cycle.runs.has(stamp_in(slot).run)) is some(index) {
    expect text == "no date: its run is in contradiction {index + 1}"
    return
  }

  (earliest, latest) = @model.range(slot) else {
    expect text == "no date: no usable chain of notes reaches a satellite fix"
    return
  }

  expect text.starts_with("{iso(earliest)} to {iso(latest)}  ")
  (first, second) = match text.trim_suffix("  doubtful clock").words().list()[3..] {
    ["chain", both] => (both, both)
    ["chains", first, "and", second] if first != second => (first, second)
    else => panic("there's no chain in \"{text}\"")
  }

  expect checked_chain(@trusted, first, slot)?.0 == earliest
  expect checked_chain(@trusted, second, slot)?.1 == latest

  notes = notes_on(@trusted, "{first}>{second}")
  expect text.ends_with("  doubtful clock")
    == notes.any(note => note.runs().any(run => @listed.has(run)))
}

// Each line has to be a label, and then the verdict for a slot.
fn Expected.check_section(self, lines: [Text], rows: [(Text, Int)]) {
  expect lines.size == rows.size
  for index, (label, slot) in rows {
    expect lines[index].starts_with("{label}  ")
    @check_verdict(lines[index].trim_prefix("{label}  "), slot)
  }
}

test "every date, chain, contradiction and count in a report bears checking" (drawn: List<Sketch>) {
  sketches = sketch_log(drawn)
  report = printed_report(log_text(sketches))
  cycles = checked_cycles(sketches, report)
  expect cycles.is_empty() == could_be_true(sketches)

  trusted = avoiding(sketches, cycles.flat_map(cycle => cycle.runs))
  expect could_be_true(trusted)
  listed = disagreeing(sketches).flat_map(((a, b)) => [a, b])
  expected = Expected { cycles, listed, trusted, model: Model.of(trusted, orders_boots: false) }

  readings = sketches.filter_map(sketch => if sketch is :reading(slot, value) {
    ("{stamp_in(slot)}  {value}", Int(slot))
  } else {
    none
  })

  expected.check_section(section(report, "Readings\n"), readings)

  boots = List.filled_by(runs.size, index => ("{runs[index]}", index * 4))
  dated = boots.filter(((_, slot)) => expected.model.range(slot) is not none)
  expected.check_section(section(report, "When each run began"), dated)
  expected.check_section(
    section(report, "Runs that can't be dated"),
    boots.filter(boot => not dated.has(boot)),
  )

  dated_readings = readings.count(((_, slot)) => expected.model.range(slot) is not none)
  expect report.starts_with("""
    Readings dated: {dated_readings} of {readings.size}
    Runs dated: {dated.size} of {runs.size}
    Contradictions: {cycles.size}

    """)
}

test "just the pairs that disagree are listed, each with two lines that prove it" (
  quarrel: Quarrel,
) {
  sketches = quarrel.log()
  report = printed_report(log_text(sketches))
  pairs = disagreeing(sketches)
  expect report.contains("\n\nRuns whose encounters disagree\n") == not pairs.is_empty()

  rows = section(report, "Runs whose encounters disagree")
  expect rows.size == pairs.size
  for index, (a, b) in pairs {
    [first, second] = rows[index].words().filter_map(word => word.to_int()) else {
      panic("\"{rows[index]}\" doesn't have two lines")
    }

    expect rows[index] == "{a} and {b}  lines {first} and {second}" and first < second
    expect show_disagreement(sketches, sketches[first - 1], sketches[second - 1], a, b)
  }
}

test "a run that two other loggers dispute is on a contradiction, and has no date" (
  quarrel: Quarrel,
) {
  sketches = quarrel.log()
  report = printed_report(log_text(sketches))
  (pairs, cycles) = (disagreeing(sketches), checked_cycles(sketches, report))
  for run in runs.filter(run => is_disputed_in(pairs, run)) {
    index =
      cycles.find_where(cycle => cycle.runs.has(run)) else panic("{run} is on no contradiction")
    expect section(report, "Runs that can't be dated")
      .has("{run}  no date: its run is in contradiction {index + 1}")
  }
}

// Whether the logger's pairs would all agree if each of its runs had this limit.
fn would_agree(sketches: [Sketch], pairs: [(Run, Run)], logger: u32, drift: ModelDrift) -> Bool {
  // In the model, these come first and so stand in for any later lines for the same runs.
  stated = [0, 4].map(offset => Sketch.clock(Int(logger) * 8 + offset, true, drift))
  not disagreeing(stated + sketches)
    .any(((a, b)) => pairs.has((a, b)) and (a.logger == logger or b.logger == logger))
}

// How many other loggers share one of these groups of runs with the logger.
fn count_partners(groups: [List<Run>], logger: u32) -> Int {
  own = groups.filter(group => group.any(run => run.logger == logger))
  Set.of(own.flat_map(group => group.map(run => run.logger))).count(other => other != logger)
}

test "each logger in a pair is a clock to check, with the least limit that would do" (
  quarrel: Quarrel,
) {
  sketches = quarrel.log()
  report = printed_report(log_text(sketches))
  pairs = disagreeing(sketches)
  expect report.contains("\n\nClocks to check\n") == not pairs.is_empty()

  (listed, noted) = (pairs.map(((a, b)) => copy [a, b][..]), sketches.map(sketch => sketch.runs()))
  expected = Set.of(listed.flat_map(pair => pair.map(run => run.logger)))
    .map(logger => (-count_partners(listed, logger), count_partners(noted, logger), logger))
    .sorted()

  rows = section(report, "Clocks to check")
  expect rows.size == expected.size
  for index, (rank, met, logger) in expected {
    start = "logger {logger}  disagrees with {-rank} of {met} met  needs at least drift_ppm="
    expect rows[index].starts_with(start)
    least = rows[index].trim_prefix(start).to_int() else panic("it ends with a number")
    expect would_agree(sketches, pairs, logger, least)
    expect not would_agree(sketches, pairs, logger, least - 1)
  }
}
