// The report that `date` prints, section by section.
import io
import ./chain { cited_lines }
import ./checklist { ClockToCheck, clocks_to_check }
import ./dating { Dating }
import ./disagreements { Disagreement }
import ./logbook { Logbook }
import ./output { write_lines }
import ./records { Reading, Run }
import ./wording { describe_contradiction, describe_verdict }

const caution =
  "The dates below avoid these runs, but a fault that only they could expose may remain."

// Writes a piece at a time, since a season's report can be far larger than its log.
pub fn write(log: Logbook, dating: Dating, add: fn([u8]) fails io.Error) {
  proved require identical(dating.log, log)

  undated = Set.of(dating.runs.filter(run => dating.verdict(run.at(0)) is not :dated(_, _)))
  write_totals(log.readings, dating, undated, add)
  write_contradictions(dating, add)
  write_runs("Runs that can't be dated", undated.keys(), dating, add)
  write_pairs(dating.disagreements, add)
  write_clocks(clocks_to_check(log, dating.disagreements), add)
  write_runs("When each run began", dating.runs.filter(run => not undated.has(run)), dating, add)
  write_readings(log.readings, dating, add)
}

fn write_totals(
  readings: [Reading],
  dating: Dating,
  undated: Set<Run>,
  add: fn([u8]) fails io.Error,
) {
  dated_readings = readings.count(reading => not undated.has(reading.at.run))
  add("Readings dated: {dated_readings} of {readings.size}\n")
  add("Runs dated: {dating.runs.size - undated.size} of {dating.runs.size}\n")
  add("Contradictions: {dating.contradictions.size}\n")
}

fn write_contradictions(dating: Dating, add: fn([u8]) fails io.Error) {
  for index, contradiction in dating.contradictions {
    add("\n{describe_contradiction(index + 1, contradiction, dating.limits())}")
  }

  if not dating.contradictions.is_empty() { add("\n{caution}\n") }
}

fn write_runs(heading: Str, runs: [Run], dating: Dating, add: fn([u8]) fails io.Error) {
  if not runs.is_empty() { add("\n{heading}\n") }
  write_lines(runs, add, run => "  {run}  {describe_verdict(dating.verdict(run.at(0)))}\n")
}

fn write_pairs(pairs: [Disagreement], add: fn([u8]) fails io.Error) {
  if not pairs.is_empty() { add("\nRuns whose encounters disagree\n") }
  for pair in pairs {
    lines = cited_lines(pair.contradiction.links).sorted()
    add("  {pair.lower()} and {pair.higher()}  lines {lines[0]} and {lines[1]}\n")
  }
}

fn write_clocks(clocks: [ClockToCheck], add: fn([u8]) fails io.Error) {
  if not clocks.is_empty() { add("\nClocks to check\n") }
  for clock in clocks { add("  {describe_clock(clock)}\n") }
}

fn describe_clock(clock: ClockToCheck) -> Text {
  need = if clock.least_drift is some(drift_ppm) {
    "needs at least drift_ppm={drift_ppm}"
  } else {
    "no drift limit is enough"
  }

  "logger {clock.logger}  disagrees with {clock.disagrees_with} of {clock.met} met  {need}"
}

fn write_readings(readings: [Reading], dating: Dating, add: fn([u8]) fails io.Error) {
  if not readings.is_empty() { add("\nReadings\n") }
  write_lines(readings, add, reading => {
    "  {reading.at}  {reading.value}  {describe_verdict(dating.verdict(reading.at))}\n"
  })
}
