// The report that `date` prints, section by section.
import io
import ./chain { cited_lines }
import ./checklist { ClockToCheck, clocks_to_check }
import ./dating { Dating }
import ./logbook { Logbook }
import ./output { write_lines }
import ./wording { describe_contradiction, describe_verdict }

const caution =
  "The dates below avoid these runs, but a fault that only they could expose may remain."

// Writes a piece at a time, since a season's report can be far larger than its log.
pub fn write(log: Logbook, dating: Dating, add: fn([u8]) fails io.Error) {
  proved require identical(dating.log, log)

  undated = Set.of(dating.runs.filter(run => dating.verdict(run.at(0)) is not :dated(_, _)))
  dated_readings = log.readings.count(reading => not undated.has(reading.at.run))
  add("Readings dated: {dated_readings} of {log.readings.size}\n")
  add("Runs dated: {dating.runs.size - undated.size} of {dating.runs.size}\n")
  add("Contradictions: {dating.contradictions.size}\n")

  for index, contradiction in dating.contradictions {
    add("\n{describe_contradiction(index + 1, contradiction, log.limits)}")
  }

  if not dating.contradictions.is_empty() { add("\n{caution}\n") }

  if not undated.is_empty() { add("\nRuns that can't be dated\n") }
  for run in undated {
    add("  {run}  {describe_verdict(dating.verdict(run.at(0)))}\n")
  }

  if not dating.disagreements.is_empty() { add("\nRuns whose encounters disagree\n") }
  for pair in dating.disagreements {
    lines = cited_lines(pair.contradiction.links).sorted()
    add("  {pair.lower()} and {pair.higher()}  lines {lines[0]} and {lines[1]}\n")
  }

  clocks = clocks_to_check(log, dating.disagreements)
  if not clocks.is_empty() { add("\nClocks to check\n") }
  for clock in clocks { add("  {describe_clock(clock)}\n") }

  if undated.size < dating.runs.size { add("\nWhen each run began\n") }
  dated = dating.runs.filter(run => not undated.has(run))
  write_lines(dated, add, run => "  {run}  {describe_verdict(dating.verdict(run.at(0)))}\n")

  if not log.readings.is_empty() { add("\nReadings\n") }
  write_lines(log.readings, add, reading => {
    "  {reading.at}  {reading.value}  {describe_verdict(dating.verdict(reading.at))}\n"
  })
}

fn describe_clock(clock: ClockToCheck) -> Text {
  need = if clock.least_drift is some(drift_ppm) {
    "needs at least drift_ppm={drift_ppm}"
  } else {
    "no drift limit is enough"
  }

  "logger {clock.logger}  disagrees with {clock.disagrees_with} of {clock.met} met  {need}"
}
