// These tests work out each date's mark from a report's own words, as a user could. The model's
// logs are too small for that, since a mark may take three runs of one logger.
import random
import ./dating { Dating }
import ./explanation { explain }
import ./logbook
import ./printed { iso, printed_report, printed_table, section }
import ./records { Stamp }

// Five loggers boot together, every other day. Some of their notes are hours out, and the rest by a
// second or so, which gives the two ends of a range different chains.
fn faulty_log(seed: u64) -> Text {
  var rng = random.new(seed), text = "limits drift_ppm=50 delay_ms=200 fix_error_ms=1000\n"
  for _ in 0..rng.between(20, 80) {
    (logger, boot, counter) = (rng.below(5), rng.below(5), 3600 * rng.below(6))
    skew = if rng.below(5) == 0 { 18_000 } else { rng.below(2) }
    at = "{logger}/{boot}@{counter}"
    text.add("reading {at} 20.1\n")
    if rng.below(3) == 0 {
      text.add("fix {at} {iso(boot * 172_800 + counter + skew)}\n")
    } else {
      text.add("encounter {at} heard {(logger + rng.between(1, 4)) % 5}/{boot}@{counter + skew}\n")
    }
  }

  text
}

// A log, and its report.
data Printout { log: Text, report: Text }

// The runs on a line of the log. A fix has one, and an encounter has two.
fn Printout.runs_on(self, line: Str) -> List<Run> {
  words = @log.lines()[(line.to_int() else panic("it's a line's number")) - 1].words()
  words.filter_map(word => Stamp.parse(word)?.run)
}

// How many contradictions cite a fix of this logger.
fn Printout.times_cited(self, logger: u32) -> Int {
  @report.split_text("\n\n")
    .filter(part => part.starts_with("Contradiction ") and part.contains(": fix {logger}/")).size
}

fn Printout.is_listed(self, run: Run) -> Bool {
  section(@report, "Runs whose encounters disagree").any(pair => pair.words().has("{run}"))
}

// The mark for a date with these chains, such as "5>4>3 and 7".
fn Printout.mark(self, chains: Str) -> Text? {
  receivers = chains.split_text(" and ").map(chain => @runs_on(chain.cut('>').0)[0].logger)
  if receivers.any(logger => @times_cited(logger) >= 2) { return "doubtful fix" }
  runs = chains.replace(" and ", ">").split('>').list().flat_map(line => @runs_on(line))
  if runs.any(run => @is_listed(run)) { "doubtful clock" } else { none }
}

// Checks what follows the chains on a line, and returns the status that its row should have.
fn Printout.checked_status(self, line: Str) -> Text? {
  (_, some(ending)) = line.cut_text("  chain") else {
    expect not line.contains("doubtful")
    return none
  }

  (chains, printed_mark) = ending.trim_prefix("s").trim_start().cut_text("  ")
  mark = @mark(chains)
  expect printed_mark.map(text => copy text) == mark
  mark else "dated"
}

// Checks the mark of every date, wherever it's printed, and returns the dated rows' statuses.
fn checked_statuses(text: Str) -> List<Text> {
  log = logbook.parse(text)
  dating = Dating.of(log)
  printout = Printout { log: text, report: printed_report(text) }
  csv = printed_table(text)
  rows = csv.lines()

  for line in section(printout.report, "When each run began") { _ = printout.checked_status(line) }

  var statuses = List<Text>()
  for index, line in section(printout.report, "Readings\n") {
    status = printout.checked_status(line) else continue
    expect rows[index + 1].split(',').get(6) == status
    expect printout.checked_status(explain(dating, log.readings[index].at).lines()[0]) == status
    statuses.push(status)
  }

  expect printout.report.starts_with("Readings dated: {statuses.size} of ")
  statuses
}

test "a date is marked just when the report gives cause, wherever it's printed" (seed: u64) {
  _ = checked_statuses(faulty_log(seed))
}

test "those logs have dates with each mark, and with none" {
  var statuses = Set<Text>()
  for seed in 0..20 { statuses.extend(checked_statuses(faulty_log(u64(seed)))) }
  expect statuses.keys().sorted() == ["dated", "doubtful clock", "doubtful fix"]
}
