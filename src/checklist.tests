import ./logs { log_of }

fn checklist_of(lines: [Str]) -> List<ClockToCheck> {
  log = log_of("drift_ppm=0 delay_ms=0", lines)
  clocks_to_check(log, disagreements.find_all(log))
}

fn needed_by(logger: LoggerId, lines: [Str]) -> DriftPpm? {
  (checklist_of(lines).first_where(clock => clock.logger == logger)
    else panic("it's listed")).least_drift
}

const meeting = "encounter 1/1@0 heard 2/1@0"

test "the limit is for a pair's worst encounters, and not just the two that are cited" {
  // A hundred ticks have to last 200 seconds, where the first ten had to last 12.
  expect needed_by(1, [
    meeting,
    "encounter 1/1@9 heard 2/1@13",
    "encounter 1/1@500 heard 2/1@600",
    "encounter 1/1@599 heard 2/1@801",
  ]) == 500_000
}

test "the limit may be 1 or 999999, and no more" {
  expect needed_by(1, [meeting, "encounter 1/1@999998 heard 2/1@1000001"]) == 1

  // One tick has to last a million seconds.
  expect needed_by(1, [meeting, "encounter 1/1@0 heard 2/1@1000001"]) == 999_999
  expect needed_by(1, [meeting, "encounter 1/1@0 heard 2/1@1000002"]) is none
}

test "a logger's own clock lines don't change its number, and its neighbor's do" {
  late = "encounter 1/1@99 heard 2/1@201"
  expect needed_by(1, [meeting, late, "clock {each("1", "1/1", "2/2")} drift_ppm=900"]) == 500_000

  // That clock's 201 ticks may last 134 seconds, and one of them 2.
  expect needed_by(1, [meeting, late, "clock {each("2", "2/1")} drift_ppm=500000"]) == 242_425
}

test "loggers are counted once, whichever listens and in whatever run" {
  clocks = checklist_of([
    "encounter 10/1@0 heard 9/1@0",
    "encounter 10/1@50 heard 9/1@60",
    "encounter 9/2@0 heard 10/2@0",
    "encounter 9/2@50 heard 10/2@60",
    meeting,
    "encounter 1/1@50 heard 2/1@60",
    "encounter 3/1@0 heard 1/7@0",
  ])
  expect clocks.map(clock => "{clock.logger}: {clock.disagrees_with} of {clock.met}")
    == ["2: 1 of 1", "9: 1 of 1", "10: 1 of 1", "1: 1 of 2"]
}
