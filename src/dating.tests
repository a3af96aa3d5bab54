import ./chain { cited_lines }
import ./forest { Plan, simulate }
import ./logbook
import ./logs { log_of }
import ./model {
  Model, Quarrel, Sketch, avoiding, could_be_true, disagreeing, is_disputed_in, log_text,
  model_epoch, sketch_log, stamp_in, under_clocks,
}
import ./printed { iso }

fn date_lines(lines: [Str]) -> Dating { Dating.of(log_of("drift_ppm=100 delay_ms=0", lines)) }

fn Dating.describe(self, stamp: Str) -> Text {
  match @verdict(Stamp.parse(stamp) else panic("that's a stamp")) {
    :dated(range, _) => {
      (earliest, latest) = (iso(Int(range.earliest)), iso(Int(range.latest)))
      "{earliest} {cited_lines(range.earliest_chain)} {latest} {cited_lines(range.latest_chain)}"
    }
    :unanchored => "unanchored"
    :set_aside(number) => "contradiction {number}"
  }
}

test "a later fix dates a run that was over long before" {
  dating = date_lines([
    "encounter 2/1@0 heard 3/1@0",
    "encounter 1/1@0 heard 2/1@43200",
    "fix 1/1@43200 2027-01-02T12:00:00Z",
  ])

  // A day's drift is 8.64 seconds each way, and the ticks add three more.
  expect dating.describe("3/1@0") == "2027-01-01T11:59:48Z [2, 3, 4] 2027-01-01T12:00:12Z [4, 3, 2]"
}

test "a lonely boot between two dated ones gets no date, nor do runs that only met each other" {
  dating = date_lines([
    "fix 1/1@0 2027-01-01T00:00:00Z",
    "reading 1/2@0 20.0",
    "fix 1/3@0 2027-01-03T00:00:00Z",
    "encounter 2/1@0 heard 3/1@0",
  ])
  expect dating.describe(each("1/2@0", "2/1@0", "3/1@0")) == "unanchored"
}

test "a run that's set aside passes no time on" {
  dating = date_lines([
    "fix 1/1@0 2027-01-01T00:00:00Z",
    "fix 1/1@9 2027-01-05T00:00:00Z",
    "encounter 2/1@0 heard 1/1@0",
  ])
  expect dating.describe("1/1@0") == "contradiction 1"
  expect dating.describe("2/1@0") == "unanchored"
}

// The lines of the log that the links cite.
fn cited(sketches: [Sketch], links: [Link]) -> List<Sketch> {
  cited_lines(links).map(line => sketches[line - 1])
}

// No run is blamed twice, except by the one more contradiction that a disputed run may get.
fn check_blame(sketches: [Sketch], found: [Contradiction]) {
  pairs = disagreeing(sketches)
  var blamed = Set<Run>()
  for contradiction in found {
    if blamed.has_any(contradiction.runs()) {
      [run] = contradiction.runs().difference(blamed).keys() else panic("it's not for one run")
      expect is_disputed_in(pairs, run)
      expect cited(sketches, contradiction.links) is [:encounter(_, _), :encounter(_, _)]
    }

    blamed.add_all(contradiction.runs())
  }
}

fn check_against_model(sketches: [Sketch]) {
  dating = Dating.of(logbook.parse(log_text(sketches)))
  expect dating.contradictions.is_empty() == could_be_true(sketches)
  for found in dating.contradictions {
    expect not could_be_true(under_clocks(sketches, cited(sketches, found.links)))
  }

  check_blame(sketches, dating.contradictions)

  set_aside = dating.contradictions.flat_map(found => found.runs().keys())
  trusted = avoiding(sketches, set_aside)
  expect could_be_true(trusted)

  model = Model.of(trusted, orders_boots: false)
  for slot in 0..model_epoch {
    at = stamp_in(slot)
    verdict = dating.verdict(at)
    if set_aside.has(at.run) {
      expect verdict is :set_aside(number)
        and dating.contradictions.find_where(found => found.runs().has(at.run)) == number - 1
    } else if model.range(slot) is some((earliest, latest)) {
      :dated(range, _) = verdict else panic("the model dates this stamp")
      expect range.earliest == earliest and range.latest == latest

      // The lines that it cites are enough.
      support = cited(sketches, range.earliest_chain + range.latest_chain)
      expect Model.of(under_clocks(sketches, support), orders_boots: false).range(slot)
        == (earliest, latest)
    } else {
      expect verdict is :unanchored
    }
  }
}

test "verdicts match the model's, and ranges are as narrow" (drawn: List<Sketch>) {
  check_against_model(sketch_log(drawn))
}

test "so they do when many runs disagree" (quarrel: Quarrel) { check_against_model(quarrel.log()) }

// The model's logs are too small for a search to cut its cycles out and go on.
test "what a season's long contradictions leave could all be true, and gives the same ranges" {
  plan = Plan { seed: each(1, 2, 3), days: 60, run_hours: 300, false_fixes: each(0, 20) }
  var log = logbook.parse(simulate(plan).log())
  log.limits.defaults.drift_ppm = 44
  dating = Dating.of(log)
  expect not dating.contradictions.is_empty()

  set_aside = dating.contradictions.flat_map(found => found.runs().keys())
  log.notes.retain(kept => match kept.note {
    :fix(fix) => not set_aside.has(fix.at.run)
    :encounter(met) => not set_aside.has(met.heard.run) and not set_aside.has(met.sent.run)
  })

  rest = Dating.of(log)
  expect rest.contradictions.is_empty()
  for run in rest.runs {
    expect dating.seconds_at(run.at(0)) == rest.seconds_at(run.at(0))
  }
}

fn Dating.seconds_at(self, at: Stamp) -> (i128, i128)? {
  if @verdict(at) is :dated(range, _) { (range.earliest, range.latest) } else { none }
}
