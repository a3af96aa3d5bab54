import time
import ./chain { cited_lines }
import ./logbook { CitedNote }
import ./records { Encounter, Fix, Limits, Note, Reading }

fn date_lines(lines: [Str]) -> Dating {
  Dating.of(logbook.parse("limits drift_ppm=100 delay_ms=0 fix_error_ms=0\n{lines.join("\n")}"))
}

fn Dating.describe(self, stamp: Str) -> Text {
  match @verdict(Stamp.parse(stamp) else panic("that's a stamp")) {
    :dated(range) => {
      earliest = time.Timestamp.of(Moment.from_seconds(Int(range.earliest)))
      latest = time.Timestamp.of(Moment.from_seconds(Int(range.latest)))
      "{earliest} {cited_lines(range.earliest_chain)} {latest} {cited_lines(range.latest_chain)}"
    }
    :unanchored => "unanchored"
    :contradicted(number) => "contradiction {number}"
  }
}

test "a later fix dates a run that was over long before" {
  dating = date_lines([
    "encounter 2/1@0 heard 3/1@0",
    "encounter 1/1@0 heard 2/1@43200",
    "fix 1/1@43200 2027-01-02T12:00:00Z",
  ])

  // A day's drift is 8.64 seconds each way, and the ticks add three more.
  expect dating.describe("3/1@0") == "2027-01-01T11:59:48Z [2, 3, 4] 2027-01-01T12:00:12Z [4, 3, 2]"
}

test "a lonely boot between two dated ones gets no date, nor do runs that only met each other" {
  dating = date_lines([
    "fix 1/1@0 2027-01-01T00:00:00Z",
    "reading 1/2@0 20.0",
    "fix 1/3@0 2027-01-03T00:00:00Z",
    "encounter 2/1@0 heard 3/1@0",
  ])
  expect dating.describe(each("1/2@0", "2/1@0", "3/1@0")) == "unanchored"
}

test "a contradicted run passes no time on" {
  dating = date_lines([
    "fix 1/1@0 2027-01-01T00:00:00Z",
    "fix 1/1@9 2027-01-05T00:00:00Z",
    "encounter 2/1@0 heard 1/1@0",
  ])
  expect dating.describe("1/1@0") == "contradiction 1"
  expect dating.describe("2/1@0") == "unanchored"
}

// The model is Floyd-Warshall over every pair of ticks of three loggers with two boots each. Its
// limits are so loose that generated notes often agree.
const loose = Limits { drift_ppm: 250_000, delay_ms: 700, fix_error_ms: 300 }
const slow_tick = 1_333_334
const fast_tick = 800_000
const model_epoch = 24

type Slot = Int where 0 <= it < model_epoch
type SmallTime = Int where 0 <= it <= 20
type Sketch = fix(Slot, SmallTime) | encounter(Slot, Slot)

fn stamp_in(slot: Int) -> Stamp {
  Run { logger: u32(slot / 8), boot: u32(slot / 4 % 2) }.at(u32(slot % 4 * 4))
}

// most[a][b] is the most by which b can follow a.
type Model { most: List<List<Int?>> }

fn Model.limit(edit self, from: Int, to: Int, bound: Int) {
  @most[from][to] = min(@most[from][to] else bound, bound)
}

fn Model.of(sketches: [Sketch], orders_boots: Bool) -> Model {
  unknown: List<Int?> = List.filled(model_epoch + 1, none)
  var model = Model { most: List.filled(model_epoch + 1, unknown) }
  for a in 0..model_epoch {
    for b in 0..model_epoch {
      (from, to) = (stamp_in(a), stamp_in(b))
      ticks = Int(to.counter) - Int(from.counter)
      if from.run == to.run { model.limit(a, b, max(ticks * slow_tick, ticks * fast_tick)) }
      if orders_boots and from.run.logger == to.run.logger and from.run.boot > to.run.boot {
        model.limit(a, b, 0)
      }
    }
  }

  for sketch in sketches {
    match sketch {
      :fix(at, seconds) => {
        model.limit(model_epoch, at, seconds * 1_000_000 + 300_000)
        model.limit(at, model_epoch, slow_tick + 300_000 - seconds * 1_000_000)
      }
      :encounter(heard, sent) => {
        model.limit(sent, heard, slow_tick + 700_000)
        model.limit(heard, sent, slow_tick)
      }
    }
  }

  for via in 0..=model_epoch {
    for a in 0..=model_epoch {
      first = model.most[a][via] else continue
      for b in 0..=model_epoch {
        model.limit(a, b, first + (model.most[via][b] else continue))
      }
    }
  }

  model
}

fn could_be_true(sketches: [Sketch]) -> Bool {
  for node, row in Model.of(sketches, orders_boots: true).most {
    if row[node] is some(bound) and bound < 0 { return false }
  }

  true
}

fn Sketch.runs(self) -> List<Run> {
  match self {
    :fix(at, _) => [stamp_in(at).run]
    :encounter(heard, sent) => [stamp_in(heard).run, stamp_in(sent).run]
  }
}

fn Sketch.note(self) -> Note {
  match self {
    :fix(at, seconds) => :fix(Fix { at: stamp_in(at), time: Moment.from_seconds(seconds) })
    :encounter(heard, sent) =>
      :encounter(Encounter { heard: stamp_in(heard), sent: stamp_in(sent) })
  }
}

test "verdicts match the model's, and ranges are as narrow" (drawn: List<Sketch>) {
  // A log in which a logger hears itself is refused as it's read.
  sketches = drawn.filter(sketch => not (sketch.runs() is [a, b] and a.logger == b.logger))
  dating = Dating.of(Logbook {
    limits: loose,
    readings: List.filled_by(model_epoch, slot => Reading { at: stamp_in(slot), value: "0" }),
    notes: sketches.map(sketch => CitedNote { line: 0, note: sketch.note() }),
  })

  expect dating.contradictions.is_empty() == could_be_true(sketches)

  suspects = dating.contradictions.flat_map(found => found.runs().keys())
  trusted = sketches.filter(sketch => not sketch.runs().any(run => suspects.has(run)))
  expect could_be_true(trusted)

  model = Model.of(trusted, orders_boots: false)
  for slot in 0..model_epoch {
    at = stamp_in(slot)
    verdict = dating.verdict(at)
    if suspects.has(at.run) {
      expect verdict is :contradicted(number)
        and dating.contradictions[number - 1].runs().has(at.run)
    } else if model.most[slot][model_epoch] is some(back)
        and model.most[model_epoch][slot] is some(out) {
      :dated(range) = verdict else panic("the model dates this stamp")
      expect range.earliest == (-back).floor_div(1_000_000)
      expect range.latest == (out + slow_tick).ceil_div(1_000_000)
    } else {
      expect verdict is :unanchored
    }
  }
}
