// A slow model of dating, which is Floyd-Warshall over every pair of ticks of three loggers with
// two boots each. Its limits are so loose that generated notes often agree.
import ./records { Run, Stamp }

// Times are in picoseconds.
pub const one_second = 1_000_000_000_000
const tenth = one_second / 10
const limits_line = "limits drift_ppm=250000 delay_ms=700 fix_error_ms=300"

// Each stamp has a slot, and the epoch comes after them.
pub const model_epoch = 24
pub type Slot = Int where 0 <= it < model_epoch

pub fn stamp_in(slot: Int) -> Stamp {
  Run { logger: u32(slot / 8), boot: u32(slot / 4 % 2) }.at(u32(slot % 4 * 4))
}

pub type SmallTime = Int where 0 <= it <= 20
pub type Tenths = Int where 0 <= it <= 50

// A slower clock's bounds wouldn't fit in the model's Ints.
pub type ModelDrift = Int where 0 <= it <= 999_000

// A line of a log.
pub type Sketch =
  | fix(Slot, SmallTime, error: Tenths?)
  | encounter(Slot, Slot)
  | reading(Slot, u8)
  | clock(Slot, names_run: Bool, ModelDrift)
  | other(Filler)

pub type Filler = blank | comment | limits

pub fn Sketch.text(self) -> Text {
  match self {
    :fix(at, seconds, error) => {
      ending = if error is some(tenths) { " error_ms={tenths * 100}" } else { "" }
      "fix {stamp_in(at)} 1970-01-01T00:00:{Int(seconds).zero_pad(2)}.000Z{ending}"
    }
    :encounter(heard, sent) => "encounter {stamp_in(heard)} heard {stamp_in(sent)}"
    :reading(at, value) => "reading {stamp_in(at)} {value}"
    :clock(at, true, drift) => "clock {stamp_in(at).run} drift_ppm={drift}"
    :clock(at, false, drift) => "clock {stamp_in(at).run.logger} drift_ppm={drift}"
    :other(:blank) => ""
    :other(:comment) => "# fix 0/0@0 1970-01-01T00:00:00Z"
    :other(:limits) => limits_line
  }
}

// The logger that a clock line names, and the boot if it has one.
fn Sketch.owner(self) -> (u32, u32?)? {
  :clock(slot, names_run, _) = self else return none
  run = stamp_in(slot).run
  (run.logger, if names_run { run.boot } else { none })
}

// The number and the limit of the clock line that governs a slot's run.
pub fn governing(sketches: [Sketch], slot: Int) -> (Int, Int)? {
  run = stamp_in(slot).run
  own = sketches.find_where(sketch => sketch.owner() == (run.logger, some(run.boot)))
  index = try (own else sketches.find_where(sketch => sketch.owner() == (run.logger, none)))
  :clock(_, _, drift) = sketches[index] else panic("it has an owner")
  (index + 1, drift)
}

fn drift_at(sketches: [Sketch], slot: Int) -> Int { governing(sketches, slot)?.1 else 250_000 }

pub fn slow_tick(sketches: [Sketch], slot: Int) -> Int {
  (one_second * 1_000_000).ceil_div(1_000_000 - drift_at(sketches, slot))
}

fn fast_tick(sketches: [Sketch], slot: Int) -> Int {
  one_second * 1_000_000 / (1_000_000 + drift_at(sketches, slot))
}

// Some notes by themselves, under the clock lines of the log that they came from.
pub fn under_clocks(sketches: [Sketch], notes: [Sketch]) -> List<Sketch> {
  sketches.filter(sketch => sketch is :clock(_, _, _)) + notes
}

// The runs that a note involves.
pub fn Sketch.runs(self) -> List<Run> {
  match self {
    :fix(at, _, _) => [stamp_in(at).run]
    :encounter(heard, sent) => [stamp_in(heard).run, stamp_in(sent).run]
    :reading(_, _) | :clock(_, _, _) | :other(_) => []
  }
}

// A log's lines: the limits, what was drawn, and then a reading in every slot.
pub fn sketch_log(drawn: [Sketch]) -> List<Sketch> {
  // A log in which a logger hears itself is refused as it's read.
  allowed = drawn.filter(sketch => not (sketch.runs() is [a, b] and a.logger == b.logger))

  readings = List.filled_by(model_epoch, slot => Sketch.reading(slot, 0))
  lines = [Sketch.other(:limits)] + allowed + readings

  // So is one that changes a clock's limit or a stamp's value, and such a line is made a repeat.
  lines.map(sketch => lines.first_where(first => sketch.must_repeat(first)) else sketch)
}

fn Sketch.must_repeat(self, other: Sketch) -> Bool {
  match self {
    :clock(_, _, _) => other.owner() == @owner()
    :reading(slot, _) => other is :reading(at, _) and at == slot
    :fix(_, _, _) | :encounter(_, _) | :other(_) => false
  }
}

// A log in which runs often disagree with several others, some of which their own fixes set aside.
pub data Quarrel { spoiled: [Slot; 3], meetings: [(Slot, Slot); 24], drawn: List<Sketch> }

pub fn Quarrel.log(self) -> List<Sketch> {
  fixes = @spoiled.flat_map(slot => [Sketch.fix(slot, 0, none), Sketch.fix(slot, 20, none)])
  sketch_log(fixes + @meetings.map(((heard, sent)) => Sketch.encounter(heard, sent)) + @drawn)
}

pub fn log_text(sketches: [Sketch]) -> Text { sketches.map(sketch => "{sketch.text()}\n").join("") }

// Blanks out the notes that involve these runs. The other lines keep their numbers.
pub fn avoiding(sketches: [Sketch], set_aside: [Run]) -> List<Sketch> {
  sketches.map(sketch => if sketch.runs().any(run => set_aside.has(run)) {
    Sketch.other(:blank)
  } else {
    sketch
  })
}

// The most by which `to` can follow `from`.
pub data Bound { from: Int, to: Int, most: Int }

pub fn Sketch.bounds(self, sketches: [Sketch]) -> List<Bound> {
  match self {
    :fix(at, seconds, tenths) => {
      error = (tenths else 3) * tenth
      [
        Bound { from: model_epoch, to: at, most: seconds * one_second + error },
        Bound {
          from: at,
          to: model_epoch,
          most: slow_tick(sketches, at) + error - seconds * one_second,
        },
      ]
    }
    :encounter(heard, sent) => [
      Bound { from: sent, to: heard, most: slow_tick(sketches, sent) + 7 * tenth },
      Bound { from: heard, to: sent, most: slow_tick(sketches, heard) },
    ]
    :reading(_, _) | :clock(_, _, _) | :other(_) => []
  }
}

pub fn clock_bound(sketches: [Sketch], from: Int, to: Int) -> Bound {
  ticks = Int(stamp_in(to).counter) - Int(stamp_in(from).counter)
  Bound {
    from,
    to,
    most: max(ticks * slow_tick(sketches, from), ticks * fast_tick(sketches, from)),
  }
}

// most[a][b] is the most by which b can follow a.
pub type Model { most: List<List<Int?>>, slow_ticks: List<Int> }

fn Model.limit(edit self, from: Int, to: Int, bound: Int) {
  @most[from][to] = min(@most[from][to] else bound, bound)
}

// Some instant has to come before itself.
fn Model.is_impossible(self) -> Bool {
  for node, row in @most {
    if row[node] is some(bound) and bound < 0 { return true }
  }

  false
}

pub fn Model.of(sketches: [Sketch], orders_boots: Bool) -> Model {
  unknown: List<Int?> = List.filled(model_epoch + 1, none)
  slow_ticks = List.filled_by(model_epoch, slot => slow_tick(sketches, slot))
  var model = Model { most: List.filled(model_epoch + 1, unknown), slow_ticks }
  for a in 0..model_epoch {
    for b in 0..model_epoch {
      (from, to) = (stamp_in(a).run, stamp_in(b).run)
      if from == to { model.limit(a, b, clock_bound(sketches, a, b).most) }
      if orders_boots and from.logger == to.logger and from.boot > to.boot { model.limit(a, b, 0) }
    }
  }

  for bound in sketches.flat_map(sketch => sketch.bounds(sketches)) {
    model.limit(bound.from, bound.to, bound.most)
  }

  for via in 0..=model_epoch {
    // Past this point the bounds would mean nothing, and would multiply until they overflowed.
    if model.is_impossible() { break }
    for a in 0..=model_epoch {
      first = model.most[a][via] else continue
      for b in 0..=model_epoch {
        model.limit(a, b, first + (model.most[via][b] else continue))
      }
    }
  }

  model
}

// The earliest and latest seconds since 1970.
pub fn Model.range(self, slot: Int) -> (Int, Int)? {
  (back, out) = (try @most[slot][model_epoch], try @most[model_epoch][slot])
  ((-back).floor_div(one_second), (out + @slow_ticks[slot]).ceil_div(one_second))
}

pub fn could_be_true(sketches: [Sketch]) -> Bool {
  not Model.of(sketches, orders_boots: true).is_impossible()
}

// These are encounters between the two runs, and they can't both be true.
pub fn show_disagreement(
  sketches: [Sketch],
  first: Sketch,
  second: Sketch,
  a: Run,
  b: Run,
) -> Bool {
  first.runs().sorted() == [a, b]
    and second.runs().sorted() == [a, b]
    and not could_be_true(under_clocks(sketches, [first, second]))
}

// The pairs of runs that disagree, in order, found by trying every two encounters.
pub fn disagreeing(sketches: [Sketch]) -> List<(Run, Run)> {
  var pairs = Set<(Run, Run)>()
  for index, first in sketches {
    [a, b] = first.runs().sorted() else continue
    if pairs.has((a, b)) { continue }
    if sketches[..index].any(second => show_disagreement(sketches, first, second, a, b)) {
      pairs.add((a, b))
    }
  }

  pairs.keys().sorted()
}

// The run disagrees with runs of two or more other loggers.
pub fn is_disputed_in(pairs: [(Run, Run)], run: Run) -> Bool {
  others =
    pairs.filter(((a, b)) => a == run or b == run).map(((a, b)) => if a == run { b } else { a })
  Set.of(others.map(other => other.logger)).size >= 2
}
