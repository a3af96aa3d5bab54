// A simulated logger's clock, whose rate wanders as the temperature changes.
import random { Rng }
import ./records { Counter, DriftPpm }
import ./truth { is_within_drift }

// The lengths that one count may have, in microseconds.
pub data TickRange { shortest: Int, longest: Int } where 0 < shortest <= longest

pub fn TickRange.within(drift_ppm: DriftPpm) -> TickRange {
  TickRange {
    shortest: 1_000_000_000_000.ceil_div(1_000_000 + drift_ppm),
    longest: 1_000_000_000_000 / (1_000_000 - drift_ppm),
  }
}

// One percent faster than the limit allows.
pub fn TickRange.beyond(drift_ppm: DriftPpm) -> TickRange {
  length = TickRange.within(drift_ppm).shortest * 99 / 100
  TickRange { shortest: length, longest: length }
}

// The least limit that a bad clock keeps, or none if it's twice as fast as it should be.
pub fn bad_clock_drift(drift_ppm: DriftPpm) -> DriftPpm? {
  claim every limit: DriftPpm {
    is_within_drift(limit, 1, TickRange.beyond(drift_ppm).shortest)
      == (result is some(least) and limit >= least)
  }

  DriftPpm.of(1_000_000_000_000.ceil_div(TickRange.beyond(drift_ppm).shortest) - 1_000_000)
}

// Half of all draws are at the very limit, where a range is likeliest to miss.
fn TickRange.draw(self, edit rng: Rng) -> Int {
  match rng.below(4) {
    0 => @shortest
    1 => @longest
    else => rng.between(@shortest, @longest)
  }
}

// The clock reached `counter` at `reached_at`, and has had one rate since.
pub type Crystal { range: TickRange, tick_micros: Int, counter: Counter, reached_at: Moment }
  claim @range.shortest <= @tick_micros <= @range.longest

pub fn Crystal.start(now: Moment, range: TickRange, edit rng: Rng) -> Crystal {
  Crystal { range, tick_micros: range.draw(edit rng), counter: 0, reached_at: now }
}

pub fn Crystal.counter_at(self, now: Moment) -> Counter {
  u32((now - @reached_at).micros() / @tick_micros + @counter)
}

// Some moment at which the clock will show this value, if it keeps its rate.
pub fn Crystal.moment_showing(self, counter: Int, edit rng: Rng) -> Moment {
  @reached_at + 1us * ((counter - @counter) * @tick_micros + rng.below(@tick_micros))
}

pub fn Crystal.change_rate(edit self, now: Moment, edit rng: Rng) {
  // The past stays as it was: the clock is still in the tick that it was in.
  claim @counter == old @counter_at(now) and (now - @reached_at).micros() < @tick_micros

  counter = @counter_at(now)
  @reached_at += 1us * (Int(counter - @counter) * @tick_micros)
  @counter = counter
  passed_micros = (now - @reached_at).micros()
  @tick_micros = max(@range.draw(edit rng), passed_micros + 1)
}

test "a wandering clock keeps its limit" (drift_ppm: DriftPpm, seed: u32, pauses: List<u16>) {
  var rng = random.new(seed), seconds = 0
  var crystal = Crystal.start(Moment.epoch(), TickRange.within(drift_ppm), edit rng)
  for pause in pauses {
    seconds += pause
    crystal.change_rate(Moment.from_seconds(seconds), edit rng)
    counter = crystal.counter_at(Moment.from_seconds(seconds))
    expect counter >= seconds * (1_000_000 - drift_ppm) / 1_000_000
    expect counter <= seconds * (1_000_000 + drift_ppm) / 1_000_000
    expect crystal.counter_at(crystal.moment_showing(counter + 5, edit rng)) == counter + 5
  }
}

test "a clock that speeds up late in a long tick has its next wake still ahead" {
  range = TickRange.within(998_500)
  var rng = random.new(u64(each(0..20)))
  var crystal = Crystal {
    range,
    tick_micros: range.longest,
    counter: 0,
    reached_at: Moment.epoch(),
  }

  now = Moment.from_seconds(600)
  expect crystal.counter_at(now) == 0
  crystal.change_rate(now, edit rng)
  expect crystal.moment_showing(900, edit rng) > now
}
