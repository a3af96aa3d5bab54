import ./forest { Plan, simulate }
import ./records { Defaults, DriftPpm, Fix, Reading, Run }

const small = Plan { loggers: 5, days: 6, fix_hours: 24, run_hours: 20 }

test "with clocks inside any limit, every range holds its true time" (
  seed: u64,
  drift_ppm: DriftPpm,
) {
  expect Score.of(simulate(Plan { ..small, seed, drift_ppm })).is_clean()
}

test "over months, nearly every reading is dated, most of them to a couple of minutes" {
  score = Score.of(simulate(Plan { seed: each(1, 2, 3) }))
  expect score.is_clean() and score.unanchored > 0
  expect score.widths.size * 100 > score.taken * 98
  expect score.widths[score.widths.size / 2] < 120
}

test "with no satellite receiver, nothing is dated" {
  score = Score.of(simulate(Plan { ..small, receivers: 0 }))
  expect score.collected > 0 and score.unanchored == score.collected
}

test "bad clocks and false fixes are reported" {
  seeded = Plan { ..small, seed: each(1, 2, 3) }
  plan = each(Plan { ..seeded, bad_clocks: 1 }, Plan { ..seeded, fix_hours: 1, false_fixes: 50 })
  score = Score.of(simulate(plan))
  expect score.contradictions > 0 and score.set_aside > 0
}

// Above this, a bad clock's limit can't be stated, and the plan is refused.
type StatableDrift = Int where 0 <= it <= 979_998

test "with the bad clocks stated, nothing is set aside and no range misses" (
  seed: u64,
  any_drift: StatableDrift,
) {
  plan = Plan { ..small, seed, drift_ppm: each(50, any_drift), bad_clocks: 3, state_clocks: true }
  expect Score.of(simulate(plan)).is_clean()
}

test "over months, stating the bad clocks gets nearly every reading back" {
  score = Score.of(simulate(Plan { seed: each(1, 2, 11), bad_clocks: 3, state_clocks: true }))
  expect score.is_clean() and score.widths.size * 100 > score.taken * 98
}

test "a bad clock whose neighbors are all set aside spoils no date" {
  expect Score.of(simulate(Plan { seed: 11, bad_clocks: 1 })).missed == 0
}

test "one fix that's a day off is caught, and spoils no date" {
  var season = simulate(Plan { seed: u64(each(1..=20)), loggers: 8, days: 20, fix_hours: 48 })
  index = season.collected.find_last_where(record => record is :note(:fix(_))) else panic("no fix")
  if edit season.collected[index] is :note(:fix(fix)) { fix.time += each(24h, -24h) }
  score = Score.of(season)
  expect score.contradictions == 1 and score.missed == 0
  expect score.widths.size > score.set_aside
}

test "a true time outside its range is counted" {
  var season = simulate(small)
  shift = each(1h, -1h)
  for _, edit true_time in season.true_times { true_time += shift }
  score = Score.of(season)
  expect score.missed > 0 and score.missed == score.widths.size
  expect score.contradictions == 0 and not score.is_clean()
}

const first_stamp = Run { logger: 1, boot: 1 }.at(0)

// Its one reading is dated to within a second of the epoch.
fn season_with_reading_at(true_time: Moment) -> Season {
  Season {
    defaults: Defaults { drift_ppm: 0, delay_ms: 0, fix_error_ms: 0 },
    collected: [
      :reading(Reading { at: first_stamp, value: "20" }),
      :note(:fix(Fix { at: first_stamp, time: Moment.epoch() })),
    ],
    waiting: [],
    true_times: Map.of_pairs([(first_stamp, true_time)]),
  }
}

test "one range that misses by a microsecond fails the trial" {
  side = each(-1, 1)
  end = Moment.from_seconds(side)
  expect Score.of(season_with_reading_at(end)).is_clean()
  expect not Score.of(season_with_reading_at(end + 1us * side)).is_clean()
}

test "a reading is still in the forest if a logger holds it, and is otherwise lost" {
  var season = season_with_reading_at(Moment.epoch())
  reading = season.collected[0]

  // Its receipt is on the way, so both have it.
  season.waiting = [reading]
  expect Score.of(season) is Score { collected: 1, waiting: 0, lost: 0, .. }

  season.collected.remove(0)
  season.waiting = [reading, reading]
  expect Score.of(season) is Score { collected: 0, waiting: 1, lost: 0, .. }
  expect Score.of(season).is_clean()

  season.waiting = []
  expect Score.of(season).report().contains("forest: 0\n  lost on the way: 1\n")
  expect not Score.of(season).is_clean()
}

test "no reading is lost, however bad the radio and the power are" (seed: u64) {
  plan = Plan { ..small, seed, loss: each(0, 60, 90, 100), run_hours: each(1, 20) }
  score = Score.of(simulate(plan))
  expect score.lost == 0 and score.collected + score.waiting == score.taken
}
