test "the radio reaches both ways, and doesn't wrap around the grid" {
  expect neighbors(:station, 1) == [:logger(1)]
  expect neighbors(:logger(3), 7) == [:station, :logger(6), :logger(4)]
  here = Address.logger(u32(each(1..=7)))
  expect neighbors(here, 7).all(there => neighbors(there, 7).has(here))
}

test "the seed decides the season" {
  plan = Plan { loggers: 4, days: 5 }
  expect simulate(plan) == simulate(plan)
  expect simulate(plan) != simulate(Plan { ..plan, seed: 2 })
}

test "every early reading reaches the station in the end" {
  season = simulate(Plan { seed: each(1, 2, 3), loggers: 8, days: 20, run_hours: 48, loss: 30 })
  arrived = Set.of(season.collected.filter_map(record => if record is :reading(reading) {
    reading.at
  } else {
    none
  }))

  early = season.true_times.filter((_, time) => time < season_start + 24h * 10)
  expect early.size > 1000
  expect early.all((at, _) => arrived.has(at))
}

expect simulate(Plan { days: 3, loss: 100 }).collected.is_empty()
