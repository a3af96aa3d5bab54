import ./records { CitedDrift, Encounter }

const limits = Limits { defaults: Defaults { drift_ppm: 100, delay_ms: 200, fix_error_ms: 10 } }
const ridge = Run { logger: 1, boot: 1 }
const creek = Run { logger: 2, boot: 1 }

const fix = CitedNote {
  line: 2,
  note: :fix(Fix { at: ridge.at(0), time: Moment.from_seconds(5000) }),
}

const encounter = CitedNote {
  line: 3,
  note: :encounter(Encounter { heard: creek.at(7), sent: ridge.at(1000) }),
}

expect shortest_tick(100) == 999_900_009_999 and longest_tick(100) == 1_000_100_010_002

test "a chain adds up the drift, the delay, the fix's error and the ticks" {
  out: List<Link> = [:forward(fix), :clock(ridge, 0, 1000), :forward(encounter)]
  expect total_bound(out, :epoch, :tick(creek.at(7)), limits)
    == i128(5_000_010_000_000_000 + 1_000_100_010_002_000 + 1_200_100_010_002)

  back: List<Link> = [:backward(encounter), :clock(ridge, 1000, 0), :backward(fix)]
  expect total_bound(back, :tick(creek.at(7)), :epoch, limits)
    == i128(1_000_100_010_002 - 999_900_009_999_000 - 4_998_989_899_989_998)
}

test "links that don't join bound nothing" {
  rebooted = Run { ..ridge, boot: 2 }
  across_boots: List<Link> = [:forward(fix), :clock(rebooted, 0, 9)]
  expect total_bound(across_boots, :epoch, :tick(rebooted.at(9)), limits) is none
  expect total_bound([], :epoch, :tick(ridge.at(0)), limits) is none
}

test "each end of an encounter has its own run's tick" {
  var own = copy limits
  own.clocks[:logger(creek.logger)] = CitedDrift { line: 4, drift_ppm: 750_000 }
  expect Link.backward(encounter).bound(own) == 4_000_000_000_000
  expect Link.forward(encounter).bound(own) == Link.forward(encounter).bound(limits)

  own.clocks[:run(creek)] = CitedDrift { line: 5, drift_ppm: 0 }
  own.clocks[:run(ridge)] = CitedDrift { line: 6, drift_ppm: 500_000 }
  expect Link.backward(encounter).bound(own) == 1_000_000_000_000
  expect Link.forward(encounter).bound(own) == 2_200_000_000_000
}
