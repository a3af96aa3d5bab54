import ./chain { BootOrder }
import ./logbook { CitedNote }
import ./records { Defaults, Fix }

const exact = Limits { defaults: Defaults { drift_ppm: 0, delay_ms: 0, fix_error_ms: 0 } }
const ridge = Run { logger: 1, boot: 1 }

fn fix_at(counter: u32, seconds: i32) -> CitedNote {
  CitedNote {
    line: 2,
    note: :fix(Fix { at: ridge.at(counter), time: Moment.from_seconds(seconds) }),
  }
}

test "a range is rounded outward, on either side of 1970" {
  seconds: i32 = each(-5000, 5000)
  fix = fix_at(9, seconds)
  limits = Limits { defaults: Defaults { ..exact.defaults, fix_error_ms: 1 } }
  range = DateRange.of(ridge.at(9), [:backward(fix)], [:forward(fix)], limits)
  expect range?.earliest == i128(seconds - 2) and range?.latest == i128(seconds + 2)
}

test "one boot's fix doesn't date another" {
  fix = fix_at(9, 5000)
  expect DateRange.of(Run { ..ridge, boot: 2 }.at(9), [:backward(fix)], [:forward(fix)], exact)
    is none
}

test "nor does the order of boots" {
  fix = fix_at(9, 5000)
  at = Run { ..ridge, boot: each(0, 2) }.at(0)
  own_fix = CitedNote { line: 3, note: :fix(Fix { at, time: Moment.epoch() }) }
  expect DateRange.of(at, [:backward(own_fix)], [:forward(own_fix)], exact) is not none

  // These chains do join up.
  range = if at.run.boot > ridge.boot {
    reboot = Link.reboot(BootOrder { later: at, earlier: ridge.at(9) })
    DateRange.of(at, [reboot, :backward(fix)], [:forward(own_fix)], exact)
  } else {
    reboot = Link.reboot(BootOrder { later: ridge.at(9), earlier: at })
    DateRange.of(at, [:backward(own_fix)], [:forward(fix), reboot], exact)
  }

  expect range is none
}

fn two_fixes(seconds_apart: i32) -> List<Link> {
  [:forward(fix_at(0, 0)), :clock(ridge, 0, 100), :backward(fix_at(100, seconds_apart))]
}

test "fixes contradict each other only when a tick can't explain the gap" {
  expect Contradiction.of(two_fixes(101), exact) is none
  expect Contradiction.of(two_fixes(102), exact)?.excess_picos == i128(1_000_000_000_000)
  expect Contradiction.of(two_fixes(102), exact)?.runs() == Set.of([ridge])
  expect Contradiction.of(two_fixes(102)[1..], exact) is none
}
