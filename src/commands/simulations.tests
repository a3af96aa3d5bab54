// The simulate and trial commands.
import time
import server/scenarios { CommandResult, run_command }
import ../forest { Plan }
import ../main { with_tool }
import ../printed { section }
import ../records { Stamp }

test "a simulated season can be dated, or tried against the truth" with scenarios {
  with_tool(() => {
    options = "--loggers 3 --days 5 --fix-hours 24"
    expect run_command("date -", input: run_command("simulate {options}").stdout).exit_code == 0
    outcome = run_command("trial {options}")
    expect outcome.exit_code == 0 and outcome.stdout.contains("outside the range: 0\n")
    expect run_command("trial {options} --bad-clocks 1").exit_code == 1
    expect run_command("trial {options} --bad-clocks 4").exit_code == 2
  })
}

test "the printed ranges of a simulated season hold the true times" (seed: u16) with scenarios {
  season =
    forest.simulate(Plan { seed, loggers: 4, days: 4, receivers: 4, fix_hours: 12, run_hours: 12 })
  options = "--seed {seed} --loggers 4 --days 4 --receivers 4 --fix-hours 12 --run-hours 12"
  with_tool(() => {
    log = run_command("simulate {options}").stdout
    outcome = run_command("date -", input: log)
    expect outcome.exit_code == 0

    rows = section(outcome.stdout, "Readings\n").map(row => row.words().map(word => copy word))
    expect rows.map(row => "reading {row[0]} {row[1]}")
      == log.lines().filter(line => line.starts_with("reading ")).map(line => copy line)

    for row in rows {
      [stamp, _, earliest, "to", latest, ..] = row else {
        expect row[2..].join(" ") == "no date: no usable chain of notes reaches a satellite fix"
        continue
      }

      at = Stamp.parse(stamp) else panic("a row begins with a stamp")
      true_time = season.true_times.get(at) else panic("each reading has a true time")
      expect time.parse(earliest) is some(from) and from <= true_time
      expect time.parse(latest) is some(to) and true_time <= to
    }
  })
}

test "a trial fails when a false fix that nothing contradicts makes ranges miss" with scenarios {
  expected = """
    Readings taken: 112
      still in the forest: 1
      lost on the way: 0
      in unanchored runs: 65
      in contradicted runs: 0
      dated, with the true time inside the range: 0
      dated, with the true time outside the range: 46
    Contradictions: 0
    Width of a range: median 8 s, widest 14 s

    """
  options = "--seed 2 --loggers 2 --days 3 --receivers 1 --fix-hours 48 --false-fixes 100"
  with_tool(() => {
    expect run_command("trial {options}") == CommandResult { exit_code: 1, stdout: expected }
  })
}

test "--state-clocks ends the same log with each bad clock's limit, in order" with scenarios {
  command = "simulate --days 2 --bad-clocks 3"
  lines = [6, 7, 9].map(logger => "clock {logger} drift_ppm=10152\n").join("")
  with_tool(() => {
    expect run_command("{command} --state-clocks")
      == CommandResult { stdout: run_command(command).stdout + lines }
  })
}

test "--state-clocks is refused only if a bad clock needs more than 999999" with scenarios {
  command = "{each("simulate", "trial")} --loggers 1 --receivers 1 --days 1"
  with_tool(() => {
    expect run_command("{command} --drift-ppm 979998 --bad-clocks 1 --state-clocks").exit_code == 0
    expect run_command("{command} --drift-ppm 999999 --state-clocks").exit_code == 0
    expect run_command("{command} --drift-ppm 999999 --bad-clocks 1").exit_code == 0

    refused = run_command("{command} --drift-ppm 979999 --bad-clocks 1 --state-clocks")
    expect refused.exit_code == 2
      and refused.stdout == ""
      and refused.stderr.contains("above 999999")
  })
}
