// These tests run the real main on a simulated machine.
import server/scenarios { CommandResult, run_command }

fn with_tool(scene: fn()) { scenarios.run(main, autostart: false, scene) }

fn refusal(message: Str) -> CommandResult {
  CommandResult { exit_code: 2, stderr: "hindsight: {message}\n" }
}

test "a log that can't be read is refused" with scenarios {
  with_tool(() => {
    expect run_command("date x") == refusal("\"x\": no such file or folder")
    expect run_command(
      "date -",
      input: "limits drift_ppm=1 delay_ms=0 fix_error_ms=0\nfix 1/1@0 noon",
    ) == refusal("line 2: expected a time such as 2027-01-01T06:00:00Z")
  })
}
