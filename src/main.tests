// Runs the real main on a simulated machine, for the tests in commands/, which go by subject.
import server/scenarios { CommandResult }

pub const ridge_log: Str = embed "../examples/ridge.log"

pub fn with_tool(scene: fn()) {
  scenarios.run(main, autostart: false, files: [("ridge.log", ridge_log)], scene)
}

pub fn refusal(message: Str) -> CommandResult {
  CommandResult { exit_code: 2, stderr: "hindsight: {message}\n" }
}

pub fn table_warning(contradictions: Int) -> Text {
  "hindsight: contradictions in this log: {contradictions}; leave out --csv to see them\n"
}
