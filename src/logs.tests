// A helper for tests that write a small log by hand.
import ./logbook { Logbook }

// Takes limits such as "drift_ppm=50 delay_ms=200", and allows fixes no error. They're on line 1,
// so the first of the other lines is line 2.
pub fn log_of(limits: Str, lines: [Str]) -> Logbook {
  logbook.parse("limits {limits} fix_error_ms=0\n{lines.join("\n")}\n")
}
