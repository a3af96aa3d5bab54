// Helpers for tests that read what the program prints.
import time
import ./dating { Dating }
import ./logbook
import ./model { Bound, Sketch, clock_bound, governing, model_epoch, stamp_in }
import ./report
import ./spreadsheet

type Output = report | csv

fn printed(output: Output, text: Str) -> Text {
  log = logbook.parse(text)
  dating = Dating.of(log)
  var bytes = List<u8>()
  match output {
    :report => report.write(log, dating, piece => bytes.extend(piece))
    :csv => spreadsheet.write(log, dating, piece => bytes.extend(piece))
  }

  bytes.into_text() else panic("what's printed is text")
}

pub fn printed_report(log: Str) -> Text { printed(:report, log) }
pub fn printed_table(log: Str) -> Text { printed(:csv, log) }

pub fn iso(seconds: Int) -> Text { "{time.Timestamp.of(Moment.from_seconds(seconds))}" }

// The indented lines under the heading that begins with these words.
pub fn section(output: Str, heading: Str) -> List<Text> {
  part = output.split_text("\n\n").first_where(part => part.starts_with(heading)) else return []
  part.lines()[1..].map(line => copy (line.strip_prefix("  ") else panic("it's indented")))
}

// Where a printed step leads from this slot, and the bounds there and back.
pub fn take_step(sketches: [Sketch], step: Str, from: Int) -> (Bound, Int?)? {
  if step.cut(':') is (label, some(note)) and label.strip_prefix("line ") is some(number) {
    sketch = sketches[(try number.to_int()) - 1]
    if note != " {sketch.text()}" { return none }
    out = try sketch.bounds(sketches).first_where(bound => bound.from == from)
    return (out, sketch.bounds(sketches).first_where(bound => bound.to == from)?.most)
  }

  if from == model_epoch { return none }
  here = stamp_in(from)
  citation =
    governing(sketches, from).map(((line, drift)) => ", within {drift} ppm by line {line}") else ""
  for to in 0..model_epoch {
    there = stamp_in(to)
    counters = "{min(here.counter, there.counter)} to {max(here.counter, there.counter)}"
    if there.run == here.run
        and step == "the clock of {here.run} counted from {counters}{citation}" {
      return (clock_bound(sketches, from, to), clock_bound(sketches, to, from).most)
    }

    is_earlier_boot = there.run.logger == here.run.logger and there.run.boot < here.run.boot
    if is_earlier_boot and step == "{here.run} booted after {there}" {
      return (Bound { from, to, most: 0 }, none)
    }
  }

  none
}
