// The readings as a CSV table, with a time and an error bar for each.
import csv
import io
import ./dating { Dating, Verdict }
import ./logbook { Logbook }
import ./output { write_lines }
import ./records { Reading }
import ./wording { format_chains, format_date }

const header = "logger,boot,counter,value,time,plus_minus_s,status,chains\n"

pub fn write(log: Logbook, dating: Dating, add: fn([u8]) fails io.Error) {
  proved require identical(dating.log, log)

  add(header)
  write_lines(log.readings, add, reading => format_row(reading, dating.verdict(reading.at)))
}

fn format_row(reading: Reading, verdict: Verdict) -> Text {
  // A writer that's for people would alter a value that looks like a formula.
  var writer = csv.Writer.for_programs(',', line_ending: :lf)
  writer.write_row(reading_cells(reading) + verdict_cells(verdict))
  writer.take_text()
}

fn reading_cells(reading: Reading) -> List<Text> {
  at = reading.at
  ["{at.run.logger}", "{at.run.boot}", "{at.counter}", reading.value]
}

fn verdict_cells(verdict: Verdict) -> List<Text> {
  match verdict {
    :dated(range, doubt) => {
      bar = range.error_bar()
      status = doubt?.mark else "dated"
      [format_date(bar.middle), "{bar.plus_minus}", status, format_chains(range).join(" and ")]
    }
    :unanchored => ["", "", "unanchored", ""]
    :set_aside(number) => ["", "", "contradiction {number}", ""]
  }
}
