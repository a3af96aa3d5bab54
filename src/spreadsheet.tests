import time
import ./logbook
import ./model { Sketch, log_text, sketch_log }
import ./printed { iso, printed_report, printed_table, section }

const exact_limits = "limits drift_ppm=0 delay_ms=0 fix_error_ms=0\n"

// The table's lines after its header.
fn printed_rows(log: Str) -> List<Text> { printed_table(log).lines()[1..].map(line => copy line) }

fn reported_readings(log: Str) -> List<Text> { section(printed_report(log), "Readings\n") }

fn seconds_of(date: Str) -> Int { (time.parse(date) else panic("it's a time")).seconds() }

// Picks a line of the report apart, as a user would have to without the table.
fn row_by_hand(line: Str) -> Text {
  words = line.words().list()
  ending = match words[2..] {
    [from, "to", to, ..] => {
      (earliest, latest) = (seconds_of(from), seconds_of(to))
      width = latest - earliest
      columns = line.split_text("  ")
      (status, chains) = (columns.get(4) else "dated", columns[3].words().list()[1..].join(" "))
      "{iso(earliest + width / 2)},{width.ceil_div(2)},{status},{chains}"
    }
    ["no", "date:", "its", "run", "is", "in", _, number] => ",,contradiction {number},"
    ["no", "date:", "no", "usable", ..] => ",,unanchored,"
    else => panic("there's no verdict in \"{line}\"")
  }

  "{words[0].replace("/", ",").replace("@", ",")},{words[1]},{ending}"
}

test "the table says what the report does of each reading, in order" (drawn: List<Sketch>) {
  log = log_text(sketch_log(drawn))
  expect printed_rows(log) == reported_readings(log).map(line => row_by_hand(line))
}

test "an odd width's middle is rounded down and its half up, even before 1970" {
  minute = "{each(1969, 2027)}-03-05T12:00"
  log = "{exact_limits}fix 1/1@0 {minute}:10.5Z\nreading 1/1@0 7\n"
  expect reported_readings(log) == ["1/1@0  7  {minute}:09Z to {minute}:12Z  chain 2"]
  expect printed_rows(log) == ["1,1,0,7,{minute}:10Z,2,dated,2"]
}

test "a value is quoted if it has a comma or a quote, and is otherwise left alone" {
  (value, cell) = each(
    ("23,9", `"23,9"`),
    (`2"`, `"2"""`),
    (`"wet"`, `"""wet"""`),
    ("24.1°", "24.1°"),
    ("=1+1", "=1+1"),
  )
  expect printed_rows("{exact_limits}reading 1/2@3 {value}\n") == ["1,2,3,{cell},,,unanchored,"]
}

test "a CSV reader gets back any value that a log can hold" (before: Text, after: Text) {
  text = "{exact_limits}reading 1/2@3 {before}{each("", ",", `"`)}{after}\n"
  log = logbook.parse(text) catch logbook.BadLine(_) { return }
  expect csv.rows(printed_rows(text)[0], ',')
    == [["1", "2", "3", log.readings[0].value, "", "", "unanchored", ""]]
}

test "a range that leaves the calendar keeps its whole width" {
  (fix, counter, middle) = each(
    ("9999-12-31T23:59:59Z", 10, "9999-12-31T23:59:59Z"),
    ("9999-12-31T23:59:59Z", 11, "after-year-9999"),
    ("0000-01-01T00:00:00Z", 10, "0000-01-01T00:00:00Z"),
    ("0000-01-01T00:00:00Z", 9, "before-year-0"),
  )
  expect printed_rows("{exact_limits}fix 1/1@10 {fix} error_ms=60000\nreading 1/1@{counter} 7\n")
    == ["1,1,{counter},7,{middle},61,dated,2"]
}

test "an error bar may be too wide for 64 bits" {
  // Each of these runs may have taken a million seconds for each of its four billion ticks.
  var log = "limits drift_ppm=999999 delay_ms=0 fix_error_ms=0\nfix 0/1@0 2027-01-01T00:00:00Z\n"
  for logger in 0..5000 {
    log.add("encounter {logger + 1}/1@0 heard {logger}/1@4294967295\n")
  }

  log.add("reading 5000/1@0 7\n")

  earliest = (i128(5000) * 4_294_967_295 * 500_000_250_000) / 1_000_000_000_000 - 5001 * 1_000_000
  latest = (i128(5000) * 4_294_967_296 + 1) * 1_000_000
  expect printed_rows(log)[0]
    .starts_with("5000,1,0,7,after-year-9999,{(latest - earliest + 1) / 2},dated,2>3>")
}
