// The words for dates, chains and contradictions, which the report, the table and `explain` share.
import time
import ./chain { Link, cited_lines, picos_per_micro }
import ./dating { Verdict }
import ./evidence { Contradiction, DateRange }
import ./logbook { format_note }
import ./records { Limits }

const micros_per_second = 1_000_000

pub fn describe_verdict(verdict: Verdict) -> Text {
  match verdict {
    :dated(range, doubt) => {
      dates = "{format_date(range.earliest)} to {format_date(range.latest)}"
      chains = format_chains(range)
      label = if chains.size == 1 { "chain" } else { "chains" }
      ending = if doubt is some(cause) { "  {cause.mark}" } else { "" }
      "{dates}  {label} {chains.join(" and ")}{ending}"
    }
    :unanchored => "no date: no usable chain of notes reaches a satellite fix"
    :set_aside(number) => "no date: its run is in contradiction {number}"
  }
}

// The earliest time's chain and then the latest's, or just one if they cite the same lines.
pub fn format_chains(range: DateRange) -> List<Text> {
  earliest = format_lines(range.earliest_chain.reversed())
  latest = format_lines(range.latest_chain)
  if earliest == latest { [latest] } else { [earliest, latest] }
}

fn format_lines(links: [Link]) -> Text {
  var text = ""
  for index, line in cited_lines(links) {
    if index > 0 { text.push('>') }
    text.add_int(line)
  }

  text
}

pub fn describe_contradiction(number: Int, contradiction: Contradiction, limits: Limits) -> Text {
  excess = format_seconds(contradiction.excess_picos)
  var text = "Contradiction {number}: these disagree by {excess} s more than the limits allow\n"
  for link in contradiction.links { text.add("  {describe_link(link, limits)}\n") }
  text
}

pub fn describe_link(link: Link, limits: Limits) -> Text {
  match link {
    :clock(run, from, to) => {
      counted = "the clock of {run} counted from {min(from, to)} to {max(from, to)}"
      clock = limits.clock_of(run) else return counted
      "{counted}, within {clock.drift_ppm} ppm by line {clock.line}"
    }
    :forward(cited) | :backward(cited) => "line {cited.line}: {format_note(cited.note)}"
    :reboot(order) => "{order.later.run} booted after {order.earlier}"
  }
}

// Rounds up to a microsecond, so that no contradiction is said to be out by nothing.
fn format_seconds(picos: i128) -> Text {
  require picos >= 0

  micros = (picos + picos_per_micro - 1) / picos_per_micro
  "{micros / micros_per_second}.{Int(micros % micros_per_second).zero_pad(6)}".without_trailing_zeros()
}

// A few runs with huge counters can take a bound beyond the years that a date can show.
pub fn format_date(seconds: i128) -> Text {
  if seconds * 1000 < time.min_millis { return "before-year-0" }
  if seconds * 1000 > time.max_millis { return "after-year-9999" }
  "{time.Timestamp.of(Moment.from_seconds(Int(seconds)))}"
}

expect format_seconds(10_000_000_000_000) == "10" and format_seconds(1) == "0.000001"
expect format_date(253_402_300_799) == "9999-12-31T23:59:59Z"
expect format_date(253_402_300_800) == "after-year-9999"
expect format_date(-62_167_219_200) == "0000-01-01T00:00:00Z"
expect format_date(-62_167_219_201) == "before-year-0"
