// These tests follow a generated log's explanations by hand, with the model's arithmetic.
import ./logbook
import ./model { Sketch, log_text, model_epoch, one_second, sketch_log, slow_tick, stamp_in }
import ./printed { iso, printed_report, section, take_step }

type End = earliest | latest

// Checks each step from a fix to the slot, and returns the bound that they come to.
fn End.follow(self, sketches: [Sketch], output: Str, slot: Int) -> Int {
  var at = model_epoch, picos = 0
  for line in section(output, "The {@name} that each counter was reached") {
    words = line.words().list()
    step = words[2..].join(" ")
    (out, some(back)) = take_step(sketches, step, at) else panic("\"{step}\" doesn't follow")
    at = out.to
    picos += if self is :earliest { -back } else { out.most }
    seconds = if self is :earliest {
      picos.floor_div(one_second)
    } else {
      picos.ceil_div(one_second)
    }

    expect words[0] == iso(seconds) and words[1] == "{stamp_in(at)}"
  }

  expect at == slot
  picos
}

test "an explanation agrees with the report, and its steps add up to its range" (
  drawn: List<Sketch>,
) {
  sketches = sketch_log(drawn)
  log = logbook.parse(log_text(sketches))
  dating = Dating.of(log)
  printed = printed_report(log_text(sketches))

  count = dating.contradictions.size
  ending = if count == 0 {
    ""
  } else {
    "\nContradictions in this log: {count}. A fault that only their runs could expose may remain.\n"
  }

  for slot in 0..model_epoch {
    whole = explain(dating, stamp_in(slot))
    output = whole.strip_suffix(ending) else panic("it ends with the number of contradictions")
    verdict = output.lines()[0].strip_prefix("{stamp_in(slot)}  ") else panic("the stamp is first")
    reading =
      log.readings.first_where(first => first.at == stamp_in(slot)) else panic("each slot has one")
    expect printed.contains("\n  {reading.at}  {reading.value}  {verdict}\n")

    if verdict.strip_prefix("no date: its run is in contradiction ") is some(number) {
      (_, some(details)) = output.cut_text("\n\n") else panic("the contradiction is given")
      expect details.starts_with("Contradiction {number}: ") and printed.contains("\n{details}\n")
    } else if verdict.starts_with("no date") {
      expect output.lines().size == 1
    } else {
      earliest = End.earliest.follow(sketches, output, slot).floor_div(one_second)
      latest =
        (End.latest.follow(sketches, output, slot) + slow_tick(sketches, slot)).ceil_div(one_second)
      expect verdict.starts_with("{iso(earliest)} to {iso(latest)}  ")
    }
  }
}
