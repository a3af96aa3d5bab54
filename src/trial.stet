// Dates a simulated season from its log alone, and marks the result against the true times.
import ./dating { Dating }
import ./forest { Season }
import ./logbook
import ./records { Record, Stamp }

pub data Score {
  taken: Int,
  collected: Int,
  waiting: Int,  // readings that haven't reached the station, and that some logger still holds
  lost: Int,     // readings that are nowhere
  contradictions: Int,
  unanchored: Int = 0,
  set_aside: Int = 0,
  missed: Int = 0,          // dated readings whose true time is outside their range
  widths: List<i128> = [],  // of every dated reading's range, in seconds, from the narrowest
}

pub fn Score.of(season: Season) -> Score {
  log = logbook.parse(season.log()) catch _ { panic("the station's own log can be read") }

  collected = Set.of(log.readings.map(reading => reading.at))
  held = Set.of(season.waiting.filter_map(reading_stamp))
  absent = season.true_times.keys().filter(at => not collected.has(at))

  dating = Dating.of(log)
  var score = Score {
    taken: season.true_times.size,
    collected: log.readings.size,
    waiting: absent.count(at => held.has(at)),
    lost: absent.count(at => not held.has(at)),
    contradictions: dating.contradictions.size,
  }

  for reading in log.readings {
    match dating.verdict(reading.at) {
      :dated(range, _) => {
        true_time = season.true_times.get(reading.at) else panic("each reading has a true time")
        is_inside = range.earliest * 1_000_000 <= true_time.micros() <= range.latest * 1_000_000
        if not is_inside { score.missed += 1 }
        score.widths.push(range.latest - range.earliest)
      }
      :unanchored => score.unanchored += 1
      :set_aside(_) => score.set_aside += 1
    }
  }

  score.widths.sort()
  score
}

fn reading_stamp(record: Record) -> Stamp? {
  if record is :reading(reading) { reading.at } else { none }
}

pub fn Score.is_clean(self) -> Bool { @contradictions == 0 and @missed == 0 and @lost == 0 }

pub fn Score.report(self) -> Text {
  var text = """
    Readings taken: {@taken}
      still in the forest: {@waiting}
      lost on the way: {@lost}
      in unanchored runs: {@unanchored}
      in contradicted runs: {@set_aside}
      dated, with the true time inside the range: {@widths.size - @missed}
      dated, with the true time outside the range: {@missed}
    Contradictions: {@contradictions}

    """
  if @widths.last() is some(widest) {
    text.add("Width of a range: median {@widths[@widths.size / 2]} s, widest {widest} s\n")
  }

  text
}
