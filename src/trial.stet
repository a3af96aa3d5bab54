// Dates a simulated season from its log alone, and marks the result against the true times.
import ./dating { Dating }
import ./forest { Season }
import ./logbook

pub data Score {
  taken: Int,
  collected: Int,
  contradictions: Int,
  unanchored: Int = 0,
  contradicted: Int = 0,
  missed: Int = 0,          // dated readings whose true time is outside their range
  widths: List<i128> = [],  // of every dated reading's range, in seconds, from the narrowest
}

pub fn Score.of(season: Season) -> Score {
  log = logbook.parse(logbook.format(season.limits, season.collected)) catch _ {
    panic("the station's own log can be read")
  }

  dating = Dating.of(log)
  var score = Score {
    taken: season.true_times.size,
    collected: log.readings.size,
    contradictions: dating.contradictions.size,
  }

  for reading in log.readings {
    match dating.verdict(reading.at) {
      :dated(range) => {
        true_time = season.true_times.get(reading.at) else panic("each reading has a true time")
        is_inside = range.earliest * 1_000_000 <= true_time.micros() <= range.latest * 1_000_000
        if not is_inside { score.missed += 1 }
        score.widths.push(range.latest - range.earliest)
      }
      :unanchored => score.unanchored += 1
      :contradicted(_) => score.contradicted += 1
    }
  }

  score.widths.sort()
  score
}

pub fn Score.is_clean(self) -> Bool { @contradictions == 0 and @missed == 0 }

pub fn Score.report(self) -> Text {
  var text = """
    Readings taken: {@taken}
      still in the forest: {@taken - @collected}
      in unanchored runs: {@unanchored}
      in contradicted runs: {@contradicted}
      dated, with the true time inside the range: {@widths.size - @missed}
      dated, with the true time outside the range: {@missed}
    Contradictions: {@contradictions}

    """
  if @widths.last() is some(widest) {
    text.add("Width of a range: median {@widths[@widths.size / 2]} s, widest {widest} s\n")
  }

  text
}
