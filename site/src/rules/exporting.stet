// The depth profiles as CSV, for a remaining-strength calculation elsewhere.
import csv
import ./assessment { Feature }
import ./lengths { Length }
import ./pipe { Pipe }
import ./profiles { Wall }

table certainty(wall: Wall) -> Str {
  :exactly(_) => "measured"
  :at_most(_) => "at most"
  :unknown    => "unknown"
}

fn blank_if_none(reading: Length?) -> Text { reading.map(it => lengths.write(it)) else "" }

pub fn profiles_csv(features: [Feature], pipe: Pipe) -> Text {
  unit = pipe.unit.symbol
  var out = csv.Writer.for_programs(',')
  out.write_row([
    "group",
    "from_{unit}",
    "to_{unit}",
    "thinnest_{unit}",
    "certainty",
    "doubtful_{unit}",
  ])
  for feature in features {
    for station in feature.profile {
      (span, measure) = (pipe.column_span(station.column), station.measure)
      out.write_row([
        feature.name(),
        lengths.write(span.start),
        lengths.write(span.end),
        blank_if_none(measure.wall.reading()),
        certainty(measure.wall),
        blank_if_none(measure.thinner_doubtful),
      ])
    }
  }

  out.take_text()
}
