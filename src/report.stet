// Words a forecast for the farmer. Names come from files, so they're made safe for a terminal.
import printf { replace_control_chars }
import time
import unicode
import ./buyer { Band }
import ./forecast { Forecast, Outcome }
import ./grading { Grade, Window }
import ./herd { Source }
import ./milk { Litres }
import ./quality { Hundredths, Level, Measure }
import ./tank { Tank }

pub fn describe_outcome(forecast: Forecast, outcome: Outcome) -> Text {
  start = if forecast.last_collection is some(emptied) {
    timestamp(emptied)
  } else {
    "the first milking"
  }

  text =
    "Next tank: from {start} to {timestamp(forecast.now)}\n{describe_volumes(outcome.tank)}\n\n"
  grade = outcome.grade else return text + "There's no milk in the tank, so it has no band.\n"

  bands = forecast.grading.bands
  name = if grade.band is some(at) { band_name(bands[at]) } else { "none" }
  misses = bands[..grade.band else bands.size].map(band => describe_miss(band, grade))
  "{text}{measures_table(forecast, grade)}\nLikely band: {name}\n{misses.join("")}"
}

fn describe_volumes(tank: Tank) -> Text {
  "Milked {litres(tank.litres + tank.diverted)}: {litres(tank.litres)} in the tank and "
    + "{litres(tank.diverted)} diverted, of which {litres(tank.withheld)} is marked for withholding"
}

fn measures_table(forecast: Forecast, grade: Grade) -> Text {
  var rows: List<List<Text>> = [["Measure", "Tank", "Rolling", "Average"]]
  for measure in Measure.all {
    rows.push([
      "{measure.name} ({unit(measure)})",
      number(measure, grade.tank.level(measure)),
      number(measure, grade.rolling.level(measure)),
      describe_window(forecast.grading.windows.get(measure)),
    ])
  }

  unicode.format_table(rows, [:left, :right, :right])
}

fn describe_window(window: Window) -> Text {
  used = window.past.size + 1
  wanted = window.rule.collections.with_noun("collection", "collections")
  span = if used < window.rule.collections { "only {used} of {wanted}" } else { wanted }
  "{window.rule.average.name.replace("_", " ")}, {span}"
}

fn describe_miss(band: Band, grade: Grade) -> Text {
  needs = Measure.all.filter_map(measure => {
    if band.allows(measure, grade.rolling.level(measure)) { return none }
    bound = if measure.more_is_better { "at least" } else { "at most" }
    "{measure.name} of {bound} {number(measure, try band.limit(measure))}"
  })

  "{band_name(band)} needs {needs.join(" and ")}.\n"
}

// Lists what makes the forecast less sure, or returns an empty text.
pub fn describe_doubts(forecast: Forecast) -> Text {
  var rows = List<List<Text>>()
  for cow, estimates in forecast.herd {
    for source, measures in Measure.all.group_by(measure => estimates.get(measure).source) {
      doubt = describe_doubt(source) else continue
      rows.push([cow, measures.map(measure => measure.name).join(", "), doubt])
    }
  }

  rows.sort_by(row => (row[0].size, row[0][..]))  // Shorter first puts cow 9 before cow 10.

  var text = ""
  if not rows.is_empty() {
    text += "\nCows to sample:\n{unicode.format_table(rows, [])}"
  }

  if forecast.future_records > 0 {
    records = forecast.future_records.with_noun("record", "records")
    text += "\nLeft out: {records} dated after {timestamp(forecast.now)}.\n"
  }

  text
}

fn describe_doubt(source: Source) -> Text? {
  match source {
    :fresh_sample(_) => none
    :stale_sample(taken) => "stale sample from {time.date(taken)}"
    :last_tank => "no sample, so the last tank result stands in"
  }
}

pub fn timestamp(moment: Moment) -> Text { "{time.Timestamp.of(moment)}" }

fn band_name(band: Band) -> Text { replace_control_chars(band.name) }

fn litres(volume: Litres) -> Text { "{volume.text().without_trailing_zeros()} L" }

table unit(measure: Measure) -> Str {
  :fat or :protein => "%"
  :cells           => "1000/mL"
}

fn number(measure: Measure, level: Level) -> Text {
  match measure {
    :fat | :protein => Hundredths.units(level).text()
    :cells => "{level}"
  }
}
