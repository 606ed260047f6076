// Words a forecast for the farmer. Names come from files, so they're made safe for a terminal.
import printf { replace_control_chars }
import unicode
import ./buyer { Band }
import ./diversion { Advice, Diversion }
import ./forecast { Forecast, Outcome }
import ./grading { Grade, Window }
import ./herd { Estimate, Source }
import ./milk { Cow, Milking, cow_order }
import ./quality { Hundredths, Level, Measure }
import ./tank { Volumes }
import ./wording { litres, timestamp }

pub fn describe_outcome(forecast: Forecast, outcome: Outcome) -> Text {
  start = if forecast.last_collection is some(emptied) {
    timestamp(emptied)
  } else {
    "the first milking"
  }

  now = timestamp(forecast.now)
  milked = describe_volumes("Milked", outcome.milked)
  text = if forecast.next_collection is some(due) {
    expected = describe_volumes("Expected", outcome.expected)
    "Next tank: from {start} to {timestamp(due)}, expected after {now}\n{milked}\n{expected}\n"
      + "{describe_staying_out(forecast.staying_out())}\n"
  } else {
    "Next tank: from {start} to {now}\n{milked}\n\n"
  }

  grade = outcome.grade else return text + "There's no milk in the tank, so it has no band.\n"

  bands = forecast.grading.bands
  name = if grade.band is some(at) { band_name(bands[at]) } else { "none" }
  misses = bands[..grade.band else bands.size].map(band => describe_miss(band, grade))
  "{text}{measures_table(forecast, grade)}\nLikely band: {name}\n{misses.join("")}"
}

fn describe_volumes(label: Str, milk: Volumes) -> Text {
  "{label} {litres(milk.litres + milk.diverted)}: {litres(milk.litres)} in the tank and "
    + "{litres(milk.diverted)} diverted, of which {litres(milk.withheld)} is marked for withholding"
}

// Returns an empty text if no expected milk is marked.
fn describe_staying_out(marked: [Milking]) -> Text {
  if marked.is_empty() { return "" }
  cows = marked.map(milking => "{replace_control_chars(milking.cow)} ({litres(milking.litres)})")
  "Expected to stay out, because marked: {cows.join(", ")}\n"
}

fn measures_table(forecast: Forecast, grade: Grade) -> Text {
  var rows: List<List<Text>> = [["Measure", "Tank", "Rolling", "Average"]]
  for measure in Measure.all {
    rows.push([
      "{measure.name} ({unit(measure)})",
      number(measure, grade.tank.level(measure)),
      number(measure, grade.rolling.level(measure)),
      describe_window(forecast.grading.windows.get(measure)),
    ])
  }

  unicode.format_table(rows, [:left, :right, :right])
}

fn describe_window(window: Window) -> Text {
  used = window.past.size + 1
  wanted = window.rule.collections.with_noun("collection", "collections")
  span = if used < window.rule.collections { "only {used} of {wanted}" } else { wanted }
  "{window.rule.average.name.replace("_", " ")}, {span}"
}

fn describe_miss(band: Band, grade: Grade) -> Text {
  needs = Measure.all.filter_map(measure => {
    if band.allows(measure, grade.rolling.level(measure)) { return none }
    bound = if measure.more_is_better { "at least" } else { "at most" }
    "{measure.name} of {bound} {number(measure, try band.limit(measure))}"
  })

  "{band_name(band)} needs {needs.join(" and ")}.\n"
}

// Returns an empty text if the likely outcome leaves nothing to improve.
pub fn describe_advice(
  forecast: Forecast,
  likely: Outcome,
  advice: Advice,
  max_cows: Size,
) -> Text {
  var text =
    advice.diversions.map(diversion => describe_diversion(forecast, likely, diversion)).join("")
  if not advice.is_complete {
    text += "\nThe search was cut short, so it may have missed a list, or a cheaper one. "
      + "Raise --search-steps to look further.\n"
  } else if likely.grade is some(grade) and grade.band != 0 {
    if advice.diversions.all(diversion => diversion.band != 0) {
      goal = if advice.diversions.is_empty() {
        "a better band"
      } else {
        band_name(forecast.grading.bands[0])
      }

      text += "\nNo list of up to {max_cows.with_noun("sampled cow", "sampled cows")} reaches {goal}.\n"
    }
  }

  text
}

fn describe_diversion(forecast: Forecast, likely: Outcome, diversion: Diversion) -> Text {
  tank = diversion.outcome.tank
  grade = diversion.outcome.grade else panic("a diversion leaves milk in the tank")
  name = band_name(forecast.grading.bands[diversion.band])
  cows = diversion.cows.size.with_noun("cow", "cows")
  when = if forecast.next_collection is none { "" } else { " from now on" }

  header: List<Text> = ["Cow", "Milk", "Fat", "Protein", "Cells"]
  rows = diversion.cows.sorted_by(cow => cow_order(cow)).map(cow => cow_row(forecast, cow))
  averages =
    Measure.all.map(measure => "{measure.name} {number(measure, grade.rolling.level(measure))}")

  "\nTo reach {name}, divert {cows}{when} ({litres(likely.tank.litres - tank.litres)}):\n"
    + unicode.format_table([header] + rows, [:left, :right, :right, :right, :right])
    + "That leaves {litres(tank.litres)} in the tank, with rolling {averages.join(", ")}.\n"
}

fn cow_row(forecast: Forecast, cow: Cow) -> List<Text> {
  estimates = forecast.herd.get(cow) else panic("a suggested cow has been estimated")
  milk = forecast.divertable()
    .filter(milking => milking.cow == cow and not milking.withhold)
    .sum(milking => milking.litres)
  start: List<Text> = [cow, litres(milk)]
  start + Measure.all.map(measure => marked_number(measure, estimates.get(measure)))
}

fn marked_number(measure: Measure, estimate: Estimate) -> Text {
  number(measure, estimate.level) + match estimate.source {
    :fresh_sample(_) => ""
    :stale_sample(_) => " (stale)"
    :last_tank => " (no sample)"
  }
}

// Lists the cows to sample and counts the later records, or returns an empty text if there are
// none.
pub fn describe_doubts(forecast: Forecast) -> Text {
  var rows = List<List<Text>>()
  for cow, estimates in forecast.herd {
    for source, measures in Measure.all.group_by(measure => estimates.get(measure).source) {
      doubt = describe_doubt(source) else continue
      rows.push([cow, measures.map(measure => measure.name).join(", "), doubt])
    }
  }

  rows.sort_by(row => cow_order(row[0]))

  var text = ""
  if not rows.is_empty() {
    text += "\nCows to sample:\n{unicode.format_table(rows, [])}"
  }

  if forecast.future_records > 0 {
    records = forecast.future_records.with_noun("record", "records")
    text += "\nLeft out: {records} dated after {timestamp(forecast.now)}.\n"
  }

  text
}

fn describe_doubt(source: Source) -> Text? {
  match source {
    :fresh_sample(_) => none
    :stale_sample(taken) => "stale sample from {timestamp(taken)}"
    :last_tank => "no sample, so the last tank result stands in"
  }
}

// Returns an empty text if there are no warnings.
pub fn describe_warnings(forecast: Forecast) -> Text {
  if forecast.warnings.is_empty() { return "" }
  lines = forecast.warnings.map(warning => "{warning}")
  "\nCheck the records:\n{lines.join("\n")}\n"
}

fn band_name(band: Band) -> Text { replace_control_chars(band.name) }

table unit(measure: Measure) -> Str {
  :fat or :protein => "%"
  :cells           => "1000/mL"
}

fn number(measure: Measure, level: Level) -> Text {
  match measure {
    :fat | :protein => Hundredths.units(level).text()
    :cells => "{level}"
  }
}
