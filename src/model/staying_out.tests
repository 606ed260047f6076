// Compares the report's line of cows that stay out with the model's marked expected milk.
import random
import /src/farms { now, simple_terms }
import /src/forecast { Forecast }
import /src/milk { Litres }
import /src/model { model_expected, names }
import /src/report { describe_outcome }
import ./drawn_farms { DrawnFarm, draw_plan_with_releases }

// Reads a figure of the report, such as the 20.9 of "20.9 L".
fn read_litres(text: Str) -> Litres { Litres.read(text) else panic("that's a volume") }

// Reads back what a plan's report says will stay out, and returns how many cows it names.
fn compare_staying_out(seed: u64) -> Size {
  var rng = random.new(seed)
  DrawnFarm { records, due, releases } = draw_plan_with_releases(edit rng)
  forecast = Forecast(records, simple_terms, now, next_collection: due, releases: releases)
  diverted = names.filter(_ => rng.below(3) == 0)
  lines = describe_outcome(forecast, forecast.outcome(diverted)).lines()

  var named = List<(Text, Litres)>()
  if not lines[3].is_empty() {
    list =
      lines[3].strip_prefix("Expected to stay out, because marked: ") else panic("no such line")
    for entry in list.split_text(", ") {
      (cow, rest) = entry.cut_text(" (")
      named.push((cow, read_litres(rest?.strip_suffix(" L)") else "")))
    }
  }

  marked = model_expected(records, due, releases).filter(milking => milking.withhold)
  expect named == marked.map(milking => (Text(milking.cow), Litres(milking.litres)))

  (_, total) = lines[2].cut_text("of which ")
  expect named.sum(entry => entry.1)
    == read_litres(total?.strip_suffix(" L is marked for withholding") else "")
  named.size
}

test "the cows that are named as staying out account for all the marked expected milk" (seed: u64) {
  _ = compare_staying_out(seed)
}

test "2,000 fixed plans name the cows that stay out: hundreds name none, and hundreds several" {
  var counts = List<Size>()
  for seed in 0..2000 { counts.push(compare_staying_out(u64(seed))) }
  expect counts.count(count => count == 0) > 200
  expect counts.count(count => count > 1) > 200
}
