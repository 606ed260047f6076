// Runs the search and the report on farms whose values go to the ends of their ranges, which the
// model's floats couldn't follow. The claims say nothing of a call that panics, or of a list that's
// missed, so these look for both. The reference is Forecast.outcome, which is proved.
import random { Rng }
import ./average { Average }
import ./buyer { Band, Rule, Terms }
import ./diversion { suggest }
import ./every_list { every_list }
import ./farms { hour, now }
import ./forecast { Forecast }
import ./milk { Collection, Cow, Milking, Sample, Volume }
import ./quality { ByMeasure, CellCount, Percent, Readings }
import ./report
import ./snapshot { Records }

const names: List<Cow> = ["a", "b", "c", "d", "e"]
const volumes: List<Volume> = [0.001, 0.002, 12, 999_999.999, 1_000_000]
const percents: List<Percent> = [0.01, 0.02, 4.40, 99.99, 100]
const counts: List<CellCount> = [1, 2, 200, 999_999, 1_000_000]

fn pick<T: Copy>(edit rng: Rng, choices: [T]) -> T { choices[rng.below(choices.size)] }

fn extreme_readings(edit rng: Rng) -> Readings {
  Readings {
    fat: pick(edit rng, percents),
    protein: pick(edit rng, percents),
    cells: pick(edit rng, counts),
  }
}

fn extreme_rule(edit rng: Rng) -> Rule {
  Rule {
    average: pick(edit rng, Average.all),
    collections: pick(edit rng, [1, 2, Int.max_value()]),
  }
}

// Every cow has a sample, so any of them may be suggested.
fn extreme_records(edit rng: Rng) -> Records {
  var records = Records { milkings: [], samples: [], collections: [] }
  for day in 0..rng.below(4) {
    litres = pick(edit rng, volumes)
    readings = extreme_readings(edit rng)
    records.collections.push(Collection { time: hour(-24 * day), litres, readings })
  }

  for cow in names {
    records.samples.push(Sample { cow, time: hour(0), readings: extreme_readings(edit rng) })
    for round in 1..=rng.below(4) {
      litres: Volume = if rng.below(8) == 0 { 0 } else { pick(edit rng, volumes) }
      records.milkings.push(Milking { cow, time: hour(round), litres, withhold: rng.below(8) == 0 })
    }
  }

  records
}

// Some cows were milked just now, and are expected to give up to a million litres in 12 hours.
// What's in the tank is their milk of up to three days, or else nothing.
fn add_fresh_milkings(edit rng: Rng, edit records: Records) {
  for cow in names {
    if rng.below(5) == 0 { continue }
    litres = pick(edit rng, volumes)
    records.milkings.push(Milking { cow, time: now, litres, withhold: rng.below(8) == 0 })
  }

  if rng.below(2) == 0 {
    records.collections.push(Collection { time: now, litres: 12, readings: Readings {} })
  }
}

// Returns whether there was a list to find.
fn check_search(seed: u64, next_collection: Moment? = none) -> Bool {
  var rng = random.new(seed)
  var records = extreme_records(edit rng)
  if next_collection is not none { add_fresh_milkings(edit rng, edit records) }

  averaging = ByMeasure {
    fat: extreme_rule(edit rng),
    protein: extreme_rule(edit rng),
    cells: extreme_rule(edit rng),
  }

  // The limits are just what one random list gives, so a slip of one rounding step would lose it.
  terms = Terms { averaging, bands: [Band { name: "Any" }] }
  lucky = names.filter(_ => rng.below(2) == 0)
  limits = Forecast(records, terms, now, next_collection: next_collection)
      .outcome(lucky).grade?.rolling
    else return false
  band = Band {
    name: "Tight",
    min_fat: if rng.below(3) > 0 { limits.fat } else { none },
    min_protein: if rng.below(3) > 0 { limits.protein } else { none },
    max_cells: if rng.below(3) > 0 { limits.cells } else { none },
  }

  forecast =
    Forecast(records, Terms { averaging, bands: [band] }, now, next_collection: next_collection)
  costs = every_list(names).filter_map(cows => {
    outcome = forecast.outcome(cows)
    if outcome.grade?.band == 0 { (cows.size, outcome.tank.diverted) } else { none }
  })

  cheapest = costs.min() else panic("the lucky list meets the band")
  is_needed = cheapest.0 > 0

  advice = suggest(forecast, names.size)
  found = advice.diversions.map(diversion => (diversion.cows.size, diversion.outcome.tank.diverted))
  expect advice.is_complete
  expect if is_needed { found == [cheapest] } else { found.is_empty() }

  likely = forecast.outcome()
  text = report.describe_outcome(forecast, likely)
    + report.describe_advice(forecast, likely, advice, names.size)
  expect text.contains("To reach Tight") == is_needed
  expect text.contains("Likely band: Tight") == not is_needed

  is_needed
}

test "a generated extreme farm gets the cheapest list" (seed: u64) { _ = check_search(seed) }

test "1,000 fixed extreme farms get the cheapest list, and hundreds need one" {
  expect List.filled_by(1000, seed => check_search(u64(seed))).count(is_needed => is_needed) > 300
}

test "a generated extreme plan gets the cheapest list" (seed: u64) {
  _ = check_search(seed, now + 12h)
}

test "1,000 fixed extreme plans get the cheapest list, and hundreds need one" {
  needed = List.filled_by(1000, seed => check_search(u64(seed), now + 12h))
  expect needed.count(is_needed => is_needed) > 200
}
