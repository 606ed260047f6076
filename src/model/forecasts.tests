// Compares the library's forecasts with the model's, and its lists with every other list.
import random { Rng }
import /src/buyer { Terms }
import /src/diversion { Diversion, suggest }
import /src/every_list { PricedList, every_list, expect_cheapest_lists }
import /src/farms { now }
import /src/forecast { Forecast }
import /src/milk { Cow }
import /src/model {
  ModelTank, bands, model_expected, model_tank, model_warnings, names, own_samples,
}
import /src/quality { ByMeasure, Readings }
import ./drawn_farms { DrawnFarm, draw_farm, draw_plan, draw_plan_with_releases, random_rule }

fn real_tank(forecast: Forecast, cows: [Cow]) -> ModelTank {
  outcome = forecast.outcome(cows)
  ModelTank {
    kept: outcome.tank.litres.units,
    diverted: outcome.tank.diverted.units,
    rolling: outcome.grade.map(grade => {
      copy [grade.rolling.fat.units, grade.rolling.protein.units, grade.rolling.cells][..]
    }) else [],
    band: outcome.grade?.band else 3,
  }
}

data Compared { forecast: Forecast, diversions: List<Diversion> }

// Returns the library's answers, so that a test can see what its farms have covered.
fn compare_with_model(seed: u64, draw: fn(edit Rng) -> DrawnFarm) -> Compared {
  var rng = random.new(seed)
  DrawnFarm { records, due, releases } = draw(edit rng)
  rules = [random_rule(edit rng), random_rule(edit rng), random_rule(edit rng)]
  averaging = ByMeasure { fat: rules[0], protein: rules[1], cells: rules[2] }
  terms = Terms { averaging, bands: copy bands[..] }
  forecast = Forecast(records, terms, now, next_collection: due, releases: releases)
  expect forecast.expected == model_expected(records, due, releases)

  // A release changes neither what was milked nor the total that's expected.
  unreleased = Forecast(records, terms, now, next_collection: due)
  expect forecast.outcome().milked == unreleased.outcome().milked
  expect forecast.expected.sum(each => each.litres) == unreleased.expected.sum(each => each.litres)

  likely = model_tank(records, rules, due, releases, [])
  expect real_tank(forecast, []) == likely
  expect forecast.warnings == model_warnings(records, due, releases)

  // Try every list of sampled cows that's within the limit.
  max_cows = rng.below(6)
  sampled =
    names.filter(cow => own_samples(records, cow).any(sample => sample.readings != Readings {}))
  allowed = every_list(sampled).filter(cows => cows.size <= max_cows).map(cows => {
    tank = model_tank(records, rules, due, releases, cows)
    PricedList { band: tank.band, cost: (cows.size, tank.diverted) }
  })

  advice = suggest(forecast, max_cows)
  expect advice.is_complete

  var suggested = List<PricedList>()
  for diversion in advice.diversions {
    tank = model_tank(records, rules, due, releases, diversion.cows)
    expect tank == real_tank(forecast, diversion.cows)
    expect tank.band == diversion.band < likely.band
    expect diversion.cows.all(cow => sampled.has(cow))
    suggested.push(PricedList { band: tank.band, cost: (diversion.cows.size, tank.diverted) })
  }

  expect_cheapest_lists(suggested, allowed, likely.band)

  Compared { forecast, diversions: advice.diversions }
}

fn is_partly_released(cow: Cow, forecast: Forecast) -> Bool {
  forecast.expected.count(milking => milking.cow == cow) == 2
}

test "a generated farm gets the model's forecast, and the cheapest lists" (seed: u64) {
  _ = compare_with_model(seed, draw_farm)
}

test "5,000 fixed farms agree with the model, and hundreds need a diversion" {
  var diversions = 0
  for seed in 0..5000 {
    diversions += compare_with_model(u64(seed), draw_farm).diversions.size
  }

  expect diversions > 500
}

test "a generated plan is the model's, and has the cheapest lists" (seed: u64) {
  _ = compare_with_model(seed, draw_plan)
}

test "4,000 fixed plans agree with the model, and hundreds need a diversion" {
  var diversions = 0
  for seed in 0..4000 {
    diversions += compare_with_model(u64(seed), draw_plan).diversions.size
  }

  expect diversions > 300
}

test "a generated plan with releases is the model's, and has the cheapest lists" (seed: u64) {
  _ = compare_with_model(seed, draw_plan_with_releases)
}

test "4,000 fixed plans with releases agree with the model, and over 50 lists take released milk" {
  var lists = 0
  for seed in 0..4000 {
    Compared { forecast, diversions } = compare_with_model(u64(seed), draw_plan_with_releases)
    lists += diversions.count(list => list.cows.any(cow => is_partly_released(cow, forecast)))
  }

  expect lists > 50
}
