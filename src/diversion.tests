import ./buyer { Band, Terms }
import ./farms { TestCow, farm, hour, now, simple_terms }
import ./milk { Milking }
import ./quality { Readings }

const anna = TestCow { name: "Anna" }

fn forecast_for(cows: [TestCow]) -> Forecast { Forecast(farm(cows), simple_terms, now) }

fn lists(advice: Advice) -> List<(Size, List<Cow>)> {
  advice.diversions.map(diversion => (diversion.band, diversion.cows))
}

const two_high_counts = [
  anna,
  TestCow { name: "Bertha", cells: 2000 },
  TestCow { name: "Clara", cells: 600 },
]

test "each better band gets its own list, within the limit on cows" {
  forecast = forecast_for(two_high_counts)
  expect lists(suggest(forecast)) == [(0, ["Bertha", "Clara"]), (1, ["Bertha"])]
  expect lists(suggest(forecast, max_cows: 1)) == [(1, ["Bertha"])]
  expect suggest(forecast, max_cows: 0) == Advice { diversions: [], is_complete: true }
}

test "a list that reaches two bands is given once, for the better one" {
  expect lists(suggest(forecast_for([anna, TestCow { name: "Bertha", cells: 2000 }])))
    == [(0, ["Bertha"])]
}

// Bertha is the cheapest way to Rich, and reaches Clean too. Clara and Dirkje are the only way to
// Cheese, and reach Rich too.
test "a band isn't given a long list that was found for a worse band" {
  bands: List<Band> = [
    Band { name: "Clean", max_cells: 150 },
    Band { name: "Rich", min_fat: 4.45 },
    Band { name: "Cheese", min_protein: 3.60 },
  ]
  records = farm([
    TestCow { name: "Anna", litres: 600, fat: 4.60, protein: 3.60 },
    TestCow { name: "Bertha", litres: 99, fat: 4.00, protein: 3.60, cells: 1000 },
    TestCow { name: "Clara", fat: 4.00, protein: 3.00 },
    TestCow { name: "Dirkje", fat: 4.00, protein: 3.00 },
  ])

  forecast = Forecast(records, Terms { ..simple_terms, bands }, now)
  expect forecast.outcome(["Clara"]).grade?.band == 1
  expect lists(suggest(forecast)) == [(0, ["Bertha"])]
}

test "the worst cow for cells stays in if the band needs her fat" {
  forecast = forecast_for([
    TestCow { name: "Anna", litres: 800, fat: 4.10, cells: 100 },
    TestCow { name: "Bertha", fat: 6.00, cells: 500 },
    TestCow { name: "Clara", fat: 4.10, cells: 450 },
  ])

  expect lists(suggest(forecast)) == [(0, ["Clara"])]
}

test "of two cows that would do, the one with less milk goes" {
  forecast = forecast_for([
    TestCow { name: "Anna", litres: 800 },
    TestCow { name: "Bertha", litres: 100, cells: 500 },
    TestCow { name: "Clara", litres: 99, cells: 400 },
  ])

  expect lists(suggest(forecast)) == [(0, ["Clara"])]
}

test "a tie doesn't depend on the order of the records" {
  var cows = [
    TestCow { name: "Anna", litres: 800 },
    TestCow { name: "Bertha", cells: 400 },
    TestCow { name: "Clara", cells: 400 },
  ]
  cows.swap(each(0..3), each(0..3))

  expect lists(suggest(forecast_for(cows))) == [(0, ["Bertha"])]
}

test "nothing is suggested for the best band, an empty tank or a hopeless one" {
  cows: List<TestCow> =
    each([anna], [], [TestCow { name: "Anna", cells: 900 }, TestCow { name: "Bertha", cells: 900 }])

  expect suggest(forecast_for(cows)) == Advice { diversions: [], is_complete: true }
}

test "a cow that was never sampled isn't suggested" {
  var records = farm([anna])
  records.milkings.push(Milking { cow: "Bertha", time: hour(9), litres: 100, withhold: false })
  records.collections[0].readings = Readings { fat: 4.40, protein: 3.50, cells: 900 }
  expect suggest(Forecast(records, simple_terms, now)).diversions.is_empty()
}

test "a cow whose only sample is dated after the forecast isn't suggested" {
  var records = farm([anna, TestCow { name: "Bertha", cells: 900 }])
  records.samples[1].time = now + 1s
  records.collections[0].readings = Readings { fat: 4.40, protein: 3.50, cells: 900 }
  expect suggest(Forecast(records, simple_terms, now)).diversions.is_empty()
}

test "a cow with several milkings is listed once, and counts once toward the limit" {
  var records = farm([anna, TestCow { name: "Bertha", cells: 2000 }])
  records.milkings.push(Milking { cow: "Bertha", time: hour(20), litres: 100, withhold: false })

  advice = suggest(Forecast(records, simple_terms, now), max_cows: 1)
  expect lists(advice) == [(0, ["Bertha"])]
  expect advice.diversions[0].outcome.tank.diverted == 200
}

// Without Bertha the tank has 150.5, which the search's goals let through, but which rounds to 151.
test "a list that misses the band by a rounding isn't suggested" {
  forecast = forecast_for([
    TestCow { name: "Anna", cells: 150 },
    TestCow { name: "Bertha", cells: 300 },
    TestCow { name: "Clara", cells: 151 },
  ])

  expect forecast.outcome(["Bertha"]).grade?.rolling.cells == 151
  expect lists(suggest(forecast)) == [(0, ["Bertha", "Clara"])]
}

test "a search that runs out of steps says so" {
  expect suggest(forecast_for(two_high_counts), search_steps: 1)
    == Advice { diversions: [], is_complete: false }
}

// Clean's steps go on Bertha alone, who misses it by a rounding. Rich's search then finds both.
test "a band whose search was cut short keeps a list that was found for a worse one" {
  bands: List<Band> = [Band { name: "Clean", max_cells: 150 }, Band { name: "Rich", min_fat: 4.40 }]
  records = farm([
    TestCow { name: "Anna", cells: 150 },
    TestCow { name: "Bertha", fat: 4.00, cells: 300 },
    TestCow { name: "Clara", fat: 4.00, cells: 151 },
  ])

  advice = suggest(Forecast(records, Terms { ..simple_terms, bands }, now), search_steps: 150)
  expect lists(advice) == [(0, ["Bertha", "Clara"])] and not advice.is_complete
}

// Each cow was milked just now, and is expected to give as much again.
fn plan_for(cows: [TestCow], is_collected: Bool = false) -> Forecast {
  var records = farm(cows)
  for edit milking in records.milkings { milking.time = now }
  if is_collected { records.collections[0].time = now }
  Forecast(records, simple_terms, now, next_collection: now + 12h)
}

test "a plan's lists allow for the milk that's already in the tank" {
  cows = [anna, TestCow { name: "Bertha", cells: 1000 }]
  expect lists(suggest(forecast_for(cows))) == [(0, ["Bertha"])]
  expect lists(suggest(plan_for(cows))) == [(1, ["Bertha"])]
  expect lists(suggest(plan_for(cows, is_collected: true))) == [(0, ["Bertha"])]
}

test "a plan's list may take all that's to come, but only if the tank has milk" {
  var records = farm([anna, TestCow { name: "Bertha", cells: 2000 }])
  records.milkings[1].time = hour(60)
  records.milkings[1].litres = 1
  plan = Forecast(records, simple_terms, now, next_collection: now + 168h)
  expect lists(suggest(plan)) == [(0, ["Bertha"])]
  expect plan.outcome(["Bertha"]).expected.litres == 0

  hopeless = plan_for([TestCow { name: "Bertha", cells: 2000 }], is_collected: true)
  expect suggest(hopeless) == Advice { diversions: [], is_complete: true }
}

test "a plan doesn't suggest a cow that nothing is expected of" {
  plan = Forecast(farm(two_high_counts), simple_terms, now, next_collection: now + 12h)
  expect suggest(plan) == Advice { diversions: [], is_complete: true }
}
