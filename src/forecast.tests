import ./farms { TestCow, farm, hour, now, simple_terms }
import ./herd { Estimate, NoEvidence }
import ./milk { Collection, Litres, Sample }
import ./quality { Readings }

const two_cows = farm([
  TestCow { name: "Anna", litres: 300, fat: 4.00, protein: 3.40, cells: 100 },
  TestCow { name: "Bertha", litres: 100, fat: 5.00, protein: 3.80, cells: 900 },
])

fn outcome_of(records: Records, diverted_cows: [Cow] = []) -> Outcome {
  Forecast(records, simple_terms, now).outcome(diverted_cows)
}

test "each cow counts in proportion to her milk" {
  grade = outcome_of(two_cows).grade
  expect grade?.tank == Quality { fat: 4.25, protein: 3.50, cells: 300 }
  expect grade?.band == 1
  expect outcome_of(two_cows, ["Anna"]).grade?.tank.cells == 900
}

test "marked milk doesn't touch the grade, and needs no sample" {
  var records = copy two_cows
  records.milkings.push(Milking { cow: "Bertha", time: hour(20), litres: 500, withhold: true })
  records.milkings.push(Milking { cow: "Clara", time: hour(20), litres: 0.5, withhold: true })

  outcome = outcome_of(records)
  expect outcome.grade == outcome_of(two_cows).grade
  expect (outcome.tank.litres, outcome.tank.diverted) == (400, 500.5)
}

test "unmarked milk that nothing is known about is refused" {
  var records = copy two_cows
  records.milkings.push(Milking { cow: "Clara", time: hour(20), litres: 1, withhold: false })
  expect outcome_of(records) fails NoEvidence { cow: "Clara", measure: :fat }
}

test "the tank has what was milked after the last collection, up to now" {
  var records = copy two_cows
  for (time, litres) in [(hour(0), 1), (hour(0) + 1s, 2), (now, 4), (now + 1s, 8)] {
    records.milkings.push(Milking { cow: "Anna", time, litres: Litres(litres), withhold: false })
  }

  expect outcome_of(records).tank.litres == 406
}

test "records from the future are counted and left out" {
  var records = copy two_cows
  later = now + 1s
  records.milkings.push(Milking { cow: "Anna", time: later, litres: 9, withhold: false })
  records.samples.push(Sample { cow: "Anna", time: later, readings: Readings { cells: 9000 } })
  records.collections.push(Collection { time: later, litres: 400, readings: Readings {} })

  expect Forecast(records, simple_terms, now).future_records == 3
  expect outcome_of(records) == outcome_of(two_cows)
}

test "a window has the latest results up to now, and no others" {
  var records = copy two_cows
  for (time, cells) in [(hour(-48), 300), (now + 1s, 900), (now, 500), (hour(-24), 400)] {
    records.collections.push(Collection { time, litres: 1000, readings: Readings { cells } })
  }

  var terms = copy simple_terms
  terms.averaging.cells.collections = 3
  terms.averaging.fat.collections = 3

  windows = Forecast(records, terms, now).grading.windows
  expect windows.cells.past.map(portion => portion.level) == [400, 500]
  expect windows.fat.past.is_empty()
}

test "the caller's age limit decides what's stale, and it's 42 days if there's none" {
  taken = now - 24h * 42
  var records = copy two_cows
  records.samples[0].time = taken
  records.samples[1].time = taken - 1s

  herd = Forecast(records, simple_terms, now).herd
  expect herd.get("Anna")?.fat.source == :fresh_sample(taken)
  expect herd.get("Bertha")?.fat.source == :stale_sample(taken - 1s)

  strict = Forecast(records, simple_terms, now, 24h * 42 - 1s).herd
  expect strict.get("Anna")?.fat.source == :stale_sample(taken)
}

test "a later sample doesn't hide a stale one, and a later collection doesn't stand in" {
  var records = copy two_cows
  records.samples[0] = Sample { cow: "Anna", time: hour(-2000), readings: Readings { fat: 4.00 } }
  records.collections[0].readings = Readings { protein: 3.30, cells: 250 }

  readings = Readings { fat: 9.00, protein: 9.00, cells: 9 }
  records.samples.push(Sample { cow: "Anna", time: now + 1s, readings })
  records.collections.push(Collection { time: now + 1s, litres: 400, readings })

  herd = Forecast(records, simple_terms, now).herd
  expect herd.get("Anna")?.fat == Estimate { level: 400, source: :stale_sample(hour(-2000)) }
  expect herd.get("Anna")?.cells == Estimate { level: 250, source: :last_tank }
}

test "a tank with no milk has no grade" {
  expect outcome_of(farm([])).grade is none
  expect outcome_of(farm([TestCow { name: "Anna", litres: 0 }])).grade is none
  expect outcome_of(farm([TestCow { name: "Anna", withhold: true }])).grade is none
  expect outcome_of(two_cows, ["Anna", "Bertha"]).grade is none
}

test "a milking that's listed both marked and unmarked is refused" {
  var records = copy two_cows
  records.milkings.push(Milking { ..records.milkings[0], withhold: true })
  expect outcome_of(records) fails Repeated.milking("Anna", _)
}

test "a collection that's listed twice is refused" {
  records = Records { ..two_cows, collections: two_cows.collections + two_cows.collections }
  expect outcome_of(records) fails Repeated.collection(_)
}

fn plan_for(records: Records, ahead: Duration = 12h) -> Forecast {
  Forecast(records, simple_terms, now, next_collection: now + ahead)
}

// Anna was milked again just now, which makes 1 L an hour. Nothing more is expected of Bertha.
fn with_anna_milked() -> Records {
  var records = copy two_cows
  records.milkings.push(Milking { cow: "Anna", time: now, litres: 62, withhold: false })
  records
}

test "only a plan has expected milk" {
  expect Forecast(with_anna_milked(), simple_terms, now).expected.is_empty()
  expect plan_for(with_anna_milked()).expected
    == [Milking { cow: "Anna", time: now + 12h, litres: 12, withhold: false }]
}

test "the next collection is after the forecast, by 7 days at most" {
  expect plan_for(two_cows, each(1us, 168h)) succeeds
  expect plan_for(two_cows, each(-1h, 0s, 168h + 1us)) fails CollectionOutOfRange { .. }
}

test "a collected milking that's listed twice is refused in a plan, unless one is a failed visit" {
  var records = copy two_cows
  collected = Milking { cow: "Anna", time: hour(0), litres: 0, withhold: false }
  records.milkings.extend([collected, collected, Milking { ..collected, litres: 9 }])
  expect plan_for(records) succeeds

  records.milkings.push(Milking { ..collected, withhold: true })
  expect plan_for(records) fails Repeated.milking("Anna", _)
  expect outcome_of(records) == outcome_of(two_cows)
}

test "expected milk needs an estimate, unless it's marked or comes to 0 litres" {
  var records = copy two_cows
  records.collections[0].time = now
  records.milkings.push(Milking { cow: "Clara", time: now, litres: 1, withhold: false })
  expect plan_for(records) fails NoEvidence { cow: "Clara", measure: :fat }
  expect plan_for(records, ahead: 1m).herd.is_empty()

  records.milkings[2].withhold = true
  expect plan_for(records).herd.is_empty()
}

test "a plan's staleness goes by the forecast's time, and it leaves out later records" {
  var records = with_anna_milked()
  records.samples[0].time = now - 24h * 42
  records.milkings.push(Milking { cow: "Anna", time: now + 1s, litres: 9, withhold: true })

  plan = plan_for(records)
  expect plan.herd.get("Anna")?.fat.source is :fresh_sample(_)
  expect plan.expected == plan_for(with_anna_milked()).expected and plan.future_records == 1
}

test "a plan grades the tank with the expected milk, and a diversion takes only that" {
  plan = plan_for(with_anna_milked(), ahead: 38h)
  likely = plan.outcome()
  expect (likely.milked.litres, likely.expected.litres, likely.tank.litres) == (462, 38, 500)
  expect likely.grade?.tank.cells == 260

  diverted = plan.outcome(["Anna", "Bertha"])
  expect diverted.milked == likely.milked
  expect diverted.expected == Volumes { litres: 0, diverted: 38, withheld: 0 }
  expect diverted.grade == outcome_of(with_anna_milked()).grade
}

test "marked expected milk stays out of the tank" {
  var records = with_anna_milked()
  records.milkings[2].withhold = true

  outcome = plan_for(records).outcome()
  expect outcome.expected == Volumes { litres: 0, diverted: 12, withheld: 12 }
  expect outcome.tank.volumes() == Volumes { litres: 400, diverted: 74, withheld: 74 }
  expect outcome.grade == outcome_of(two_cows).grade
}

// Anna's milking of just now is marked, and so are the 12 L that she's expected to give.
fn with_anna_treated() -> Records {
  var records = with_anna_milked()
  records.milkings[2].withhold = true
  records
}

fn plan_releasing(cow: Cow, release: Moment, records: Records) -> Forecast {
  releases: Releases = Map.of_pairs([(cow, release)])
  Forecast(records, simple_terms, now, next_collection: now + 12h, releases: releases)
}

test "released milk is graded, and diverting it doesn't make it marked" {
  plan = plan_releasing("Anna", now + 4h, with_anna_treated())
  marked = Milking { cow: "Anna", time: now + 12h, litres: 4, withhold: true }
  expect plan.expected == [marked, Milking { ..marked, litres: 8, withhold: false }]
  expect plan.outcome().expected == Volumes { litres: 8, diverted: 4, withheld: 4 }
  expect plan.outcome().grade?.tank.cells == 296
  expect plan.outcome(["Anna"]).expected == Volumes { litres: 0, diverted: 12, withheld: 4 }
}

test "a marked milking stays out of the tank, even if it's from after her release" {
  outcome = plan_releasing("Anna", now - 1h, with_anna_treated()).outcome()
  expect outcome.milked == Volumes { litres: 400, diverted: 62, withheld: 62 }
  expect outcome.expected == Volumes { litres: 12, diverted: 0, withheld: 0 }
}

test "released milk needs an estimate, unless it comes to 0 litres" {
  var records = copy two_cows
  records.milkings.push(Milking { cow: "Clara", time: now, litres: 12, withhold: true })
  expect plan_releasing("Clara", now + 12h - 3m, records) fails NoEvidence {
    cow: "Clara",
    measure: :fat,
  }

  expect not plan_releasing("Clara", now + 12h - 2m, records).herd.has("Clara")
}

test "a release is ignored without a plan, or if nothing is expected of that name" {
  records = with_anna_treated()
  releases: Releases = Map.of_pairs([("Anna", hour(0))])
  expect Forecast(records, simple_terms, now, releases: releases).outcome() == outcome_of(records)
  expect plan_releasing(each("anna", "Bertha"), now, records).outcome()
    == plan_for(records).outcome()
}
