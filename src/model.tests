// Compares the whole library with a slow model that's written from the spec and shares none of its
// code. The farms are random, with values close to the bands' limits.
import random { Rng }
import ./average { Average }
import ./buyer { Band, Rule, Terms }
import ./diversion { Diversion, suggest }
import ./every_list { PricedList, every_list, expect_cheapest_lists }
import ./expected { Releases }
import ./farms { hour, now, simple_terms }
import ./forecast { Forecast }
import ./milk { Collection, Cow, Litres, Milking, Sample }
import ./quality { ByMeasure, Hundredths, Measure, Readings }
import ./report { describe_outcome }
import ./snapshot { Records }
import ./warnings { Warning }

// These are in the report's order. Shorter names come first, so it isn't that of a dictionary.
const names: List<Cow> = ["9", "10", "Jet", "Anna", "Bertha", "bertha", "Geertje"]

const bands = [
  Band { name: "Best", min_fat: 4.32, min_protein: 3.51, max_cells: 190 },
  Band { name: "Rich", min_fat: 4.34 },
  Band { name: "Good", min_protein: 3.48, max_cells: 230 },
]

fn random_readings(edit rng: Rng, spread: Int) -> Readings {
  fat = Hundredths.units(430 - spread + rng.below(2 * spread))
  protein = Hundredths.units(350 - spread + rng.below(2 * spread))
  cells = 200 - 5 * spread + rng.below(10 * spread)
  Readings {
    fat: if rng.below(6) > 0 { fat } else { none },
    protein: if rng.below(6) > 0 { protein } else { none },
    cells: if rng.below(6) > 0 { cells } else { none },
  }
}

fn random_records(edit rng: Rng) -> Records {
  oldest = Readings { fat: 4.30, protein: 3.50, cells: 200 }
  var collections: List<Collection> = [
    Collection { time: hour(-500), litres: 90, readings: oldest },
  ]
  for day in 0..rng.below(5) {
    litres = Litres(20 + rng.below(200))
    readings = random_readings(edit rng, 5)
    collections.push(Collection { time: hour(-24 * day), litres, readings })
  }

  var milkings = List<Milking>(), samples = List<Sample>()
  for cow in names[..1 + rng.below(names.size)] {
    for round in 0..rng.below(5) {
      litres = Litres.units(rng.below(5) * 4001)
      milkings.push(Milking {
        cow,
        time: hour(75 - 25 * round),
        litres,
        withhold: rng.below(8) == 0,
      })
    }

    for round in 0..rng.below(5) {
      samples.push(Sample {
        cow,
        time: hour(-900 + 330 * round),
        readings: random_readings(edit rng, 35),
      })
    }
  }

  rng.shuffle(edit milkings)
  rng.shuffle(edit samples)
  rng.shuffle(edit collections)
  Records { milkings, samples, collections }
}

fn random_rule(edit rng: Rng) -> Rule {
  Rule { average: Average.all[rng.below(3)], collections: 1 + rng.below(4) }
}

// The model has fat, protein and cells at positions 0, 1 and 2.
fn reading(readings: Readings, measure: Int) -> Int? {
  [readings.fat?.units, readings.protein?.units, readings.cells][measure]
}

// The volume and value of each past collection that has a result, newest first.
fn past_results(records: Records, measure: Int) -> List<(Int, Int)> {
  records.collections.sorted_by(collection => now - collection.time).filter_map(collection => {
    (collection.litres.units, try reading(collection.readings, measure))
  })
}

fn own_samples(records: Records, cow: Cow) -> List<Sample> {
  records.samples.filter(sample => sample.cow == cow and sample.time <= now)
}

fn cow_value(records: Records, cow: Cow, measure: Int) -> Int {
  oldest_first = own_samples(records, cow).sorted_by(sample => sample.time)
  oldest_first.filter_map(sample => reading(sample.readings, measure)).last()
    else past_results(records, measure)[0].1
}

// Floats are good enough here: a quotient of exactly one half is exact, and a root is never one.
fn model_average(average: Average, values: [(Int, Int)]) -> Int {
  mean = match average {
    :arithmetic => F64(values.sum(value => value.1)) / F64(values.size)
    :volume_weighted =>
      F64(values.sum(value => value.0 * value.1)) / F64(values.sum(value => value.0))
    :geometric => (values.sum(value => F64(value.1).ln()) / F64(values.size)).exp()
  }

  mean.round().to_int() else panic("an average is finite")
}

// Her milkings that a plan goes by, oldest first.
fn model_history(records: Records, cow: Cow) -> List<Milking> {
  records.milkings
    .filter(milking => milking.cow == cow and now - 72h <= milking.time <= now)
    .filter(milking => not (milking.litres == 0 and not milking.withhold))
    .sorted_by(milking => milking.time)
}

// Her rate times `ahead`, in tenths of a litre.
fn model_tenths(history: [Milking], ahead: Duration) -> Int {
  span = history[history.size - 1].time - history[0].time
  (counted, period) = if span < 6h { (history[..], 12h) } else { (history[1..], span) }
  millilitres = counted.sum(milking => milking.litres.units)
  millilitres.mul_div(ahead.seconds(), 100 * period.seconds(), :half_up)
    else panic("the model's farms are small")
}

fn model_expected(records: Records, due: Moment?, releases: Releases) -> List<Milking> {
  time = due else return []
  var expected = List<Milking>()
  for cow in names {
    history = model_history(records, cow)
    last = history.last() else continue
    if last.time < now - 24h { continue }

    total = model_tenths(history, time - now)
    var marked = if last.withhold { total } else { 0 }
    if last.withhold and releases.get(cow) is some(release) and release < time {
      marked -= model_tenths(history, if release < now { time - now } else { time - release })
    }

    for (tenths, withhold) in [(marked, true), (total - marked, false)] {
      if tenths == 0 { continue }
      expected.push(Milking { cow, time, litres: Litres.units(100 * tenths), withhold })
    }
  }

  expected
}

// The band is 3 if none is met, and `rolling` is empty if the tank is.
data ModelTank { kept: Int, diverted: Int, rolling: List<Int>, band: Int }

fn model_tank(
  records: Records,
  rules: [Rule],
  due: Moment?,
  releases: Releases,
  cows: [Cow],
) -> ModelTank {
  milked = records.milkings.filter(milking => {
    milking.time <= now and records.collections.all(collection => collection.time < milking.time)
  })

  all = milked + model_expected(records, due, releases)
  in_tank = all.filter(milking => {
    is_too_late = due is not none and milking.time <= now
    not milking.withhold and (is_too_late or not cows.has(milking.cow))
  })

  kept = in_tank.sum(milking => milking.litres.units)
  diverted = all.sum(milking => milking.litres.units) - kept
  if kept == 0 { return ModelTank { kept, diverted, rolling: [], band: 3 } }

  rolling = List.filled_by(3, measure => {
    mixed = in_tank.map(milking => (milking.litres.units, cow_value(records, milking.cow, measure)))
    var window = past_results(records, measure)
    window.insert(0, (kept, model_average(:volume_weighted, mixed)))
    model_average(rules[measure].average, window.first_items(rules[measure].collections))
  })

  is_met = [
    rolling[0] >= 432 and rolling[1] >= 351 and rolling[2] <= 190,
    rolling[0] >= 434,
    rolling[1] >= 348 and rolling[2] <= 230,
  ]

  ModelTank { kept, diverted, rolling, band: is_met.find(true) else 3 }
}

fn real_tank(forecast: Forecast, cows: [Cow]) -> ModelTank {
  outcome = forecast.outcome(cows)
  ModelTank {
    kept: outcome.tank.litres.units,
    diverted: outcome.tank.diverted.units,
    rolling: outcome.grade.map(grade => {
      copy [grade.rolling.fat.units, grade.rolling.protein.units, grade.rolling.cells][..]
    }) else [],
    band: outcome.grade?.band else 3,
  }
}

fn model_slip_warnings(records: Records, stale_days: Int) -> List<Warning> {
  milkings = records.milkings.filter(milking => milking.time <= now)
  collections = records.collections.filter(collection => collection.time <= now)

  var expected = List<Warning>()
  for milking in milkings.sorted_by(each => (each.time, each.cow.size, each.cow[..])) {
    if milking.withhold or milking.litres == 0 { continue }
    if collections.any(collection => collection.time >= milking.time) { continue }
    marked = milkings.filter(other => other.cow == milking.cow and other.withhold)
    has_later = marked.any(other => other.time > milking.time)
    has_earlier = marked.any(other => milking.time - 48h <= other.time < milking.time)
    if has_later and has_earlier { expected.push(:missed_mark(milking)) }
  }

  newest_first = collections.sorted_by(collection => now - collection.time)
  for at, measure in [Measure.fat, :protein, :cells] {
    blanks = newest_first.find_where(collection => reading(collection.readings, at) is not none)
      else collections.size
    if blanks > 0 { expected.push(:late_result(measure, blanks)) }
  }

  for sample in records.samples.sorted_by(each => (each.cow.size, each.cow[..])) {
    if milkings.any(milking => milking.cow == sample.cow) { continue }
    if now - 24h * stale_days <= sample.time <= now {
      expected.push_unique(:unknown_cow(sample.cow))
    }
  }

  expected
}

fn model_warnings(
  records: Records,
  due: Moment?,
  releases: Releases,
  stale_days: Int = 42,
) -> List<Warning> {
  var expected = List<Warning>()
  times = records.milkings.map(milking => milking.time).filter(time => time <= now).sorted()
  if times.last() is some(last) and last + 12h < now { expected.push(:old_milkings(last)) }

  if due is not none { expected += model_release_warnings(records, releases) }
  expected += model_slip_warnings(records, stale_days)
  if due is not none { expected += model_rate_warnings(records) }
  expected
}

fn model_release_warnings(records: Records, releases: Releases) -> List<Warning> {
  var expected = List<Warning>()
  for cow in names {
    release = releases.get(cow) else continue
    history = model_history(records, cow)
    if history.last_where(milking => milking.time < release) is some(last) and not last.withhold {
      expected.push(:unmarked_before_release(last))
    }

    if history.last() is some(last) and last.withhold and last.time > release {
      expected.push(:marked_after_release(last))
    }
  }

  expected
}

fn model_rate_warnings(records: Records) -> List<Warning> {
  names.filter_map(cow => {
    history = model_history(records, cow)
    last = try history.last()
    if last.time < now - 24h { return Warning.stopped_milking(cow) }
    if last.time < history[0].time + 6h { Warning.guessed_milk(cow) } else { none }
  })
}

// Milkings that are on each of a plan's limits, or just to either side. The tank may be empty.
fn planning_records(edit rng: Rng) -> Records {
  var records = random_records(edit rng)
  if rng.below(2) == 0 {
    time = hour([48, 66, 72][rng.below(3)])
    records.collections.push(Collection {
      time,
      litres: 90,
      readings: random_readings(edit rng, 5),
    })
  }

  records.milkings.clear()
  for cow in names {
    for number in [0, 42, 48, 66, 72] {
      if rng.below(2) == 0 { continue }
      time = time_near(edit rng, number)
      litres = Litres.units(rng.below(5) * 4025)
      records.milkings.push(Milking { cow, time, litres, withhold: rng.below(8) == 0 })
    }
  }

  rng.shuffle(edit records.milkings)
  records
}

// Treats about half the cows, and releases most, treated or not. The times go from long before the
// forecast to long after the collection, and many are at one of those, or a second to either side.
fn treat_and_release(edit rng: Rng, edit records: Records, due: Moment) -> Releases {
  var releases = Releases()
  for cow in names {
    if rng.below(2) == 0 {
      for edit milking in records.milkings {
        if milking.cow == cow and milking.time > hour(60) { milking.withhold = true }
      }
    }

    between = now + 1s * rng.below((due - now).seconds())
    time = [hour(-500), hour(66), now, between, between, between, due, hour(900)][rng.below(8)]
    if rng.below(5) > 0 { releases[cow] = time + 1s * (rng.below(3) - 1) }
  }

  releases
}

// All that a forecast is made from, apart from the buyer's terms.
data DrawnFarm { records: Records, due: Moment? = none, releases: Releases = Releases() }

fn draw_farm(edit rng: Rng) -> DrawnFarm { DrawnFarm { records: random_records(edit rng) } }

fn draw_plan(edit rng: Rng) -> DrawnFarm {
  records = planning_records(edit rng)
  DrawnFarm { records, due: now + [2m, 5h, 24h, 168h][rng.below(4)] }
}

fn draw_plan_with_releases(edit rng: Rng) -> DrawnFarm {
  var plan = draw_plan(edit rng)
  due = plan.due else panic("a plan has a collection")
  plan.releases = treat_and_release(edit rng, edit plan.records, due)
  plan
}

data Compared { forecast: Forecast, diversions: List<Diversion> }

// Returns the library's answers, so that a test can see what its farms have covered.
fn compare_with_model(seed: u64, draw: fn(edit Rng) -> DrawnFarm) -> Compared {
  var rng = random.new(seed)
  DrawnFarm { records, due, releases } = draw(edit rng)
  rules = [random_rule(edit rng), random_rule(edit rng), random_rule(edit rng)]
  averaging = ByMeasure { fat: rules[0], protein: rules[1], cells: rules[2] }
  terms = Terms { averaging, bands: copy bands[..] }
  forecast = Forecast(records, terms, now, next_collection: due, releases: releases)
  expect forecast.expected == model_expected(records, due, releases)

  // A release changes neither what was milked nor the total that's expected.
  unreleased = Forecast(records, terms, now, next_collection: due)
  expect forecast.outcome().milked == unreleased.outcome().milked
  expect forecast.expected.sum(each => each.litres) == unreleased.expected.sum(each => each.litres)

  likely = model_tank(records, rules, due, releases, [])
  expect real_tank(forecast, []) == likely
  expect forecast.warnings == model_warnings(records, due, releases)

  // Try every list of sampled cows that's within the limit.
  max_cows = rng.below(6)
  sampled =
    names.filter(cow => own_samples(records, cow).any(sample => sample.readings != Readings {}))
  allowed = every_list(sampled).filter(cows => cows.size <= max_cows).map(cows => {
    tank = model_tank(records, rules, due, releases, cows)
    PricedList { band: tank.band, cost: (cows.size, tank.diverted) }
  })

  advice = suggest(forecast, max_cows)
  expect advice.is_complete

  var suggested = List<PricedList>()
  for diversion in advice.diversions {
    tank = model_tank(records, rules, due, releases, diversion.cows)
    expect tank == real_tank(forecast, diversion.cows)
    expect tank.band == diversion.band < likely.band
    expect diversion.cows.all(cow => sampled.has(cow))
    suggested.push(PricedList { band: tank.band, cost: (diversion.cows.size, tank.diverted) })
  }

  expect_cheapest_lists(suggested, allowed, likely.band)

  Compared { forecast, diversions: advice.diversions }
}

test "a generated farm gets the model's forecast, and the cheapest lists" (seed: u64) {
  _ = compare_with_model(seed, draw_farm)
}

test "5,000 fixed farms agree with the model, and hundreds need a diversion" {
  var diversions = 0
  for seed in 0..5000 {
    diversions += compare_with_model(u64(seed), draw_farm).diversions.size
  }

  expect diversions > 500
}

test "a generated plan is the model's, and has the cheapest lists" (seed: u64) {
  _ = compare_with_model(seed, draw_plan)
}

test "4,000 fixed plans agree with the model, and hundreds need a diversion" {
  var diversions = 0
  for seed in 0..4000 {
    diversions += compare_with_model(u64(seed), draw_plan).diversions.size
  }

  expect diversions > 300
}

test "a generated plan with releases is the model's, and has the cheapest lists" (seed: u64) {
  _ = compare_with_model(seed, draw_plan_with_releases)
}

test "4,000 fixed plans with releases agree with the model, and over 50 lists take released milk" {
  var lists = 0
  for seed in 0..4000 {
    Compared { forecast, diversions } = compare_with_model(u64(seed), draw_plan_with_releases)
    lists += diversions.count(list => list.cows.any(cow => is_partly_released(cow, forecast)))
  }

  expect lists > 50
}

fn is_partly_released(cow: Cow, forecast: Forecast) -> Bool {
  forecast.expected.count(milking => milking.cow == cow) == 2
}

// Reads a figure of the report, such as the 20.9 of "20.9 L".
fn read_litres(text: Str) -> Litres { Litres.read(text) else panic("that's a volume") }

// Reads back what a plan's report says will stay out, and returns how many cows it names.
fn compare_staying_out(seed: u64) -> Size {
  var rng = random.new(seed)
  DrawnFarm { records, due, releases } = draw_plan_with_releases(edit rng)
  forecast = Forecast(records, simple_terms, now, next_collection: due, releases: releases)
  diverted = names.filter(_ => rng.below(3) == 0)
  lines = describe_outcome(forecast, forecast.outcome(diverted)).lines()

  var named = List<(Text, Litres)>()
  if not lines[3].is_empty() {
    list =
      lines[3].strip_prefix("Expected to stay out, because marked: ") else panic("no such line")
    for entry in list.split_text(", ") {
      (cow, rest) = entry.cut_text(" (")
      named.push((cow, read_litres(rest?.strip_suffix(" L)") else "")))
    }
  }

  marked = model_expected(records, due, releases).filter(milking => milking.withhold)
  expect named == marked.map(milking => (Text(milking.cow), Litres(milking.litres)))

  (_, total) = lines[2].cut_text("of which ")
  expect named.sum(entry => entry.1)
    == read_litres(total?.strip_suffix(" L is marked for withholding") else "")
  named.size
}

test "the cows that are named as staying out account for all the marked expected milk" (seed: u64) {
  _ = compare_staying_out(seed)
}

test "2,000 fixed plans name the cows that stay out: hundreds name none, and hundreds several" {
  var counts = List<Size>()
  for seed in 0..2000 { counts.push(compare_staying_out(u64(seed))) }
  expect counts.count(count => count == 0) > 200
  expect counts.count(count => count > 1) > 200
}

// A time on this hour, or a second to either side.
fn time_near(edit rng: Rng, number: Int) -> Moment { hour(number) + 1s * (rng.below(3) - 1) }

// Records that are full of slips, with times that tie or are just to either side of each limit.
fn careless_records(edit rng: Rng) -> Records {
  var milkings = List<Milking>(), samples = List<Sample>(), collections = List<Collection>()
  for day in -2..5 {
    if rng.below(if day < 1 { 2 } else { 6 }) > 0 { continue }
    readings = if rng.below(4) > 0 { random_readings(edit rng, 5) } else { Readings {} }
    collections.push(Collection { time: time_near(edit rng, 24 * day), litres: 90, readings })
  }

  for cow in names {
    // This stale sample keeps the records from being refused when the tank has no results.
    oldest = Readings { fat: 4.30, protein: 3.50, cells: 200 }
    samples.push(Sample { cow, time: hour(-5000), readings: oldest })

    for _ in 0..rng.below(4) {
      time = time_near(edit rng, 24 * rng.below(5))
      samples.push(Sample { cow, time, readings: random_readings(edit rng, 35) })
    }

    // A cow that's seldom milked may have no milking, or only a marked, collected or later one.
    is_seldom_milked = rng.below(2) == 0
    for day in -2..5 {
      if (rng.below(6) > 0) == is_seldom_milked { continue }
      time = time_near(edit rng, 24 * day)
      litres = Litres.units(rng.below(5))
      milkings.push(Milking { cow, time, litres, withhold: rng.below(2) == 0 })
    }
  }

  // The milkings may stop 12 hours before the forecast or much earlier, apart from any after it.
  if rng.below(3) == 0 {
    end = time_near(edit rng, [60, 60, 12, -60][rng.below(4)])
    milkings.retain(milking => milking.time < end or milking.time > now)
    if rng.below(4) > 0 {
      litres = Litres(rng.below(2))
      milkings.push(Milking { cow: "Jet", time: end, litres, withhold: rng.below(2) == 0 })
    }
  }

  rng.shuffle(edit milkings)
  rng.shuffle(edit samples)
  rng.shuffle(edit collections)
  Records { milkings, samples, collections }
}

// Releases most cows, often at the very time of a milking, or a second or two to either side.
fn careless_releases(edit rng: Rng) -> Releases {
  var releases = Releases()
  for cow in reverse names {
    time = time_near(edit rng, [-9000, 0, 24, 36, 48, 72, 96, 9000][rng.below(8)])
    if rng.below(4) > 0 { releases[cow] = time }
  }

  releases
}

fn compare_warnings(seed: u64, due: Moment? = none) -> List<Warning> {
  var rng = random.new(seed)
  records = careless_records(edit rng)
  stale_days = rng.below(4)
  releases = careless_releases(edit rng)
  expected = model_warnings(records, due, releases, stale_days)
  expect Forecast(records, simple_terms, now, 24h * stale_days, due, releases).warnings == expected
  expected
}

test "a careless farm gets the model's warnings" (seed: u64) { _ = compare_warnings(seed) }

test "3,000 fixed careless farms get the model's warnings, with hundreds of each kind" {
  var given = List<Warning>()
  for seed in 0..3000 { given += compare_warnings(u64(seed)) }
  expect given.count(warning => warning is :old_milkings(_)) > 300
  expect given.count(warning => warning is :missed_mark(_)) > 300
  expect given.count(warning => warning is :late_result(_, _)) > 300
  expect given.count(warning => warning is :unknown_cow(_)) > 300
}

test "a careless farm's plan gets the model's warnings" (seed: u64) {
  _ = compare_warnings(seed, due: now + 24h)
}

test "3,000 fixed careless plans get the model's warnings, with hundreds about releases" {
  var given = List<Warning>()
  for seed in 0..3000 { given += compare_warnings(u64(seed), due: now + 24h) }
  expect given.count(warning => warning is :unmarked_before_release(_)) > 300
  expect given.count(warning => warning is :marked_after_release(_)) > 300
}
