// A slow model of the library, written from the spec. It shares the library's types, but none of
// its code. The tests in model/ compare the two.
import ./average { Average }
import ./buyer { Band, Rule }
import ./expected { Releases }
import ./farms { now }
import ./milk { Cow, Litres, Milking, Sample }
import ./quality { Measure, Readings }
import ./snapshot { Records }
import ./warnings { Warning }

// These are in the report's order. Shorter names come first, so it isn't that of a dictionary.
pub const names: List<Cow> = ["9", "10", "Jet", "Anna", "Bertha", "bertha", "Geertje"]

// `model_tank` spells out these limits for itself.
pub const bands = [
  Band { name: "Best", min_fat: 4.32, min_protein: 3.51, max_cells: 190 },
  Band { name: "Rich", min_fat: 4.34 },
  Band { name: "Good", min_protein: 3.48, max_cells: 230 },
]

// The model has fat, protein and cells at positions 0, 1 and 2.
fn reading(readings: Readings, measure: Int) -> Int? {
  [readings.fat?.units, readings.protein?.units, readings.cells][measure]
}

// The volume and value of each past collection that has a result, newest first.
fn past_results(records: Records, measure: Int) -> List<(Int, Int)> {
  records.collections.sorted_by(collection => now - collection.time).filter_map(collection => {
    (collection.litres.units, try reading(collection.readings, measure))
  })
}

pub fn own_samples(records: Records, cow: Cow) -> List<Sample> {
  records.samples.filter(sample => sample.cow == cow and sample.time <= now)
}

fn cow_value(records: Records, cow: Cow, measure: Int) -> Int {
  oldest_first = own_samples(records, cow).sorted_by(sample => sample.time)
  oldest_first.filter_map(sample => reading(sample.readings, measure)).last()
    else past_results(records, measure)[0].1
}

// Floats are good enough here: a quotient of exactly one half is exact, and a root is never one.
fn model_average(average: Average, values: [(Int, Int)]) -> Int {
  mean = match average {
    :arithmetic => F64(values.sum(value => value.1)) / F64(values.size)
    :volume_weighted =>
      F64(values.sum(value => value.0 * value.1)) / F64(values.sum(value => value.0))
    :geometric => (values.sum(value => F64(value.1).ln()) / F64(values.size)).exp()
  }

  mean.round().to_int() else panic("an average is finite")
}

// Her milkings that a plan goes by, oldest first.
fn model_history(records: Records, cow: Cow) -> List<Milking> {
  records.milkings
    .filter(milking => milking.cow == cow and now - 72h <= milking.time <= now)
    .filter(milking => not (milking.litres == 0 and not milking.withhold))
    .sorted_by(milking => milking.time)
}

// Her rate times `ahead`, in tenths of a litre.
fn model_tenths(history: [Milking], ahead: Duration) -> Int {
  span = history[history.size - 1].time - history[0].time
  (counted, period) = if span < 6h { (history[..], 12h) } else { (history[1..], span) }
  millilitres = counted.sum(milking => milking.litres.units)
  millilitres.mul_div(ahead.seconds(), 100 * period.seconds(), :half_up)
    else panic("the model's farms are small")
}

pub fn model_expected(records: Records, due: Moment?, releases: Releases) -> List<Milking> {
  time = due else return []
  var expected = List<Milking>()
  for cow in names {
    history = model_history(records, cow)
    last = history.last() else continue
    if last.time < now - 24h { continue }

    total = model_tenths(history, time - now)
    var marked = if last.withhold { total } else { 0 }
    if last.withhold and releases.get(cow) is some(release) and release < time {
      marked -= model_tenths(history, if release < now { time - now } else { time - release })
    }

    for (tenths, withhold) in [(marked, true), (total - marked, false)] {
      if tenths == 0 { continue }
      expected.push(Milking { cow, time, litres: Litres.units(100 * tenths), withhold })
    }
  }

  expected
}

// The band is 3 if none is met, and `rolling` is empty if the tank is.
pub data ModelTank { kept: Int, diverted: Int, rolling: List<Int>, band: Int }

pub fn model_tank(
  records: Records,
  rules: [Rule],
  due: Moment?,
  releases: Releases,
  cows: [Cow],
) -> ModelTank {
  milked = records.milkings.filter(milking => {
    milking.time <= now and records.collections.all(collection => collection.time < milking.time)
  })

  all = milked + model_expected(records, due, releases)
  in_tank = all.filter(milking => {
    is_too_late = due is not none and milking.time <= now
    not milking.withhold and (is_too_late or not cows.has(milking.cow))
  })

  kept = in_tank.sum(milking => milking.litres.units)
  diverted = all.sum(milking => milking.litres.units) - kept
  if kept == 0 { return ModelTank { kept, diverted, rolling: [], band: 3 } }

  rolling = List.filled_by(3, measure => {
    mixed = in_tank.map(milking => (milking.litres.units, cow_value(records, milking.cow, measure)))
    var window = past_results(records, measure)
    window.insert(0, (kept, model_average(:volume_weighted, mixed)))
    model_average(rules[measure].average, window.first_items(rules[measure].collections))
  })

  is_met = [
    rolling[0] >= 432 and rolling[1] >= 351 and rolling[2] <= 190,
    rolling[0] >= 434,
    rolling[1] >= 348 and rolling[2] <= 230,
  ]

  ModelTank { kept, diverted, rolling, band: is_met.find(true) else 3 }
}

fn model_slip_warnings(records: Records, stale_days: Int) -> List<Warning> {
  milkings = records.milkings.filter(milking => milking.time <= now)
  collections = records.collections.filter(collection => collection.time <= now)

  var expected = List<Warning>()
  for milking in milkings.sorted_by(each => (each.time, each.cow.size, each.cow[..])) {
    if milking.withhold or milking.litres == 0 { continue }
    if collections.any(collection => collection.time >= milking.time) { continue }
    marked = milkings.filter(other => other.cow == milking.cow and other.withhold)
    has_later = marked.any(other => other.time > milking.time)
    has_earlier = marked.any(other => milking.time - 48h <= other.time < milking.time)
    if has_later and has_earlier { expected.push(:missed_mark(milking)) }
  }

  newest_first = collections.sorted_by(collection => now - collection.time)
  for at, measure in [Measure.fat, :protein, :cells] {
    blanks = newest_first.find_where(collection => reading(collection.readings, at) is not none)
      else collections.size
    if blanks > 0 { expected.push(:late_result(measure, blanks)) }
  }

  for sample in records.samples.sorted_by(each => (each.cow.size, each.cow[..])) {
    if milkings.any(milking => milking.cow == sample.cow) { continue }
    if now - 24h * stale_days <= sample.time <= now {
      expected.push_unique(:unknown_cow(sample.cow))
    }
  }

  expected
}

pub fn model_warnings(
  records: Records,
  due: Moment?,
  releases: Releases,
  stale_days: Int = 42,
) -> List<Warning> {
  var expected = List<Warning>()
  times = records.milkings.map(milking => milking.time).filter(time => time <= now).sorted()
  if times.last() is some(last) and last + 12h < now { expected.push(:old_milkings(last)) }

  if due is not none { expected += model_release_warnings(records, releases) }
  expected += model_slip_warnings(records, stale_days)
  if due is not none { expected += model_rate_warnings(records) }
  expected
}

fn model_release_warnings(records: Records, releases: Releases) -> List<Warning> {
  var expected = List<Warning>()
  for cow in names {
    release = releases.get(cow) else continue
    history = model_history(records, cow)
    if history.last_where(milking => milking.time < release) is some(last) and not last.withhold {
      expected.push(:unmarked_before_release(last))
    }

    if history.last() is some(last) and last.withhold and last.time > release {
      expected.push(:marked_after_release(last))
    }
  }

  expected
}

fn model_rate_warnings(records: Records) -> List<Warning> {
  names.filter_map(cow => {
    history = model_history(records, cow)
    last = try history.last()
    if last.time < now - 24h { return Warning.stopped_milking(cow) }
    if last.time < history[0].time + 6h { Warning.guessed_milk(cow) } else { none }
  })
}
