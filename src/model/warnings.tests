// Compares the library's warnings with the model's, on records that are full of slips.
import random
import /src/farms { now, simple_terms }
import /src/forecast { Forecast }
import /src/model { model_warnings }
import /src/warnings { Warning }
import ./drawn_farms { careless_records, careless_releases }

fn compare_warnings(seed: u64, due: Moment? = none) -> List<Warning> {
  var rng = random.new(seed)
  records = careless_records(edit rng)
  stale_days = rng.below(4)
  releases = careless_releases(edit rng)
  expected = model_warnings(records, due, releases, stale_days)
  expect Forecast(records, simple_terms, now, 24h * stale_days, due, releases).warnings == expected
  expected
}

test "a careless farm gets the model's warnings" (seed: u64) { _ = compare_warnings(seed) }

test "3,000 fixed careless farms get the model's warnings, with hundreds of each kind" {
  var given = List<Warning>()
  for seed in 0..3000 { given += compare_warnings(u64(seed)) }
  expect given.count(warning => warning is :old_milkings(_)) > 300
  expect given.count(warning => warning is :missed_mark(_)) > 300
  expect given.count(warning => warning is :late_result(_, _)) > 300
  expect given.count(warning => warning is :unknown_cow(_)) > 300
}

test "a careless farm's plan gets the model's warnings" (seed: u64) {
  _ = compare_warnings(seed, due: now + 24h)
}

test "3,000 fixed careless plans get the model's warnings, with hundreds about releases" {
  var given = List<Warning>()
  for seed in 0..3000 { given += compare_warnings(u64(seed), due: now + 24h) }
  expect given.count(warning => warning is :unmarked_before_release(_)) > 300
  expect given.count(warning => warning is :marked_after_release(_)) > 300
}
