import ./quality { Readings }

const complete = Readings { fat: 4.40, protein: 3.50, cells: 120 }

fn day(number: Int) -> Moment { Moment.epoch() + 24h * number }

fn sampled(cow: Cow, time: Moment, readings: Readings) -> Sample { Sample { cow, time, readings } }

// Estimates Anna on day 50, when samples from before day 8 are stale.
fn anna(samples: [Sample], collections: [Collection] = []) -> ByMeasure<Estimate> {
  herd =
    estimate_herd(["Anna"], samples, collections, Freshness { now: day(50), max_age: 24h * 42 })
  herd.get("Anna") else panic("she was asked for")
}

test "each measure comes from her own latest sample that has it" {
  estimates = anna([
    sampled("Anna", day(49), Readings { cells: 900 }),
    sampled("Anna", day(5), complete),
    sampled("Anna", day(20), Readings { fat: 4.10, cells: 80 }),
    sampled("Bertha", day(50), complete),
  ])

  expect estimates.fat == Estimate { level: 410, source: :fresh_sample(day(20)) }
  expect estimates.protein == Estimate { level: 350, source: :stale_sample(day(5)) }
  expect estimates.cells == Estimate { level: 900, source: :fresh_sample(day(49)) }
}

test "a sample is stale only once it's past the limit" {
  expect anna([sampled("Anna", day(8), complete)]).fat.source is :fresh_sample(_)
  expect anna([sampled("Anna", day(8) - 1s, complete)]).fat.source is :stale_sample(_)
}

test "of two samples from the same moment, the worse reading counts" {
  var samples = [
    sampled("Anna", day(40), complete),
    sampled("Anna", day(40), Readings { fat: 4.50, protein: 3.40, cells: 130 }),
  ]
  samples.swap(0, each(0, 1))

  estimates = anna(samples)
  expect (estimates.fat.level, estimates.protein.level, estimates.cells.level) == (440, 340, 130)
}

test "the last tank result stands in for a measure that she was never sampled for" {
  estimates = anna(
    [sampled("Anna", day(40), Readings { fat: 5 })],
    [
      Collection { time: day(45), litres: 900, readings: Readings { cells: 200 } },
      Collection { time: day(42), litres: 900, readings: complete },
      Collection { time: day(48), litres: 900, readings: Readings {} },
    ],
  )

  expect estimates.fat.level == 500
  expect estimates.protein == Estimate { level: 350, source: :last_tank }
  expect estimates.cells == Estimate { level: 200, source: :last_tank }
}

test "with no sample and no tank result, nothing is guessed" {
  expect anna([sampled("Anna", day(40), Readings { fat: 5, cells: 90 })]) fails NoEvidence {
    cow: "Anna",
    measure: :protein,
  }
}
