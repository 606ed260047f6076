// Tries the advice on drawn terms with many bands that ask for different things, so that one list
// often reaches several of them. The reference is Forecast.outcome, which is proved.
import random { Rng }
import ./buyer { Band, Bands, Terms }
import ./diversion { suggest }
import ./every_list { PricedList, every_list, expect_cheapest_lists }
import ./farms { TestCow, farm, now, simple_terms }
import ./forecast { Forecast }
import ./milk { Cow, Litres }
import ./quality { Hundredths }
import ./snapshot { Records }

const names: List<Cow> = ["a", "b", "c", "d", "e", "f"]

fn random_farm(edit rng: Rng) -> Records {
  farm(names.map(name => TestCow {
    name,
    litres: Litres(10 + rng.below(30)),
    fat: Hundredths.units(380 + rng.below(100)),
    protein: Hundredths.units(320 + rng.below(60)),
    cells: 50 + rng.below(500),
  }))
}

// Each band has some of the limits that a random list only just meets.
fn random_bands(edit rng: Rng, records: Records) -> Bands? {
  forecast = Forecast(records, simple_terms, now)
  var bands = List<Band>()
  for number in 0..8 {
    limits = forecast.outcome(names.filter(_ => rng.below(2) == 0)).grade?.rolling else continue
    band = Band {
      name: "{number}",
      min_fat: if rng.below(3) > 0 { limits.fat } else { none },
      min_protein: if rng.below(3) > 0 { limits.protein } else { none },
      max_cells: if rng.below(3) > 0 { limits.cells } else { none },
    }

    if Bands.of(bands + [band]) is some(longer) { bands = longer }
  }

  Bands.of(bands)
}

// Returns how many lists were suggested.
fn check_advice(seed: u64) -> Size {
  var rng = random.new(seed)
  records = random_farm(edit rng)
  bands = random_bands(edit rng, records) else return 0
  forecast = Forecast(records, Terms { ..simple_terms, bands }, now)

  allowed = every_list(names).filter_map(cows => {
    outcome = forecast.outcome(cows)
    PricedList { band: try outcome.grade?.band, cost: (cows.size, outcome.tank.diverted.units) }
  })

  advice = suggest(forecast, names.size)
  expect advice.is_complete

  suggested = advice.diversions.map(diversion => PricedList {
    band: diversion.band,
    cost: (diversion.cows.size, diversion.outcome.tank.diverted.units),
  })

  expect_cheapest_lists(suggested, allowed, forecast.outcome().grade?.band else bands.size)
  suggested.size
}

test "each list is its band's cheapest, however the bands cross" (seed: u64) {
  _ = check_advice(seed)
}

test "1,000 fixed farms with crossing bands get the cheapest lists, and hundreds get several" {
  expect List.filled_by(1000, seed => check_advice(u64(seed))).count(lists => lists > 1) > 300
}
