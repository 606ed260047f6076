// Tries the advice on drawn terms with many bands that ask for different things, so that one list
// often reaches several of them. The reference is Forecast.outcome, which is proved.
import random { Rng }
import ./buyer { Band, Bands, Terms }
import ./diversion { suggest }
import ./farms { TestCow, farm, now, simple_terms }
import ./forecast { Forecast }
import ./milk { Cow, Litres }
import ./quality { Hundredths }
import ./snapshot { Records }

const names: List<Cow> = ["a", "b", "c", "d", "e", "f"]

fn random_farm(edit rng: Rng) -> Records {
  farm(names.map(name => TestCow {
    name,
    litres: Litres(10 + rng.below(30)),
    fat: Hundredths.units(380 + rng.below(100)),
    protein: Hundredths.units(320 + rng.below(60)),
    cells: 50 + rng.below(500),
  }))
}

// Each band has some of the limits that a random list only just meets.
fn random_bands(edit rng: Rng, records: Records) -> Bands? {
  forecast = Forecast(records, simple_terms, now)
  var bands = List<Band>()
  for number in 0..8 {
    limits = forecast.outcome(names.filter(_ => rng.below(2) == 0)).grade?.rolling else continue
    band = Band {
      name: "{number}",
      min_fat: if rng.below(3) > 0 { limits.fat } else { none },
      min_protein: if rng.below(3) > 0 { limits.protein } else { none },
      max_cells: if rng.below(3) > 0 { limits.cells } else { none },
    }

    if Bands.of(bands + [band]) is some(longer) { bands = longer }
  }

  Bands.of(bands)
}

// Returns how many lists were suggested.
fn check_advice(seed: u64) -> Size {
  var rng = random.new(seed)
  records = random_farm(edit rng)
  bands = random_bands(edit rng, records) else return 0
  forecast = Forecast(records, Terms { ..simple_terms, bands }, now)

  // The cost of each list that gives a band, as a number of cows and then their milk.
  var costs = Map<Size, List<(Size, Litres)>>()
  for bits in 0..(1 << names.size) {
    cows = List.filled_by(names.size, at => at).filter(at => ((bits >> at) & 1) == 1)
    outcome = forecast.outcome(cows.map(at => names[at]))
    band = outcome.grade?.band else continue
    costs.get_or_insert(band, []).push((cows.size, outcome.tank.diverted))
  }

  advice = suggest(forecast, names.size)
  expect advice.is_complete

  // Nobody is told to lose more than they have to for a band.
  suggested = advice.diversions.map(diversion => {
    (diversion.band, (diversion.cows.size, diversion.outcome.tank.diverted))
  })

  for (band, cost) in suggested { expect costs.get(band)?.min() == cost }

  // A band may only go without a list if a better band's list costs no more.
  for band in 0..(forecast.outcome().grade?.band else bands.size) {
    cost = costs.get(band)?.min() else continue
    expect suggested.any(((reached, spent)) => reached <= band and spent <= cost)
  }

  suggested.size
}

test "each list is its band's cheapest, however the bands cross" (seed: u64) {
  _ = check_advice(seed)
}

test "1,000 fixed farms with crossing bands get the cheapest lists, and hundreds get several" {
  expect List.filled_by(1000, seed => check_advice(u64(seed))).count(lists => lists > 1) > 300
}
