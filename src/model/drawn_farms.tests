// Draws the farms on which the library is compared with the model. Their values are close to the
// bands' limits, and their times are close to the rules' limits.
import random { Rng }
import /src/average { Average }
import /src/buyer { Rule }
import /src/expected { Releases }
import /src/farms { hour, now }
import /src/milk { Collection, Litres, Milking, Sample }
import /src/model { names }
import /src/quality { Hundredths, Readings }
import /src/snapshot { Records }

// All that a forecast is made from, apart from the buyer's terms.
pub data DrawnFarm { records: Records, due: Moment? = none, releases: Releases = Releases() }

pub fn draw_farm(edit rng: Rng) -> DrawnFarm { DrawnFarm { records: random_records(edit rng) } }

pub fn draw_plan(edit rng: Rng) -> DrawnFarm {
  records = planning_records(edit rng)
  DrawnFarm { records, due: now + [2m, 5h, 24h, 168h][rng.below(4)] }
}

pub fn draw_plan_with_releases(edit rng: Rng) -> DrawnFarm {
  var plan = draw_plan(edit rng)
  due = plan.due else panic("a plan has a collection")
  plan.releases = treat_and_release(edit rng, edit plan.records, due)
  plan
}

// A time on this hour, or a second to either side.
fn time_near(edit rng: Rng, number: Int) -> Moment { hour(number) + 1s * (rng.below(3) - 1) }

fn random_readings(edit rng: Rng, spread: Int) -> Readings {
  fat = Hundredths.units(430 - spread + rng.below(2 * spread))
  protein = Hundredths.units(350 - spread + rng.below(2 * spread))
  cells = 200 - 5 * spread + rng.below(10 * spread)
  Readings {
    fat: if rng.below(6) > 0 { fat } else { none },
    protein: if rng.below(6) > 0 { protein } else { none },
    cells: if rng.below(6) > 0 { cells } else { none },
  }
}

fn random_records(edit rng: Rng) -> Records {
  oldest = Readings { fat: 4.30, protein: 3.50, cells: 200 }
  var collections: List<Collection> = [
    Collection { time: hour(-500), litres: 90, readings: oldest },
  ]
  for day in 0..rng.below(5) {
    litres = Litres(20 + rng.below(200))
    readings = random_readings(edit rng, 5)
    collections.push(Collection { time: hour(-24 * day), litres, readings })
  }

  var milkings = List<Milking>(), samples = List<Sample>()
  for cow in names[..1 + rng.below(names.size)] {
    for round in 0..rng.below(5) {
      litres = Litres.units(rng.below(5) * 4001)
      milkings.push(Milking {
        cow,
        time: hour(75 - 25 * round),
        litres,
        withhold: rng.below(8) == 0,
      })
    }

    for round in 0..rng.below(5) {
      samples.push(Sample {
        cow,
        time: hour(-900 + 330 * round),
        readings: random_readings(edit rng, 35),
      })
    }
  }

  rng.shuffle(edit milkings)
  rng.shuffle(edit samples)
  rng.shuffle(edit collections)
  Records { milkings, samples, collections }
}

pub fn random_rule(edit rng: Rng) -> Rule {
  Rule { average: Average.all[rng.below(3)], collections: 1 + rng.below(4) }
}

// Milkings that are on each of a plan's limits, or just to either side. The tank may be empty.
fn planning_records(edit rng: Rng) -> Records {
  var records = random_records(edit rng)
  if rng.below(2) == 0 {
    time = hour([48, 66, 72][rng.below(3)])
    records.collections.push(Collection {
      time,
      litres: 90,
      readings: random_readings(edit rng, 5),
    })
  }

  records.milkings.clear()
  for cow in names {
    for number in [0, 42, 48, 66, 72] {
      if rng.below(2) == 0 { continue }
      time = time_near(edit rng, number)
      litres = Litres.units(rng.below(5) * 4025)
      records.milkings.push(Milking { cow, time, litres, withhold: rng.below(8) == 0 })
    }
  }

  rng.shuffle(edit records.milkings)
  records
}

// Treats about half the cows, and releases most, treated or not. The times go from long before the
// forecast to long after the collection, and many are at one of those, or a second to either side.
fn treat_and_release(edit rng: Rng, edit records: Records, due: Moment) -> Releases {
  var releases = Releases()
  for cow in names {
    if rng.below(2) == 0 {
      for edit milking in records.milkings {
        if milking.cow == cow and milking.time > hour(60) { milking.withhold = true }
      }
    }

    between = now + 1s * rng.below((due - now).seconds())
    time = [hour(-500), hour(66), now, between, between, between, due, hour(900)][rng.below(8)]
    if rng.below(5) > 0 { releases[cow] = time + 1s * (rng.below(3) - 1) }
  }

  releases
}

// Records that are full of slips, with times that tie or are just to either side of each limit.
pub fn careless_records(edit rng: Rng) -> Records {
  var milkings = List<Milking>(), samples = List<Sample>(), collections = List<Collection>()
  for day in -2..5 {
    if rng.below(if day < 1 { 2 } else { 6 }) > 0 { continue }
    readings = if rng.below(4) > 0 { random_readings(edit rng, 5) } else { Readings {} }
    collections.push(Collection { time: time_near(edit rng, 24 * day), litres: 90, readings })
  }

  for cow in names {
    // This stale sample keeps the records from being refused when the tank has no results.
    oldest = Readings { fat: 4.30, protein: 3.50, cells: 200 }
    samples.push(Sample { cow, time: hour(-5000), readings: oldest })

    for _ in 0..rng.below(4) {
      time = time_near(edit rng, 24 * rng.below(5))
      samples.push(Sample { cow, time, readings: random_readings(edit rng, 35) })
    }

    // A cow that's seldom milked may have no milking, or only a marked, collected or later one.
    is_seldom_milked = rng.below(2) == 0
    for day in -2..5 {
      if (rng.below(6) > 0) == is_seldom_milked { continue }
      time = time_near(edit rng, 24 * day)
      litres = Litres.units(rng.below(5))
      milkings.push(Milking { cow, time, litres, withhold: rng.below(2) == 0 })
    }
  }

  // The milkings may stop 12 hours before the forecast or much earlier, apart from any after it.
  if rng.below(3) == 0 {
    end = time_near(edit rng, [60, 60, 12, -60][rng.below(4)])
    milkings.retain(milking => milking.time < end or milking.time > now)
    if rng.below(4) > 0 {
      litres = Litres(rng.below(2))
      milkings.push(Milking { cow: "Jet", time: end, litres, withhold: rng.below(2) == 0 })
    }
  }

  rng.shuffle(edit milkings)
  rng.shuffle(edit samples)
  rng.shuffle(edit collections)
  Records { milkings, samples, collections }
}

// Releases most cows, often at the very time of a milking, or a second or two to either side.
pub fn careless_releases(edit rng: Rng) -> Releases {
  var releases = Releases()
  for cow in reverse names {
    time = time_near(edit rng, [-9000, 0, 24, 36, 48, 72, 96, 9000][rng.below(8)])
    if rng.below(4) > 0 { releases[cow] = time }
  }

  releases
}
