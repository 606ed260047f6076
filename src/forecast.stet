// The library's way in: turns a farm's records into a forecast for its next tank.
import ./average { Average, Portion, is_rounded }
import ./buyer { Terms }
import ./expected {
  Releases, TooMuchMilk, are_within_limit, ends_marked, expected_milkings, has_each_total,
  unmarked_millilitres, is_expected_from, is_recent, milkings_of, recent_milkings,
}
import ./grading { Grade, Grading, follows_terms, has_distinct_times, has_latest_results, is_grade }
import ./herd { Freshness, Herd, NoEvidence, can_be_estimated, estimate_herd, is_estimated_from }
import ./milk { Collection, Cow, Milking, Sample, has_distinct_milkings }
import ./quality { Level, Measure, Quality }
import ./snapshot {
  Records, Repeated, Snapshot, count_future_records, latest_time, refuse_repeated_collections,
  refuse_repeated_milkings, spec_of_snapshot,
}
import ./tank { Tank, Volumes }
import ./warnings { Warning, are_in_order, doubted_cows_are_named, find_warnings, is_called_for }

// The next collection isn't after the time of the forecast, or is more than 7 days after it.
pub data CollectionOutOfRange { now: Moment, next_collection: Moment }

pub const default_max_sample_age = 24h * 42

pub type Forecast {
  pub readonly now: Moment,
  pub readonly last_collection: Moment?,
  pub readonly next_collection: Moment?,  // None unless the caller is planning for it.
  pub readonly milkings: List<Milking>,   // Those after the last collection, up to `now`.
  // The milk that's still to come, as one milking for each cow with over 0 litres, in order of cow.
  // If only part of hers is released, she has two: the marked part, and then the released one.
  pub readonly expected: List<Milking>,
  pub readonly herd: Herd,
  pub readonly grading: Grading,
  pub readonly future_records: Size,  // How many were left out for being dated after `now`.
  // Signs of a slip in the records. They change nothing else.
  pub readonly warnings: List<Warning>,
}
  // No milk can reach the tank without an estimate.
  claim every milking in @milkings { milking.withhold or @herd.has(milking.cow) }
  claim every milking in @expected { milking.withhold or @herd.has(milking.cow) }
  claim if @next_collection is none { @expected.is_empty() }
  claim every milking in @expected { milking.litres > 0 }
  claim @expected.all_distinct(milking => (milking.cow, milking.withhold))

pub data Outcome {
  tank: Tank,         // The whole tank, with any expected milk.
  milked: Volumes,    // The part of the tank's volumes that has been milked.
  expected: Volumes,  // The part that's still to come, which is 0 except in a plan.
  grade: Grade?,      // An empty tank has none.
}

// With a `next_collection`, the forecast is a plan, which adds the milk that's expected by then.
// What a cow is expected to give after her time in `releases` isn't marked. A milking in the
// records keeps its mark, even if it's from after that time.
pub fn Forecast.new(
  records: Records,
  terms: Terms,
  now: Moment,
  max_sample_age: Duration = default_max_sample_age,
  next_collection: Moment? = none,
  releases: Releases = Releases(),
) -> Forecast fails Repeated | NoEvidence | CollectionOutOfRange | TooMuchMilk {
  spec is_plan = next_collection is not none
  spec snapshot_spec =
    spec_of_snapshot(records, Freshness { now, max_age: max_sample_age }, is_plan)

  claim if succeeds {
    result.now == now and result.milkings == snapshot_spec.uncollected
  }

  claim if succeeds { result.next_collection == next_collection }

  // A plan expects of each cow what her own recent milkings and her release call for.
  claim if succeeds and next_collection is some(due) {
    is_expected_from(result.expected, snapshot_spec.recent, now, due, releases)
  }

  // No release adds milk or loses any.
  claim if succeeds and next_collection is some(due) {
    has_each_total(result.expected, snapshot_spec.recent, now, due)
  }

  // None of a treated cow's expected milk is let into the tank, unless she herself is released in
  // time for the collection.
  claim if succeeds and next_collection is some(due) {
    every milking in result.expected {
      if ends_marked(milkings_of(milking.cow, snapshot_spec.recent)) and not milking.withhold {
        releases.get(milking.cow) is some(release) and release < due
      }
    }
  }

  // Each measure is averaged by the buyer's rule for it, over its own latest results up to `now`.
  claim if succeeds { follows_terms(result.grading, terms) }
  claim if succeeds {
    has_latest_results(result.grading, snapshot_spec.past_collections)
  }

  // A cow's estimates come from her own samples up to `now`, and are marked by the caller's limit.
  claim if succeeds {
    is_estimated_from(
      result.herd, snapshot_spec.past_samples, snapshot_spec.past_collections,
      snapshot_spec.freshness,
    )
  }

  // There's every warning that the records call for, once and in order, and no other.
  claim if succeeds {
    are_in_order(result.warnings) and every warning: Warning {
      result.warnings.has(warning) == is_called_for(warning, snapshot_spec, releases)
    }
  }

  // If a cow is to be withheld until the collection, a plan never counts on her milk in silence.
  claim if succeeds and next_collection is some(due) {
    every milking in result.expected {
      if not milking.withhold and releases.get(milking.cow) is some(release) and release >= due {
        any warning in result.warnings {
          warning is :unmarked_before_release(named) and named.cow == milking.cow
        }
      }
    }
  }

  // Nor does it count in silence on the milk of a marked cow that's been milked since her release.
  claim if succeeds {
    every milking in snapshot_spec.recent {
      if ends_marked(milkings_of(milking.cow, snapshot_spec.recent))
          and releases.get(milking.cow) is some(release)
          and release < milking.time {
        any warning in result.warnings {
          warning is :marked_after_release(named) and named.cow == milking.cow
        }
      }
    }
  }

  // Records are refused for a repeat, for unmarked milk that nothing is known of, or for a plan
  // that can't be made, and only then.
  claim succeeds
    == (has_distinct_milkings(snapshot_spec.uncollected)
      and has_distinct_times(snapshot_spec.past_collections)
      and (every milking in snapshot_spec.uncollected {
        milking.withhold
          or can_be_estimated(
            milking.cow, snapshot_spec.past_samples, snapshot_spec.past_collections,
          )
      })
      and if next_collection is some(due) {
        can_be_planned(
          snapshot_spec.recent, snapshot_spec.past_samples, snapshot_spec.past_collections, now,
          due, releases,
        )
      })

  snapshot =
    Snapshot(records, Freshness { now, max_age: max_sample_age }, next_collection is not none)
  var expected = List<Milking>()
  if next_collection is some(due) {
    if not (0s < due - now <= 24h * 7) { fail CollectionOutOfRange { now, next_collection: due } }
    refuse_repeated_milkings(snapshot.recent)
    expected = expected_milkings(snapshot.recent, now, due, releases)
  }

  refuse_repeated_milkings(snapshot.uncollected)
  refuse_repeated_collections(snapshot.past_collections)

  prove if next_collection is some(due) {
    can_be_planned(
      snapshot_spec.recent, snapshot_spec.past_samples, snapshot_spec.past_collections, now, due,
      releases,
    )
      == every milking in expected {
        milking.withhold
          or can_be_estimated(
            milking.cow, snapshot_spec.past_samples, snapshot_spec.past_collections,
          )
      }
  }

  cows = unmarked_cows(snapshot.uncollected) + unmarked_cows(expected)
  herd = estimate_herd(cows, snapshot.past_samples, snapshot.past_collections, snapshot.freshness)
  warnings = find_warnings(snapshot, releases)
  proof doubted_cows_are_named(warnings, snapshot.recent, releases)
  prove every milking in expected {
    if not milking.withhold
        and releases.get(milking.cow) is some(release)
        and release >= milking.time {
      own = milkings_of(milking.cow, snapshot.recent)
      own.size > 0 and not ends_marked(own) and every milked in own { milked.time < release }
    }
  }

  Forecast {
    now,
    last_collection: latest_time(snapshot.past_collections),
    next_collection,
    expected,
    herd,
    grading: Grading(terms, snapshot.past_collections),
    future_records: count_future_records(records, now),
    warnings,
    milkings: snapshot.uncollected,
  }
}

fn unmarked_cows(milkings: [Milking]) -> List<Cow> {
  claim every milking in milkings { milking.withhold or result.has(milking.cow) }
  claim every cow in result {
    any milking in milkings { milking.cow == cow and not milking.withhold }
  }

  Set.of(milkings.filter(milking => not milking.withhold).map(milking => milking.cow)).keys()
}

spec fn can_be_planned(
  recent: [Milking],
  samples: [Sample],
  collections: [Collection],
  now: Moment,
  due: Moment,
  releases: Releases,
) -> Bool {
  0s < due - now <= 168h
    and has_distinct_milkings(recent)
    and are_within_limit(recent, now, due)
    and every milking in recent {
      own = milkings_of(milking.cow, recent)
      unmarked_millilitres(own, now, due, releases.get(milking.cow)) == 0
        or can_be_estimated(milking.cow, samples, collections)
    }
}

// The milkings that a diversion applies to. In a plan, it's too late for what has been milked.
pub fn Forecast.divertable(self) -> [Milking] {
  if @next_collection is none { @milkings } else { @expected }
}

// The rest of the milkings, which no diversion changes.
pub fn Forecast.settled(self) -> [Milking] {
  if @next_collection is none { [] } else { @milkings }
}

// The marked expected milk, which a plan counts on staying out of the tank. It's in order of cow.
pub fn Forecast.staying_out(self) -> List<Milking> {
  claim result.all_distinct(milking => milking.cow)
  claim every milking in result {
    @expected.has(milking) and milking.withhold and milking.litres > 0
  }

  @expected.filter(milking => milking.withhold)
}

// Works out the tank from its milkings, with the milk of `diverted_cows` kept separate. In a plan,
// that's only their expected milk.
pub fn Forecast.outcome(self, diverted_cows: [Cow] = []) -> Outcome {
  claim is_outcome(result, self, diverted_cows)

  // No plan counts on taking milk back out of the tank.
  claim if @next_collection is not none {
    every milking in @milkings { milking.withhold or result.tank.milkings.has(milking) }
  }

  // The cows that stay out account for all the marked expected milk, whoever is diverted.
  claim result.expected.withheld == @staying_out().sum(milking => milking.litres)

  so_far = Tank.fill(@milkings, if @next_collection is none { diverted_cows } else { [] })
  to_come = Tank.fill(@expected, diverted_cows)
  (milked, expected) = (so_far.volumes(), to_come.volumes())
  tank = so_far.join(to_come)
  if tank.litres <= 0 { return Outcome { tank, milked, expected, grade: none } }

  quality = Quality.from_levels(measure => mixed_level(tank.milkings, @herd, measure))
  Outcome { grade: @grading.grade(tank.litres, quality), tank, milked, expected }
}

// Cells mix by volume just as fat and protein do, whatever rule the buyer then averages them by.
fn mixed_level(milkings: [Milking], herd: Herd, measure: Measure) -> Level {
  claim is_mix(result, milkings, herd, measure)

  Average.volume_weighted.of(milkings.map(milking => {
    estimates = herd.get(milking.cow) else panic("a cow with unmarked milk has been estimated")
    Portion { litres: milking.litres, level: estimates.get(measure).level }
  }))
}

spec fn is_mix(level: Int, milkings: [Milking], herd: Herd, measure: Measure) -> Bool {
  is_rounded(
    level,
    milkings.sum(milking => milking.litres.units * level_of(milking.cow, herd, measure)),
    milkings.sum(milking => milking.litres.units),
  )
}

pub spec fn level_of(cow: Cow, herd: Herd, measure: Measure) -> Int {
  estimates = herd.get(cow) else return 0
  match measure {
    :fat => estimates.fat.level
    :protein => estimates.protein.level
    :cells => estimates.cells.level
  }
}

// Whether `outcome` is what comes of diverting these cows, from the milkings through to the band.
pub spec fn is_outcome(outcome: Outcome, forecast: Forecast, diverted_cows: [Cow]) -> Bool {
  tank = outcome.tank
  taken_out = if forecast.next_collection is none { diverted_cows } else { [] }
  tank.milkings
      == milkings_left(forecast.milkings, taken_out)
        + milkings_left(forecast.expected, diverted_cows)
    and tank.litres + tank.diverted
      == (forecast.milkings + forecast.expected).sum(milking => milking.litres)
    and accounts_for(outcome.milked, forecast.milkings, taken_out)
    and accounts_for(outcome.expected, forecast.expected, diverted_cows)
    and tank.diverted == outcome.milked.diverted + outcome.expected.diverted
    and tank.withheld == outcome.milked.withheld + outcome.expected.withheld
    and match outcome.grade {
      some(grade) => is_mix(grade.tank.fat.units, tank.milkings, forecast.herd, :fat)
        and is_mix(grade.tank.protein.units, tank.milkings, forecast.herd, :protein)
        and is_mix(grade.tank.cells, tank.milkings, forecast.herd, :cells)
        and is_grade(grade, forecast.grading, tank.litres)
      none => tank.litres == 0
    }
}

pub spec fn milkings_left(milkings: [Milking], diverted_cows: [Cow]) -> [Milking] {
  milkings.filter(milking => not milking.withhold and not diverted_cows.has(milking.cow))
}

spec fn accounts_for(volumes: Volumes, milkings: [Milking], diverted_cows: [Cow]) -> Bool {
  volumes.litres == milkings_left(milkings, diverted_cows).sum(milking => milking.litres)
    and volumes.litres + volumes.diverted == milkings.sum(milking => milking.litres)
    and volumes.withheld
      == milkings.filter(milking => milking.withhold).sum(milking => milking.litres)
}
