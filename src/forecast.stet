// The library's way in: turns a farm's records into a forecast for its next tank.
part proofs/forecast

import ./average { Average, Portion, is_rounded }
import ./buyer { Terms }
import ./expected {
  Releases, TooMuchMilk, are_within_limit, expected_milkings, has_each_total, is_expected_from,
  unmarked_millilitres,
}
import ./grading { Grade, Grading, follows_terms, has_distinct_times, has_latest_results, is_grade }
import ./herd { Herd, NoEvidence, can_be_estimated, estimate_herd, is_estimated_from }
import ./history { ends_marked, milkings_of }
import ./milk { Cow, Milking, has_distinct_milkings }
import ./quality { Level, Measure, Quality }
import ./snapshot {
  Records, Repeated, Snapshot, count_future_records, latest_time, refuse_repeated_collections,
  refuse_repeated_milkings, spec_of_snapshot,
}
import ./tank { Tank, Volumes }
import ./warnings {
  Warning, are_in_order, disagreeing_marks_get_warnings, find_warnings, is_called_for,
}

// The next collection isn't after the time of the forecast, or is more than 7 days after it.
pub data CollectionOutOfRange { now: Moment, next_collection: Moment }

pub const default_max_sample_age = 24h * 42
const longest_plan = 24h * 7

pub type Forecast {
  pub readonly now: Moment,
  pub readonly last_collection: Moment?,
  pub readonly next_collection: Moment?,  // None unless the caller is planning for it.
  pub readonly milkings: List<Milking>,   // Those after the last collection, up to `now`.
  // The milk that's still to come, as one milking for each cow with over 0 litres, in order of cow.
  // If only part of hers is released, she has two: the marked part, and then the released one.
  pub readonly expected: List<Milking>,
  pub readonly herd: Herd,
  pub readonly grading: Grading,
  pub readonly future_records: Size,  // How many were left out for being dated after `now`.
  // Signs of a slip in the records. They change nothing else.
  pub readonly warnings: List<Warning>,
}
  // No milk can reach the tank without an estimate.
  claim every milking in @milkings { milking.withhold or @herd.has(milking.cow) }
  claim every milking in @expected { milking.withhold or @herd.has(milking.cow) }
  claim if @next_collection is none { @expected.is_empty() }
  claim every milking in @expected { milking.litres > 0 }
  claim @expected.all_distinct(milking => (milking.cow, milking.withhold))

pub data Outcome {
  tank: Tank,         // The whole tank, with any expected milk.
  milked: Volumes,    // The part of the tank's volumes that has been milked.
  expected: Volumes,  // The part that's still to come, which is 0 except in a plan.
  grade: Grade?,      // An empty tank has none.
}

// With a `next_collection`, the forecast is a plan, which adds the milk that's expected by then.
// What a cow is expected to give after her time in `releases` isn't marked. A milking in the
// records keeps its mark, even if it's from after that time.
pub fn Forecast.new(
  records: Records,
  terms: Terms,
  now: Moment,
  max_sample_age: Duration = default_max_sample_age,
  next_collection: Moment? = none,
  releases: Releases = Releases(),
) -> Forecast fails Repeated | NoEvidence | CollectionOutOfRange | TooMuchMilk {
  spec snapshot_spec = spec_of_snapshot(records, now, max_sample_age, next_collection)

  claim succeeds == is_usable(snapshot_spec, next_collection, releases)
  claim if succeeds {
    result.now == now and result.next_collection == next_collection
  }

  claim if succeeds { has_right_milk(result, snapshot_spec, releases) }
  claim if succeeds { has_right_quality(result, snapshot_spec, terms) }
  claim if succeeds { has_right_warnings(result, snapshot_spec, releases) }

  // These are about the harm that treated milk could do, whatever the rules above say.
  claim if succeeds {
    keeps_treated_milk_out(result, snapshot_spec.recent, releases)
  }

  claim if succeeds { warns_of_withheld_cows(result, releases) }
  claim if succeeds {
    warns_of_old_releases(result, snapshot_spec.recent, releases)
  }

  if next_collection is some(due) and not (0s < due - now <= longest_plan) {
    fail CollectionOutOfRange { now, next_collection: due }
  }

  snapshot = Snapshot(records, now, max_sample_age, next_collection)
  expected = plan_milk(snapshot, next_collection, releases)
  proof trace_unmarked_milk(expected, snapshot, next_collection, releases)
  refuse_repeated_milkings(snapshot.uncollected)
  refuse_repeated_collections(snapshot.past_collections)

  cows = unmarked_cows(snapshot.uncollected) + unmarked_cows(expected)
  herd = estimate_herd(cows, snapshot.past_samples, snapshot.past_collections, snapshot.freshness)
  warnings = find_warnings(snapshot, releases)
  proof disagreeing_marks_get_warnings(warnings, snapshot.recent, releases)

  Forecast {
    now,
    last_collection: latest_time(snapshot.past_collections),
    next_collection,
    expected,
    herd,
    grading: Grading(terms, snapshot.past_collections),
    future_records: count_future_records(records, now),
    warnings,
    milkings: snapshot.uncollected,
  }
}

// Returns the milk that's expected by the next collection, or nothing if there's no plan.
fn plan_milk(snapshot: Snapshot, next_collection: Moment?, releases: Releases) -> List<Milking> {
  due = next_collection else return []
  refuse_repeated_milkings(snapshot.recent)
  expected_milkings(snapshot.recent, snapshot.freshness.now, due, releases)
}

fn unmarked_cows(milkings: [Milking]) -> List<Cow> {
  claim every milking in milkings { milking.withhold or result.has(milking.cow) }
  claim every cow in result {
    any milking in milkings { milking.cow == cow and not milking.withhold }
  }

  Set.of(milkings.filter(milking => not milking.withhold).map(milking => milking.cow)).keys()
}

// Records are refused for a repeat, for unmarked milk that nothing is known of, or for a plan that
// can't be made, and only then.
spec fn is_usable(snapshot: Snapshot, next_collection: Moment?, releases: Releases) -> Bool {
  has_distinct_milkings(snapshot.uncollected)
    and has_distinct_times(snapshot.past_collections)
    and has_evidence(snapshot.uncollected, snapshot)
    and if next_collection is some(due) {
      0s < due - snapshot.freshness.now <= 168h
        and has_distinct_milkings(snapshot.recent)
        and are_within_limit(snapshot.recent, snapshot.freshness.now, due)
        and has_evidence_for_plan(snapshot, due, releases)
    }
}

spec fn has_evidence(milkings: [Milking], snapshot: Snapshot) -> Bool {
  every milking in milkings {
    milking.withhold
      or can_be_estimated(milking.cow, snapshot.past_samples, snapshot.past_collections)
  }
}

spec fn has_evidence_for_plan(snapshot: Snapshot, due: Moment, releases: Releases) -> Bool {
  every milking in snapshot.recent {
    own = milkings_of(milking.cow, snapshot.recent)
    unmarked_millilitres(own, snapshot.freshness.now, due, releases.get(milking.cow)) == 0
      or can_be_estimated(milking.cow, snapshot.past_samples, snapshot.past_collections)
  }
}

// A plan expects of each cow what her own recent milkings and her release call for, and no release
// adds milk or loses any.
spec fn has_right_milk(forecast: Forecast, snapshot: Snapshot, releases: Releases) -> Bool {
  forecast.milkings == snapshot.uncollected
    and if forecast.next_collection is some(due) {
      is_expected_from(forecast.expected, snapshot.recent, forecast.now, due, releases)
        and has_each_total(forecast.expected, snapshot.recent, forecast.now, due)
    }
}

// Each measure is averaged by the buyer's rule for it, over its own latest results. A cow's
// estimates come from her own samples, and are marked as stale by the caller's limit.
spec fn has_right_quality(forecast: Forecast, snapshot: Snapshot, terms: Terms) -> Bool {
  follows_terms(forecast.grading, terms)
    and has_latest_results(forecast.grading, snapshot.past_collections)
    and is_estimated_from(
      forecast.herd, snapshot.past_samples, snapshot.past_collections, snapshot.freshness,
    )
}

// There's every warning that the records call for, once and in order, and no other.
spec fn has_right_warnings(forecast: Forecast, snapshot: Snapshot, releases: Releases) -> Bool {
  are_in_order(forecast.warnings) and every warning: Warning {
    forecast.warnings.has(warning) == is_called_for(warning, snapshot, releases)
  }
}

// None of a treated cow's expected milk is let into the tank, unless she herself is released in
// time for the collection.
spec fn keeps_treated_milk_out(forecast: Forecast, recent: [Milking], releases: Releases) -> Bool {
  if forecast.next_collection is some(due) {
    every milking in forecast.expected {
      if ends_marked(milkings_of(milking.cow, recent)) and not milking.withhold {
        releases.get(milking.cow) is some(release) and release < due
      }
    }
  }
}

// If a cow is to be withheld until the collection, a plan never counts on her milk in silence.
spec fn warns_of_withheld_cows(forecast: Forecast, releases: Releases) -> Bool {
  if forecast.next_collection is some(due) {
    every milking in forecast.expected {
      if not milking.withhold and releases.get(milking.cow) is some(release) and release >= due {
        any warning in forecast.warnings {
          warning is :unmarked_before_release(named) and named.cow == milking.cow
        }
      }
    }
  }
}

// A plan never counts in silence on the milk of a marked cow that's been milked since her release.
spec fn warns_of_old_releases(forecast: Forecast, recent: [Milking], releases: Releases) -> Bool {
  every milking in recent {
    if ends_marked(milkings_of(milking.cow, recent))
        and releases.get(milking.cow) is some(release)
        and release < milking.time {
      any warning in forecast.warnings {
        warning is :marked_after_release(named) and named.cow == milking.cow
      }
    }
  }
}

// A diversion always takes a cow's expected milk. In a plan, it's too late for what's been milked.
fn Forecast.can_divert_milked(self) -> Bool { @next_collection is none }

// The milkings that a diversion applies to.
pub fn Forecast.divertable(self) -> [Milking] {
  if @can_divert_milked() { @milkings } else { @expected }
}

// The rest of the milkings, which no diversion changes.
pub fn Forecast.settled(self) -> [Milking] {
  if @can_divert_milked() { [] } else { @milkings }
}

// The marked expected milk, which a plan counts on staying out of the tank. It's in order of cow.
pub fn Forecast.staying_out(self) -> List<Milking> {
  claim result.all_distinct(milking => milking.cow)
  claim every milking in result {
    @expected.has(milking) and milking.withhold and milking.litres > 0
  }

  @expected.filter(milking => milking.withhold)
}

// Works out the tank from its milkings, with the milk of `diverted_cows` kept separate. In a plan,
// that's only their expected milk.
pub fn Forecast.outcome(self, diverted_cows: [Cow] = []) -> Outcome {
  claim is_outcome(result, self, diverted_cows)

  // No plan counts on taking milk back out of the tank.
  claim if @next_collection is not none {
    every milking in @milkings { milking.withhold or result.tank.milkings.has(milking) }
  }

  // The cows that stay out account for all the marked expected milk, whoever is diverted.
  claim result.expected.withheld == @staying_out().sum(milking => milking.litres)

  so_far = Tank.fill(@milkings, if @can_divert_milked() { diverted_cows } else { [] })
  to_come = Tank.fill(@expected, diverted_cows)
  (milked, expected) = (so_far.volumes(), to_come.volumes())
  tank = so_far.join(to_come)
  if tank.litres <= 0 { return Outcome { tank, milked, expected, grade: none } }

  quality = Quality.from_levels(measure => mixed_level(tank.milkings, @herd, measure))
  Outcome { grade: @grading.grade(tank.litres, quality), tank, milked, expected }
}

// Cells mix by volume just as fat and protein do, whatever rule the buyer then averages them by.
fn mixed_level(milkings: [Milking], herd: Herd, measure: Measure) -> Level {
  claim is_mix(result, milkings, herd, measure)

  Average.volume_weighted.of(milkings.map(milking => {
    estimates = herd.get(milking.cow) else panic("a cow with unmarked milk has been estimated")
    Portion { litres: milking.litres, level: estimates.get(measure).level }
  }))
}

spec fn is_mix(level: Int, milkings: [Milking], herd: Herd, measure: Measure) -> Bool {
  is_rounded(
    level,
    milkings.sum(milking => milking.litres.units * level_of(milking.cow, herd, measure)),
    milkings.sum(milking => milking.litres.units),
  )
}

pub spec fn level_of(cow: Cow, herd: Herd, measure: Measure) -> Int {
  estimates = herd.get(cow) else return 0
  match measure {
    :fat => estimates.fat.level
    :protein => estimates.protein.level
    :cells => estimates.cells.level
  }
}

// Whether `outcome` is what comes of diverting these cows, from the milkings through to the band.
pub spec fn is_outcome(outcome: Outcome, forecast: Forecast, diverted_cows: [Cow]) -> Bool {
  tank = outcome.tank
  taken_out = if forecast.next_collection is none { diverted_cows } else { [] }
  tank.milkings
      == milkings_left(forecast.milkings, taken_out)
        + milkings_left(forecast.expected, diverted_cows)
    and tank.litres + tank.diverted
      == (forecast.milkings + forecast.expected).sum(milking => milking.litres)
    and accounts_for(outcome.milked, forecast.milkings, taken_out)
    and accounts_for(outcome.expected, forecast.expected, diverted_cows)
    and tank.diverted == outcome.milked.diverted + outcome.expected.diverted
    and tank.withheld == outcome.milked.withheld + outcome.expected.withheld
    and match outcome.grade {
      some(grade) => is_mix(grade.tank.fat.units, tank.milkings, forecast.herd, :fat)
        and is_mix(grade.tank.protein.units, tank.milkings, forecast.herd, :protein)
        and is_mix(grade.tank.cells, tank.milkings, forecast.herd, :cells)
        and is_grade(grade, forecast.grading, tank.litres)
      none => tank.litres == 0
    }
}

pub spec fn milkings_left(milkings: [Milking], diverted_cows: [Cow]) -> [Milking] {
  milkings.filter(milking => not milking.withhold and not diverted_cows.has(milking.cow))
}

spec fn accounts_for(volumes: Volumes, milkings: [Milking], diverted_cows: [Cow]) -> Bool {
  volumes.litres == milkings_left(milkings, diverted_cows).sum(milking => milking.litres)
    and volumes.litres + volumes.diverted == milkings.sum(milking => milking.litres)
    and volumes.withheld
      == milkings.filter(milking => milking.withhold).sum(milking => milking.litres)
}
