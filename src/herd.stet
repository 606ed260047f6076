// Estimates each cow's milk from her occasional samples, and says how far to trust the estimate.
import ./milk { Collection, Cow, Sample }
import ./quality { ByMeasure, Level, Measure }

pub type Source = fresh_sample(Moment) | stale_sample(Moment) | last_tank
pub data Estimate { level: Level, source: Source }

// The estimates for each cow.
pub type Herd = Map<Cow, ByMeasure<Estimate>>

// The time of the forecast, and the age above which a sample is stale.
pub data Freshness { now: Moment, max_age: Duration }

pub fn Freshness.is_stale(self, taken: Moment) -> Bool { @now - taken > @max_age }

// Neither the cow nor the tank has ever been tested for this measure.
pub data NoEvidence { cow: Cow, measure: Measure }

// Estimates each of `cows`. A cow with no sample is taken to be like the last tank that was tested.
// The mean of the other cows would be no use for that: it would improve when a poor cow was
// diverted, and overstate the gain.
pub fn estimate_herd(
  cows: [Cow],
  samples: [Sample],
  collections: [Collection],
  freshness: Freshness,
) -> Herd {
  claim succeeds == every cow in cows { can_be_estimated(cow, samples, collections) }
  claim if succeeds {
    every cow: Cow { result.has(cow) == cows.has(cow) }
  }

  claim if succeeds { is_estimated_from(result, samples, collections, freshness) }

  last_tank = ByMeasure {
    fat: last_result(:fat, collections),
    protein: last_result(:protein, collections),
    cells: last_result(:cells, collections),
  }

  samples_by_cow = samples.group_by(sample => sample.cow)
  var herd = Herd()
  for at, cow in cows {
    invariant is_estimated_from(herd, samples, collections, freshness)
    invariant every done in cows[..at] { can_be_estimated(done, samples, collections) }
    invariant every other: Cow { herd.has(other) == cows[..at].has(other) }

    own = samples_by_cow.get(cow) else []
    prove own == samples_of(cow, samples)
    herd[cow] = ByMeasure {
      fat: estimate(cow, :fat, own, last_tank.fat, freshness),
      protein: estimate(cow, :protein, own, last_tank.protein, freshness),
      cells: estimate(cow, :cells, own, last_tank.cells, freshness),
    }
  }

  herd
}

// Whether each cow's three estimates are the right ones for her own samples.
pub spec fn is_estimated_from(
  herd: Herd,
  samples: [Sample],
  collections: [Collection],
  freshness: Freshness,
) -> Bool {
  every cow, estimates in herd {
    own = samples_of(cow, samples)
    is_estimate(estimates.fat, :fat, own, collections, freshness)
      and is_estimate(estimates.protein, :protein, own, collections, freshness)
      and is_estimate(estimates.cells, :cells, own, collections, freshness)
  }
}

pub spec fn can_be_estimated(cow: Cow, samples: [Sample], collections: [Collection]) -> Bool {
  own = samples_of(cow, samples)
  (is_sampled(:fat, own) or is_tested(:fat, collections))
    and (is_sampled(:protein, own) or is_tested(:protein, collections))
    and (is_sampled(:cells, own) or is_tested(:cells, collections))
}

spec fn samples_of(cow: Cow, samples: [Sample]) -> [Sample] {
  samples.filter(sample => sample.cow == cow)
}

spec fn is_sampled(measure: Measure, samples: [Sample]) -> Bool {
  any sample in samples { sample.readings.level(measure) is not none }
}

spec fn is_tested(measure: Measure, collections: [Collection]) -> Bool {
  any collection in collections { collection.readings.level(measure) is not none }
}

spec fn is_estimate(
  estimate: Estimate,
  measure: Measure,
  own: [Sample],
  collections: [Collection],
  freshness: Freshness,
) -> Bool {
  match estimate.source {
    :fresh_sample(time) =>
      is_latest(time, estimate.level, measure, own) and freshness.now - time <= freshness.max_age
    :stale_sample(time) =>
      is_latest(time, estimate.level, measure, own) and freshness.now - time > freshness.max_age
    :last_tank =>
      not is_sampled(measure, own) and is_last_result(estimate.level, measure, collections)
  }
}

spec fn is_last_result(level: Level, measure: Measure, collections: [Collection]) -> Bool {
  any last in collections {
    last.readings.level(measure) == level and every other in collections {
      other.time <= last.time or other.readings.level(measure) is none
    }
  }
}

fn last_result(measure: Measure, collections: [Collection]) -> Level? {
  claim match result {
    some(level) => is_last_result(level, measure, collections)
    none => not is_tested(measure, collections)
  }

  tested = collections.filter(collection => collection.readings.level(measure) is not none)
  (try tested.max_by(collection => collection.time)).readings.level(measure)
}

fn estimate(
  cow: Cow,
  measure: Measure,
  own: [Sample],
  last_tank: Level?,
  freshness: Freshness,
) -> Estimate {
  claim fails == (last_tank is none and not is_sampled(measure, own))
  claim if succeeds {
    match result.source {
      :fresh_sample(time) =>
        is_latest(time, result.level, measure, own) and freshness.now - time <= freshness.max_age
      :stale_sample(time) =>
        is_latest(time, result.level, measure, own) and freshness.now - time > freshness.max_age
      :last_tank => last_tank == result.level and not is_sampled(measure, own)
    }
  }

  (time, level) = latest_reading(measure, own) else return Estimate {
    level: last_tank else fail NoEvidence { cow, measure },
    source: :last_tank,
  }

  is_stale = freshness.is_stale(time)
  Estimate { level, source: if is_stale { :stale_sample(time) } else { :fresh_sample(time) } }
}

// Whether this is the latest reading, and the worst of any from that moment. It spells out which
// way is worse, so that a slip in Measure's table can't change both this and the code.
spec fn is_latest(time: Moment, level: Level, measure: Measure, samples: [Sample]) -> Bool {
  (any sample in samples {
    sample.time == time and sample.readings.level(measure) == level
  })
    and every sample in samples {
      if sample.readings.level(measure) is some(other) {
        sample.time < time
          or (sample.time == time
            and if measure is :cells { other <= level } else { other >= level })
      }
    }
}

// Of two readings from the same moment, this takes the worse, so their order doesn't matter.
fn latest_reading(measure: Measure, samples: [Sample]) -> (Moment, Level)? {
  claim match result {
    some((time, level)) => is_latest(time, level, measure, samples)
    none => not is_sampled(measure, samples)
  }

  var latest: (Moment, Level)? = none
  for sample in samples {
    level = sample.readings.level(measure) else continue
    if latest is some((time, kept)) {
      if sample.time < time or (sample.time == time and measure.is_worse(kept, level)) { continue }
    }

    latest = (sample.time, level)
  }

  latest
}
