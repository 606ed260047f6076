// Estimates each cow's milk from her occasional samples, and says how far to trust the estimate.
import ./milk { Collection, Cow, Sample }
import ./quality { ByMeasure, Level, Measure }

pub type Source = fresh_sample(Moment) | stale_sample(Moment) | last_tank
pub data Estimate { level: Level, source: Source }

// The estimates for each cow.
pub type Herd = Map<Cow, ByMeasure<Estimate>>

// The time of the forecast, and the age above which a sample is stale.
pub data Freshness { now: Moment, max_age: Duration }

// Neither the cow nor the tank has ever been tested for this measure.
pub data NoEvidence { cow: Cow, measure: Measure }

// Estimates each of `cows`. A cow with no sample is taken to be like the last tank that was tested.
// The mean of the other cows would be no use for that: it would improve when a poor cow was
// diverted, and overstate the gain.
pub fn estimate_herd(
  cows: [Cow],
  samples: [Sample],
  collections: [Collection],
  freshness: Freshness,
) -> Herd {
  last_tank = ByMeasure {
    fat: last_result(:fat, collections),
    protein: last_result(:protein, collections),
    cells: last_result(:cells, collections),
  }

  samples_by_cow = samples.group_by(sample => sample.cow)
  var herd = Herd()
  for cow in cows {
    own = samples_by_cow.get(cow) else []
    herd[cow] = ByMeasure {
      fat: estimate(cow, :fat, own, last_tank.fat, freshness),
      protein: estimate(cow, :protein, own, last_tank.protein, freshness),
      cells: estimate(cow, :cells, own, last_tank.cells, freshness),
    }
  }

  herd
}

fn last_result(measure: Measure, collections: [Collection]) -> Level? {
  tested = collections.filter(collection => collection.readings.level(measure) is not none)
  (try tested.max_by(collection => collection.time)).readings.level(measure)
}

fn estimate(
  cow: Cow,
  measure: Measure,
  own: [Sample],
  last_tank: Level?,
  freshness: Freshness,
) -> Estimate {
  claim fails == (last_tank is none and own.all(sample => sample.readings.level(measure) is none))
  claim if succeeds {
    match result.source {
      :fresh_sample(time) =>
        is_latest(time, result.level, measure, own) and freshness.now - time <= freshness.max_age
      :stale_sample(time) =>
        is_latest(time, result.level, measure, own) and freshness.now - time > freshness.max_age
      :last_tank =>
        last_tank == result.level and own.all(sample => sample.readings.level(measure) is none)
    }
  }

  (time, level) = latest_reading(measure, own) else return Estimate {
    level: last_tank else fail NoEvidence { cow, measure },
    source: :last_tank,
  }

  is_stale = freshness.now - time > freshness.max_age
  Estimate { level, source: if is_stale { :stale_sample(time) } else { :fresh_sample(time) } }
}

spec fn is_latest(time: Moment, level: Level, measure: Measure, samples: [Sample]) -> Bool {
  (any sample in samples {
    sample.time == time and sample.readings.level(measure) == level
  })
    and every sample in samples {
      sample.time <= time or sample.readings.level(measure) is none
    }
}

// Of two readings from the same moment, this takes the worse, so their order doesn't matter.
fn latest_reading(measure: Measure, samples: [Sample]) -> (Moment, Level)? {
  claim match result {
    some((time, level)) => is_latest(time, level, measure, samples)
    none => samples.all(sample => sample.readings.level(measure) is none)
  }

  var latest: (Moment, Level)? = none
  for sample in samples {
    level = sample.readings.level(measure) else continue
    if latest is some((time, kept)) {
      if sample.time < time or (sample.time == time and measure.is_worse(kept, level)) { continue }
    }

    latest = (sample.time, level)
  }

  latest
}
