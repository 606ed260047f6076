// Picks out the records that a forecast goes by, and refuses any that would count twice.
import ./grading { has_distinct_times }
import ./herd { Freshness }
import ./history { is_recent, recent_milkings }
import ./milk { Collection, Cow, Milking, Sample, has_distinct_milkings }

// The lists may be in any order, and may go back as far as you like.
pub data Records { milkings: List<Milking>, samples: List<Sample>, collections: List<Collection> }

// A record that's listed twice would be counted twice, and of two copies of a milking, only one
// might carry the mark for withholding.
pub type Repeated = milking(cow: Cow, time: Moment) | collection(time: Moment)

// The records as a forecast sees them.
pub data Snapshot {
  freshness: Freshness,  // Has the time of the forecast.
  all_milkings: [Milking],  // Even those that are collected, or dated after the forecast.
  uncollected: List<Milking>,  // Those after the last collection, up to the forecast.
  recent: List<Milking>,  // Those that a plan's expected milk goes by. It's empty without a plan.
  past_samples: List<Sample>,
  past_collections: List<Collection>,
}

pub fn Snapshot.new(
  records: Records,
  now: Moment,
  max_sample_age: Duration,
  next_collection: Moment?,
) -> Snapshot {
  claim result == spec_of_snapshot(records, now, max_sample_age, next_collection)

  past_collections = records.collections.filter(collection => collection.time <= now)
  last_collection = latest_time(past_collections)
  uncollected = records.milkings.filter(milking => {
    milking.time <= now and (last_collection is not some(emptied) or milking.time > emptied)
  })

  prove uncollected == records.milkings.filter(milking => is_uncollected(milking, records, now))
  Snapshot {
    freshness: Freshness { now, max_age: max_sample_age },
    all_milkings: records.milkings,
    uncollected,
    recent: if next_collection is none { [] } else { recent_milkings(records.milkings, now) },
    past_samples: records.samples.filter(sample => sample.time <= now),
    past_collections,
  }
}

pub spec fn spec_of_snapshot(
  records: Records,
  now: Moment,
  max_sample_age: Duration,
  next_collection: Moment?,
) -> Snapshot {
  Snapshot {
    freshness: Freshness { now, max_age: max_sample_age },
    all_milkings: records.milkings,
    uncollected: records.milkings.filter(milking => is_uncollected(milking, records, now)),
    recent: records.milkings.filter(
      milking => next_collection is not none and is_recent(milking, now)
    ),
    past_samples: records.samples.filter(sample => sample.time <= now),
    past_collections: records.collections.filter(collection => collection.time <= now),
  }
}

spec fn is_uncollected(milking: Milking, records: Records, now: Moment) -> Bool {
  milking.time <= now
    and every collection in records.collections { not (milking.time <= collection.time <= now) }
}

pub fn latest_time(collections: [Collection]) -> Moment? {
  collections.map(collection => collection.time).max()
}

pub fn count_future_records(records: Records, now: Moment) -> Size {
  records.milkings.count(milking => milking.time > now)
    + records.samples.count(sample => sample.time > now)
    + records.collections.count(collection => collection.time > now)
}

pub fn refuse_repeated_milkings(milkings: [Milking]) {
  claim succeeds == has_distinct_milkings(milkings)

  var milked = Set<(Cow, Moment)>()
  for at, milking in milkings {
    invariant every seen in milked {
      any earlier in 0..at { (milkings[earlier].cow, milkings[earlier].time) == seen }
    }

    key = (milking.cow, milking.time)
    if milked.has(key) { fail Repeated.milking(milking.cow, milking.time) }
    milked.add(key)
  }
}

pub fn refuse_repeated_collections(collections: [Collection]) {
  claim succeeds == has_distinct_times(collections)

  var collected = Set<Moment>()
  for at, collection in collections {
    invariant every time in collected {
      any earlier in 0..at { collections[earlier].time == time }
    }

    if collected.has(collection.time) { fail Repeated.collection(collection.time) }
    collected.add(collection.time)
  }
}
