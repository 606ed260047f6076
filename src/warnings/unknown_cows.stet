// Warns of a name that has a fresh sample but no milking, since it may be misspelled.
part of warnings

fn describe_unknown_cow(cow: Cow) -> Text { "{cow} has a sample but no milking." }

fn find_unknown_cows(
  milkings: [Milking],
  samples: [Sample],
  freshness: Freshness,
) -> List<Warning> {
  claim are_in_order(result)
  claim every warning: Warning {
    result.has(warning)
      == (warning is :unknown_cow(cow) and is_unknown(cow, milkings, samples, freshness))
  }

  fresh = samples.filter(sample => not freshness.is_stale(sample.time))
  var unknown = Set.of(fresh.map(sample => sample.cow))
  for at, milking in milkings {
    invariant every cow: Cow {
      unknown.has(cow) == is_unknown(cow, milkings[..at], samples, freshness)
    }

    if milking.time <= freshness.now { unknown.swap_remove(milking.cow) }
  }

  cows = unknown.keys().sorted_by(cow => cow_order(cow))
  prove every cow: Cow {
    cows.has(cow) == is_unknown(cow, milkings, samples, freshness)
  }

  cows.map(cow => Warning.unknown_cow(cow))
}

spec fn is_unknown(cow: Cow, milkings: [Milking], samples: [Sample], freshness: Freshness) -> Bool {
  (any sample in samples {
    sample.cow == cow and freshness.now - sample.time <= freshness.max_age
  }) and every milking in milkings { milking.cow != cow or milking.time > freshness.now }
}
