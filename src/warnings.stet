// Finds signs that the records may be misleading the forecast. The records can't say what really
// happened, so nothing here corrects them or refuses them.
import printf { replace_control_chars }
import ./expected { Releases, basis_of, has_stopped, is_guessed }
import ./herd { Freshness }
import ./history { ByCow, ends_marked, latest, milkings_of }
import ./milk {
  Collection, Cow, Milking, Sample, cow_order, has_distinct_milkings, is_listed_before,
}
import ./quality { Measure }
import ./snapshot { Snapshot }
import ./wording { litres, timestamp }

pub type Warning =
  | old_milkings(latest: Moment)                      // The herd's latest is over 12 hours old.
  | unmarked_before_release(Milking)                  // In a plan, her last before her release.
  | marked_after_release(Milking)                     // In a plan, her latest milking.
  | missed_mark(Milking)                              // An unmarked milking between marked ones.
  | late_result(measure: Measure, collections: Size)  // Those since the measure's latest result.
  | unknown_cow(Cow)                                  // A name with a fresh sample, but no milking.
  | stopped_milking(Cow)                              // In a plan, her latest is over 24 hours old.
  | guessed_milk(Cow)                                 // In a plan, she has under 6 hours to go by.

// A warning prints as its line of the report. Names come from files, so they're made safe for a
// terminal.
pub Warning is Shown {
  fn text(self) -> Text { replace_control_chars(describe_warning(self)) }
}

fn describe_warning(warning: Warning) -> Text {
  match warning {
    :old_milkings(time) => "The latest milking was at {timestamp(time)}, over 12 hours ago. "
      + "Any milk since then is left out."
    :unmarked_before_release(milking) => "{describe_unmarked(milking)}, before her release."
    :marked_after_release(milking) =>
      "{milking.cow} was still marked at {timestamp(milking.time)}, after her release."
    :missed_mark(milking) => "{describe_unmarked(milking)}, between marked ones."
    :late_result(measure, count) => {
      span = if count == 1 { "collection" } else { "{count} collections" }
      "No {measure.name} result for the last {span}. If the lab is late, the band may change."
    }
    :unknown_cow(cow) => "{cow} has a sample but no milking."
    :stopped_milking(cow) => "{cow} has no milking in the last 24 hours, so no more is expected."
    :guessed_milk(cow) => "{cow} has under 6 hours of milkings, so her expected milk is a guess."
  }
}

fn describe_unmarked(milking: Milking) -> Text {
  "{milking.cow} has an unmarked milking at {timestamp(milking.time)} ({litres(milking.litres)})"
}

// A mark from longer before a milking is taken to belong to another treatment.
const longest_gap_in_treatment = 48h

// If no cow has been milked for longer than this, the records are probably behind.
const longest_pause_in_milking = 12h

pub fn find_warnings(snapshot: Snapshot, releases: Releases) -> List<Warning> {
  proved require has_distinct_milkings(snapshot.uncollected), has_distinct_milkings(snapshot.recent)
  claim are_in_order(result)
  claim every warning: Warning {
    result.has(warning) == is_called_for(warning, snapshot, releases)
  }

  now = snapshot.freshness.now
  recent = ByCow(snapshot.recent)
  behind = old_milkings(snapshot.all_milkings, now)
  released = doubtful_releases(recent, releases)
  missed = missed_marks(snapshot.uncollected, snapshot.all_milkings, now)
  late = late_results(snapshot.past_collections)
  unknown = unknown_cows(snapshot.all_milkings, snapshot.past_samples, snapshot.freshness)
  rates = doubtful_rates(recent, now)

  // Without this step, the prover gets lost among so many lists.
  spec all = behind + released + missed + late + unknown + rates
  prove every warning: Warning {
    all.has(warning)
      == (behind.has(warning)
        or released.has(warning)
        or missed.has(warning)
        or late.has(warning)
        or unknown.has(warning)
        or rates.has(warning))
  }

  behind + released + missed + late + unknown + rates
}

fn old_milkings(milkings: [Milking], now: Moment) -> List<Warning> {
  claim result.size <= 1
  claim every warning: Warning {
    result.has(warning) == (warning is :old_milkings(time) and is_out_of_date(time, milkings, now))
  }

  times = milkings.map(milking => milking.time).filter(time => time <= now)
  latest = times.max() else return []
  if now - latest > longest_pause_in_milking { [:old_milkings(latest)] } else { [] }
}

fn doubtful_releases(recent: ByCow, releases: Releases) -> List<Warning> {
  proved require has_distinct_milkings(recent.milkings)
  claim are_in_order(result)
  claim every warning: Warning {
    result.has(warning) == doubts_a_release(warning, recent.milkings, releases)
  }

  spec cows = recent.histories.map(history => history.cow)
  var warnings = List<Warning>()
  for at, history in recent.histories {
    invariant are_in_order(warnings)
    invariant every warning: Warning {
      warnings.has(warning)
        == (doubts_a_release(warning, recent.milkings, releases)
          and released_cow(warning) is some(named)
          and cows[..at].has(named))
    }

    release = releases.get(history.cow) else continue
    hers = check_release(history.milkings, release)
    prove every warning: Warning {
      hers.has(warning)
        == (doubts_a_release(warning, recent.milkings, releases)
          and released_cow(warning) == history.cow)
    }

    // Hers come after those of the cows before her.
    prove every earlier in warnings {
      released_cow(earlier) is some(named) and is_listed_before(named, history.cow)
    }

    prove every later in hers { released_cow(later) == history.cow }
    prove every earlier in warnings {
      every later in hers { comes_before(earlier, later) }
    }

    warnings += hers
  }

  warnings
}

// `own` is one cow's recent milkings.
fn check_release(own: [Milking], release: Moment) -> List<Warning> {
  proved require own.size > 0, own.all_distinct(milking => milking.time)
  proved require every milking in own { milking.cow == own[0].cow }
  claim are_in_order(result)
  claim every warning: Warning {
    result.has(warning) == doubts_her_release(warning, own, release)
  }

  var warnings = List<Warning>()
  before = own.filter(milking => milking.time < release)
  if before.max_by(milking => milking.time) is some(last) and not last.withhold {
    warnings.push(:unmarked_before_release(last))
  }

  last = latest(own)
  if last.withhold and last.time > release { warnings.push(:marked_after_release(last)) }

  warnings
}

fn missed_marks(uncollected: [Milking], milkings: [Milking], now: Moment) -> List<Warning> {
  proved require uncollected.all_distinct(milking => (milking.cow, milking.time))
  claim are_in_order(result)
  claim every warning: Warning {
    result.has(warning)
      == (warning is :missed_mark(milking)
        and uncollected.has(milking)
        and is_missed_mark(milking, milkings, now))
  }

  marked_by_cow = milkings
    .filter(milking => milking.withhold and milking.time <= now)
    .sorted_by(milking => milking.time)
    .group_by(milking => milking.cow)

  // Grouping keeps the order of time, which the binary search needs.
  prove every _, marked in marked_by_cow { is_oldest_first(marked) }
  prove every cow, marked in marked_by_cow {
    every milking: Milking {
      marked.has(milking)
        == (milkings.has(milking)
          and milking.cow == cow
          and milking.withhold
          and milking.time <= now)
    }
  }

  var missed = List<Milking>()
  for at, milking in uncollected {
    invariant missed == uncollected[..at].filter(each => is_missed_mark(each, milkings, now))

    marked = marked_by_cow.get(milking.cow) else []

    // These are all of her marked milkings up to now, and no others.
    prove is_oldest_first(marked)
    prove every other in marked {
      milkings.has(other) and other.cow == milking.cow and other.withhold and other.time <= now
    }

    // None of her marked milkings is missing.
    prove every other in milkings {
      if other.cow == milking.cow and other.withhold and other.time <= now { marked.has(other) }
    }

    if not milking.withhold and milking.litres > 0 and is_between_marks(milking.time, marked) {
      // The binary search finds what the rule asks for.
      prove is_missed_mark(milking, milkings, now)
      missed.push(milking)
    } else {
      prove not is_missed_mark(milking, milkings, now)  // And it misses nothing.
    }
  }

  // With no ties, the sort gives a strict order. The proof is slow without this step.
  prove missed.all_distinct(milking => (milking.cow, milking.time))
  missed.sort_by(milking => (milking.time, cow_order(milking.cow)))

  // Sorting neither adds a milking nor loses one.
  prove every milking: Milking {
    missed.has(milking) == (uncollected.has(milking) and is_missed_mark(milking, milkings, now))
  }

  missed.map(milking => Warning.missed_mark(milking))
}

// `marked` is one cow's marked milkings, oldest first.
fn is_between_marks(time: Moment, marked: [Milking]) -> Bool {
  claim if is_oldest_first(marked) {
    result
      == (marked.any(later => time < later.time)
        and marked.any(earlier => 0s < time - earlier.time <= longest_gap_in_treatment))
  }

  next = marked.partition_point(milking => milking.time < time)
  next > 0
    and time - marked[next - 1].time <= longest_gap_in_treatment
    and time < marked[marked.size - 1].time
}

spec fn is_oldest_first(milkings: [Milking]) -> Bool {
  every later in 0..milkings.size {
    every earlier in 0..later { milkings[earlier].time <= milkings[later].time }
  }
}

fn late_results(collections: [Collection]) -> List<Warning> {
  claim are_in_order(result)
  claim every warning: Warning {
    result.has(warning)
      == (warning is :late_result(measure, count)
        and count > 0
        and count == trailing_blanks(measure, collections))
  }

  Measure.all.filter_map(measure => {
    count = collections_since_result(measure, collections)
    if count == 0 { return none }
    Warning.late_result(measure, count)
  })
}

fn collections_since_result(measure: Measure, collections: [Collection]) -> Size {
  claim result == trailing_blanks(measure, collections)

  tested = collections.filter(collection => collection.readings.level(measure) is not none)
  latest = tested.max_by(collection => collection.time) else return collections.size
  collections.count(collection => collection.time > latest.time)
}

fn unknown_cows(milkings: [Milking], samples: [Sample], freshness: Freshness) -> List<Warning> {
  claim are_in_order(result)
  claim every warning: Warning {
    result.has(warning)
      == (warning is :unknown_cow(cow) and is_unknown(cow, milkings, samples, freshness))
  }

  fresh = samples.filter(sample => not freshness.is_stale(sample.time))
  var unknown = Set.of(fresh.map(sample => sample.cow))
  for at, milking in milkings {
    invariant every cow: Cow {
      unknown.has(cow) == is_unknown(cow, milkings[..at], samples, freshness)
    }

    if milking.time <= freshness.now { unknown.swap_remove(milking.cow) }
  }

  cows = unknown.keys().sorted_by(cow => cow_order(cow))
  prove every cow: Cow {
    cows.has(cow) == is_unknown(cow, milkings, samples, freshness)
  }

  cows.map(cow => Warning.unknown_cow(cow))
}

fn doubtful_rates(recent: ByCow, now: Moment) -> List<Warning> {
  claim are_in_order(result)
  claim every warning: Warning {
    result.has(warning) == match warning {
      :stopped_milking(cow) => has_stopped(milkings_of(cow, recent.milkings), now)
      :guessed_milk(cow) => is_guessed(milkings_of(cow, recent.milkings), now)
      else => false
    }
  }

  recent.histories.filter_map(history => match basis_of(history.milkings, now) {
    :stopped => Warning.stopped_milking(history.cow)
    :guessed => Warning.guessed_milk(history.cow)
    :measured => none
  })
}

// Whether the records call for this warning.
pub spec fn is_called_for(warning: Warning, snapshot: Snapshot, releases: Releases) -> Bool {
  now = snapshot.freshness.now
  match warning {
    :old_milkings(latest) => is_out_of_date(latest, snapshot.all_milkings, now)
    :unmarked_before_release(_) | :marked_after_release(_) =>
      doubts_a_release(warning, snapshot.recent, releases)
    :missed_mark(milking) =>
      snapshot.uncollected.has(milking) and is_missed_mark(milking, snapshot.all_milkings, now)
    :late_result(measure, count) =>
      count > 0 and count == trailing_blanks(measure, snapshot.past_collections)
    :unknown_cow(cow) =>
      is_unknown(cow, snapshot.all_milkings, snapshot.past_samples, snapshot.freshness)
    :stopped_milking(cow) => has_stopped(milkings_of(cow, snapshot.recent), now)
    :guessed_milk(cow) => is_guessed(milkings_of(cow, snapshot.recent), now)
  }
}

// If a cow's latest milking disagrees with her release, a warning names her.
pub proof fn doubted_cows_are_named(warnings: [Warning], recent: [Milking], releases: Releases) {
  require every warning: Warning {
    if doubts_a_release(warning, recent, releases) { warnings.has(warning) }
  }

  claim every cow: Cow {
    own = milkings_of(cow, recent)
    if releases.get(cow) is some(release)
        and own.size > 0
        and not ends_marked(own)
        and every milking in own { milking.time < release } {
      any warning in warnings {
        warning is :unmarked_before_release(named) and named.cow == cow
      }
    }
  } by {
    if milkings_of(cow, recent).max_by(milking => milking.time) is some(last) {
      prove if releases.get(cow) is some(release) and not last.withhold and last.time < release {
        doubts_a_release(:unmarked_before_release(last), recent, releases)
      }
    }
  }

  claim every cow: Cow {
    own = milkings_of(cow, recent)
    if releases.get(cow) is some(release)
        and ends_marked(own)
        and any milking in own { milking.time > release } {
      any warning in warnings { warning is :marked_after_release(named) and named.cow == cow }
    }
  } by {
    spec hers = milkings_of(cow, recent)
    prove every last in hers {
      if releases.get(cow) is some(release)
          and last.withhold
          and last.time > release
          and every other in hers { other.time <= last.time } {
        doubts_a_release(:marked_after_release(last), recent, releases)
      }
    }
  }
}

// No warning comes before itself, so this also says that none is given twice.
pub spec fn are_in_order(warnings: [Warning]) -> Bool {
  every later in 0..warnings.size {
    every earlier in 0..later { comes_before(warnings[earlier], warnings[later]) }
  }
}

spec fn comes_before(first: Warning, second: Warning) -> Bool {
  match (first, second) {
    (:unmarked_before_release(a), :marked_after_release(b)) =>
      is_listed_before(a.cow, b.cow) or a.cow == b.cow
    (
      :unmarked_before_release(a) | :marked_after_release(a),
      :unmarked_before_release(b) | :marked_after_release(b),
    ) => is_listed_before(a.cow, b.cow)
    (:missed_mark(a), :missed_mark(b)) =>
      a.time < b.time or (a.time == b.time and is_listed_before(a.cow, b.cow))
    (:late_result(a, _), :late_result(b, _)) =>
      (a, b) is (:fat, :protein) | (:fat, :cells) | (:protein, :cells)
    (:unknown_cow(a), :unknown_cow(b)) => is_listed_before(a, b)
    (:stopped_milking(a) | :guessed_milk(a), :stopped_milking(b) | :guessed_milk(b)) =>
      is_listed_before(a, b)
    else => place_of(first) < place_of(second)
  }
}

spec fn place_of(warning: Warning) -> Int {
  match warning {
    :old_milkings(_) => 1
    :unmarked_before_release(_) | :marked_after_release(_) => 2
    :missed_mark(_) => 3
    :late_result(_, _) => 4
    :unknown_cow(_) => 5
    :stopped_milking(_) | :guessed_milk(_) => 6
  }
}

// Whether there's a milking at `latest`, over 12 hours ago, and none from then up to now.
spec fn is_out_of_date(latest: Moment, milkings: [Milking], now: Moment) -> Bool {
  now - latest > 12h
    and (any milking in milkings { milking.time == latest })
    and every milking in milkings { not (latest < milking.time <= now) }
}

// Whether this is a warning about a release, and is called for.
spec fn doubts_a_release(warning: Warning, recent: [Milking], releases: Releases) -> Bool {
  cow = released_cow(warning) else return false
  release = releases.get(cow) else return false
  doubts_her_release(warning, milkings_of(cow, recent), release)
}

// The cow that a warning names, if it's about a release.
spec fn released_cow(warning: Warning) -> Cow? {
  match warning {
    :unmarked_before_release(milking) | :marked_after_release(milking) => milking.cow
    else => none
  }
}

spec fn doubts_her_release(warning: Warning, own: [Milking], release: Moment) -> Bool {
  match warning {
    :unmarked_before_release(last) => own.has(last)
      and not last.withhold
      and last.time < release
      and every other in own { not (last.time < other.time < release) }
    :marked_after_release(last) => own.has(last)
      and last.withhold
      and last.time > release
      and every other in own { other.time <= last.time }
    else => false
  }
}

spec fn is_missed_mark(milking: Milking, milkings: [Milking], now: Moment) -> Bool {
  not milking.withhold
    and milking.litres > 0
    and (any later in milkings {
      later.cow == milking.cow and later.withhold and milking.time < later.time <= now
    })
    and any earlier in milkings {
      earlier.cow == milking.cow and earlier.withhold and 0s < milking.time - earlier.time <= 48h
    }
}

// How many collections have no result, and aren't followed by one.
spec fn trailing_blanks(measure: Measure, collections: [Collection]) -> Int {
  collections.count(blank => every other in collections {
    other.time < blank.time or other.readings.level(measure) is none
  })
}

spec fn is_unknown(cow: Cow, milkings: [Milking], samples: [Sample], freshness: Freshness) -> Bool {
  (any sample in samples {
    sample.cow == cow and freshness.now - sample.time <= freshness.max_age
  }) and every milking in milkings { milking.cow != cow or milking.time > freshness.now }
}
