// Warns that a cow's marks disagree with the time of her release.
part of warnings

fn describe_unmarked_before_release(milking: Milking) -> Text {
  "{describe_unmarked(milking)}, before her release."
}

fn describe_marked_after_release(milking: Milking) -> Text {
  "{milking.cow} was still marked at {timestamp(milking.time)}, after her release."
}

fn find_release_warnings(recent: ByCow, releases: Releases) -> List<Warning> {
  proved require has_distinct_milkings(recent.milkings)
  claim are_in_order(result)
  claim every warning: Warning {
    result.has(warning) == releases_call_for(warning, recent.milkings, releases)
  }

  spec cows = recent.histories.map(history => history.cow)
  var warnings = List<Warning>()
  for at, history in recent.histories {
    // So far, there are just the warnings of the cows before her, in order.
    invariant are_in_order(warnings)
    invariant every warning: Warning {
      warnings.has(warning)
        == (releases_call_for(warning, recent.milkings, releases)
          and released_cow(warning) is some(named)
          and cows[..at].has(named))
    }

    release = releases.get(history.cow) else continue
    hers = compare_marks_with_release(history.milkings, release)

    // Hers come after those of the cows before her.
    prove every earlier in warnings {
      released_cow(earlier) is some(named) and is_listed_before(named, history.cow)
    }

    warnings += hers
  }

  warnings
}

// `own` is one cow's recent milkings.
fn compare_marks_with_release(own: [Milking], release: Moment) -> List<Warning> {
  proved require own.size > 0, own.all_distinct(milking => milking.time)
  proved require every milking in own { milking.cow == own[0].cow }
  claim are_in_order(result)
  claim every warning: Warning {
    result.has(warning) == match warning {
      :unmarked_before_release(milking) => is_unmarked_before_release(milking, own, release)
      :marked_after_release(milking) => is_marked_after_release(milking, own, release)
      else => false
    }
  }

  var warnings = List<Warning>()
  before = own.filter(milking => milking.time < release)
  if before.max_by(milking => milking.time) is some(last) and not last.withhold {
    warnings.push(:unmarked_before_release(last))
  }

  last = latest(own)
  if last.withhold and last.time > release { warnings.push(:marked_after_release(last)) }

  warnings
}

// Whether this is a warning about a release, and is called for.
spec fn releases_call_for(warning: Warning, recent: [Milking], releases: Releases) -> Bool {
  cow = released_cow(warning) else return false
  release = releases.get(cow) else return false
  own = milkings_of(cow, recent)
  match warning {
    :unmarked_before_release(milking) => is_unmarked_before_release(milking, own, release)
    :marked_after_release(milking) => is_marked_after_release(milking, own, release)
    else => false
  }
}

// The cow that a warning names, if it's about a release.
spec fn released_cow(warning: Warning) -> Cow? {
  match warning {
    :unmarked_before_release(milking) | :marked_after_release(milking) => milking.cow
    else => none
  }
}

// Whether `last` is her last milking before her release, and is unmarked.
spec fn is_unmarked_before_release(last: Milking, own: [Milking], release: Moment) -> Bool {
  own.has(last)
    and not last.withhold
    and last.time < release
    and every other in own { not (last.time < other.time < release) }
}

// Whether `last` is her latest milking, and is marked though it's after her release.
spec fn is_marked_after_release(last: Milking, own: [Milking], release: Moment) -> Bool {
  own.has(last)
    and last.withhold
    and last.time > release
    and every other in own { other.time <= last.time }
}
