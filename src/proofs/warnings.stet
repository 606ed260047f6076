// A lemma that leads from the rule for a release's warnings to the cows that they name.
part of warnings

// If a cow's latest milking disagrees with her release, a warning names her.
pub proof fn disagreeing_marks_get_warnings(
  warnings: [Warning],
  recent: [Milking],
  releases: Releases,
) {
  require every warning: Warning {
    if releases_call_for(warning, recent, releases) { warnings.has(warning) }
  }

  claim every cow: Cow {
    own = milkings_of(cow, recent)
    if releases.get(cow) is some(release)
        and own.size > 0
        and not ends_marked(own)
        and every milking in own { milking.time < release } {
      any warning in warnings {
        warning is :unmarked_before_release(named) and named.cow == cow
      }
    }
  } by {
    if milkings_of(cow, recent).max_by(milking => milking.time) is some(last) {
      prove if releases.get(cow) is some(release) and not last.withhold and last.time < release {
        releases_call_for(:unmarked_before_release(last), recent, releases)
      }
    }
  }

  claim every cow: Cow {
    own = milkings_of(cow, recent)
    if releases.get(cow) is some(release)
        and ends_marked(own)
        and any milking in own { milking.time > release } {
      any warning in warnings { warning is :marked_after_release(named) and named.cow == cow }
    }
  } by {
    spec hers = milkings_of(cow, recent)
    prove every last in hers {
      if releases.get(cow) is some(release)
          and last.withhold
          and last.time > release
          and every other in hers { other.time <= last.time } {
        releases_call_for(:marked_after_release(last), recent, releases)
      }
    }
  }
}
