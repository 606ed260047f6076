// A lemma that leads from a plan's unmarked expected milk back to the cows' recent milkings.
part of forecast

proof fn trace_unmarked_milk(
  expected: [Milking],
  snapshot: Snapshot,
  next_collection: Moment?,
  releases: Releases,
) {
  spec now = snapshot.freshness.now

  require every milking in snapshot.recent { milking.time <= now }
  require if next_collection is some(due) {
    now < due and is_expected_from(expected, snapshot.recent, now, due, releases)
  }

  // The cows that need an estimate are just those with unmarked expected milk.
  claim if next_collection is some(due) {
    has_evidence_for_plan(snapshot, due, releases) == has_evidence(expected, snapshot)
  }

  // If her release is too late to free any milk, she only has some because she isn't marked.
  claim if next_collection is some(due) {
    every milking in expected {
      if not milking.withhold and releases.get(milking.cow) is some(release) and release >= due {
        own = milkings_of(milking.cow, snapshot.recent)
        own.size > 0 and not ends_marked(own) and every milked in own { milked.time < release }
      }
    }
  }
}
