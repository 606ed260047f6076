// Lemmas that show why the end of a sorted list holds the latest results.
part of grading

// In a list that's in order of time, the later collections are just those that come after.
proof fn result_at(portion: Portion, measure: Measure, collections: [Collection], at: Int) {
  require is_in_time_order(collections), has_distinct_times(collections)
  require 0 <= at < collections.size
  require collections[at].litres == portion.litres
  require collections[at].readings.level(measure) == portion.level
  claim is_result(portion, measure, collections, collections.size - 1 - at)

  spec time = collections[at].time
  prove collections[..at + 1].count(other => other.time > time) == 0
}

proof fn order_is_ignored(window: Window, measure: Measure, a: [Collection], b: [Collection]) {
  require is_permutation(a, b), holds_latest(window, measure, a)
  claim holds_latest(window, measure, b)

  permutation_filter(a, b, collection => collection.readings.level(measure) is not none)
}
