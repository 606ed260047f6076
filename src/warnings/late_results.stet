// Warns that the latest collections have no result for a measure.
part of warnings

fn describe_late_result(measure: Measure, count: Size) -> Text {
  span = if count == 1 { "collection" } else { "{count} collections" }
  "No {measure.name} result for the last {span}. If the lab is late, the band may change."
}

fn find_late_results(collections: [Collection]) -> List<Warning> {
  claim are_in_order(result)
  claim every warning: Warning {
    result.has(warning)
      == (warning is :late_result(measure, count)
        and count > 0
        and count == trailing_blanks(measure, collections))
  }

  Measure.all.filter_map(measure => {
    count = collections_since_result(measure, collections)
    if count == 0 { return none }
    Warning.late_result(measure, count)
  })
}

fn collections_since_result(measure: Measure, collections: [Collection]) -> Size {
  claim result == trailing_blanks(measure, collections)

  tested = collections.filter(collection => collection.readings.level(measure) is not none)
  newest = tested.max_by(collection => collection.time) else return collections.size
  collections.count(collection => collection.time > newest.time)
}

// How many collections have no result, and aren't followed by one.
spec fn trailing_blanks(measure: Measure, collections: [Collection]) -> Int {
  collections.count(blank => every other in collections {
    other.time < blank.time or other.readings.level(measure) is none
  })
}
