// Grades the next tank as the buyer will: together with the collections that came before it.
part proofs/grading

import ./average { Average, Portion, is_average }
import ./buyer { Bands, Rule, Terms, best_band, is_best_band }
import ./milk { Collection, Litres }
import ./quality { ByMeasure, Level, Measure, Quality }

// The past results that will be averaged with the next tank's, for one measure. There are fewer
// than the rule asks for if the history is short.
pub data Window { rule: Rule, past: List<Portion> }

// A collection with no result for this measure takes no place in its window.
fn Window.new(rule: Rule, measure: Measure, oldest_first: [Collection]) -> Window {
  proved require is_in_time_order(oldest_first)
  claim result.rule == rule
  claim if has_distinct_times(oldest_first) { holds_latest(result, measure, oldest_first) }

  results = oldest_first.filter_map(collection => Portion {
    litres: collection.litres,
    level: try collection.readings.level(measure),
  })

  spec tested = tested_for(measure, oldest_first)
  prove every at, portion in results {
    tested[at].litres == portion.litres and tested[at].readings.level(measure) == portion.level
  }

  prove is_in_time_order(tested)
  prove if has_distinct_times(oldest_first) { has_distinct_times(tested) }

  past = results.last_items(rule.collections - 1)
  spec skipped = results.size - past.size
  prove every at, portion in past {
    if has_distinct_times(tested) { is_result(portion, measure, tested, past.size - 1 - at) }
  } by {
    result_at(portion, measure, tested, skipped + at)
  }

  Window { rule, past: copy past }
}

spec fn is_in_time_order(collections: [Collection]) -> Bool {
  every later in 0..collections.size {
    every earlier in 0..later { collections[earlier].time <= collections[later].time }
  }
}

pub spec fn has_distinct_times(collections: [Collection]) -> Bool {
  collections.all_distinct(collection => collection.time)
}

// Whether the window has as many past results as its rule asks for, or else all that there are.
// They have to be the latest, with none left out and none used twice.
spec fn holds_latest(window: Window, measure: Measure, collections: [Collection]) -> Bool {
  tested = tested_for(measure, collections)
  window.past.size == min(window.rule.collections - 1, tested.size)
    and every at, portion in window.past {
      is_result(portion, measure, tested, window.past.size - 1 - at)
    }
}

// Whether `portion` is the volume and result of the collection that `later` others came after.
spec fn is_result(portion: Portion, measure: Measure, tested: [Collection], later: Int) -> Bool {
  any collection in tested {
    collection.litres == portion.litres
      and collection.readings.level(measure) == portion.level
      and tested.count(other => other.time > collection.time) == later
  }
}

spec fn tested_for(measure: Measure, collections: [Collection]) -> [Collection] {
  collections.filter(collection => collection.readings.level(measure) is not none)
}

// The rolling average, once a tank with this volume and level has been collected.
pub fn Window.average_with(self, litres: Litres, level: Level) -> Level {
  require litres > 0
  claim is_rolling_average(result, self, litres, level)

  @rule.average.of(@past + [Portion { litres, level }])
}

pub spec fn is_rolling_average(mean: Int, window: Window, litres: Litres, level: Level) -> Bool {
  litres > 0 and is_average(mean, window.rule.average, window.past + [Portion { litres, level }])
}

pub data Grading { windows: ByMeasure<Window>, bands: Bands }

pub data Grade {
  tank: Quality,  // The estimate for the next tank alone.
  rolling: Quality,
  band: Size?,  // A position in the buyer's bands, or none if the averages meet no band.
}

// The collections may be in any order.
pub fn Grading.new(terms: Terms, collections: [Collection]) -> Grading {
  claim follows_terms(result, terms)
  claim if has_distinct_times(collections) { has_latest_results(result, collections) }

  oldest_first = collections.sorted_by(collection => collection.time)
  windows = ByMeasure {
    fat: Window(terms.averaging.fat, :fat, oldest_first),
    protein: Window(terms.averaging.protein, :protein, oldest_first),
    cells: Window(terms.averaging.cells, :cells, oldest_first),
  }

  // What's latest in the sorted list is latest in the caller's list too.
  prove if has_distinct_times(collections) {
    holds_latest(windows.fat, :fat, collections)
      and holds_latest(windows.protein, :protein, collections)
      and holds_latest(windows.cells, :cells, collections)
  } by {
    order_is_ignored(windows.fat, :fat, oldest_first, collections)
    order_is_ignored(windows.protein, :protein, oldest_first, collections)  // As for fat.
    order_is_ignored(windows.cells, :cells, oldest_first, collections)      // As for fat.
  }

  Grading { windows, bands: terms.bands }
}

pub spec fn follows_terms(grading: Grading, terms: Terms) -> Bool {
  grading.bands == terms.bands
    and grading.windows.fat.rule == terms.averaging.fat
    and grading.windows.protein.rule == terms.averaging.protein
    and grading.windows.cells.rule == terms.averaging.cells
}

pub spec fn has_latest_results(grading: Grading, collections: [Collection]) -> Bool {
  holds_latest(grading.windows.fat, :fat, collections)
    and holds_latest(grading.windows.protein, :protein, collections)
    and holds_latest(grading.windows.cells, :cells, collections)
}

// Whether `grade` has the right averages and band for its tank.
pub spec fn is_grade(grade: Grade, grading: Grading, litres: Litres) -> Bool {
  windows = grading.windows
  is_rolling_average(grade.rolling.fat.units, windows.fat, litres, grade.tank.fat.units)
    and is_rolling_average(
      grade.rolling.protein.units, windows.protein, litres, grade.tank.protein.units,
    )
    and is_rolling_average(grade.rolling.cells, windows.cells, litres, grade.tank.cells)
    and is_best_band(grade.band, grading.bands, grade.rolling)
}

pub fn Grading.grade(self, litres: Litres, tank: Quality) -> Grade {
  require litres > 0
  claim result.tank == tank and is_grade(result, self, litres)

  rolling = Quality.from_levels(measure => {
    @windows.get(measure).average_with(litres, tank.level(measure))
  })

  Grade { tank, rolling, band: best_band(@bands, rolling) }
}
