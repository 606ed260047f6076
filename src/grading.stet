// Grades the next tank as the buyer will: together with the collections that came before it.
import ./average { Average, Portion, is_average }
import ./buyer { Bands, Rule, Terms, best_band, is_best_band }
import ./milk { Collection, Litres }
import ./quality { ByMeasure, Level, Measure, Quality }

// The past results that will be averaged with the next tank's, for one measure. There are fewer
// than the rule asks for if the history is short.
pub data Window { rule: Rule, past: List<Portion> }

// A collection with no result for this measure takes no place in its window.
fn Window.new(rule: Rule, measure: Measure, oldest_first: [Collection]) -> Window {
  results = oldest_first.filter_map(collection => Portion {
    litres: collection.litres,
    level: try collection.readings.level(measure),
  })

  Window { rule, past: copy results.last_items(rule.collections - 1) }
}

// The rolling average, once a tank with this volume and level has been collected.
pub fn Window.average_with(self, litres: Litres, level: Level) -> Level {
  require litres > 0
  claim is_rolling_average(result, self, litres, level)

  @rule.average.of(@past + [Portion { litres, level }])
}

spec fn is_rolling_average(mean: Int, window: Window, litres: Litres, level: Level) -> Bool {
  litres > 0 and is_average(mean, window.rule.average, window.past + [Portion { litres, level }])
}

pub data Grading { windows: ByMeasure<Window>, bands: Bands }

pub data Grade {
  tank: Quality,  // The estimate for the next tank alone.
  rolling: Quality,
  band: Size?,  // A position in the buyer's bands, or none if the averages meet no band.
}

// The collections may be in any order.
pub fn Grading.new(terms: Terms, collections: [Collection]) -> Grading {
  claim follows_terms(result, terms)

  oldest_first = collections.sorted_by(collection => collection.time)
  windows = ByMeasure {
    fat: Window(terms.averaging.fat, :fat, oldest_first),
    protein: Window(terms.averaging.protein, :protein, oldest_first),
    cells: Window(terms.averaging.cells, :cells, oldest_first),
  }

  Grading { windows, bands: terms.bands }
}

pub spec fn follows_terms(grading: Grading, terms: Terms) -> Bool {
  grading.bands == terms.bands
    and grading.windows.fat.rule == terms.averaging.fat
    and grading.windows.protein.rule == terms.averaging.protein
    and grading.windows.cells.rule == terms.averaging.cells
}

// Whether `grade` has the right averages and band for its tank.
pub spec fn is_grade(grade: Grade, grading: Grading, litres: Litres) -> Bool {
  windows = grading.windows
  is_rolling_average(grade.rolling.fat.units, windows.fat, litres, grade.tank.fat.units)
    and is_rolling_average(
      grade.rolling.protein.units, windows.protein, litres, grade.tank.protein.units,
    )
    and is_rolling_average(grade.rolling.cells, windows.cells, litres, grade.tank.cells)
    and is_best_band(grade.band, grading.bands, grade.rolling)
}

pub fn Grading.grade(self, litres: Litres, tank: Quality) -> Grade {
  require litres > 0
  claim result.tank == tank and is_grade(result, self, litres)

  rolling = Quality.from_levels(measure => {
    @windows.get(measure).average_with(litres, tank.level(measure))
  })

  Grade { tank, rolling, band: best_band(@bands, rolling) }
}
