// The three things that a buyer measures, and their units.

// Fat or protein. Zero is ruled out, here and for cells, since no milk has it. In a record it would
// stand for a failed test, and it would wipe out a geometric mean.
pub type Percent = Hundredths where 0.01 <= it <= 100
pub type Hundredths = Decimal(2)

// Thousands of cells in a millilitre. At the limit, the milk would be nothing but cells.
pub type CellCount = Int where 1 <= it <= 1_000_000

// Any measure's value in the steps that a lab reports: hundredths of a percent, or thousands of
// cells.
pub type Level = Int where 1 <= it <= 1_000_000

pub table Measure | highest: Level | more_is_better: Bool {
  fat             | 10_000         | true
  protein         | 10_000         | true
  cells           | 1_000_000      | false
}

pub fn Measure.is_worse(self, level: Level, than: Level) -> Bool {
  if @more_is_better { level < than } else { level > than }
}

pub data ByMeasure<T> { fat: T, protein: T, cells: T }

pub fn ByMeasure.get(self, measure: Measure) -> read T {
  match measure {
    :fat => @fat
    :protein => @protein
    :cells => @cells
  }
}

pub data Quality { fat: Percent, protein: Percent, cells: CellCount }

// No measure's level may be above its `highest`.
pub fn Quality.from_levels(level_of: fn(Measure) -> Level) -> Quality {
  Quality {
    fat: Hundredths.units(level_of(:fat)),
    protein: Hundredths.units(level_of(:protein)),
    cells: level_of(:cells),
  }
}

pub fn Quality.level(self, measure: Measure) -> Level {
  match measure {
    :fat => @fat.units
    :protein => @protein.units
    :cells => @cells
  }
}

// A lab's results, in which any measure may be missing.
pub data Readings { fat: Percent? = none, protein: Percent? = none, cells: CellCount? = none }

pub fn Readings.level(self, measure: Measure) -> Level? {
  // The claims about samples call this too, so they couldn't notice a mistake in it.
  claim if measure is :fat { result == @fat?.units }
  claim if measure is :protein { result == @protein?.units }
  claim if measure is :cells { result == @cells }

  match measure {
    :fat => (try @fat).units
    :protein => (try @protein).units
    :cells => @cells
  }
}

test "a quality is its three levels" (quality: Quality) {
  expect Quality.from_levels(measure => quality.level(measure)) == quality
}

expect Readings { protein: 3.55 }.level(:protein) == 355
expect Readings { protein: 3.55 }.level(:fat) is none
