// Small farms for tests. The tank was last collected at hour 0, and the forecast is for hour 72.
import ./buyer { Band, Rule, Terms }
import ./milk { Collection, Cow, Milking, Sample, Volume }
import ./quality { ByMeasure, CellCount, Percent, Readings }
import ./snapshot { Records }

pub fn hour(number: Int) -> Moment { Moment.epoch() + 1h * number }

pub const now = hour(72)

const by_itself = Rule { average: :arithmetic, collections: 1 }

// These terms have no rolling average, so a test can work out the band in its head.
pub const simple_terms = Terms {
  averaging: ByMeasure { fat: by_itself, protein: by_itself, cells: by_itself },
  bands: [
    Band { name: "Premium", min_fat: 4.20, min_protein: 3.40, max_cells: 150 },
    Band { name: "Standard", max_cells: 400 },
  ],
}

pub data TestCow {
  name: Cow,
  litres: Volume = 100,
  fat: Percent = 4.40,
  protein: Percent = 3.50,
  cells: CellCount = 100,
  withhold: Bool = false,
}

// Each cow has one milking and one fresh sample.
pub fn farm(cows: [TestCow]) -> Records {
  Records {
    milkings: cows.map(cow => {
      Milking { cow: cow.name, time: hour(10), litres: cow.litres, withhold: cow.withhold }
    }),
    samples: cows.map(cow => {
      readings = Readings { fat: cow.fat, protein: cow.protein, cells: cow.cells }
      Sample { cow: cow.name, time: hour(-24), readings }
    }),
    collections: [Collection { time: hour(0), litres: 1000, readings: Readings {} }],
  }
}
