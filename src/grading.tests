import ./buyer { Band }
import ./milk { Volume }
import ./quality { Readings }

const terms = Terms {
  averaging: ByMeasure {
    fat: Rule { average: :volume_weighted, collections: 2 },
    protein: Rule { average: :arithmetic, collections: 4 },
    cells: Rule { average: :geometric, collections: 3 },
  },
  bands: [Band { name: "Premium", max_cells: 200 }, Band { name: "Standard", max_cells: 400 }],
}

const next_tank = Quality { fat: 4.00, protein: 3.00, cells: 800 }

fn collected(day: Int, litres: Volume, readings: Readings) -> Collection {
  Collection { time: Moment.epoch() + 24h * day, litres, readings }
}

test "each measure has its own rule and window, whatever order the collections are in" {
  var collections = [
    collected(1, 9000, Readings { fat: 9.00, protein: 9.00, cells: 9000 }),
    collected(2, 9000, Readings { fat: 9.00, protein: 3.80, cells: 9000 }),
    collected(3, 2000, Readings { fat: 9.00, protein: 3.40, cells: 50 }),
    collected(4, 3000, Readings { fat: 4.40, protein: 3.40, cells: 200 }),
  ]
  collections.swap(each(0..4), each(0..4))

  grade = Grading(terms, collections).grade(1000, next_tank)
  expect grade.rolling == Quality { fat: 4.30, protein: 3.40, cells: 200 }
  expect grade.band == 0
}

test "a window reaches back past collections with no result for its measure" {
  collections = [
    collected(1, 1000, Readings { fat: 5.00, cells: 100 }),
    collected(2, 1000, Readings { protein: 4.00, cells: 100 }),
    collected(3, 1000, Readings {}),
  ]

  grade = Grading(terms, collections).grade(1000, next_tank)
  expect grade.rolling == Quality { fat: 4.50, protein: 3.50, cells: 200 }
}

test "with no history, the tank is graded by itself" {
  grade = Grading(terms, []).grade(1000, next_tank)
  expect grade == Grade { tank: next_tank, rolling: next_tank, band: none }
}
