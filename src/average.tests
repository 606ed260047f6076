fn equal_portions(levels: [Level]) -> List<Portion> {
  levels.map(level => Portion { litres: 1000, level })
}

test "the three averages differ on the same collections" {
  portions = [Portion { litres: 3000, level: 100 }, Portion { litres: 1000, level: 400 }]
  expect Average.arithmetic.of(portions) == 250
  expect Average.volume_weighted.of(portions) == 175
  expect Average.geometric.of(portions) == 200
}

test "a half is rounded up, and anything less is rounded down" {
  expect Average.arithmetic.of(equal_portions([400, 401])) == 401
  expect Average.volume_weighted.of(equal_portions([400, 401])) == 401
  expect Average.volume_weighted.of([
    Portion { litres: 1000.001, level: 400 },
    Portion { litres: 1000, level: 401 },
  ]) == 400

  // The root is 999,999.499999875.
  expect Average.geometric.of(equal_portions([999_999, 1_000_000])) == 999_999
}

test "a year of equal results averages to that result" {
  level: Level = each(1, 400, 1_000_000)
  expect each(Average.all).of(List.filled(365, Portion { litres: 1_000_000, level })) == level
}

test "an average lies between the lowest and highest results" (
  average: Average,
  first: Level,
  rest: List<Portion>,
) {
  portions = equal_portions([first]) + rest
  mean = average.of(portions)
  expect portions.any(portion => portion.level <= mean)
  expect portions.any(portion => portion.level >= mean)
}

test "the geometric mean agrees with logarithms" (first: Level, rest: List<Level>) {
  levels = [first] + rest
  root = (levels.sum(level => F64(level).ln()) / F64(levels.size)).exp()
  expect (F64(Average.geometric.of(equal_portions(levels))) - root).abs() < 0.500001
}
