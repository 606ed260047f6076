import ./milk { Volume }

fn milked(cow: Cow, litres: Volume, withhold: Bool = false) -> Milking {
  Milking { cow, time: Moment.epoch(), litres, withhold }
}

test "a mark keeps out that milking, and not the cow's others" {
  tank = Tank.fill([milked("Anna", 10.5, withhold: true), milked("Anna", 9.25)], [])
  expect tank.milkings == [milked("Anna", 9.25)]
  expect (tank.litres, tank.diverted, tank.withheld) == (9.25, 10.5, 10.5)
}

test "marked milk of a diverted cow is counted once" {
  milkings = [milked("Anna", 0.1, withhold: true), milked("Anna", 0.2), milked("Bertha", 0.001)]
  tank = Tank.fill(milkings, ["Anna", "Anna"])
  expect (tank.litres, tank.diverted, tank.withheld) == (0.001, 0.3, 0.1)
}

test "no milkings make an empty tank" {
  tank = Tank.fill([], ["Anna"])
  expect tank.milkings.is_empty() and tank.litres == 0 and tank.diverted == 0
}
