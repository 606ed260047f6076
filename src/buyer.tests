const premium = Band { name: "Premium", min_fat: 4.30, min_protein: 3.50, max_cells: 150 }
const standard = Band { name: "Standard", max_cells: 400 }

fn band_of(fat: Percent, protein: Percent, cells: CellCount) -> Size? {
  best_band([premium, standard], Quality { fat, protein, cells })
}

test "a value on a band's limit meets it" {
  expect band_of(4.30, 3.50, 150) == 0
  expect band_of(0.01, 0.01, 400) == 1
}

test "one step past any limit loses the band" {
  expect band_of(4.29, 3.50, 150) == 1
  expect band_of(4.30, 3.49, 150) == 1
  expect band_of(4.30, 3.50, 151) == 1
  expect band_of(4.30, 3.50, 401) is none
}

test "bands have to go from best to worst" {
  expect Bands.of([premium, standard]) is not none
  expect Bands.of([standard, premium]) is none
  expect Bands.of([standard, Band { ..standard, name: "The same again" }]) is none
}

test "a worse band may be stricter on one measure" {
  rich = Band { name: "Rich", min_fat: 5 }
  expect Bands.of([premium, rich]) is not none
}

test "there has to be a band, and no name may be used twice" {
  expect Bands.of([]) is none
  expect Bands.of([premium, Band { ..standard, name: "Premium" }]) is none
}
