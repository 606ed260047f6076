import time
import ./buyer { Band, Rule }

const dawn = time.parse("2027-01-06T05:00:00Z") else panic("that's a time")

const terms_text = `
  {
    "averaging": {
      "fat": {"average": "volume_weighted", "collections": 4},
      "protein": {"average": "arithmetic", "collections": 1},
      "cells": {"average": "geometric", "collections": 6}
    },
    "bands": [{"name": "Premium", "min_fat": 4.3, "max_cells": 150}]
  }
  `

test "milkings are read by column name, in either style of CSV" {
  text = each(
    "robot,withhold,cow,time,litres\n1,yes, Anna ,2027-01-06T05:00:00Z,11.25\n",
    "cow;time;litres;withhold\r\nAnna;2027-01-06T06:00:00+01:00;11,25;yes\r\n",
  )

  expect read_milkings(text) == [Milking { cow: "Anna", time: dawn, litres: 11.25, withhold: true }]
}

test "a milking has to say whether it's withheld" {
  text = each(
    "cow,time,litres\nAnna,2027-01-06T05:00:00Z,11\n",
    "cow,time,litres,withhold\nAnna,2027-01-06T05:00:00Z,11,\n",
    "cow,time,litres,withhold\nAnna,2027-01-06T05:00:00Z,11,ja\n",
  )

  expect read_milkings(text) fails csv.RecordError { column: "withhold", .. }
}

test "a volume is never rounded or brought into range" {
  litres = each("1.0001", "-1", "1000000.001")
  expect read_milkings(
    "cow,time,litres,withhold\nAnna,2027-01-06T05:00:00Z,{litres},no\n"
  ) fails csv.RecordError { column: "litres", line: 2, .. }
}

test "a blank cell is a measure that wasn't tested" {
  expect read_samples("cow,time,fat,protein,cells\nAnna,2027-01-06T05:00:00Z,4.4,,90\n")
    == [Sample { cow: "Anna", time: dawn, readings: Readings { fat: 4.40, cells: 90 } }]
  expect read_collections("time,litres,fat,protein,cells\n2027-01-06T05:00:00Z,900,,3.5,\n")
    == [Collection { time: dawn, litres: 900, readings: Readings { protein: 3.50 } }]
}

test "a zero isn't taken for a result" {
  header = "time,litres,fat,protein,cells\n"
  expect read_collections("{header}2027-01-06T05:00:00Z,900,4.4,3.5,0\n") fails csv.RecordError {
    column: "cells",
    ..,
  }

  expect read_collections("{header}2027-01-06T05:00:00Z,0,4.4,3.5,90\n") fails csv.RecordError {
    line: 2,
    ..,
  }
}

test "the buyer's terms are read" {
  terms = read_terms(terms_text)
  expect terms.averaging.cells == Rule { average: :geometric, collections: 6 }
  expect terms.bands == [Band { name: "Premium", min_fat: 4.30, max_cells: 150 }]
}

test "a misspelled limit or an empty window is refused" {
  expect read_terms(terms_text.replace("max_cells", "max_cell")) fails json.Error { .. }
  expect read_terms(terms_text.replace("6", "0")) fails json.Error {
    path: "averaging.cells.collections",
    ..,
  }
}
