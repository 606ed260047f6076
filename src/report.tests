import ./farms { TestCow, farm, hour, now, simple_terms }
import ./milk { Sample }
import ./quality { Readings }

type Evidence = fresh | stale | unsampled

const readings = [Readings { fat: 4.40 }, Readings { protein: 3.50 }, Readings { cells: 100 }]

// The report's wording isn't proved, so this tries every mix of evidence for one cow.
test "each estimate that's stale or a stand-in is listed, and no other is" {
  evidence = [each(Evidence.all), each(Evidence.all), each(Evidence.all)]

  var records = farm([TestCow { name: "Anna" }, TestCow { name: "Bertha" }])
  records.collections[0].readings = Readings { fat: 4.40, protein: 3.50, cells: 100 }
  records.samples.retain(sample => sample.cow != "Bertha")
  for at, kind in evidence {
    time = match kind {
      :fresh => hour(-24)
      :stale => hour(-2000 - 24 * at)
      :unsampled => continue
    }

    records.samples.push(Sample { cow: "Bertha", time, readings: readings[at] })
  }

  text = describe_doubts(Forecast(records, simple_terms, now))
  expect not text.contains("Anna")
  for at, measure in ["fat", "protein", "cells"] {
    rows = text.lines().filter(line => line.starts_with("Bertha") and line.contains(measure))
    match evidence[at] {
      :fresh => { expect rows.is_empty() }
      :stale => {
        expect rows.size == 1 and rows[0].contains("stale sample from")
      }
      :unsampled => { expect rows.size == 1 and rows[0].contains("no sample") }
    }
  }
}
