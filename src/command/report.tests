// The report without a plan: its figures, its advice and the estimates that it marks.
import server/scenarios { CommandResult, write_file }
import /src/main { edit_file, expect_lines, expect_warnings, refused, tankbands, with_demo }

test "the demo's report" with scenarios {
  report = """
    Next tank: from 2027-01-06T04:00:00Z to 2027-01-07T04:00:00Z
    Milked 254.1 L: 234.3 L in the tank and 19.8 L diverted, of which 19.8 L is marked for withholding

    Measure          Tank  Rolling  Average
    fat (%)          4.40     4.39  volume weighted, 3 collections
    protein (%)      3.53     3.53  arithmetic, 3 collections
    cells (1000/mL)   364      254  geometric, 4 collections

    Likely band: Reduced
    Premium needs cells of at most 200.
    Standard needs cells of at most 250.

    To reach Premium, divert 2 cows (54.5 L):
    Cow       Milk   Fat  Protein  Cells
    Bertha  24.2 L  4.31     3.49   1850
    Dirkje  30.3 L  4.18     3.42    720
    That leaves 179.8 L in the tank, with rolling fat 4.40, protein 3.53, cells 186.

    To reach Standard, divert 1 cow (24.2 L):
    Cow       Milk   Fat  Protein  Cells
    Bertha  24.2 L  4.31     3.49   1850
    That leaves 210.1 L in the tank, with rolling fat 4.39, protein 3.53, cells 217.

    Cows to sample:
    Els  fat, protein, cells  stale sample from 2026-11-03T05:00:00Z
    Ida  fat, protein, cells  no sample, so the last tank result stands in

    """

  with_demo(() => { expect tankbands() == CommandResult { stdout: report } })
}

test "--divert recalculates the tank" with scenarios {
  with_demo(() => {
    report = tankbands("--divert Bertha").stdout
    expect report.contains("Milked 254.1 L: 210.1 L in the tank and 44 L diverted, of which 19.8 L")
    expect report.contains("Likely band: Standard\n")
    expect tankbands("--divert Berta")
      == refused("--divert: cow Berta has no milking since the last collection")
  })
}

test "the report says why a band has no list" with scenarios {
  with_demo(() => {
    expect tankbands("--max-cows 1").stdout
      .contains("No list of up to 1 sampled cow reaches Premium.")
    expect tankbands("--max-cows 0").stdout.contains("0 sampled cows reaches a better band.")

    hurried = tankbands("--search-steps 1").stdout
    expect hurried.contains("The search was cut short") and not hurried.contains("No list")
  })
}

test "a short history and a tank below every band are both stated" with scenarios {
  with_demo(() => {
    write_file("c.csv", "time,litres,fat,protein,cells\n2027-01-06T04:00:00Z,251,3,3,900\n")
    report = tankbands().stdout
    expect report.contains("geometric, only 2 of 4 collections\n")
    expect report.contains("Likely band: none\n")
    expect report.contains("needs fat of at least 4.00 and protein of at least 3.30 and cells of")
  })
}

test "with no collection yet, the tank has every milking and is graded by itself" with scenarios {
  with_demo(() => {
    edit_file("m.csv", "Ida,2027-01-06T07:33:00+01:00,11.5,no\n", "")
    edit_file("m.csv", "Ida,2027-01-06T18:33:00+01:00,12.1,no\n", "")
    write_file("c.csv", "time,litres,fat,protein,cells\n")
    result = tankbands()
    expect result.stdout.starts_with("Next tank: from the first milking to 2027-01-07T04:00:00Z\n")
    expect_lines(result, [
      "cells (1000/mL)   375      375  geometric, only 1 of 4 collections\n",
      "Likely band: Reduced\n",
      "To reach Premium, divert 1 cow (24.2 L):\n",
      "Bertha  24.2 L",
    ])

    expect result.stdout.count("To reach") == 1 and result.stdout.contains(", cells 184.\n")
    expect_warnings(result, [])
  })
}

test "an empty tank has no band, and later records are counted" with scenarios {
  with_demo(() => {
    report = tankbands(at: "2027-01-06T05:00:00+01:00").stdout
    expect report.contains("There's no milk in the tank, so it has no band.\n")

    // Every milking is still to come, so each cow with a fresh sample is named.
    ending = """
      Left out: 18 records dated after 2027-01-06T04:00:00Z.

      Check the records:
      Anna has a sample but no milking.
      Clara has a sample but no milking.
      Femke has a sample but no milking.
      Bertha has a sample but no milking.
      Dirkje has a sample but no milking.
      Hiltje has a sample but no milking.
      Geertje has a sample but no milking.

      """

    expect report.ends_with(ending)
  })
}

test "doubtful estimates are still listed after --divert" with scenarios {
  with_demo(() => {
    report = tankbands("--divert Bertha").stdout
    expect report.contains("Els  fat, protein, cells  stale sample from 2026-11-03T05:00:00Z\n")
    expect report.contains("Ida  fat, protein, cells  no sample, so the last tank result")
  })
}

test "a suggested cow's doubtful values are marked beside her" with scenarios {
  with_demo(() => {
    edit_file("s.csv", "4.31,3.49", "4.31,")
    expect tankbands("--stale-days 7").stdout
      .contains("Bertha  24.2 L  4.31 (stale)  3.51 (no sample)   1850\n")
  })
}

test "--stale-days moves the limit" with scenarios {
  with_demo(() => {
    expect not tankbands("--stale-days 65").stdout.contains("stale")
    expect not tankbands("--stale-days {Int.max_value()}").stdout.contains("stale")
    expect tankbands("--stale-days 7").stdout.contains("Bertha  fat, protein         stale sample")
  })
}

test "a sample from Dutch midnight gets its time and zone, and not just the day before"
    with scenarios {
  with_demo(() => {
    edit_file("s.csv", "2026-11-03T06:00:00+01:00", "2026-11-03T00:00:00+01:00")
    expect tankbands().stdout.contains("stale sample from 2026-11-02T23:00:00Z\n")
  })
}
