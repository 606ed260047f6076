// A plan's expected milk, its lists and the cows that it expects to stay out.
import server/scenarios { CommandResult }
import /src/main {
  add_row, edit_file, expect_lines, expect_staying_out, expect_unmarked_milk, expect_warnings,
  expected_line, plan, refused, repeat_milkings, tankbands, with_demo,
}

test "the demo's plan" with scenarios {
  report = """
    Next tank: from 2027-01-06T04:00:00Z to 2027-01-08T04:00:00Z, expected after 2027-01-07T04:00:00Z
    Milked 254.1 L: 234.3 L in the tank and 19.8 L diverted, of which 19.8 L is marked for withholding
    Expected 271.1 L: 250.2 L in the tank and 20.9 L diverted, of which 20.9 L is marked for withholding
    Expected to stay out, because marked: Geertje (20.9 L)

    Measure          Tank  Rolling  Average
    fat (%)          4.40     4.39  volume weighted, 3 collections
    protein (%)      3.53     3.53  arithmetic, 3 collections
    cells (1000/mL)   364      254  geometric, 4 collections

    Likely band: Reduced
    Premium needs cells of at most 200.
    Standard needs cells of at most 250.

    To reach Standard, divert 1 cow from now on (25.7 L):
    Cow       Milk   Fat  Protein  Cells
    Bertha  25.7 L  4.31     3.49   1850
    That leaves 458.8 L in the tank, with rolling fat 4.39, protein 3.53, cells 238.

    No list of up to 5 sampled cows reaches Premium.

    Cows to sample:
    Els  fat, protein, cells  stale sample from 2026-11-03T05:00:00Z
    Ida  fat, protein, cells  no sample, so the last tank result stands in

    """

  with_demo(() => { expect plan() == CommandResult { stdout: report } })
}

test "--next-collection is after the forecast, by 7 days at most" with scenarios {
  with_demo(() => {
    expect_lines(plan(collection: "2027-01-14T05:00:00+01:00"), ["Expected 1898.4 L:"])
    expect plan(collection: each("2027-01-14T05:00:01+01:00", "2027-01-07T05:00:00+01:00"))
      == refused("--next-collection: must be after 2027-01-07T04:00:00Z, by 7 days at most")
  })
}

test "each of the demo's cows has her own expected milk" with scenarios {
  with_demo(() => {
    expect_unmarked_milk("Anna", "32.9")
    expect_unmarked_milk("Bertha", "25.7")
    expect_unmarked_milk("Clara", "29")
    expect_unmarked_milk("Dirkje", "32.1")
    expect_unmarked_milk("Els", "31")
    expect_unmarked_milk("Femke", "38.2")
    expect_unmarked_milk("Geertje", "0")
    expect_unmarked_milk("Hiltje", "34.9")
    expect_unmarked_milk("Ida", "26.4")
  })
}

test "a collected milking counts toward her rate for 72 hours, and can't be repeated"
    with scenarios {
  with_demo(() => {
    (unplanned, planned) = (tankbands(), plan())
    add_row("m.csv", "Anna,2027-01-04T04:59:59+01:00,15,no")
    expect plan() == planned

    edit_file("m.csv", "2027-01-04T04:59:59", "2027-01-04T05:00:00")
    expect_lines(plan(), ["Expected 250.7 L:"])
    expect_unmarked_milk("Anna", "12.5")

    add_row("m.csv", "Anna,2027-01-04T05:00:00+01:00,15,no")
    expect plan() == refused("m.csv: cow Anna has two milkings at 2027-01-04T04:00:00Z")
    expect tankbands() == unplanned
  })
}

test "a visit of 0.1 L counts as a whole milking, and lowers her rate" with scenarios {
  with_demo(() => {
    add_row("m.csv", "Bertha,2027-01-07T04:50:00+01:00,0.1,no")
    result = plan()
    expect_lines(result, ["Expected 258.1 L:", "Likely band: Standard\n"])
    expect_unmarked_milk("Bertha", "12.7")
    expect result.stdout.contains(" 247  geometric") and not result.stdout.contains("To reach")
    expect_warnings(result, [])
  })
}

test "a cow that would give over a million litres stops the plan" with scenarios {
  with_demo(() => {
    add_row("m.csv", "Jet,2027-01-07T04:00:00+01:00,500000.025,no")
    expect plan() == refused("m.csv: cow Jet is expected to give over a million litres")
  })
}

test "--divert leaves a plan's milked milk in the tank" with scenarios {
  with_demo(() => {
    expect_lines(plan("--divert Bertha"), [
      "Milked 254.1 L: 234.3 L in the tank and 19.8 L diverted, of which 19.8 L is marked",
      expected_line("271.1", "224.5", "46.6", "20.9"),
      "fat (%)          4.41     4.39",
      "protein (%)      3.53     3.53",
      "cells (1000/mL)   280      238",
      "Likely band: Standard\n",
    ])

    expect plan("--divert Berta")
      == refused("--divert: cow Berta has no milking since the last collection")
  })
}

test "two hours before the collection, it's too late for any list" with scenarios {
  with_demo(() => {
    expect_lines(plan(collection: "2027-01-07T07:00:00+01:00"), [
      "Expected 22.5 L: 20.8 L in the tank",
      "Likely band: Reduced\n",
      "No list of up to 5 sampled cows reaches a better band.\n",
    ])
  })
}

test "just after a collection, a plan has advice" with scenarios {
  with_demo(() => {
    add_row("c.csv", "2027-01-07T05:00:00+01:00,234.3,4.40,3.53,250")
    expect_lines(plan(), [
      "Milked 0 L:",
      expected_line("271.1", "250.2", "20.9", "20.9"),
      "fat (%)          4.40     4.40",
      "protein (%)      3.53     3.52",
      "cells (1000/mL)   362      273",
      "Likely band: Reduced\n",
      """
        To reach Premium, divert 2 cows from now on (57.8 L):
        Cow       Milk   Fat  Protein  Cells
        Bertha  25.7 L  4.31     3.49   1850
        Dirkje  32.1 L  4.18     3.42    720
        That leaves 192.4 L in the tank, with rolling fat 4.41, protein 3.53, cells 199.

        To reach Standard, divert 1 cow from now on (25.7 L):
        Cow       Milk   Fat  Protein  Cells
        Bertha  25.7 L  4.31     3.49   1850
        That leaves 224.5 L in the tank, with rolling fat 4.41, protein 3.53, cells 233.
        """,
      "Els  fat, protein, cells  stale sample",
      "Ida  fat, protein, cells  no sample",
    ])

    expect_lines(plan("--divert Bertha"), ["Likely band: Standard\n"])
    expect plan("--divert Geertje").exit_code == 0
  })
}

test "a cow may be suggested for a measure that she was never sampled for" with scenarios {
  with_demo(() => {
    edit_file("s.csv", "3.49,410", "3.49,")
    edit_file("s.csv", "Bertha,2027-01-05T17:00:00+01:00,,,1850\n", "")
    edit_file("s.csv", ",720", ",72")
    edit_file("c.csv", ",265", ",900")
    edit_file("t.json", "250", "305")
    result = plan()
    expect result.stdout.contains(" 314  geometric")
    expect_lines(result, [
      "Likely band: Reduced\n",
      """
        To reach Standard, divert 1 cow from now on (25.7 L):
        Cow       Milk   Fat  Protein            Cells
        Bertha  25.7 L  4.31     3.49  900 (no sample)
        That leaves 458.8 L in the tank, with rolling fat 4.39, protein 3.53, cells 301.
        """,
    ])

    expect_warnings(result, [])
  })
}

test "a treatment that has begun goes on, even after a failed visit" with scenarios {
  with_demo(() => {
    add_row("m.csv", "Bertha,2027-01-07T04:16:00+01:00,11,yes")
    marked = plan()
    expect_lines(marked, [
      expected_line("270.3", "224.5", "45.8", "45.8"),
      "cells (1000/mL)   280      238",
      "Likely band: Standard\n",
    ])

    expect not marked.stdout.contains("To reach")

    add_row("m.csv", "Bertha,2027-01-07T04:30:00+01:00,0,no")
    expect plan() == marked
  })
}

test "once a treatment has ended, her expected milk goes into the tank" with scenarios {
  with_demo(() => {
    add_row("m.csv", "Geertje,2027-01-07T04:11:00+01:00,9,no")
    expect plan().stdout.contains("273  geometric")
    expect_lines(plan(), [
      expected_line("271.5", "271.5", "0", "0"),
      "Likely band: Reduced\n",
      """
        To reach Standard, divert 2 cows from now on (47 L):
        Cow        Milk   Fat  Protein  Cells
        Bertha   25.7 L  4.31     3.49   1850
        Geertje  21.3 L  4.60     3.62   2400
        That leaves 467.8 L in the tank, with rolling fat 4.39, protein 3.53, cells 247.
        """,
    ])
  })
}

test "an unmarked visit of 0.1 L ends her withholding in a plan" with scenarios {
  with_demo(() => {
    add_row("m.csv", "Geertje,2027-01-06T18:15:00+01:00,0.1,no")
    result = plan()
    expect_lines(result, [
      expected_line("271.2", "271.2", "0", "0"),
      "To reach Standard, divert 2 cows from now on (46.7 L):\n",
      "Bertha   25.7 L",
      "Geertje    21 L",
    ])

    expect_staying_out(result, "")
    expect_warnings(result, [])
  })
}

test "after I follow a list, the next plan says that it counts on her staying out" with scenarios {
  with_demo(() => {
    repeat_milkings(18)
    edit_file("m.csv", "07T06:16:00+01:00,12.4,no", "07T06:16:00+01:00,12.4,yes")
    edit_file("m.csv", "07T17:16:00+01:00,11.8,no", "07T17:16:00+01:00,11.8,yes")
    add_row("c.csv", "2027-01-08T05:00:00+01:00,459,4.41,3.53,280")

    result = plan(collection: "2027-01-09T05:00:00+01:00", at: "2027-01-08T05:00:00+01:00")
    expect_lines(result, [
      expected_line("259.5", "214.6", "44.9", "44.9"),
      "Likely band: Standard\n",
    ])
    expect result.stdout.contains("240  geometric")
    expect_staying_out(result, "Bertha (24.7 L), Geertje (20.2 L)")
    expect_warnings(result, [])
  })
}

test "only a cow's marked litres are said to stay out, whoever is diverted" with scenarios {
  divert = each("", "--divert Bertha", "--divert Geertje")
  with_demo(() => {
    expect_staying_out(plan(divert), "Geertje (20.9 L)")

    released = plan("--release Geertje=2027-01-07T11:00:00+01:00 {divert}")
    expect_staying_out(released, "Geertje (5.2 L)")
    expect_warnings(released, [])
  })
}
