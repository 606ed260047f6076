// What --release does to a plan, and how it's read. Its warnings are in warnings.tests.
import server/scenarios { CommandResult }
import /src/main {
  add_row, edit_file, expect_lines, expected_line, plan, refused, tankbands, warned, with_demo,
}
import ./warnings { still_marked }

const release_geertje = "--release Geertje=2027-01-07T17:00:00+01:00"

test "a release puts the rest of her expected milk in the tank" with scenarios {
  report = """
    Next tank: from 2027-01-06T04:00:00Z to 2027-01-08T04:00:00Z, expected after 2027-01-07T04:00:00Z
    Milked 254.1 L: 234.3 L in the tank and 19.8 L diverted, of which 19.8 L is marked for withholding
    Expected 271.1 L: 260.7 L in the tank and 10.4 L diverted, of which 10.4 L is marked for withholding
    Expected to stay out, because marked: Geertje (10.4 L)

    Measure          Tank  Rolling  Average
    fat (%)          4.41     4.39  volume weighted, 3 collections
    protein (%)      3.53     3.53  arithmetic, 3 collections
    cells (1000/mL)   407      262  geometric, 4 collections

    Likely band: Reduced
    Premium needs cells of at most 200.
    Standard needs cells of at most 250.

    To reach Standard, divert 1 cow from now on (25.7 L):
    Cow       Milk   Fat  Protein  Cells
    Bertha  25.7 L  4.31     3.49   1850
    That leaves 469.3 L in the tank, with rolling fat 4.39, protein 3.53, cells 248.

    No list of up to 5 sampled cows reaches Premium.

    Cows to sample:
    Els  fat, protein, cells  stale sample from 2026-11-03T05:00:00Z
    Ida  fat, protein, cells  no sample, so the last tank result stands in

    """

  with_demo(() => {
    expect plan(release_geertje) == CommandResult { stdout: report }
  })
}

test "a released cow may be suggested, for just her released milk" with scenarios {
  with_demo(() => {
    expect_lines(plan("--release Geertje=2027-01-07T11:00:00+01:00"), [
      expected_line("271.1", "265.9", "5.2", "5.2"),
      "fat (%)          4.41",
      "protein (%)      3.53",
      "cells (1000/mL)   428      265",
      """
        To reach Standard, divert 2 cows from now on (41.4 L):
        Cow        Milk   Fat  Protein  Cells
        Bertha   25.7 L  4.31     3.49   1850
        Geertje  15.7 L  4.60     3.62   2400
        That leaves 458.8 L in the tank, with rolling fat 4.39, protein 3.53, cells 238.
        """,
    ])
  })
}

test "a release at or before the forecast frees all her expected milk" with scenarios {
  with_demo(() => {
    released = plan("--release Geertje=2027-01-07T05:00:00+01:00")
    expect_lines(released, [
      expected_line("271.1", "271.1", "0", "0"),
      "fat (%)          4.41",
      "protein (%)      3.53",
      "cells (1000/mL)   448      268",
      """
        To reach Standard, divert 2 cows from now on (46.6 L):
        Cow        Milk   Fat  Protein  Cells
        Bertha   25.7 L  4.31     3.49   1850
        Geertje  20.9 L  4.60     3.62   2400
        """,
    ])

    expect plan("--release Geertje=2027-01-06T20:00:00+01:00") == released

    // Both her milkings are from after this time, but they're marked, so they stay out.
    expect plan("--release Geertje=2027-01-06T06:00:00+01:00") == warned(released, still_marked)
  })
}

test "a release that frees nothing leaves the report as it is" with scenarios {
  with_demo(() => {
    expect_lines(plan("--release Geertje=2027-01-08T04:56:00+01:00"), [
      expected_line("271.1", "250.3", "20.8", "20.8"),
    ])

    release = each(
      "Geertje=2027-01-08T04:57:00+01:00",
      "Geertje=2027-01-08T05:00:00+01:00",
      "Geertje=2027-02-08T05:00:00+01:00",
    )
    expect plan("--release {release}") == plan()
  })
}

test "--divert takes a cow's released milk, which doesn't count as marked" with scenarios {
  with_demo(() => {
    expect_lines(plan("{release_geertje} --divert Bertha --divert Geertje"), [
      expected_line("271.1", "224.5", "46.6", "10.4"),
      "fat (%)          4.41     4.39",
      "protein (%)      3.53     3.53",
      "cells (1000/mL)   280      238",
      "Likely band: Standard\n",
    ])
  })
}

test "a released cow with no sample is one to sample" with scenarios {
  with_demo(() => {
    edit_file("s.csv", "Geertje,2026-12-15T06:00:00+01:00,4.60,3.62,2400\n", "")
    expect_lines(plan(release_geertje), [
      "fat (%)          4.40",
      "protein (%)      3.53",
      "cells (1000/mL)   362      254",
      "To reach Standard, divert 1 cow from now on (25.7 L):\n",
      "Bertha  25.7 L",
      "That leaves 469.3 L in the tank, with rolling fat 4.39, protein 3.53, cells 238.\n",
      """
        Cows to sample:
        Els      fat, protein, cells  stale sample from 2026-11-03T05:00:00Z
        Ida      fat, protein, cells  no sample, so the last tank result stands in
        Geertje  fat, protein, cells  no sample, so the last tank result stands in
        """,
    ])

    expect plan("--release Geertje=2027-01-08T04:57:00+01:00") == plan()
  })
}

test "each released cow has her own time" with scenarios {
  with_demo(() => {
    add_row("m.csv", "Bertha,2027-01-07T04:16:00+01:00,11,yes")
    expect_lines(plan("{release_geertje} --release Bertha=2027-01-07T23:00:00+01:00"), [
      expected_line("270.3", "241.2", "29.1", "29.1"),
      "fat (%)          4.41     4.39",
      "protein (%)      3.53     3.53",
      "cells (1000/mL)   348      252",
      "Likely band: Reduced\n",
      "To reach Standard, divert 1 cow from now on (6.2 L):\n",
      "Bertha  6.2 L",
      "That leaves 469.3 L in the tank, with rolling fat 4.39, protein 3.53, cells 248.\n",
    ])
  })
}

test "a release needs a plan, and is given once for a cow" with scenarios {
  with_demo(() => {
    expect tankbands(release_geertje) == refused("--release: needs --next-collection")

    again = each(release_geertje, "--release Geertje=2027-02-08T05:00:00+01:00")
    expect plan("{release_geertje} {again}") == refused("--release: cow Geertje is released twice")
  })
}

test "a release is a name and a time" with scenarios {
  text = each("Geertje", "Geertje=tomorrow", "Geertje=", "=2027-01-07T17:00:00Z", "Ida=2027-01-07")
  with_demo(() => {
    expect plan("--release {text}")
      == refused("--release: {text} isn't a name and a time, such as Anna=2027-06-04T08:00:00Z")
  })
}

test "a release's name is all that comes before the last =" with scenarios {
  with_demo(() => {
    released = plan(release_geertje)
    edit_file("m.csv", "Geertje", "NL=12=")
    edit_file("s.csv", "Geertje", "NL=12=")
    expect plan("--release NL=12==2027-01-07T17:00:00+01:00")
      == CommandResult { stdout: released.stdout.replace("Geertje", "NL=12=") }
  })
}

test "--release accepts just the names that --divert does" with scenarios {
  with_demo(() => {
    // Jet has only expected milk, Lies has only been milked, and Kee has neither.
    add_row("m.csv", "Jet,2027-01-06T05:00:00+01:00,6,yes")
    add_row("m.csv", "Lies,2027-01-06T09:00:00+01:00,0,no")
    add_row("m.csv", "Kee,2027-01-06T04:59:59+01:00,8,yes")
    for cow in ["Jet", "Lies"] {
      expect plan("--release {cow}=2027-01-07T17:00:00+01:00 --divert {cow}").exit_code == 0
    }

    for cow in ["Kee", "geertje"] {
      expect plan("{release_geertje} --release {cow}=2027-01-07T17:00:00+01:00")
        == refused("--release: cow {cow} has no milking since the last collection")
    }
  })
}
