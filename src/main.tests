// These tests run the real main on a simulated machine that has the demo's files.
import server/scenarios { CommandResult, read_file, run_command, write_file }
import ./milk { Litres }

const milkings: [u8] = embed "../demo/milkings.csv"
const samples: [u8] = embed "../demo/samples.csv"
const collections: [u8] = embed "../demo/collections.csv"
const terms: [u8] = embed "../demo/terms.json"

fn with_demo(scene: fn()) {
  files = [("m.csv", milkings), ("s.csv", samples), ("c.csv", collections), ("t.json", terms)]
  scenarios.run(main, autostart: false, files: files, scene)
}

const morning = "2027-01-07T05:00:00+01:00"
const evening = "2027-01-07T17:00:00+01:00"

fn tankbands(options: Str = "", at: Str = morning) -> CommandResult {
  files = "--milkings m.csv --samples s.csv --collections c.csv --terms t.json"
  run_command("{files} --at {at} {options}")
}

fn edit_file(name: Str, from: Str, to: Str) {
  text = read_file(name) else panic("the demo has this file")
  write_file(name, text.replace(from, to))
}

fn add_row(name: Str, row: Str) {
  text = read_file(name) else panic("the demo has this file")
  write_file(name, "{text}{row}\n")
}

// The report has to end with just these warnings, or have no such section if there are none.
fn expect_warnings(result: CommandResult, warnings: [Str]) {
  expect result.exit_code == 0 and result.stderr.is_empty()
  (_, section) = result.stdout.cut_text("\n\nCheck the records:\n")
  if warnings.is_empty() {
    expect not result.stdout.contains("Check the records")
  } else {
    expect section == "{warnings.join("\n")}\n"
  }
}

// The same result, but with this as its only warning.
fn warned(result: CommandResult, warning: Str) -> CommandResult {
  CommandResult { ..result, stdout: "{result.stdout}\nCheck the records:\n{warning}\n" }
}

fn refused(message: Str) -> CommandResult {
  CommandResult { exit_code: 2, stderr: "tankbands: {message}\n" }
}

test "the demo's report" with scenarios {
  report = """
    Next tank: from 2027-01-06T04:00:00Z to 2027-01-07T04:00:00Z
    Milked 254.1 L: 234.3 L in the tank and 19.8 L diverted, of which 19.8 L is marked for withholding

    Measure          Tank  Rolling  Average
    fat (%)          4.40     4.39  volume weighted, 3 collections
    protein (%)      3.53     3.53  arithmetic, 3 collections
    cells (1000/mL)   364      254  geometric, 4 collections

    Likely band: Reduced
    Premium needs cells of at most 200.
    Standard needs cells of at most 250.

    To reach Premium, divert 2 cows (54.5 L):
    Cow       Milk   Fat  Protein  Cells
    Bertha  24.2 L  4.31     3.49   1850
    Dirkje  30.3 L  4.18     3.42    720
    That leaves 179.8 L in the tank, with rolling fat 4.40, protein 3.53, cells 186.

    To reach Standard, divert 1 cow (24.2 L):
    Cow       Milk   Fat  Protein  Cells
    Bertha  24.2 L  4.31     3.49   1850
    That leaves 210.1 L in the tank, with rolling fat 4.39, protein 3.53, cells 217.

    Cows to sample:
    Els  fat, protein, cells  stale sample from 2026-11-03T05:00:00Z
    Ida  fat, protein, cells  no sample, so the last tank result stands in

    """

  with_demo(() => { expect tankbands() == CommandResult { stdout: report } })
}

test "--divert recalculates the tank" with scenarios {
  with_demo(() => {
    report = tankbands("--divert Bertha").stdout
    expect report.contains("Milked 254.1 L: 210.1 L in the tank and 44 L diverted, of which 19.8 L")
    expect report.contains("Likely band: Standard\n")
    expect tankbands("--divert Berta")
      == refused("--divert: cow Berta has no milking since the last collection")
  })
}

test "doubtful estimates are still listed after --divert" with scenarios {
  with_demo(() => {
    report = tankbands("--divert Bertha").stdout
    expect report.contains("Els  fat, protein, cells  stale sample from 2026-11-03T05:00:00Z\n")
    expect report.contains("Ida  fat, protein, cells  no sample, so the last tank result")
  })
}

test "the report says why a band has no list" with scenarios {
  with_demo(() => {
    expect tankbands("--max-cows 1").stdout
      .contains("No list of up to 1 sampled cow reaches Premium.")
    expect tankbands("--max-cows 0").stdout.contains("0 sampled cows reaches a better band.")

    hurried = tankbands("--search-steps 1").stdout
    expect hurried.contains("The search was cut short") and not hurried.contains("No list")
  })
}

test "a suggested cow's doubtful values are marked beside her" with scenarios {
  with_demo(() => {
    edit_file("s.csv", "4.31,3.49", "4.31,")
    expect tankbands("--stale-days 7").stdout
      .contains("Bertha  24.2 L  4.31 (stale)  3.51 (no sample)   1850\n")
  })
}

test "--stale-days moves the limit" with scenarios {
  with_demo(() => {
    expect not tankbands("--stale-days 65").stdout.contains("stale")
    expect not tankbands("--stale-days {Int.max_value()}").stdout.contains("stale")
    expect tankbands("--stale-days 7").stdout.contains("Bertha  fat, protein         stale sample")
  })
}

test "a sample from Dutch midnight gets its time and zone, and not just the day before"
    with scenarios {
  with_demo(() => {
    edit_file("s.csv", "2026-11-03T06:00:00+01:00", "2026-11-03T00:00:00+01:00")
    expect tankbands().stdout.contains("stale sample from 2026-11-02T23:00:00Z\n")
  })
}

test "a short history and a tank below every band are both stated" with scenarios {
  with_demo(() => {
    write_file("c.csv", "time,litres,fat,protein,cells\n2027-01-06T04:00:00Z,251,3,3,900\n")
    report = tankbands().stdout
    expect report.contains("geometric, only 2 of 4 collections\n")
    expect report.contains("Likely band: none\n")
    expect report.contains("needs fat of at least 4.00 and protein of at least 3.30 and cells of")
  })
}

test "an empty tank has no band, and later records are counted" with scenarios {
  with_demo(() => {
    report = tankbands(at: "2027-01-06T05:00:00+01:00").stdout
    expect report.contains("There's no milk in the tank, so it has no band.\n")

    // Every milking is still to come, so each cow with a fresh sample is named.
    ending = """
      Left out: 18 records dated after 2027-01-06T04:00:00Z.

      Check the records:
      Anna has a sample but no milking.
      Clara has a sample but no milking.
      Femke has a sample but no milking.
      Bertha has a sample but no milking.
      Dirkje has a sample but no milking.
      Hiltje has a sample but no milking.
      Geertje has a sample but no milking.

      """

    expect report.ends_with(ending)
  })
}

test "bad input is refused, with the file that it's in" with scenarios {
  with_demo(() => {
    write_file("c.csv", "time,litres,fat,protein,cells\n")
    expect tankbands()
      == refused("s.csv: cow Ida has no sample of fat, and no tank result can stand in")

    edit_file("m.csv", "Anna,2027-01-06T17:05", "Anna,2027-01-06T06:05")
    expect tankbands() == refused("m.csv: cow Anna has two milkings at 2027-01-06T05:05:00Z")

    edit_file("s.csv", "4.52", "452")
    expect tankbands() == refused("s.csv: fat: must be 0.01 to 100, on line 2")

    edit_file("t.json", "Reduced", "Premium")
    expect tankbands() == refused("t.json: \"bands\": must each have a different name")
  })
}

test "a milking whose mark is in doubt stops the report" with scenarios {
  with_demo(() => {
    write_file("m.csv", "cow,time,litres,withhold\nAnna,2027-01-06T06:00:00Z,11,maybe\n")
    expect tankbands()
      == refused("m.csv: withhold: must be one of the allowed values (yes, no), on line 2")

    write_file("m.csv", "cow,time,litres,withhold,withhold\nAnna,2027-01-06T06:00:00Z,11,no,yes\n")
    expect tankbands() == refused("m.csv: two columns have the same name, on line 1")
  })
}

test "a collection that would count twice in an average stops the report" with scenarios {
  with_demo(() => {
    same_moment = "2027-01-06T04:00:00Z,251,4,3,90\n2027-01-06T05:00:00+01:00,251,4,3,90\n"
    write_file("c.csv", "time,litres,fat,protein,cells\n{same_moment}")
    expect tankbands() == refused("c.csv: there are two collections at 2027-01-06T04:00:00Z")
  })
}

test "names from the files can't send codes to the terminal" with scenarios {
  with_demo(() => {
    edit_file("m.csv", "Ida", "I\u{1b}[2Jda")
    edit_file("t.json", "Premium", `Pre\u001b[2Jmium`)
    result = tankbands()
    expect result.exit_code == 0 and not result.stdout.contains("\u{1b}")
  })
}

// Text that's pasted from a web page or a PDF often has a no-break space, which can't be seen.
test "a space of any kind around a name doesn't make her another cow" with scenarios {
  space = each(" ", "\u{a0}", "\u{2007}", "\u{202f}", "\u{3000}")
  file = each("m.csv", "s.csv")
  with_demo(() => {
    expected = tankbands()
    edit_file(file, "Bertha,2027", each("Bertha{space},2027", "{space}Bertha,2027"))
    expect tankbands() == expected
  })
}

test "nor can such a space hide a repeat of a marked milking, or be a name" with scenarios {
  with_demo(() => {
    edit_file("m.csv", "Hiltje,2027-01-06T07:22", "Geertje\u{a0},2027-01-06T07:11")
    expect tankbands() == refused("m.csv: cow Geertje has two milkings at 2027-01-06T06:11:00Z")

    edit_file("s.csv", "Anna", "\u{a0}")
    expect tankbands() == refused("s.csv: cow: can't be blank, on line 2")
  })
}

const unmarked_milking = "Geertje,2027-01-06T12:11:00+01:00,5,no"

const missed_mark =
  "Geertje has an unmarked milking at 2027-01-06T11:11:00Z (5 L), between marked ones."

test "an unmarked milking between marked ones gets a warning, even if she's diverted"
    with scenarios {
  with_demo(() => {
    add_row("m.csv", unmarked_milking)
    likely = tankbands()
    expect likely.stdout.contains("239.3 L in the tank")
    expect likely.stdout.contains("Likely band: Reduced\n")
    expect_warnings(likely, [missed_mark])

    diverted = tankbands("--divert Geertje")
    expect diverted.stdout.contains("234.3 L in the tank")
    expect_warnings(diverted, [missed_mark])
  })
}

test "the earlier mark may be from before the last collection, up to 48 hours back" with scenarios {
  with_demo(() => {
    edit_file("m.csv", "10.2,yes", "10.2,no")
    add_row("m.csv", "Geertje,2027-01-04T07:11:00+01:00,10,yes")
    expect_warnings(tankbands(), [
      "Geertje has an unmarked milking at 2027-01-06T06:11:00Z (10.2 L), between marked ones.",
    ])

    edit_file("m.csv", "2027-01-04T07:11:00", "2027-01-04T07:10:59")
    expect_warnings(tankbands(), [])
  })
}

test "the end of a treatment gets no warning, even with a mark after the forecast" with scenarios {
  with_demo(() => {
    edit_file("m.csv", "9.6,yes", "9.6,no")
    expect_warnings(tankbands(), [])

    add_row("m.csv", "Geertje,2027-01-07T05:00:01+01:00,10,yes")
    expect_warnings(tankbands(), [])
  })
}

test "a name in a warning can't send codes to the terminal, or start a line" with scenarios {
  with_demo(() => {
    add_row("m.csv", unmarked_milking)
    edit_file("m.csv", "Geertje", "\"Gee\u{1b}[2J\nrtje\"")
    edit_file("s.csv", "Geertje", "\"Gee\u{1b}[2J\nrtje\"")
    safe = missed_mark.replace("Geertje", "Gee\u{fffd}[2J\u{fffd}rtje")
    expect_warnings(tankbands(), [safe])
  })
}

const late_cells =
  "No cells result for the last 2 collections. If the lab is late, the band may change."

test "each result that the last collection lacks gets a warning" with scenarios {
  with_demo(() => {
    edit_file("c.csv", "4.40,3.51,265", ",,")
    result = tankbands()
    expect result.stdout.contains("cells (1000/mL)   361      227  geometric")
    expect result.stdout.contains("Likely band: Standard\n")
    expect_warnings(result, [
      "No fat result for the last collection. If the lab is late, the band may change.",
      "No protein result for the last collection. If the lab is late, the band may change.",
      "No cells result for the last collection. If the lab is late, the band may change.",
    ])
  })
}

// Blanks the cells of the last two collections, and the fat of the one before last.
fn blank_some_results() {
  edit_file("c.csv", "4.36,3.54,231", ",3.54,")
  edit_file("c.csv", "4.40,3.51,265", "4.40,3.51,")
}

test "only the blanks after a measure's latest result count" with scenarios {
  with_demo(() => {
    blank_some_results()
    expect_warnings(tankbands(), [late_cells])
  })
}

test "an empty tank gets its warnings too, after the count of later records" with scenarios {
  with_demo(() => {
    blank_some_results()
    add_row("m.csv", "Ida,2027-01-07T05:00:01+01:00,10,no")
    add_row("c.csv", "2027-01-07T05:00:00+01:00,234,4.40,3.53,")
    result = tankbands()
    expect result.stdout.contains("There's no milk in the tank")
    expect result.stdout.contains("Left out: 1 record")
    expect_warnings(result, [
      "No cells result for the last 3 collections. If the lab is late, the band may change.",
    ])
  })
}

const unknown_bertha = "bertha has a sample but no milking."

fn misspell_bertha_and_sample_jet() {
  edit_file("s.csv", "Bertha,2027", "bertha,2027")
  add_row("s.csv", "Jet,2026-11-26T05:00:00+01:00,4.40,3.50,90")
}

test "each name with a sample but no milking gets a warning" with scenarios {
  with_demo(() => {
    misspell_bertha_and_sample_jet()
    result = tankbands()
    expect result.stdout.contains("Likely band: Standard\n")
    expect_warnings(result, ["Jet has a sample but no milking.", unknown_bertha])
  })
}

test "but not if her sample is stale" with scenarios {
  with_demo(() => {
    misspell_bertha_and_sample_jet()
    expect_warnings(tankbands("--stale-days 41"), [unknown_bertha])

    edit_file("s.csv", "2026-11-26T05:00:00", "2026-11-26T04:59:59")
    expect_warnings(tankbands(), [unknown_bertha])
  })
}

test "nor if she has a milking that was collected long ago" with scenarios {
  with_demo(() => {
    misspell_bertha_and_sample_jet()
    add_row("m.csv", "Jet,2026-12-01T06:00:00+01:00,8,no")
    expect_warnings(tankbands(), [unknown_bertha])
  })
}

test "the three kinds of warning come in order, and a name is given once" with scenarios {
  with_demo(() => {
    add_row("m.csv", unmarked_milking)
    blank_some_results()
    edit_file("s.csv", "Bertha", "bertha")
    expect_warnings(tankbands(), [missed_mark, late_cells, unknown_bertha])
  })
}

fn plan(
  options: Str = "",
  collection: Str = "2027-01-08T05:00:00+01:00",
  at: Str = morning,
) -> CommandResult {
  tankbands("--next-collection {collection} {options}", at)
}

fn expect_lines(result: CommandResult, lines: [Str]) {
  expect result.exit_code == 0 and result.stderr.is_empty()
  for line in lines { expect result.stdout.contains("\n{line}") }
}

// The Expected line. Its figures are all the litres, and those in the tank, diverted and marked.
fn expected_line(all: Str, in_tank: Str, diverted: Str, marked: Str) -> Text {
  "Expected {all} L: {in_tank} L in the tank and {diverted} L diverted, "
    + "of which {marked} L is marked for withholding\n"
}

// The line that follows it. `cows` is empty if there should be no such line.
fn expect_staying_out(result: CommandResult, cows: Str) {
  expect result.exit_code == 0
  expect result.stdout.lines()[3]
    == if cows.is_empty() { "" } else { "Expected to stay out, because marked: {cows}" }
}

// What the demo's plan expects of one cow, which is what diverting her takes from it.
fn expect_unmarked_milk(cow: Str, litres: Str) {
  diverted = Litres.read(litres) else panic("that's a volume")
  text = (diverted + 20.9).text().without_trailing_zeros()
  expect plan("--divert {cow}").stdout
    .contains(" in the tank and {text} L diverted, of which 20.9 L")
}

test "the demo's plan" with scenarios {
  report = """
    Next tank: from 2027-01-06T04:00:00Z to 2027-01-08T04:00:00Z, expected after 2027-01-07T04:00:00Z
    Milked 254.1 L: 234.3 L in the tank and 19.8 L diverted, of which 19.8 L is marked for withholding
    Expected 271.1 L: 250.2 L in the tank and 20.9 L diverted, of which 20.9 L is marked for withholding
    Expected to stay out, because marked: Geertje (20.9 L)

    Measure          Tank  Rolling  Average
    fat (%)          4.40     4.39  volume weighted, 3 collections
    protein (%)      3.53     3.53  arithmetic, 3 collections
    cells (1000/mL)   364      254  geometric, 4 collections

    Likely band: Reduced
    Premium needs cells of at most 200.
    Standard needs cells of at most 250.

    To reach Standard, divert 1 cow from now on (25.7 L):
    Cow       Milk   Fat  Protein  Cells
    Bertha  25.7 L  4.31     3.49   1850
    That leaves 458.8 L in the tank, with rolling fat 4.39, protein 3.53, cells 238.

    No list of up to 5 sampled cows reaches Premium.

    Cows to sample:
    Els  fat, protein, cells  stale sample from 2026-11-03T05:00:00Z
    Ida  fat, protein, cells  no sample, so the last tank result stands in

    """

  with_demo(() => { expect plan() == CommandResult { stdout: report } })
}

test "each of the demo's cows has her own expected milk" with scenarios {
  with_demo(() => {
    expect_unmarked_milk("Anna", "32.9")
    expect_unmarked_milk("Bertha", "25.7")
    expect_unmarked_milk("Clara", "29")
    expect_unmarked_milk("Dirkje", "32.1")
    expect_unmarked_milk("Els", "31")
    expect_unmarked_milk("Femke", "38.2")
    expect_unmarked_milk("Geertje", "0")
    expect_unmarked_milk("Hiltje", "34.9")
    expect_unmarked_milk("Ida", "26.4")
  })
}

test "--divert leaves a plan's milked milk in the tank" with scenarios {
  with_demo(() => {
    expect_lines(plan("--divert Bertha"), [
      "Milked 254.1 L: 234.3 L in the tank and 19.8 L diverted, of which 19.8 L is marked",
      expected_line("271.1", "224.5", "46.6", "20.9"),
      "fat (%)          4.41     4.39",
      "protein (%)      3.53     3.53",
      "cells (1000/mL)   280      238",
      "Likely band: Standard\n",
    ])

    expect plan("--divert Berta")
      == refused("--divert: cow Berta has no milking since the last collection")
  })
}

test "two hours before the collection, it's too late for any list" with scenarios {
  with_demo(() => {
    expect_lines(plan(collection: "2027-01-07T07:00:00+01:00"), [
      "Expected 22.5 L: 20.8 L in the tank",
      "Likely band: Reduced\n",
      "No list of up to 5 sampled cows reaches a better band.\n",
    ])
  })
}

test "--next-collection is after the forecast, by 7 days at most" with scenarios {
  with_demo(() => {
    expect_lines(plan(collection: "2027-01-14T05:00:00+01:00"), ["Expected 1898.4 L:"])
    expect plan(collection: each("2027-01-14T05:00:01+01:00", "2027-01-07T05:00:00+01:00"))
      == refused("--next-collection: must be after 2027-01-07T04:00:00Z, by 7 days at most")
  })
}

test "just after a collection, a plan has advice" with scenarios {
  with_demo(() => {
    add_row("c.csv", "2027-01-07T05:00:00+01:00,234.3,4.40,3.53,250")
    expect_lines(plan(), [
      "Milked 0 L:",
      expected_line("271.1", "250.2", "20.9", "20.9"),
      "fat (%)          4.40     4.40",
      "protein (%)      3.53     3.52",
      "cells (1000/mL)   362      273",
      "Likely band: Reduced\n",
      """
        To reach Premium, divert 2 cows from now on (57.8 L):
        Cow       Milk   Fat  Protein  Cells
        Bertha  25.7 L  4.31     3.49   1850
        Dirkje  32.1 L  4.18     3.42    720
        That leaves 192.4 L in the tank, with rolling fat 4.41, protein 3.53, cells 199.

        To reach Standard, divert 1 cow from now on (25.7 L):
        Cow       Milk   Fat  Protein  Cells
        Bertha  25.7 L  4.31     3.49   1850
        That leaves 224.5 L in the tank, with rolling fat 4.41, protein 3.53, cells 233.
        """,
      "Els  fat, protein, cells  stale sample",
      "Ida  fat, protein, cells  no sample",
    ])

    expect_lines(plan("--divert Bertha"), ["Likely band: Standard\n"])
    expect plan("--divert Geertje").exit_code == 0
  })
}

test "a treatment that has begun goes on, even after a failed visit" with scenarios {
  with_demo(() => {
    add_row("m.csv", "Bertha,2027-01-07T04:16:00+01:00,11,yes")
    marked = plan()
    expect_lines(marked, [
      expected_line("270.3", "224.5", "45.8", "45.8"),
      "cells (1000/mL)   280      238",
      "Likely band: Standard\n",
    ])

    expect not marked.stdout.contains("To reach")

    add_row("m.csv", "Bertha,2027-01-07T04:30:00+01:00,0,no")
    expect plan() == marked
  })
}

test "once a treatment has ended, her expected milk goes into the tank" with scenarios {
  with_demo(() => {
    add_row("m.csv", "Geertje,2027-01-07T04:11:00+01:00,9,no")
    expect plan().stdout.contains("273  geometric")
    expect_lines(plan(), [
      expected_line("271.5", "271.5", "0", "0"),
      "Likely band: Reduced\n",
      """
        To reach Standard, divert 2 cows from now on (47 L):
        Cow        Milk   Fat  Protein  Cells
        Bertha   25.7 L  4.31     3.49   1850
        Geertje  21.3 L  4.60     3.62   2400
        That leaves 467.8 L in the tank, with rolling fat 4.39, protein 3.53, cells 247.
        """,
    ])
  })
}

test "a collected milking counts toward her rate for 72 hours, and can't be repeated"
    with scenarios {
  with_demo(() => {
    (unplanned, planned) = (tankbands(), plan())
    add_row("m.csv", "Anna,2027-01-04T04:59:59+01:00,15,no")
    expect plan() == planned

    edit_file("m.csv", "2027-01-04T04:59:59", "2027-01-04T05:00:00")
    expect_lines(plan(), ["Expected 250.7 L:"])
    expect_unmarked_milk("Anna", "12.5")

    add_row("m.csv", "Anna,2027-01-04T05:00:00+01:00,15,no")
    expect plan() == refused("m.csv: cow Anna has two milkings at 2027-01-04T04:00:00Z")
    expect tankbands() == unplanned
  })
}

test "a cow that would give over a million litres stops the plan" with scenarios {
  with_demo(() => {
    add_row("m.csv", "Jet,2027-01-07T04:00:00+01:00,500000.025,no")
    expect plan() == refused("m.csv: cow Jet is expected to give over a million litres")
  })
}

const guessed_jet = "Jet has under 6 hours of milkings, so her expected milk is a guess."
const stopped_kee = "Kee has no milking in the last 24 hours, so no more is expected."

fn add_jet_and_kee() {
  add_row("m.csv", "Jet,2027-01-06T05:00:00+01:00,6.025,no")
  add_row("m.csv", "Kee,2027-01-06T04:59:59+01:00,8,no")
}

test "a plan warns of a guess, and of a cow that it expects no more of" with scenarios {
  with_demo(() => {
    unplanned = tankbands()
    add_jet_and_kee()
    expect_unmarked_milk("Jet", "12.1")
    expect_lines(plan(), ["Expected 283.2 L:", "Jet  fat, protein, cells  no sample"])
    expect not plan().stdout.contains("Kee  fat")
    expect_warnings(plan(), [guessed_jet, stopped_kee])
    expect plan("--divert Kee")
      == refused("--divert: cow Kee has no milking since the last collection")
    expect tankbands() == unplanned
  })
}

test "6 hours of milkings are enough for a rate" with scenarios {
  with_demo(() => {
    add_jet_and_kee()
    add_row("m.csv", "Jet,2027-01-05T23:00:00+01:00,4,no")
    expect_unmarked_milk("Jet", "24.1")
    expect_warnings(plan(), [stopped_kee])

    edit_file("m.csv", "2027-01-05T23:00:00", "2027-01-05T23:00:01")
    expect_unmarked_milk("Jet", "20.1")
    expect_warnings(plan(), [guessed_jet, stopped_kee])
  })
}

test "a plan's warnings come after the others, together in order of cow" with scenarios {
  with_demo(() => {
    add_jet_and_kee()
    add_row("m.csv", "Aaltje,2027-01-07T04:00:00+01:00,0,yes")
    edit_file("s.csv", "Bertha", "bertha")
    expect_warnings(plan("--divert Jet"), [
      unknown_bertha,
      guessed_jet,
      stopped_kee,
      guessed_jet.replace("Jet", "Aaltje"),
    ])
  })
}

const release_geertje = "--release Geertje=2027-01-07T17:00:00+01:00"

test "a release puts the rest of her expected milk in the tank" with scenarios {
  report = """
    Next tank: from 2027-01-06T04:00:00Z to 2027-01-08T04:00:00Z, expected after 2027-01-07T04:00:00Z
    Milked 254.1 L: 234.3 L in the tank and 19.8 L diverted, of which 19.8 L is marked for withholding
    Expected 271.1 L: 260.7 L in the tank and 10.4 L diverted, of which 10.4 L is marked for withholding
    Expected to stay out, because marked: Geertje (10.4 L)

    Measure          Tank  Rolling  Average
    fat (%)          4.41     4.39  volume weighted, 3 collections
    protein (%)      3.53     3.53  arithmetic, 3 collections
    cells (1000/mL)   407      262  geometric, 4 collections

    Likely band: Reduced
    Premium needs cells of at most 200.
    Standard needs cells of at most 250.

    To reach Standard, divert 1 cow from now on (25.7 L):
    Cow       Milk   Fat  Protein  Cells
    Bertha  25.7 L  4.31     3.49   1850
    That leaves 469.3 L in the tank, with rolling fat 4.39, protein 3.53, cells 248.

    No list of up to 5 sampled cows reaches Premium.

    Cows to sample:
    Els  fat, protein, cells  stale sample from 2026-11-03T05:00:00Z
    Ida  fat, protein, cells  no sample, so the last tank result stands in

    """

  with_demo(() => {
    expect plan(release_geertje) == CommandResult { stdout: report }
  })
}

test "a released cow may be suggested, for just her released milk" with scenarios {
  with_demo(() => {
    expect_lines(plan("--release Geertje=2027-01-07T11:00:00+01:00"), [
      expected_line("271.1", "265.9", "5.2", "5.2"),
      "fat (%)          4.41",
      "protein (%)      3.53",
      "cells (1000/mL)   428      265",
      """
        To reach Standard, divert 2 cows from now on (41.4 L):
        Cow        Milk   Fat  Protein  Cells
        Bertha   25.7 L  4.31     3.49   1850
        Geertje  15.7 L  4.60     3.62   2400
        That leaves 458.8 L in the tank, with rolling fat 4.39, protein 3.53, cells 238.
        """,
    ])
  })
}

const still_marked = "Geertje was still marked at 2027-01-06T17:11:00Z, after her release."

test "a release at or before the forecast frees all her expected milk" with scenarios {
  with_demo(() => {
    released = plan("--release Geertje=2027-01-07T05:00:00+01:00")
    expect_lines(released, [
      expected_line("271.1", "271.1", "0", "0"),
      "fat (%)          4.41",
      "protein (%)      3.53",
      "cells (1000/mL)   448      268",
      """
        To reach Standard, divert 2 cows from now on (46.6 L):
        Cow        Milk   Fat  Protein  Cells
        Bertha   25.7 L  4.31     3.49   1850
        Geertje  20.9 L  4.60     3.62   2400
        """,
    ])

    expect plan("--release Geertje=2027-01-06T20:00:00+01:00") == released

    // Both her milkings are from after this time, but they're marked, so they stay out.
    expect plan("--release Geertje=2027-01-06T06:00:00+01:00") == warned(released, still_marked)
  })
}

test "a release that frees nothing leaves the report as it is" with scenarios {
  with_demo(() => {
    expect_lines(plan("--release Geertje=2027-01-08T04:56:00+01:00"), [
      expected_line("271.1", "250.3", "20.8", "20.8"),
    ])

    release = each(
      "Geertje=2027-01-08T04:57:00+01:00",
      "Geertje=2027-01-08T05:00:00+01:00",
      "Geertje=2027-02-08T05:00:00+01:00",
    )
    expect plan("--release {release}") == plan()
  })
}

test "--divert takes her released milk too, which doesn't count as marked" with scenarios {
  with_demo(() => {
    expect_lines(plan("{release_geertje} --divert Bertha --divert Geertje"), [
      expected_line("271.1", "224.5", "46.6", "10.4"),
      "fat (%)          4.41     4.39",
      "protein (%)      3.53     3.53",
      "cells (1000/mL)   280      238",
      "Likely band: Standard\n",
    ])
  })
}

test "a released cow with no sample is one to sample" with scenarios {
  with_demo(() => {
    edit_file("s.csv", "Geertje,2026-12-15T06:00:00+01:00,4.60,3.62,2400\n", "")
    expect_lines(plan(release_geertje), [
      "fat (%)          4.40",
      "protein (%)      3.53",
      "cells (1000/mL)   362      254",
      "To reach Standard, divert 1 cow from now on (25.7 L):\n",
      "Bertha  25.7 L",
      "That leaves 469.3 L in the tank, with rolling fat 4.39, protein 3.53, cells 238.\n",
      """
        Cows to sample:
        Els      fat, protein, cells  stale sample from 2026-11-03T05:00:00Z
        Ida      fat, protein, cells  no sample, so the last tank result stands in
        Geertje  fat, protein, cells  no sample, so the last tank result stands in
        """,
    ])

    expect plan("--release Geertje=2027-01-08T04:57:00+01:00") == plan()
  })
}

test "each released cow has her own time" with scenarios {
  with_demo(() => {
    add_row("m.csv", "Bertha,2027-01-07T04:16:00+01:00,11,yes")
    expect_lines(plan("{release_geertje} --release Bertha=2027-01-07T23:00:00+01:00"), [
      expected_line("270.3", "241.2", "29.1", "29.1"),
      "fat (%)          4.41     4.39",
      "protein (%)      3.53     3.53",
      "cells (1000/mL)   348      252",
      "Likely band: Reduced\n",
      "To reach Standard, divert 1 cow from now on (6.2 L):\n",
      "Bertha  6.2 L",
      "That leaves 469.3 L in the tank, with rolling fat 4.39, protein 3.53, cells 248.\n",
    ])
  })
}

test "a release needs a plan, and is given once for a cow" with scenarios {
  with_demo(() => {
    expect tankbands(release_geertje) == refused("--release: needs --next-collection")

    again = each(release_geertje, "--release Geertje=2027-02-08T05:00:00+01:00")
    expect plan("{release_geertje} {again}") == refused("--release: cow Geertje is released twice")
  })
}

test "a release is a name and a time" with scenarios {
  text = each("Geertje", "Geertje=tomorrow", "Geertje=", "=2027-01-07T17:00:00Z", "Ida=2027-01-07")
  with_demo(() => {
    expect plan("--release {text}")
      == refused("--release: {text} isn't a name and a time, such as Anna=2027-06-04T08:00:00Z")
  })
}

test "the name is all that comes before the last =" with scenarios {
  with_demo(() => {
    released = plan(release_geertje)
    edit_file("m.csv", "Geertje", "NL=12=")
    edit_file("s.csv", "Geertje", "NL=12=")
    expect plan("--release NL=12==2027-01-07T17:00:00+01:00")
      == CommandResult { stdout: released.stdout.replace("Geertje", "NL=12=") }
  })
}

test "--release accepts just the names that --divert does" with scenarios {
  with_demo(() => {
    // Jet has only expected milk, Lies has only been milked, and Kee has neither.
    add_row("m.csv", "Jet,2027-01-06T05:00:00+01:00,6,yes")
    add_row("m.csv", "Lies,2027-01-06T09:00:00+01:00,0,no")
    add_row("m.csv", "Kee,2027-01-06T04:59:59+01:00,8,yes")
    for cow in ["Jet", "Lies"] {
      expect plan("--release {cow}=2027-01-07T17:00:00+01:00 --divert {cow}").exit_code == 0
    }

    for cow in ["Kee", "geertje"] {
      expect plan("{release_geertje} --release {cow}=2027-01-07T17:00:00+01:00")
        == refused("--release: cow {cow} has no milking since the last collection")
    }
  })
}

test "a release leaves the other warnings as they are" with scenarios {
  with_demo(() => {
    add_jet_and_kee()
    add_row("m.csv", unmarked_milking)
    released = plan("--release Geertje=2027-01-06T08:00:00+01:00")
    expect_warnings(released, [still_marked, missed_mark, guessed_jet, stopped_kee])
  })
}

const release_on_10_january = "--release Geertje=2027-01-10T17:00:00+01:00"

const unmarked_anna =
  "Anna has an unmarked milking at 2027-01-06T16:05:00Z (15.1 L), before her release."

test "an unmarked milking before her release gets a warning, even once it's collected"
    with scenarios {
  warning = "Geertje has an unmarked milking at 2027-01-07T03:00:00Z (9 L), before her release."
  with_demo(() => {
    add_row("m.csv", "Geertje,2027-01-07T04:00:00+01:00,9,no")
    result = plan(release_on_10_january)
    expect_warnings(result, [warning])
    expect_staying_out(result, "")
    expect_lines(result, [
      "cells (1000/mL)   484",
      "To reach Standard, divert 2 cows from now on (47.1 L):\n",
      "Bertha   25.7 L",
      "Geertje  21.4 L",
    ])

    add_row("c.csv", "2027-01-07T05:00:00+01:00,243.3,4.40,3.53,250")
    expect_warnings(plan(release_on_10_january), [warning])
  })
}

test "but not if it's at the very time of her release, or is a failed visit" with scenarios {
  with_demo(() => {
    add_row("m.csv", "Geertje,2027-01-07T04:00:00+01:00,9,no")
    expect_warnings(plan("--release Geertje=2027-01-07T04:00:00+01:00"), [])

    edit_file("m.csv", ",9,no", ",0,no")
    expect_warnings(plan(release_on_10_january), [])
    expect_staying_out(plan(release_on_10_january), "Geertje (20.9 L)")
  })
}

test "releasing a cow with no marks adds that warning, and changes nothing else" with scenarios {
  with_demo(() => {
    expect plan("--release Anna=2027-01-07T17:00:00+01:00") == warned(plan(), unmarked_anna)
  })
}

test "a mark after her release gets a warning, but one at its very time doesn't" with scenarios {
  with_demo(() => {
    on_time = plan("--release Geertje=2027-01-06T18:11:00+01:00")
    expect_warnings(on_time, [])
    expect_staying_out(on_time, "")
    expect_lines(on_time, [
      expected_line("271.1", "271.1", "0", "0"),
      "cells (1000/mL)   448",
      "To reach Standard, divert 2 cows from now on (46.6 L):\n",
      "Bertha   25.7 L",
      "Geertje  20.9 L",
    ])

    release = each("2026-12-01T00:00:00Z", "2027-01-06T18:10:59+01:00")
    expect plan("--release Geertje={release}") == warned(on_time, still_marked)
  })
}

test "a cow that nothing is expected of gets both warnings about her release" with scenarios {
  with_demo(() => {
    add_row("m.csv", "Kee,2027-01-06T05:30:00+01:00,8,no")
    add_row("m.csv", "Kee,2027-01-06T05:50:00+01:00,0,yes")
    options = "--next-collection 2027-01-08T05:00:00+01:00 --release Kee=2027-01-06T05:40:00+01:00"
    expect_warnings(tankbands(options, at: "2027-01-07T06:00:00+01:00"), [
      "Kee has an unmarked milking at 2027-01-06T04:30:00Z (8 L), before her release.",
      "Kee was still marked at 2027-01-06T04:50:00Z, after her release.",
      stopped_kee,
    ])
  })
}

// Repeats the first `count` of the demo's milkings a day later.
fn repeat_milkings(count: Size) {
  for row in milkings.utf8_lossy().lines()[1..=count] {
    add_row("m.csv", row.replace("2027-01-06", "2027-01-07"))
  }
}

test "after I follow a list, the next plan says that it counts on her staying out" with scenarios {
  with_demo(() => {
    repeat_milkings(18)
    edit_file("m.csv", "07T06:16:00+01:00,12.4,no", "07T06:16:00+01:00,12.4,yes")
    edit_file("m.csv", "07T17:16:00+01:00,11.8,no", "07T17:16:00+01:00,11.8,yes")
    add_row("c.csv", "2027-01-08T05:00:00+01:00,459,4.41,3.53,280")

    result = tankbands("--next-collection 2027-01-09T05:00:00+01:00", "2027-01-08T05:00:00+01:00")
    expect_lines(result, [
      expected_line("259.5", "214.6", "44.9", "44.9"),
      "Likely band: Standard\n",
    ])
    expect result.stdout.contains("240  geometric")
    expect_staying_out(result, "Bertha (24.7 L), Geertje (20.2 L)")
    expect_warnings(result, [])
  })
}

test "only her marked litres are said to stay out, whoever is diverted" with scenarios {
  divert = each("", "--divert Bertha", "--divert Geertje")
  with_demo(() => {
    expect_staying_out(plan(divert), "Geertje (20.9 L)")

    released = plan("--release Geertje=2027-01-07T11:00:00+01:00 {divert}")
    expect_staying_out(released, "Geertje (5.2 L)")
    expect_warnings(released, [])
  })
}

test "the name of a cow that stays out can't send codes to the terminal, or start a line"
    with scenarios {
  with_demo(() => {
    edit_file("m.csv", "Geertje", "\"Gee\u{1b}[2J\nrtje\"")
    expect_staying_out(plan(), "Gee\u{fffd}[2J\u{fffd}rtje (20.9 L)")
  })
}

const out_of_date = "The latest milking was at 2027-01-06T17:33:00Z, over 12 hours ago. Any milk since then is left out."

test "milkings that are over 12 hours behind get a warning, with or without a plan" with scenarios {
  options = each("", "--next-collection 2027-01-08T05:00:00+01:00")
  with_demo(() => {
    expect_warnings(tankbands(options, at: "2027-01-07T06:33:00+01:00"), [])
    expect_warnings(tankbands(options, at: "2027-01-07T06:33:01+01:00"), [out_of_date])
    expect_warnings(tankbands(options, at: evening), [out_of_date])
  })
}

test "so do milkings that are too old for a plan to expect anything" with scenarios {
  with_demo(() => {
    result = tankbands("--next-collection 2027-01-11T05:00:00+01:00", "2027-01-10T05:00:00+01:00")
    expect_lines(result, ["Expected 0 L:"])
    expect_warnings(result, [out_of_date])
  })
}

test "a list that misses its band once the morning's milk is added comes with that warning"
    with scenarios {
  with_demo(() => {
    edit_file("t.json", "250", "245")
    behind = plan(at: evening)
    expect_lines(behind, ["To reach Standard, divert 1 cow", "Bertha  "])
    expect behind.stdout.contains("cells 244.\n")
    expect_warnings(behind, [out_of_date])

    repeat_milkings(9)
    up_to_date = plan("--divert Bertha", at: evening)
    expect up_to_date.stdout.contains("247  geometric")
    expect_lines(up_to_date, ["Likely band: Reduced\n"])
    expect_warnings(up_to_date, [])
  })
}

test "any milking up to the forecast counts as the latest, but no later one does" with scenarios {
  milk = each("9,no", "9,yes", "0,no")
  with_demo(() => {
    add_row("m.csv", "Ida,2027-01-07T17:00:01+01:00,{milk}")
    expect_warnings(tankbands(at: evening), [out_of_date])

    add_row("m.csv", "Ida,2027-01-07T05:00:00+01:00,{milk}")
    expect_warnings(tankbands(at: evening), [])

    add_row("c.csv", "2027-01-07T06:00:00+01:00,234.3,4.40,3.53,250")
    expect_warnings(tankbands(at: evening), [])
  })
}

test "that warning comes first, then those about releases by cow, and then the rest"
    with scenarios {
  releases = "--release Geertje=2027-01-06T15:00:00+01:00 --release Anna=2027-01-09T05:00:00+01:00"
  with_demo(() => {
    add_row("m.csv", unmarked_milking)
    result = plan(releases, at: evening)
    expect_lines(result, ["cells (1000/mL)   476"])
    expect_warnings(result, [
      out_of_date,
      unmarked_anna,
      "Geertje has an unmarked milking at 2027-01-06T11:11:00Z (5 L), before her release.",
      still_marked,
      missed_mark,
    ])
  })
}

test "a name's length is counted in bytes, so Zoë is listed after Elsa" with scenarios {
  ending = """
    Cows to sample:
    Elsa  fat, protein, cells  stale sample from 2026-11-03T05:00:00Z
    Zo\u{eb}   fat, protein, cells  no sample, so the last tank result stands in

    """

  with_demo(() => {
    for file in ["m.csv", "s.csv"] {
      edit_file(file, "Ida", "Zo\u{eb}")
      edit_file(file, "Els", "Elsa")
    }

    result = plan()
    expect result.stdout.ends_with(ending)
    expect_warnings(result, [])
  })
}

test "a visit of 0.1 L counts as a whole milking, and lowers her rate" with scenarios {
  with_demo(() => {
    add_row("m.csv", "Bertha,2027-01-07T04:50:00+01:00,0.1,no")
    result = plan()
    expect_lines(result, ["Expected 258.1 L:", "Likely band: Standard\n"])
    expect_unmarked_milk("Bertha", "12.7")
    expect result.stdout.contains(" 247  geometric") and not result.stdout.contains("To reach")
    expect_warnings(result, [])
  })
}

test "an unmarked visit of 0.1 L ends her withholding in a plan" with scenarios {
  with_demo(() => {
    add_row("m.csv", "Geertje,2027-01-06T18:15:00+01:00,0.1,no")
    result = plan()
    expect_lines(result, [
      expected_line("271.2", "271.2", "0", "0"),
      "To reach Standard, divert 2 cows from now on (46.7 L):\n",
      "Bertha   25.7 L",
      "Geertje    21 L",
    ])

    expect_staying_out(result, "")
    expect_warnings(result, [])
  })
}

test "copies of the milkings count twice if they're 20 seconds later" with scenarios {
  with_demo(() => {
    for row in milkings.utf8_lossy().lines()[1..] {
      add_row("m.csv", row.replace(":00+01:00", ":20+01:00"))
    }

    result = plan()
    expect_lines(result, [
      "Milked 508.2 L:",
      "Expected 825.1 L:",
      "To reach Standard, divert 1 cow from now on (78.5 L):\n",
      "Bertha  78.5 L",
    ])

    expect result.stdout.contains(", cells 235.\n")
    expect_warnings(result, [])
  })
}

test "with no collection yet, the tank has every milking and is graded by itself" with scenarios {
  with_demo(() => {
    edit_file("m.csv", "Ida,2027-01-06T07:33:00+01:00,11.5,no\n", "")
    edit_file("m.csv", "Ida,2027-01-06T18:33:00+01:00,12.1,no\n", "")
    write_file("c.csv", "time,litres,fat,protein,cells\n")
    result = tankbands()
    expect result.stdout.starts_with("Next tank: from the first milking to 2027-01-07T04:00:00Z\n")
    expect_lines(result, [
      "cells (1000/mL)   375      375  geometric, only 1 of 4 collections\n",
      "Likely band: Reduced\n",
      "To reach Premium, divert 1 cow (24.2 L):\n",
      "Bertha  24.2 L",
    ])

    expect result.stdout.count("To reach") == 1 and result.stdout.contains(", cells 184.\n")
    expect_warnings(result, [])
  })
}

test "a tank result from years ago is believed, and the best band needs no advice" with scenarios {
  with_demo(() => {
    write_file(
      "c.csv",
      "time,litres,fat,protein,cells\n2020-01-06T05:00:00+01:00,251,4.40,3.51,65\n",
    )
    result = plan()
    expect_lines(result, ["cells (1000/mL)   343      149", "Likely band: Premium\n"])
    expect not result.stdout.contains("To reach") and not result.stdout.contains("\nNo list")
    expect_warnings(result, [])
  })
}

test "a cow may be suggested for a measure that she was never sampled for" with scenarios {
  with_demo(() => {
    edit_file("s.csv", "3.49,410", "3.49,")
    edit_file("s.csv", "Bertha,2027-01-05T17:00:00+01:00,,,1850\n", "")
    edit_file("s.csv", ",720", ",72")
    edit_file("c.csv", ",265", ",900")
    edit_file("t.json", "250", "305")
    result = plan()
    expect result.stdout.contains(" 314  geometric")
    expect_lines(result, [
      "Likely band: Reduced\n",
      """
        To reach Standard, divert 1 cow from now on (25.7 L):
        Cow       Milk   Fat  Protein            Cells
        Bertha  25.7 L  4.31     3.49  900 (no sample)
        That leaves 458.8 L in the tank, with rolling fat 4.39, protein 3.53, cells 301.
        """,
    ])

    expect_warnings(result, [])
  })
}

test "files with semicolons and decimal commas give the same plan" with scenarios {
  with_demo(() => {
    with_commas = plan()
    for file in ["m.csv", "s.csv", "c.csv"] {
      edit_file(file, ",", ";")
      edit_file(file, ".", ",")
    }

    expect plan() == with_commas
  })
}
