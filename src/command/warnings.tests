// The warnings that end a report. The tests go kind by kind, in the report's order, and the last
// ones put several kinds together.
import server/scenarios
import /src/main {
  add_row, edit_file, evening, expect_lines, expect_staying_out, expect_unmarked_milk,
  expect_warnings, expected_line, plan, refused, repeat_milkings, tankbands, warned, with_demo,
}

const out_of_date = "The latest milking was at 2027-01-06T17:33:00Z, over 12 hours ago. Any milk since then is left out."

const unmarked_anna =
  "Anna has an unmarked milking at 2027-01-06T16:05:00Z (15.1 L), before her release."

pub const still_marked = "Geertje was still marked at 2027-01-06T17:11:00Z, after her release."

const missed_mark =
  "Geertje has an unmarked milking at 2027-01-06T11:11:00Z (5 L), between marked ones."

const late_cells =
  "No cells result for the last 2 collections. If the lab is late, the band may change."

const unknown_bertha = "bertha has a sample but no milking."

const guessed_jet = "Jet has under 6 hours of milkings, so her expected milk is a guess."
const stopped_kee = "Kee has no milking in the last 24 hours, so no more is expected."

const unmarked_milking = "Geertje,2027-01-06T12:11:00+01:00,5,no"

const release_on_10_january = "--release Geertje=2027-01-10T17:00:00+01:00"

// Blanks the cells of the last two collections, and the fat of the one before last.
fn blank_some_results() {
  edit_file("c.csv", "4.36,3.54,231", ",3.54,")
  edit_file("c.csv", "4.40,3.51,265", "4.40,3.51,")
}

fn misspell_bertha_and_sample_jet() {
  edit_file("s.csv", "Bertha,2027", "bertha,2027")
  add_row("s.csv", "Jet,2026-11-26T05:00:00+01:00,4.40,3.50,90")
}

fn add_jet_and_kee() {
  add_row("m.csv", "Jet,2027-01-06T05:00:00+01:00,6.025,no")
  add_row("m.csv", "Kee,2027-01-06T04:59:59+01:00,8,no")
}

test "milkings that are over 12 hours behind get a warning, with or without a plan" with scenarios {
  with_demo(() => {
    on_time = "2027-01-07T06:33:00+01:00"
    expect_warnings(tankbands(at: on_time), [])
    expect_warnings(plan(at: on_time), [])

    behind = each("2027-01-07T06:33:01+01:00", evening)
    expect_warnings(tankbands(at: behind), [out_of_date])
    expect_warnings(plan(at: behind), [out_of_date])
  })
}

test "milkings that are too old for a plan to expect anything get a warning" with scenarios {
  with_demo(() => {
    result = plan(collection: "2027-01-11T05:00:00+01:00", at: "2027-01-10T05:00:00+01:00")
    expect_lines(result, ["Expected 0 L:"])
    expect_warnings(result, [out_of_date])
  })
}

test "a list that misses its band for lack of the morning's milkings comes with a warning"
    with scenarios {
  with_demo(() => {
    edit_file("t.json", "250", "245")
    behind = plan(at: evening)
    expect_lines(behind, ["To reach Standard, divert 1 cow", "Bertha  "])
    expect behind.stdout.contains("cells 244.\n")
    expect_warnings(behind, [out_of_date])

    repeat_milkings(9)
    up_to_date = plan("--divert Bertha", at: evening)
    expect up_to_date.stdout.contains("247  geometric")
    expect_lines(up_to_date, ["Likely band: Reduced\n"])
    expect_warnings(up_to_date, [])
  })
}

test "any milking up to the forecast counts as the latest, but no later one does" with scenarios {
  milk = each("9,no", "9,yes", "0,no")
  with_demo(() => {
    add_row("m.csv", "Ida,2027-01-07T17:00:01+01:00,{milk}")
    expect_warnings(tankbands(at: evening), [out_of_date])

    add_row("m.csv", "Ida,2027-01-07T05:00:00+01:00,{milk}")
    expect_warnings(tankbands(at: evening), [])

    add_row("c.csv", "2027-01-07T06:00:00+01:00,234.3,4.40,3.53,250")
    expect_warnings(tankbands(at: evening), [])
  })
}

test "an unmarked milking before her release gets a warning, even once it's collected"
    with scenarios {
  warning = "Geertje has an unmarked milking at 2027-01-07T03:00:00Z (9 L), before her release."
  with_demo(() => {
    add_row("m.csv", "Geertje,2027-01-07T04:00:00+01:00,9,no")
    result = plan(release_on_10_january)
    expect_warnings(result, [warning])
    expect_staying_out(result, "")
    expect_lines(result, [
      "cells (1000/mL)   484",
      "To reach Standard, divert 2 cows from now on (47.1 L):\n",
      "Bertha   25.7 L",
      "Geertje  21.4 L",
    ])

    add_row("c.csv", "2027-01-07T05:00:00+01:00,243.3,4.40,3.53,250")
    expect_warnings(plan(release_on_10_january), [warning])
  })
}

test "an unmarked milking at the very time of her release, or a failed visit, gets no warning"
    with scenarios {
  with_demo(() => {
    add_row("m.csv", "Geertje,2027-01-07T04:00:00+01:00,9,no")
    expect_warnings(plan("--release Geertje=2027-01-07T04:00:00+01:00"), [])

    edit_file("m.csv", ",9,no", ",0,no")
    expect_warnings(plan(release_on_10_january), [])
    expect_staying_out(plan(release_on_10_january), "Geertje (20.9 L)")
  })
}

test "releasing a cow with no marks adds a warning, and changes nothing else" with scenarios {
  with_demo(() => {
    expect plan("--release Anna=2027-01-07T17:00:00+01:00") == warned(plan(), unmarked_anna)
  })
}

test "a mark after her release gets a warning, but one at its very time doesn't" with scenarios {
  with_demo(() => {
    on_time = plan("--release Geertje=2027-01-06T18:11:00+01:00")
    expect_warnings(on_time, [])
    expect_staying_out(on_time, "")
    expect_lines(on_time, [
      expected_line("271.1", "271.1", "0", "0"),
      "cells (1000/mL)   448",
      "To reach Standard, divert 2 cows from now on (46.6 L):\n",
      "Bertha   25.7 L",
      "Geertje  20.9 L",
    ])

    release = each("2026-12-01T00:00:00Z", "2027-01-06T18:10:59+01:00")
    expect plan("--release Geertje={release}") == warned(on_time, still_marked)
  })
}

test "a cow that nothing is expected of gets both warnings about her release" with scenarios {
  with_demo(() => {
    add_row("m.csv", "Kee,2027-01-06T05:30:00+01:00,8,no")
    add_row("m.csv", "Kee,2027-01-06T05:50:00+01:00,0,yes")
    result = plan("--release Kee=2027-01-06T05:40:00+01:00", at: "2027-01-07T06:00:00+01:00")
    expect_warnings(result, [
      "Kee has an unmarked milking at 2027-01-06T04:30:00Z (8 L), before her release.",
      "Kee was still marked at 2027-01-06T04:50:00Z, after her release.",
      stopped_kee,
    ])
  })
}

test "an unmarked milking between marked ones gets a warning, even if she's diverted"
    with scenarios {
  with_demo(() => {
    add_row("m.csv", unmarked_milking)
    likely = tankbands()
    expect likely.stdout.contains("239.3 L in the tank")
    expect likely.stdout.contains("Likely band: Reduced\n")
    expect_warnings(likely, [missed_mark])

    diverted = tankbands("--divert Geertje")
    expect diverted.stdout.contains("234.3 L in the tank")
    expect_warnings(diverted, [missed_mark])
  })
}

test "a mark up to 48 hours before a missed one counts, even if it's been collected"
    with scenarios {
  with_demo(() => {
    edit_file("m.csv", "10.2,yes", "10.2,no")
    add_row("m.csv", "Geertje,2027-01-04T07:11:00+01:00,10,yes")
    expect_warnings(tankbands(), [
      "Geertje has an unmarked milking at 2027-01-06T06:11:00Z (10.2 L), between marked ones.",
    ])

    edit_file("m.csv", "2027-01-04T07:11:00", "2027-01-04T07:10:59")
    expect_warnings(tankbands(), [])
  })
}

test "the end of a treatment gets no warning, even with a mark after the forecast" with scenarios {
  with_demo(() => {
    edit_file("m.csv", "9.6,yes", "9.6,no")
    expect_warnings(tankbands(), [])

    add_row("m.csv", "Geertje,2027-01-07T05:00:01+01:00,10,yes")
    expect_warnings(tankbands(), [])
  })
}

test "a name in a warning can't send codes to the terminal, or start a line" with scenarios {
  with_demo(() => {
    add_row("m.csv", unmarked_milking)
    edit_file("m.csv", "Geertje", "\"Gee\u{1b}[2J\nrtje\"")
    edit_file("s.csv", "Geertje", "\"Gee\u{1b}[2J\nrtje\"")
    safe = missed_mark.replace("Geertje", "Gee\u{fffd}[2J\u{fffd}rtje")
    expect_warnings(tankbands(), [safe])
  })
}

test "each result that the last collection lacks gets a warning" with scenarios {
  with_demo(() => {
    edit_file("c.csv", "4.40,3.51,265", ",,")
    result = tankbands()
    expect result.stdout.contains("cells (1000/mL)   361      227  geometric")
    expect result.stdout.contains("Likely band: Standard\n")
    expect_warnings(result, [
      "No fat result for the last collection. If the lab is late, the band may change.",
      "No protein result for the last collection. If the lab is late, the band may change.",
      "No cells result for the last collection. If the lab is late, the band may change.",
    ])
  })
}

test "only the blanks after a measure's latest result count as late" with scenarios {
  with_demo(() => {
    blank_some_results()
    expect_warnings(tankbands(), [late_cells])
  })
}

test "an empty tank gets its warnings, after the count of later records" with scenarios {
  with_demo(() => {
    blank_some_results()
    add_row("m.csv", "Ida,2027-01-07T05:00:01+01:00,10,no")
    add_row("c.csv", "2027-01-07T05:00:00+01:00,234,4.40,3.53,")
    result = tankbands()
    expect result.stdout.contains("There's no milk in the tank")
    expect result.stdout.contains("Left out: 1 record")
    expect_warnings(result, [
      "No cells result for the last 3 collections. If the lab is late, the band may change.",
    ])
  })
}

test "each name with a sample but no milking gets a warning" with scenarios {
  with_demo(() => {
    misspell_bertha_and_sample_jet()
    result = tankbands()
    expect result.stdout.contains("Likely band: Standard\n")
    expect_warnings(result, ["Jet has a sample but no milking.", unknown_bertha])
  })
}

test "a name with no milking gets no warning if its sample is stale" with scenarios {
  with_demo(() => {
    misspell_bertha_and_sample_jet()
    expect_warnings(tankbands("--stale-days 41"), [unknown_bertha])

    edit_file("s.csv", "2026-11-26T05:00:00", "2026-11-26T04:59:59")
    expect_warnings(tankbands(), [unknown_bertha])
  })
}

test "a sampled cow isn't unknown if she has a milking that was collected long ago" with scenarios {
  with_demo(() => {
    misspell_bertha_and_sample_jet()
    add_row("m.csv", "Jet,2026-12-01T06:00:00+01:00,8,no")
    expect_warnings(tankbands(), [unknown_bertha])
  })
}

test "a plan warns of a guess, and of a cow that it expects no more of" with scenarios {
  with_demo(() => {
    unplanned = tankbands()
    add_jet_and_kee()
    expect_unmarked_milk("Jet", "12.1")
    expect_lines(plan(), ["Expected 283.2 L:", "Jet  fat, protein, cells  no sample"])
    expect not plan().stdout.contains("Kee  fat")
    expect_warnings(plan(), [guessed_jet, stopped_kee])
    expect plan("--divert Kee")
      == refused("--divert: cow Kee has no milking since the last collection")
    expect tankbands() == unplanned
  })
}

test "6 hours of milkings are enough for a rate" with scenarios {
  with_demo(() => {
    add_jet_and_kee()
    add_row("m.csv", "Jet,2027-01-05T23:00:00+01:00,4,no")
    expect_unmarked_milk("Jet", "24.1")
    expect_warnings(plan(), [stopped_kee])

    edit_file("m.csv", "2027-01-05T23:00:00", "2027-01-05T23:00:01")
    expect_unmarked_milk("Jet", "20.1")
    expect_warnings(plan(), [guessed_jet, stopped_kee])
  })
}

test "old milkings are warned of first, then releases by cow, and then missed marks"
    with scenarios {
  releases = "--release Geertje=2027-01-06T15:00:00+01:00 --release Anna=2027-01-09T05:00:00+01:00"
  with_demo(() => {
    add_row("m.csv", unmarked_milking)
    result = plan(releases, at: evening)
    expect_lines(result, ["cells (1000/mL)   476"])
    expect_warnings(result, [
      out_of_date,
      unmarked_anna,
      "Geertje has an unmarked milking at 2027-01-06T11:11:00Z (5 L), before her release.",
      still_marked,
      missed_mark,
    ])
  })
}

test "missed marks come before late results, and then each unknown name comes once" with scenarios {
  with_demo(() => {
    add_row("m.csv", unmarked_milking)
    blank_some_results()
    edit_file("s.csv", "Bertha", "bertha")
    expect_warnings(tankbands(), [missed_mark, late_cells, unknown_bertha])
  })
}

test "the warnings about rates come last, together in order of cow" with scenarios {
  with_demo(() => {
    add_jet_and_kee()
    add_row("m.csv", "Aaltje,2027-01-07T04:00:00+01:00,0,yes")
    edit_file("s.csv", "Bertha", "bertha")
    expect_warnings(plan("--divert Jet"), [
      unknown_bertha,
      guessed_jet,
      stopped_kee,
      guessed_jet.replace("Jet", "Aaltje"),
    ])
  })
}

test "a release's warning hides neither a missed mark nor the warnings about rates" with scenarios {
  with_demo(() => {
    add_jet_and_kee()
    add_row("m.csv", unmarked_milking)
    released = plan("--release Geertje=2027-01-06T08:00:00+01:00")
    expect_warnings(released, [still_marked, missed_mark, guessed_jet, stopped_kee])
  })
}
