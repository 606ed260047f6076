// How the files are read: what's refused, what's believed, and how names are handled.
import server/scenarios { write_file }
import /src/main {
  add_row, edit_file, expect_lines, expect_staying_out, expect_warnings, milkings, plan, refused,
  tankbands, with_demo,
}

test "files with semicolons and decimal commas give the same plan" with scenarios {
  with_demo(() => {
    with_commas = plan()
    for file in ["m.csv", "s.csv", "c.csv"] {
      edit_file(file, ",", ";")
      edit_file(file, ".", ",")
    }

    expect plan() == with_commas
  })
}

test "bad input is refused, with the file that it's in" with scenarios {
  with_demo(() => {
    write_file("c.csv", "time,litres,fat,protein,cells\n")
    expect tankbands()
      == refused("s.csv: cow Ida has no sample of fat, and no tank result can stand in")

    edit_file("m.csv", "Anna,2027-01-06T17:05", "Anna,2027-01-06T06:05")
    expect tankbands() == refused("m.csv: cow Anna has two milkings at 2027-01-06T05:05:00Z")

    edit_file("s.csv", "4.52", "452")
    expect tankbands() == refused("s.csv: fat: must be 0.01 to 100, on line 2")

    edit_file("t.json", "Reduced", "Premium")
    expect tankbands() == refused("t.json: \"bands\": must each have a different name")
  })
}

test "a milking whose mark is in doubt stops the report" with scenarios {
  with_demo(() => {
    write_file("m.csv", "cow,time,litres,withhold\nAnna,2027-01-06T06:00:00Z,11,maybe\n")
    expect tankbands()
      == refused("m.csv: withhold: must be one of the allowed values (yes, no), on line 2")

    write_file("m.csv", "cow,time,litres,withhold,withhold\nAnna,2027-01-06T06:00:00Z,11,no,yes\n")
    expect tankbands() == refused("m.csv: two columns have the same name, on line 1")
  })
}

test "a collection that would count twice in an average stops the report" with scenarios {
  with_demo(() => {
    same_moment = "2027-01-06T04:00:00Z,251,4,3,90\n2027-01-06T05:00:00+01:00,251,4,3,90\n"
    write_file("c.csv", "time,litres,fat,protein,cells\n{same_moment}")
    expect tankbands() == refused("c.csv: there are two collections at 2027-01-06T04:00:00Z")
  })
}

test "copies of the milkings count twice if they're 20 seconds later" with scenarios {
  with_demo(() => {
    for row in milkings.utf8_lossy().lines()[1..] {
      add_row("m.csv", row.replace(":00+01:00", ":20+01:00"))
    }

    result = plan()
    expect_lines(result, [
      "Milked 508.2 L:",
      "Expected 825.1 L:",
      "To reach Standard, divert 1 cow from now on (78.5 L):\n",
      "Bertha  78.5 L",
    ])

    expect result.stdout.contains(", cells 235.\n")
    expect_warnings(result, [])
  })
}

test "a tank result from years ago is believed, and the best band needs no advice" with scenarios {
  with_demo(() => {
    write_file(
      "c.csv",
      "time,litres,fat,protein,cells\n2020-01-06T05:00:00+01:00,251,4.40,3.51,65\n",
    )
    result = plan()
    expect_lines(result, ["cells (1000/mL)   343      149", "Likely band: Premium\n"])
    expect not result.stdout.contains("To reach") and not result.stdout.contains("\nNo list")
    expect_warnings(result, [])
  })
}

test "a wrong year is believed, in a sample or a collection" with scenarios {
  (file, date) = each(("s.csv", "2027-01-05"), ("c.csv", "2027-01-06"))
  with_demo(() => {
    edit_file(file, date, date.replace("2027", "2026"))
    expect_lines(plan(), ["Likely band: Standard\n"])
    expect_warnings(plan(), [])
  })
}

test "a limit on cells that's written per mL is taken as thousands" with scenarios {
  with_demo(() => {
    for limit in ["200", "250", "400"] { edit_file("t.json", ": {limit}", ": {limit}000") }
    expect_lines(plan(), ["Likely band: Premium\n"])
    expect_warnings(plan(), [])
  })
}

test "two bare quotes in an extra column swallow the record between them" with scenarios {
  with_demo(() => {
    edit_file("s.csv", "\n", ",\n")
    edit_file("s.csv", "cells,", "cells,note")
    expect_lines(plan(), ["Likely band: Reduced\n"])

    edit_file("s.csv", ",410,", ",410,\"")
    edit_file("s.csv", ",1850,", ",1850,\"")
    expect_lines(plan(), ["Likely band: Standard\n"])
    expect_warnings(plan(), [])
  })
}

// Text that's pasted from a web page or a PDF often has a no-break space, which can't be seen.
test "a space of any kind around a name doesn't make her another cow" with scenarios {
  space = each(" ", "\u{a0}", "\u{2007}", "\u{202f}", "\u{3000}")
  file = each("m.csv", "s.csv")
  with_demo(() => {
    expected = tankbands()
    edit_file(file, "Bertha,2027", each("Bertha{space},2027", "{space}Bertha,2027"))
    expect tankbands() == expected
  })
}

test "a no-break space can't hide a repeat of a marked milking, or be a name" with scenarios {
  with_demo(() => {
    edit_file("m.csv", "Hiltje,2027-01-06T07:22", "Geertje\u{a0},2027-01-06T07:11")
    expect tankbands() == refused("m.csv: cow Geertje has two milkings at 2027-01-06T06:11:00Z")

    edit_file("s.csv", "Anna", "\u{a0}")
    expect tankbands() == refused("s.csv: cow: can't be blank, on line 2")
  })
}

test "a name's length is counted in bytes, so Zoë is listed after Elsa" with scenarios {
  ending = """
    Cows to sample:
    Elsa  fat, protein, cells  stale sample from 2026-11-03T05:00:00Z
    Zo\u{eb}   fat, protein, cells  no sample, so the last tank result stands in

    """

  with_demo(() => {
    for file in ["m.csv", "s.csv"] {
      edit_file(file, "Ida", "Zo\u{eb}")
      edit_file(file, "Els", "Elsa")
    }

    result = plan()
    expect result.stdout.ends_with(ending)
    expect_warnings(result, [])
  })
}

test "names from the files can't send codes to the terminal" with scenarios {
  with_demo(() => {
    edit_file("m.csv", "Ida", "I\u{1b}[2Jda")
    edit_file("t.json", "Premium", `Pre\u001b[2Jmium`)
    result = tankbands()
    expect result.exit_code == 0 and not result.stdout.contains("\u{1b}")
  })
}

test "the name of a cow that stays out can't send codes to the terminal, or start a line"
    with scenarios {
  with_demo(() => {
    edit_file("m.csv", "Geertje", "\"Gee\u{1b}[2J\nrtje\"")
    expect_staying_out(plan(), "Gee\u{fffd}[2J\u{fffd}rtje (20.9 L)")
  })
}
