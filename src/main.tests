// Helpers for the tests in command/, which run the real main on a simulated machine that has the
// demo's files.
import server/scenarios { CommandResult, read_file, run_command, write_file }
import ./milk { Litres }

pub const milkings: [u8] = embed "../demo/milkings.csv"
const samples: [u8] = embed "../demo/samples.csv"
const collections: [u8] = embed "../demo/collections.csv"
const terms: [u8] = embed "../demo/terms.json"

pub fn with_demo(scene: fn()) {
  files = [("m.csv", milkings), ("s.csv", samples), ("c.csv", collections), ("t.json", terms)]
  scenarios.run(main, autostart: false, files: files, scene)
}

pub const morning = "2027-01-07T05:00:00+01:00"
pub const evening = "2027-01-07T17:00:00+01:00"

pub fn tankbands(options: Str = "", at: Str = morning) -> CommandResult {
  files = "--milkings m.csv --samples s.csv --collections c.csv --terms t.json"
  run_command("{files} --at {at} {options}")
}

pub fn plan(
  options: Str = "",
  collection: Str = "2027-01-08T05:00:00+01:00",
  at: Str = morning,
) -> CommandResult {
  tankbands("--next-collection {collection} {options}", at)
}

pub fn edit_file(name: Str, from: Str, to: Str) {
  text = read_file(name) else panic("the demo has this file")
  write_file(name, text.replace(from, to))
}

pub fn add_row(name: Str, row: Str) {
  text = read_file(name) else panic("the demo has this file")
  write_file(name, "{text}{row}\n")
}

// Repeats the first `count` of the demo's milkings a day later.
pub fn repeat_milkings(count: Size) {
  for row in milkings.utf8_lossy().lines()[1..=count] {
    add_row("m.csv", row.replace("2027-01-06", "2027-01-07"))
  }
}

pub fn refused(message: Str) -> CommandResult {
  CommandResult { exit_code: 2, stderr: "tankbands: {message}\n" }
}

// The same result, but with this as its only warning.
pub fn warned(result: CommandResult, warning: Str) -> CommandResult {
  CommandResult { ..result, stdout: "{result.stdout}\nCheck the records:\n{warning}\n" }
}

pub fn expect_lines(result: CommandResult, lines: [Str]) {
  expect result.exit_code == 0 and result.stderr.is_empty()
  for line in lines { expect result.stdout.contains("\n{line}") }
}

// The Expected line. Its figures are all the litres, and those in the tank, diverted and marked.
pub fn expected_line(all: Str, in_tank: Str, diverted: Str, marked: Str) -> Text {
  "Expected {all} L: {in_tank} L in the tank and {diverted} L diverted, "
    + "of which {marked} L is marked for withholding\n"
}

// Checks the line after the Expected line. `cows` is empty if no cow should be named as staying
// out.
pub fn expect_staying_out(result: CommandResult, cows: Str) {
  expect result.exit_code == 0
  expect result.stdout.lines()[3]
    == if cows.is_empty() { "" } else { "Expected to stay out, because marked: {cows}" }
}

// What the demo's plan expects of one cow, which is what diverting her takes from it.
pub fn expect_unmarked_milk(cow: Str, litres: Str) {
  diverted = Litres.read(litres) else panic("that's a volume")
  text = (diverted + 20.9).text().without_trailing_zeros()
  expect plan("--divert {cow}").stdout
    .contains(" in the tank and {text} L diverted, of which 20.9 L")
}

// The report has to end with just these warnings, or have no such section if there are none.
pub fn expect_warnings(result: CommandResult, warnings: [Str]) {
  expect result.exit_code == 0 and result.stderr.is_empty()
  (_, section) = result.stdout.cut_text("\n\nCheck the records:\n")
  if warnings.is_empty() {
    expect not result.stdout.contains("Check the records")
  } else {
    expect section == "{warnings.join("\n")}\n"
  }
}
