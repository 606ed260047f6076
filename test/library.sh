#!/bin/sh
# Adds the library to another program, as a user would, and runs it on the demo's files. It runs in
# an empty folder.
set -eu

project=$(cd "$(dirname "$0")/.." && pwd)
stet new caller tool empty
cd caller
stet add "$project" farm/tankbands
cp "$project"/demo/* src/

cat > src/demo.stet <<'END'
import farm/tankbands { Records, Terms }

const milkings: [u8] = embed "milkings.csv"
const samples: [u8] = embed "samples.csv"
const collections: [u8] = embed "collections.csv"
const terms_file: [u8] = embed "terms.json"

pub fn load() -> (Records, Terms) {
  records = Records {
    milkings: tankbands.read_milkings(milkings.utf8_lossy()),
    samples: tankbands.read_samples(samples.utf8_lossy()),
    collections: tankbands.read_collections(collections.utf8_lossy()),
  }

  (records, tankbands.read_terms(terms_file.utf8_lossy()))
}
END

# This caller takes the library's answers apart, as values.
cat > values <<'END'
import farm/tankbands { Forecast, Warning, suggest }
import time
import ./demo

fn describe(warning: Warning) -> Text {
  match warning {
    :old_milkings(latest) => "old: {latest}"
    :unmarked_before_release(milking) => "before release: {milking.cow} {milking.litres}"
    :marked_after_release(milking) => "after release: {milking.cow}"
    :missed_mark(milking) => "unmarked: {milking.cow} {milking.litres}"
    :late_result(measure, count) => "late: {measure.name} {count}"
    :unknown_cow(cow) => "unknown: {cow}"
    :stopped_milking(cow) => "stopped: {cow}"
    :guessed_milk(cow) => "guessed: {cow}"
  }
}

fn main() {
  (records, terms) = demo.load()
  now = time.parse("2027-01-07T04:00:00Z") else panic("that's a time")
  forecast = Forecast(records, terms, now)
  for diversion in suggest(forecast).diversions {
    Console.print("{terms.bands[diversion.band].name}: {diversion.cows.join(", ")}")
  }

  for warning in forecast.warnings { Console.print(describe(warning)) }

  plan = Forecast(records, terms, now, next_collection: now + 24h)
  for diversion in suggest(plan).diversions {
    outcome = diversion.outcome
    litres = "{outcome.milked.litres} + {outcome.expected.litres} = {outcome.tank.litres}"
    Console.print("plan {terms.bands[diversion.band].name}: {diversion.cows.join(", ")}, {litres}")
  }

  released = Forecast(
    records, terms, now, next_collection: now + 24h, releases: Map.of_pairs([("Geertje", now + 6h)]),
  )
  for diversion in suggest(released).diversions {
    marked = diversion.outcome.expected.withheld
    Console.print("plan with a release: {diversion.cows.join(", ")}, {marked} marked")
  }

  for warning in plan.warnings { Console.print("plan {describe(warning)}") }
}
END

# This one prints warnings in the library's words, and then calls README.md's example.
sed -n '/^```stet$/,/^```$/p' "$project"/README.md | grep -v '^```' > example
{ printf 'import time\nimport ./demo\n'; cat example -; } > words <<'END'

fn main() {
  (records, terms) = demo.load()
  now = time.parse("2027-01-07T17:00:00+01:00") else panic("that's a time")
  releases: tankbands.Releases = Map.of_pairs([("Geertje", now - 26h), ("Anna", now + 36h)])
  plan = Forecast(records, terms, now, next_collection: now + 12h, releases: releases)
  for warning in plan.warnings { Console.print("{warning}") }

  // The example goes by the real clock, so it gets records that are old on any day.
  milking = tankbands.Milking { cow: "Ida", time: Moment.epoch(), litres: 0, withhold: true }
  print_advice(Records { milkings: [milking], samples: [], collections: [] }, terms, Clock.now() + 24h)
}
END

cat > advice <<'END'
Check the records: The latest milking was at 1970-01-01T00:00:00Z, over 12 hours ago. Any milk since then is left out.
The tank is empty.
END

run_caller() {
  cp "$1" src/main.stet
  stet run src/main.stet > out
}

# README.md's example builds as it stands.
{ cat example; echo 'fn main() {}'; } > src/main.stet
stet build

run_caller values
diff - out <<'END'
Premium: Bertha, Dirkje
Standard: Bertha
plan Standard: Bertha, 234.300 + 224.500 = 458.800
plan with a release: Bertha, Geertje, 5.200 marked
END

# One missed mark gives the second caller four kinds of warning.
echo 'Geertje,2027-01-06T12:11:00+01:00,5,no' >> src/milkings.csv
run_caller words
cat - advice <<'END' | diff - out
The latest milking was at 2027-01-06T17:33:00Z, over 12 hours ago. Any milk since then is left out.
Anna has an unmarked milking at 2027-01-06T16:05:00Z (15.1 L), before her release.
Geertje has an unmarked milking at 2027-01-06T11:11:00Z (5 L), before her release.
Geertje was still marked at 2027-01-06T17:11:00Z, after her release.
Geertje has an unmarked milking at 2027-01-06T11:11:00Z (5 L), between marked ones.
END

# These slips add the other four kinds, and one has a name that could send codes to the terminal.
sed 's/,265$/,/' "$project"/demo/collections.csv > src/collections.csv
sed 's/Bertha/bertha/' "$project"/demo/samples.csv > src/samples.csv
printf 'J\033[2Jet,2027-01-06T18:00:00+01:00,6,no\n' >> src/milkings.csv
echo 'Kee,2027-01-06T04:59:59+01:00,8,no' >> src/milkings.csv

run_caller values
grep -v -e '^Premium:' -e '^plan ' out > warnings
printf 'unmarked: Geertje 5.000\nlate: cells 1\nunknown: bertha\n' | diff - warnings
tail -n 2 out > warnings
printf 'plan stopped: Kee\nplan guessed: J\033[2Jet\n' | diff - warnings

# A program can print any warning just as the report words it.
"$PROGRAM" --milkings src/milkings.csv --samples src/samples.csv --collections src/collections.csv \
  --terms src/terms.json --at 2027-01-07T17:00:00+01:00 --next-collection 2027-01-08T05:00:00+01:00 \
  --release Geertje=2027-01-06T15:00:00+01:00 --release Anna=2027-01-09T05:00:00+01:00 > report
sed '1,/^Check the records:$/d' report > warnings
[ "$(wc -l < warnings)" -eq 9 ] || { echo "expected 9 warnings, but got: $(cat report)"; exit 1; }
run_caller words
cat warnings advice | diff - out
