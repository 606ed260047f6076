#!/bin/sh
# Adds the library to another program, as a user would, and runs it on the demo's files. It runs in
# an empty folder.
set -eu

project=$(cd "$(dirname "$0")/.." && pwd)
stet new caller tool empty
cd caller
stet add "$project" farm/tankbands
cp "$project"/demo/* src/

cat > src/main.stet <<'END'
import farm/tankbands { Forecast, Records, Warning, suggest }
import time

const milkings: [u8] = embed "milkings.csv"
const samples: [u8] = embed "samples.csv"
const collections: [u8] = embed "collections.csv"
const terms_file: [u8] = embed "terms.json"

fn describe(warning: Warning) -> Text {
  match warning {
    :old_milkings(latest) => "old: {latest}"
    :unmarked_before_release(milking) => "before release: {milking.cow} {milking.litres}"
    :marked_after_release(milking) => "after release: {milking.cow}"
    :missed_mark(milking) => "unmarked: {milking.cow} {milking.litres}"
    :late_result(measure, count) => "late: {measure.name} {count}"
    :unknown_cow(cow) => "unknown: {cow}"
    :stopped_milking(cow) => "stopped: {cow}"
    :guessed_milk(cow) => "guessed: {cow}"
  }
}

fn main() {
  terms = tankbands.read_terms(terms_file.utf8_lossy())
  records = Records {
    milkings: tankbands.read_milkings(milkings.utf8_lossy()),
    samples: tankbands.read_samples(samples.utf8_lossy()),
    collections: tankbands.read_collections(collections.utf8_lossy()),
  }

  now = time.parse("2027-01-07T04:00:00Z") else panic("that's a time")
  forecast = Forecast(records, terms, now)
  for diversion in suggest(forecast).diversions {
    Console.print("{terms.bands[diversion.band].name}: {diversion.cows.join(", ")}")
  }

  for warning in forecast.warnings { Console.print(describe(warning)) }

  plan = Forecast(records, terms, now, next_collection: now + 24h)
  for diversion in suggest(plan).diversions {
    outcome = diversion.outcome
    litres = "{outcome.milked.litres} + {outcome.expected.litres} = {outcome.tank.litres}"
    Console.print("plan {terms.bands[diversion.band].name}: {diversion.cows.join(", ")}, {litres}")
  }

  released = Forecast(
    records, terms, now, next_collection: now + 24h, releases: Map.of_pairs([("Geertje", now + 6h)]),
  )
  for diversion in suggest(released).diversions {
    marked = diversion.outcome.expected.withheld
    Console.print("plan with a release: {diversion.cows.join(", ")}, {marked} marked")
  }

  for warning in plan.warnings { Console.print("plan {describe(warning)}") }
}
END

stet run src/main.stet > out
diff - out <<'END'
Premium: Bertha, Dirkje
Standard: Bertha
plan Standard: Bertha, 234.300 + 224.500 = 458.800
plan with a release: Bertha, Geertje, 5.200 marked
END

# With a slip of each kind in the files, the program gets the warnings as values.
echo 'Geertje,2027-01-06T12:11:00+01:00,5,no' >> src/milkings.csv
sed 's/,265$/,/' "$project"/demo/collections.csv > src/collections.csv
sed 's/Bertha/bertha/' "$project"/demo/samples.csv > src/samples.csv
echo 'Jet,2027-01-06T05:00:00+01:00,6.025,no' >> src/milkings.csv
echo 'Kee,2027-01-06T04:59:59+01:00,8,no' >> src/milkings.csv
stet run src/main.stet > out
grep -v -e '^Premium:' -e '^plan ' out > warnings
printf 'unmarked: Geertje 5.000\nlate: cells 1\nunknown: bertha\n' | diff - warnings
tail -n 2 out > warnings
printf 'plan guessed: Jet\nplan stopped: Kee\n' | diff - warnings

# README.md's example builds as it stands.
sed -n '/^```stet$/,/^```$/p' "$project"/README.md | grep -v '^```' > example
{ cat example; echo 'fn main() {}'; } > src/main.stet
stet build
