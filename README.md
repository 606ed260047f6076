# Milk Tank Quality Bands

A Stet library that plans a dairy farm's coming collection. It predicts the tank's quality band, and
finds the fewest cows whose milk could be kept separate from now on to get a better one. The command
`tankbands` drives it from files.

It mixes the robot's milkings since the last collection with the milk that's still expected, using
each cow's latest sample. It then averages that tank with the past ones, by the buyer's rule for each
of fat, protein and cell count. NOTES.md has the exact rules, and the choices that the spec left open.

## Run it

    stet build
    tmp/main --milkings demo/milkings.csv --samples demo/samples.csv \
      --collections demo/collections.csv --terms demo/terms.json \
      --at 2027-01-07T05:00:00+01:00 --next-collection 2027-01-08T05:00:00+01:00

Part of what that prints:

    Milked 254.1 L: 234.3 L in the tank and 19.8 L diverted, of which 19.8 L is marked for withholding
    Expected 271.1 L: 250.2 L in the tank and 20.9 L diverted, of which 20.9 L is marked for withholding
    Expected to stay out, because marked: Geertje (20.9 L)

    Measure          Tank  Rolling  Average
    fat (%)          4.40     4.39  volume weighted, 3 collections
    protein (%)      3.53     3.53  arithmetic, 3 collections
    cells (1000/mL)   364      254  geometric, 4 collections

    Likely band: Reduced

    To reach Standard, divert 1 cow from now on (25.7 L):
    Cow       Milk   Fat  Protein  Cells
    Bertha  25.7 L  4.31     3.49   1850
    That leaves 458.8 L in the tank, with rolling fat 4.39, protein 3.53, cells 238.

    Cows to sample:
    Els  fat, protein, cells  stale sample from 2026-11-03T05:00:00Z
    Ida  fat, protein, cells  no sample, so the last tank result stands in

Add `--divert Bertha` to recalculate the tank without her expected milk. `--help` lists the other
options. The exit code is 0 for a report, whatever its band, 2 for input that can't be used and 3 if
output was lost.

If a suggested cow is shown with "(no sample)", sample her before you divert her. That value is the
last tank's and not hers, so her milk could be lost for nothing.

| File | What it holds |
|-|-|
| milkings | `cow`, `time`, `litres`, and `withhold`, which is `yes` or `no` |
| samples | `cow`, `time`, `fat`, `protein`, `cells` |
| collections | `time`, `litres`, `fat`, `protein`, `cells` |
| terms | For each measure, an `average` (`arithmetic`, `volume_weighted` or `geometric`) over a number of `collections` that counts the next one. Then the `bands`, best first, each with a `name` and any of `min_fat`, `min_protein` and `max_cells`. See demo/terms.json. |

Fat and protein are percentages, and cells are thousands per mL. Leave one blank if it wasn't tested.
Times are RFC 3339, with an offset. A CSV file with semicolons has decimal commas, as in Dutch.
A file that's cut off in its last number is believed: the demo with 26 for 265 says Premium.

## Planning, and its limits

The collection can be up to 7 days ahead. Each cow is expected to go on at her rate of the last 72
hours, so the file needs those milkings too, even if they've been collected. If her latest milking is
marked, so is all her expected milk, unless you release her. A diversion takes only expected milk, so
plan early: just after a collection, a list can do the most.

The band and the lists count on each cow that's "Expected to stay out". That includes one whose
milkings are marked only because you followed a list. If you mean to put her back, use `--release`.

- Real yields vary, so a list that only just reaches its band may miss it.
- A gap in a cow's records lowers her rate.
- The start of a treatment isn't foreseen, and its end is only known if you give it with `--release`.

Without `--next-collection`, the report grades only what has been milked, and a diversion takes all of
a cow's milk since the last collection. That shows what would have helped, but milk that's mixed can't
be taken out, so don't follow those lists from now on.

## When a cow's withholding ends

If you know when that is, give `--release COW=TIME`, once for each such cow. It needs
`--next-collection`. Add `--release Geertje=2027-01-07T11:00:00+01:00` to the plan above, and 15.7 L
of her 20.9 L is in the tank, so diverting Bertha is no longer enough:

    Expected 271.1 L: 265.9 L in the tank and 5.2 L diverted, of which 5.2 L is marked for withholding
    Expected to stay out, because marked: Geertje (5.2 L)

    To reach Standard, divert 2 cows from now on (41.4 L):
    Cow        Milk   Fat  Protein  Cells
    Bertha   25.7 L  4.31     3.49   1850
    Geertje  15.7 L  4.60     3.62   2400
    That leaves 458.8 L in the tank, with rolling fat 4.39, protein 3.53, cells 238.

What's released is her rate times the time from TIME to the collection. The rest stays marked. TIME
may be before the forecast's, and then all her expected milk is released. Keep the same `--release`
when you try a list with `--divert`.

- A milking that's marked in the file stays out of the tank, even if it's from after TIME.
- TIME is believed, even if her marks disagree with it and you get a warning. So drop an old
  `--release` if she's treated again, or the plan will count her milk as in the tank.

## Warnings

If the records may be misleading the forecast, the report ends like this:

    Check the records:
    The latest milking was at 2027-01-06T17:33:00Z, over 12 hours ago. Any milk since then is left out.
    Geertje has an unmarked milking at 2027-01-06T11:11:00Z (5 L), between marked ones.
    No cells result for the last 2 collections. If the lab is late, the band may change.
    bertha has a sample but no milking.

The forecast still takes the records as they are. Milk from between the latest milking and the
forecast is neither milked nor expected, the unmarked milk is in the tank, the average reaches back to
older results, and bertha's sample isn't used. So correct any slip, and run it again.

A plan can add two more kinds:

    Jet has under 6 hours of milkings, so her expected milk is a guess.
    Kee has no milking in the last 24 hours, so no more is expected.

The guess is that Jet's milkings were 12 hours' milk. A cow with no milking in the last 72 hours gets
neither warning, and nothing is expected of her.

In a plan, a release is checked against that cow's milkings of the last 72 hours:

    Geertje has an unmarked milking at 2027-01-07T03:00:00Z (9 L), before her release.
    Geertje was still marked at 2027-01-06T17:11:00Z, after her release.

The first is her last milking before her TIME. If she was still being treated, her milk may be in the
tank, or in a load that has been collected. The second is her latest milking, so the release may be an
old one. That milking stays out, but all her expected milk counts as in the tank.

The warnings have limits:

- Milkings that are up to 12 hours behind get no warning, though the milk since then is left out. One
  newer milking of any cow is enough to stop that warning.
- A treated cow with no marks and no release gets no warning.
- A mark that's missed at the start or end of a treatment can't be seen, unless it's on her last
  milking before a release. There has to be a later marked milking, and one at most 48 hours earlier.
- A cow that was lately dried off may be named, if her sample isn't stale yet and the file has none of
  her milkings.

## Use it as a library

Add this folder to your program with `stet add DIR farm/tankbands`. tankbands.stet lists what you can
import. The library does no input or output. Build its `Records` and `Terms` yourself, or pass the
files' text to `read_milkings`, `read_samples`, `read_collections` and `read_terms`.

```stet
import farm/tankbands { Forecast, Records, Terms, suggest }

pub fn print_advice(records: Records, terms: Terms, collection: Moment) {
  forecast = Forecast(records, terms, Clock.now(), next_collection: collection)
  for warning in forecast.warnings { Console.print("Check the records: {warning}") }

  grade = forecast.outcome().grade else return Console.print("The tank is empty.")
  Console.print("Rolling cell count: {grade.rolling.cells}")

  advice = suggest(forecast)
  for diversion in advice.diversions {
    band = terms.bands[diversion.band].name
    Console.print("For {band}, divert {diversion.cows.join(", ")} from now on.")
  }

  if not advice.is_complete { Console.print("The search was cut short.") }
}
```

To release cows, also pass `releases: Map.of_pairs([("Geertje", time)])`. That's a `Releases`, which
maps each cow to her time. Unlike the command, the library ignores a release without a plan, or for a
name with no recent milking, so check the names yourself.

`forecast.herd` has each cow's estimates, and says which are stale. `forecast.expected` has her
expected milk, as one milking at the time of the collection. If only part of it is released, she has
two: the marked part, and then the released one. `forecast.staying_out()` has just the marked ones.
`forecast.outcome(cows)` recalculates the tank with any cows that you choose diverted. Its `tank` is
the whole tank at collection, and `milked` and `expected` are the report's two lines of volumes.
Besides `Repeated` and `NoEvidence`, a plan can fail with `CollectionOutOfRange` or `TooMuchMilk`.

`forecast.warnings` has the report's warnings, in the same order, and `"{warning}"` gives one in the
report's words. Each is a `Warning`: `:old_milkings(latest)`, `:missed_mark(milking)`,
`:late_result(measure, collections)`, `:unknown_cow(cow)`, or in a plan,
`:unmarked_before_release(milking)`, `:marked_after_release(milking)`, `:stopped_milking(cow)` or
`:guessed_milk(cow)`.

## How sure it is

**Proved,** for every call of the library that returns.

The milk:
- No tank holds milk that's marked for withholding, whether it's milked or expected.
- If a cow's latest recent milking is marked, none of her expected milk is in the tank, unless she's
  released before the collection.
- The tank and the diverted milk add up exactly, both for what was milked since the last collection
  and for what's expected.
- In a plan, unmarked milk that has been milked stays in the tank, whoever is diverted.
- Each cow's expected milk, and how much of it is marked, are exactly what the rules in NOTES.md give.
- `forecast.staying_out()` has each cow with marked expected milk once, and no other. Their litres add
  up to the expected milk that's marked, whoever is diverted.
- A release changes neither the milkings since the last collection nor any cow's expected total.

The band:
- A cow's estimate of a measure comes from her own latest sample that has it, up to the time of the
  forecast. Of two from one moment, the worse counts. It's marked as stale exactly when it's older
  than the caller's limit. With no such sample, the latest tank result stands in, marked as that.
- The tank's estimate is the mean, by volume, of the cows' estimates for the milk that's in it.
- Each rolling average follows the buyer's rule for that measure, and is correctly rounded. It covers
  the next tank and the latest results: as many as the rule asks for, or else all that there are. A
  blank result is passed over, so one that's still to come from the lab can change the band.
- The band that's reported is the best one whose limits the rolling averages all meet.

The lists:
- Recalculated with a list's cows diverted, the tank isn't empty and reaches the stated band on every
  measure. That band is better than the likely one. In a plan, only their expected milk is diverted,
  and other cows' released milk counts as in the tank.
- A list is within the caller's limit and has no cow twice. No band gets two lists.
- Each cow on a list has unmarked milk to divert. She has a sample of at least one measure, though
  maybe not the one that she's diverted for.

Refusals and warnings:
- `Forecast` refuses records for these reasons, and no others:
  - A past collection is repeated, or a milking since the last collection is.
  - A cow has an unmarked milking since then, even of 0 litres, or unmarked expected milk, and neither
    a sample nor a tank result gives one of her measures.
  - In a plan, the collection is out of range, a milking that a rate goes by is repeated, or a cow
    would give over a million litres.
- A forecast has every warning that the rules in NOTES.md call for, once and in order, and no other,
  whatever the order of the records. All of the above holds whether there are warnings or not.
- If a cow's release is at or after the collection, and any of her expected milk is unmarked, a
  warning names her. So does one if her latest recent milking is marked and after her release.

The proofs take your records and releases as true. They can't tell whether a cow is really being
treated: after a missed mark or an old release, her milk counts as in the tank, and you're only warned
if the records show it. And a list is proved to reach its band for the estimated tank. The real one
differs if a sample is old, yields change or the file lacks the latest milkings.

**Only tested:**
- That a list is found whenever there is one, unless the search says that it was cut short. So "No
  list … reaches" isn't proved. Nor is it that a list has the fewest cows, and then the least milk.
  A band may get no list if a better band's list costs no more. The search is compared with trying
  every list, on thousands of small farms and plans. They include extreme values, limits that are only
  just met and bands that ask for different things. Releases are compared on ordinary farms only.
- Which reason a refusal gives, and the cow or time that it names.
- Reading the files and the options, including the mark for withholding, the names that `--divert`
  accepts, and how `--release` is read and refused.
- The order of `forecast.expected` and `forecast.staying_out()`.
- The report, including that it lists each stale estimate and stand-in, its line of cows that stay
  out, its count of later records, and that it prints each warning and still exits with 0.
- The words of each warning, and that the example above builds and prints them.

**Checked as it runs:** the proofs don't rule out every crash. Some sums, indexes and lookups are
still checked at run time, so a bug there would stop the program and not give a wrong answer.

A million milkings from 5,000 cows take about a second and 200 MB, or 300 MB for a plan if they're
all from the last 72 hours, and 350 MB if every cow is released too. The search for long lists in a
large herd can run out of steps, and the report then says so. So can a search for five cows, if dozens
have the very same milk, and with a geometric mean of 600 collections that can take half a minute.
