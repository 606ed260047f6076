# Milk Tank Quality Bands

A dairy's buyer grades its milk on fat, protein and cell count, averaged over several collections.
This program predicts the band that the next collection will get. It also finds the fewest cows whose
milk you could divert from now on, by keeping it out of the tank, to get a better band.

It adds the robot's milkings since the last collection to the milk that's still expected, and
estimates that milk from each cow's latest sample. It then averages that tank with the past ones, by
the buyer's rule for each measure. Milk that's marked for withholding, as during a treatment, never
counts as in the tank.

It's a Stet library, with a command, `tankbands`, that drives it from files. NOTES.md has the finer
rules.

## Run a plan

A plan looks ahead to a collection, which can be up to 7 days away. These commands build the program,
and plan a day ahead for the small farm in demo/:

```sh
stet build
tmp/main --milkings demo/milkings.csv --samples demo/samples.csv \
  --collections demo/collections.csv --terms demo/terms.json \
  --at 2027-01-07T05:00:00+01:00 --next-collection 2027-01-08T05:00:00+01:00
```

The program prints this report, in which every time is in UTC:

```text
Next tank: from 2027-01-06T04:00:00Z to 2027-01-08T04:00:00Z, expected after 2027-01-07T04:00:00Z
Milked 254.1 L: 234.3 L in the tank and 19.8 L diverted, of which 19.8 L is marked for withholding
Expected 271.1 L: 250.2 L in the tank and 20.9 L diverted, of which 20.9 L is marked for withholding
Expected to stay out, because marked: Geertje (20.9 L)

Measure          Tank  Rolling  Average
fat (%)          4.40     4.39  volume weighted, 3 collections
protein (%)      3.53     3.53  arithmetic, 3 collections
cells (1000/mL)   364      254  geometric, 4 collections

Likely band: Reduced
Premium needs cells of at most 200.
Standard needs cells of at most 250.

To reach Standard, divert 1 cow from now on (25.7 L):
Cow       Milk   Fat  Protein  Cells
Bertha  25.7 L  4.31     3.49   1850
That leaves 458.8 L in the tank, with rolling fat 4.39, protein 3.53, cells 238.

No list of up to 5 sampled cows reaches Premium.

Cows to sample:
Els  fat, protein, cells  stale sample from 2026-11-03T05:00:00Z
Ida  fat, protein, cells  no sample, so the last tank result stands in
```

So this farm is heading for Reduced, but gets Standard if Bertha's milk is diverted from now on. Milk
that's already in the tank stays there, so a list can do the most just after a collection.

Each cow is expected to go on at her rate of the last 72 hours. If her latest milking is marked, so
is her expected milk, and the band and the lists count on her staying out. That's also true of a cow
whose milkings you marked only to follow a list. If you mean to put her back, use `--release`.

| Option | What it does |
|-|-|
| `--at TIME` | It sets the time of the forecast, which is otherwise now. |
| `--next-collection TIME` | It plans for this collection. Without it, the report grades only what has been milked, and a diversion takes all of a cow's milk since the last collection. |
| `--divert COW` | It recalculates the tank with this cow diverted, and suggests nothing. Give it once for each cow, and keep any `--release` that the list was made with. |
| `--release COW=TIME` | In a plan, it says when this cow's withholding ends. Give it once for each such cow. |
| `--stale-days DAYS` | A sample is stale after this many days, in place of 42. A stale sample is marked, and still used. |
| `--max-cows N` | A list has at most this many cows, in place of five. |
| `--search-steps N` | The search for each band's list stops after this many steps. |

The exit code is 0 for a report, whatever its band or warnings. It's 2 for input that can't be used,
and 3 if the report couldn't be written.

### Your own files

| File | What it holds |
|-|-|
| milkings | This CSV file has `cow`, `time`, `litres`, and `withhold`, which is `yes` or `no`. A plan needs the last 72 hours, even if that milk has been collected. |
| samples | This CSV file has `cow`, `time`, `fat`, `protein` and `cells`. |
| collections | This CSV file has `time`, `litres`, `fat`, `protein` and `cells`. |
| terms | This JSON file gives each measure an `average` (`arithmetic`, `volume_weighted` or `geometric`) over a number of `collections` that counts the next one. It then lists the `bands`, best first, each with a `name` and any of `min_fat`, `min_protein` and `max_cells`. See demo/terms.json. |

Fat and protein are percentages, and cells are thousands per mL. Leave one blank if it wasn't tested.
Times are RFC 3339, with an offset. A CSV file with semicolons has decimal commas, as in Dutch.

### When a cow's withholding ends

A release frees the milk that she's expected to give from that time to the collection, and the rest
stays marked. If the time is before the forecast's, all her expected milk is freed. A milking that's
marked in the file stays out of the tank, even if it's from after her release.

Add `--release Geertje=2027-01-07T11:00:00+01:00` to the plan above, and 15.7 L of her 20.9 L counts
as in the tank. Diverting Bertha is then no longer enough, and the list for Standard has both cows.

### Warnings

If the records may be misleading the forecast, the report ends with "Check the records" and a line
for each warning. The forecast still takes the records as they are, so correct any slip and run it
again. There are eight kinds, which begin like this:

| Warning | What it means |
|-|-|
| The latest milking was at …, over 12 hours ago. | The file may be out of date. Milk from between then and the forecast is neither milked nor expected. |
| Geertje has an unmarked milking at …, before her release. | That's her last milking before her release. If she was still being treated, her milk may be in the tank, or in a load that has been collected. |
| Geertje was still marked at …, after her release. | That's her latest milking, so the release may be an old one. All her expected milk counts as in the tank. |
| Geertje has an unmarked milking at …, between marked ones. | A mark may have been missed. That milk counts as in the tank. |
| No cells result for the last 2 collections. | The average reaches back to older results, so a late result may change the band. |
| bertha has a sample but no milking. | The name may be misspelled. The sample isn't used. |
| Kee has no milking in the last 24 hours. | The plan expects no more milk of her. |
| Jet has under 6 hours of milkings. | The plan guesses that they were 12 hours' milk. |

## Limits

**A forecast is an estimate.**
- Real yields vary and samples get old, so a list that only just reaches its band may miss it.
- A gap in a cow's records lowers her rate. If she has no milking in the last 72 hours, nothing is
  expected of her, and there's no warning about her rate.
- A visit of 0.1 L counts as a whole milking. It can lower a cow's rate, and if it's unmarked, it ends
  her withholding in a plan.
- The start of a treatment isn't foreseen, and its end is only known if you give it with `--release`.

**The records are believed.** Any of these slips can give a wrong band, with no warning.
- A wrong date, a years-old tank result and a limit in the wrong unit are all believed.
- Copies of a record count twice if their times differ at all, as they may when two exports are joined.
- A file needn't end with a line break, so one that's cut off in its last number is believed. The demo
  with 26 for 265 says Premium.
- Two bare `"` in an extra column can swallow a record, since CSV reads all between them as one cell.

**The warnings don't catch everything.**
- Milkings that are up to 12 hours behind get no warning, though the milk since then is left out. One
  newer milking of any cow is enough to stop that warning.
- A treated cow with no marks and no release gets no warning.
- A mark that's missed at the start or end of a treatment can't be seen, unless it's on her last
  milking before a release.
- A release is believed, even if her marks disagree with it and you get a warning. So drop an old
  `--release` if she's treated again, or the plan will count her milk as in the tank.
- A cow that was lately dried off may be named as having no milking, if her sample isn't stale yet and
  the file has none of her milkings.

**A list isn't always worth following.**
- Without `--next-collection`, a list only shows what would have helped. Milk that's mixed can't be
  taken out, so don't follow it from now on.
- A cow with a sample of one measure may be suggested for another. That value is marked "(no sample)",
  and is the last tank's and not hers. Sample her first, or her milk could be lost for nothing.
- A list is judged on the next collection alone, and not on what the lost milk is worth. It may pour
  away 500 L to leave 0.1 L.
- The search for long lists in a large herd can run out of steps. It then says so, and tries no longer
  lists. So can a search for five cows, if dozens have the very same milk. With a geometric mean of
  600 collections, that can take half a minute.

**A large farm needs memory.** A million milkings from 5,000 cows take under a second and about
200 MB, or 300 MB for a plan if they're all from the last 72 hours.

## Use it as a library

Add this folder to your program with `stet add DIR farm/tankbands`. tankbands.stet lists what you can
import. The library does no input or output. Build its `Records` and `Terms` yourself, or pass the
files' text to `read_milkings`, `read_samples`, `read_collections` and `read_terms`.

```stet
import farm/tankbands { Forecast, Records, Terms, suggest }

pub fn print_advice(records: Records, terms: Terms, collection: Moment) {
  forecast = Forecast(records, terms, Clock.now(), next_collection: collection)
  for warning in forecast.warnings { Console.print("Check the records: {warning}") }

  grade = forecast.outcome().grade else return Console.print("The tank is empty.")
  Console.print("Rolling cell count: {grade.rolling.cells}")

  advice = suggest(forecast)
  for diversion in advice.diversions {
    band = terms.bands[diversion.band].name
    Console.print("For {band}, divert {diversion.cows.join(", ")} from now on.")
  }

  if not advice.is_complete { Console.print("The search was cut short.") }
}
```

To release cows, also pass `releases: Map.of_pairs([("Geertje", time)])`. That's a `Releases`, which
maps each cow to her one time. Unlike the command, the library ignores a release without a plan, or
for a name with no recent milking, so check the names yourself.

`Forecast` can fail with `Repeated` or `NoEvidence`, and in a plan with `CollectionOutOfRange` or
`TooMuchMilk`. Otherwise it gives you these:

- `forecast.outcome(cows)` recalculates the tank with any cows that you choose diverted. Its `tank` is
  the whole tank at collection, and `milked` and `expected` are the report's two lines of volumes.
- `forecast.herd` has each cow's estimates, and says which are stale.
- `forecast.expected` has each cow's expected milk, as one milking at the time of the collection. If
  only part of it is released, she has two: the marked part, and then the released one.
  `forecast.staying_out()` has just the marked ones.
- `forecast.warnings` has the report's warnings, in the same order, and `"{warning}"` gives one in the
  report's words. In the order of the table above, a `Warning` is `:old_milkings(latest)`,
  `:unmarked_before_release(milking)`, `:marked_after_release(milking)`, `:missed_mark(milking)`,
  `:late_result(measure, collections)`, `:unknown_cow(cow)`, `:stopped_milking(cow)` or
  `:guessed_milk(cow)`.

## What is proved

The compiler proves the following, for every call of the library that returns.

### The milk
- No tank holds milk that's marked for withholding, whether it's milked or expected.
- If a cow's latest recent milking is marked, none of her expected milk is in the tank, unless she's
  released before the collection.
- The tank and the diverted milk add up exactly, both for what was milked since the last collection
  and for what's expected.
- In a plan, unmarked milk that has been milked stays in the tank, whoever is diverted.
- Each cow's expected milk, and how much of it is marked, are exactly what the rules here and in
  NOTES.md give.
- `forecast.staying_out()` has each cow with marked expected milk once, and no other. Their litres add
  up to the expected milk that's marked, whoever is diverted.
- A release changes neither the milkings since the last collection nor any cow's expected total.

### The band
- A cow's estimate of a measure comes from her own latest sample that has it, up to the time of the
  forecast. Of two from one moment, the worse counts. It's marked as stale exactly when it's older
  than the caller's limit. With no such sample, the latest tank result stands in, marked as that.
- The tank's estimate is the mean, by volume, of the cows' estimates for the milk that's in it.
- Each rolling average follows the buyer's rule for that measure, and is correctly rounded. It covers
  the next tank and the latest results: as many as the rule asks for, or else all that there are. A
  blank result is passed over.
- The band that's reported is the best one whose limits the rolling averages all meet.

### The lists
- Recalculated with a list's cows diverted, the tank isn't empty and reaches the stated band on every
  measure. That band is better than the likely one. In a plan, only their expected milk is diverted,
  and other cows' released milk counts as in the tank.
- A list is within the caller's limit and has no cow twice. No band gets two lists.
- Each cow on a list has unmarked milk to divert. She has a sample of at least one measure, though
  maybe not the one that she's diverted for.

### Refusals and warnings
- `Forecast` refuses records for these reasons, and no others:
  - A past collection is repeated, or a milking since the last collection is.
  - A cow has an unmarked milking since then, even of 0 litres, or unmarked expected milk, and neither
    a sample nor a tank result gives one of her measures.
  - In a plan, the collection is out of range, a milking that a rate goes by is repeated, or a cow
    would give over a million litres.
- A forecast has every warning that the rules here and in NOTES.md call for, once and in order, and no
  other, whatever the order of the records. All of the above holds with or without warnings.
- If a cow's release is at or after the collection, and any of her expected milk is unmarked, a
  warning names her. So does one if her latest recent milking is marked and after her release.

The proofs take your records and releases as true, and a list is proved to reach its band for the
estimated tank. So the limits above still apply. Nor do the proofs rule out every crash. Some sums,
indexes and lookups are checked at run time, so a bug there would stop the program and not give a
wrong answer.

## What is only tested

- It's only tested that a list is found whenever there is one, unless the search says that it was cut
  short or a better band's list costs no more. So "No list … reaches" isn't proved. Nor is it proved
  that a list has the fewest cows, and then the least milk. The search is compared with trying every
  list, on thousands of small farms and plans. They include extreme values, limits that are only just
  met and bands that ask for different things. Releases are compared on ordinary farms only.
- The tests check which reason a refusal gives, and the cow or time that it names.
- They check how the files and options are read, including the mark for withholding, the names that
  `--divert` accepts, and how `--release` is read and refused.
- They check the order of `forecast.expected` and `forecast.staying_out()`.
- They check the report, including each stale estimate and stand-in, the line of cows that stay out,
  the count of later records, the words of each warning and the exit code.
- They run both examples on this page.

## Working on it

Start at `Forecast.new` in src/forecast.stet, and at `suggest` in src/diversion.stet. Each subject of
warning has a file in src/warnings, and the lemmas are in src/proofs. The tests in src/command run the
command on the demo, those in src/model compare the library with the slow model in src/model.tests,
and the scripts in test/ try the built program. A change has to pass `stet prove --thorough` and
`stet test --thorough --scripts`.
