# Notes

## Rules that must always hold
1. Milk that's marked for withholding, whether milked or expected, is never in the tank that's graded.
2. The tank and the diverted milk add up exactly, both for what was milked and for what's expected.
3. If I divert the cows that are suggested, the recalculated tank reaches the stated band on fat,
   protein and cell count, and that band is better than the one I'd get anyway. When I plan, milk
   that's already in the tank stays there: only their expected milk is diverted, and any other released
   milk is counted.
4. I'm told the best band whose limits my rolling averages all meet, and never one that they miss.
5. Each measure is averaged by the buyer's rule for it, over the latest collections.
6. An estimate that rests on an old sample, or on none, is always marked.
7. A suggested list is within my limit and has no cow twice. It never has a cow with no sample at all
   or no unmarked milk to divert, and it never leaves the tank empty.
8. I get every warning that the rules call for, once, and no others, whatever the order of my records.
9. A warning never changes a volume, an estimate, a band, a suggested list or the exit code.
10. A release never changes how much is milked or expected in all.
11. The cows that are named as staying out account exactly for the expected milk that's marked.

## Other rules
These are the ones that neither SPEC.md nor README.md gives.

### Records
- Records dated after the forecast's time play no part, even in a warning, and the report counts them.
- A collection empties the tank, even if it has no results. A milking at its very time went with it.
- A mark covers one milking, and the robot is taken to obey it, so marked milk counts as diverted.
- A cow's name is matched exactly, apart from any kind of space around it in a file. So 012 isn't 12.
- A record is refused for a result of 0, a collection of 0 litres, over a million litres, over 100% or
  over a billion cells per mL. So is one with more decimals than we keep: three for litres, two for
  percentages and none for cells.
- A repeat is two collections at one time, or two milkings of a cow at one time. Since the last
  collection, even a failed visit counts as a repeat.
- Terms are refused if they have an unknown field, no band, two bands with one name, or a band that
  could never be given because an earlier one takes all its tanks.

### Bands and lists
- The tank's estimate and each rolling average are rounded as a lab reports them, to 0.01% or 1,000
  cells, with halves going up. Bands go by the rounded averages, and a value on a limit meets it.
- An empty tank has no band. Nor does one whose averages meet none of the buyer's bands.
- A list that reaches two bands is given for the better one.
- One cow with much milk is preferred to two with little. In a plan, only their expected milk counts,
  and a list may take all of it if the tank already has milk.
- `--divert` accepts a cow with a milking since the last collection, or over 0 L expected. In a plan,
  it diverts nothing if nothing is expected of her.
- Cows are listed with shorter names first, and then by character code, so Jet is before bertha. A
  name's length is counted in bytes, so an accented letter counts as more than one.

### Expected milk
- The next collection must be after the forecast's time, by 168 hours at most.
- A cow's recent milkings are those of the 72 hours up to the forecast, both ends included, even marked
  or collected ones. An unmarked one of 0 litres is a failed visit, and isn't among them. A marked one
  of 0 litres is, so it can mark her expected milk.
- Nothing is expected of her if her latest is over 24 hours old. Otherwise, if they span under 6 hours,
  their total is taken as 12 hours' milk. Otherwise, her rate is the litres of all but the earliest,
  over the time from earliest to latest.
- She's expected to give her rate times the time to the collection, rounded once to 0.1 L, with halves
  going up. The limit of a million litres is on that rounded total, even if it's marked.
- A cow with over 0 L of unmarked expected milk is estimated like one with milk in the tank. Staleness
  goes by the forecast's time.
- The report's line of cows that stay out names each cow with over 0 L of marked expected milk. With no
  such cow, there's no line.

### Releases
- If her expected milk is marked, what's released is her rate, even a guessed one, times the time from
  the release or the forecast, whichever is later, to the collection. It's rounded to 0.1 L, with
  halves going up, and is then unmarked expected milk like any other. Nothing is released if the
  release is at or after the collection, or her expected milk isn't marked.
- In `--release COW=TIME`, the name is all that comes before the last `=`, spaces included.
- The command refuses a release without `--next-collection`, one that isn't a name and a time, and a
  cow that's released twice, even for the same time.
- The command refuses a release for any name that `--divert` would refuse.

### Warnings
- Warnings are given even with `--divert` or an empty tank, and one milking may get two kinds.
- The one for old milkings is first. Then come those about releases, by cow, with her unmarked milking
  before her marked one. Next are missed marks, by time and then by cow, then late results for fat,
  protein and cells, and then unknown names, by cow. Those about rates come last, together by cow.
- Any milking counts as the herd's latest, or as a sampled cow's, even one that's marked, collected or
  of 0 litres. With no milking at all, there's no warning about old ones.
- In a plan, a release is checked against that cow's recent milkings, even if they've been collected
  or nothing is expected of her. One at the very time of the release is neither before nor after it.
- A missed mark is an unmarked milking of over 0 litres since the last collection, if that cow has both
  a later marked milking and one at most 48 hours earlier, which may have been collected.
- Late results are counted as the collections after a measure's latest result, or all of them if it has
  none, whatever the averaging rule. A blank before a later result gets no warning.
- A name with no milking gets a warning if it has a sample that isn't stale, even one that's all blank.
- A guessed rate gets its warning even if her milk is marked or rounds to 0 L.
