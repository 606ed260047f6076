# Notes

## Rules that must always hold
1. Milk that's marked for withholding, whether milked or expected, is never in the tank that's graded.
2. The tank and the diverted milk add up exactly, both for what was milked and for what's expected.
3. If I divert the cows that are suggested, the recalculated tank reaches the stated band on fat,
   protein and cell count, and that band is better than the one I'd get anyway.
4. I'm told the best band whose limits my rolling averages all meet, and never one that they miss.
5. Each measure is averaged by the buyer's rule for it, over the latest collections.
6. An estimate that rests on an old sample, or on none, is always marked.
7. A suggested list is within my limit and has no cow twice. It never has a cow with no sample at all
   or no unmarked milk to divert, and it never leaves the tank empty.
8. I get every warning that the rules call for, once, and no others, whatever the order of my records.
9. A warning never changes a volume, an estimate, a band, a suggested list or the exit code.
10. When I plan, milk that's already in the tank stays there. A suggested list reaches its band with
    only its cows' expected milk diverted, and with any released milk counted.
11. A release never changes how much is milked or expected in all.
12. The cows that are named as staying out account exactly for the expected milk that's marked.

## Other rules
- The next tank has the milkings after the last collection, up to the time of the forecast. Unless
  I plan, that's all that it has, and a diversion covers all of a cow's milkings in that period.
- Records dated after the forecast's time are left out, and the report counts them. They play no part
  in a warning, so a cow whose milkings are all later counts as having none.
- The robot is taken to obey the mark, so marked milk always counts as diverted.
- A mark covers one milking, so an unmarked one between marked ones goes into the tank. It gets a
  warning if it's of more than 0 litres and since the last collection, and that cow has both a later
  marked milking and one at most 48 hours earlier, which may be from before the last collection.
- A milking at the very time of a collection went with that collection.
- The buyer's terms give each measure's averaging rule: arithmetic, weighted by volume or geometric,
  over a number of collections.
- A collection with no result for a measure still empties the tank. That measure's average reaches
  back to earlier results, and uses fewer if there aren't enough.
- Since the lab may only be late, a warning counts the collections after each measure's latest result,
  or all of them if it has none, whatever the averaging rule. A blank before a later result gets none.
- The tank's estimate and each rolling average are rounded as a lab reports them, to 0.01% or 1,000
  cells, with halves going up. Bands go by the rounded averages, and a value on a limit meets it.
- A sample is stale after 42 days, unless the caller says otherwise. It's marked, and still used.
- Of two readings of a cow's measure from the same moment, the worse counts.
- If a cow has no sample of a measure, the latest tank result stands in. If there's none of those
  either, the forecast is refused, unless all her milk is marked.
- A suggested list has five cows at most, unless the caller says otherwise.
- A cow may be diverted for a measure that she was never sampled for, if she has a sample of another.
  Her value is then the last tank's, marked "(no sample)".
- A diversion's cost has no limit. A list may pour away 500 L to leave 0.1 L, and one cow with much
  milk is preferred to two with little.
- If the search runs out of steps, it says so and stops, without trying longer lists.
- Each better band gets at most one list. A list that reaches two bands is given for the better one.
  Lists are judged on the next collection alone, and not on what the lost milk is worth.
- An empty tank has no band. Nor does one whose averages meet none of the buyer's bands.
- These are refused: two milkings of a cow at one time since the last collection, two collections at
  one time, a collection of 0 litres, a result of 0, and a number with more decimals than we keep
  (three for litres, two for percentages and none for cells).
- So are a record of over a million litres, over 100% or over a billion cells per mL.
- A file needn't end with a line break, so one that's cut off in its last number is believed.
- Terms are refused if they have an unknown field, no band, two bands with one name, or a band that
  could never be given because an earlier one takes all its tanks.
- A cow's name is matched exactly, apart from any kind of space around it in a file. So 012 isn't 12.
- A sample whose name has no milking goes into no estimate. Unless it's stale, the name gets a warning,
  even if all the sample's results are blank. Any milking counts, even a marked or collected one.
- There's a warning if the whole herd's latest milking is over 12 hours before the forecast. Any
  milking counts, even one that's marked, collected or of 0 litres. With none, there's no such warning.
- Warnings end the report, even with `--divert` or an empty tank. The one for old milkings is first.
  Then come those about releases, by cow, with her unmarked milking before her marked one. Next are
  missed marks, by time and then by cow, then late results for fat, protein and cells, and then unknown
  names, by cow. Those about a plan's rates come last, together by cow.
- One milking may get two kinds of warning.
- Cows are listed with shorter names first, and then by character code, so Jet is before bertha. A
  name's length is counted in bytes, so an accented letter counts as more than one.
- The report gives every time in UTC.

### When planning
- The next collection must be after the forecast's time, by 7 days (168 hours) at most.
- A cow's recent milkings are those of the 72 hours up to the forecast, both ends included, even marked
  or collected ones. An unmarked one of 0 litres is a failed visit, and isn't among them.
- Two recent milkings of a cow at one time are refused. Since the last collection, a failed visit at
  the time of another of her milkings is refused too, as it is without a plan.
- Nothing is expected of a cow with no recent milking, and she gets no warning for that. Nothing is
  expected if her latest is over 24 hours old, and then she gets a warning.
- Otherwise, if her recent milkings span under 6 hours, their total is taken as 12 hours' milk. That
  gets a warning, even if her milk is marked or rounds to 0 L.
- Otherwise, her rate is the litres of all but the earliest, over the time from earliest to latest.
- She's expected to give her rate times the time to the collection, rounded once to 0.1 L, with halves
  going up. If that's over a million litres once it's rounded, it's refused, even if it's marked.
- Her expected milk is marked if her latest recent milking is, even one of 0 litres. That's all of it,
  unless I release her.
- Straight after the "Expected" line, the report names each cow with over 0 L of marked expected milk,
  with those litres. With no such cow, there's no line. It isn't a warning, and `--divert` doesn't
  change it.
- What's in the tank is graded together with the expected milk, and both count in its volume.
- A cow with over 0 L of unmarked expected milk is estimated like one with milk in the tank. Staleness
  goes by the forecast's time.
- A diversion takes all of a cow's expected milk. `--divert` accepts a cow with over 0 L expected or a
  milking since the last collection. If nothing is expected of her, it diverts nothing.
- Only a sampled cow with over 0 L of unmarked expected milk is suggested. The fewest cows are
  preferred, and then the least expected milk. A list may take it all if the tank already has milk.

### When I release a cow
- If her expected milk is marked, her rate times the time to the collection is released, even if the
  rate is a guess. That time starts at the release or the forecast, whichever is later. The volume is
  rounded to 0.1 L, with halves going up, and the rest of her expected total stays marked.
- Nothing is released if the release is at or after the collection, or her expected milk isn't marked.
- Released milk is unmarked expected milk, for estimates, lists and `--divert`. So with over 0 L of it,
  a plan is refused if neither a sample nor a tank result gives one of her measures.
- Her last recent milking before her release gets a warning if it's unmarked. Her latest recent
  milking gets one if it's marked and after her release, which is still accepted. Both hold even if
  the milking has been collected, or nothing is expected of her. One at the very time of the release
  is neither before nor after it.
- A release changes no milking's mark, and no other warning.
- In `--release COW=TIME`, the name is all that comes before the last `=`, spaces included.
- The command refuses a release without `--next-collection`, one that isn't a name and a time, and a
  cow that's released twice, even for the same time.
- The command refuses a release for any name that `--divert` would refuse.
- The library takes one time for each cow. It ignores a release without a plan, or for a name with
  no recent milking.
