# Notes

## Open questions about the spec
1. **Which milk is in "the next tank"?** We take the milkings after the last collection, up to the
   time of the forecast, and invent none. A diversion covers all of a cow's milkings in that period.
   Milk that's already mixed can't be taken out, so to plan ahead, give the milkings that you expect
   and the time of the coming collection.
2. **Does marked milk ever reach the tank?** We take it that the robot obeys the mark, so marked milk
   always counts as diverted. The records can't say that it went into the tank by mistake.
3. **What is each measure's averaging rule?** The spec names none, so the buyer's terms give one for
   each measure: arithmetic, weighted by volume or geometric, over a number of collections.
4. **When is a sample stale, and what then?** After 42 days, the longest usual gap in milk recording,
   unless the caller says otherwise. It's marked and still used, since it's the best that we know.
5. **How short is "a short list"?** Five cows at most, unless the caller says otherwise.

## Rules that must always hold
1. Milk that I marked for withholding is never in the tank that's graded.
2. The tank and the diverted milk add up exactly to what was milked.
3. If I divert the cows that are suggested, the recalculated tank reaches the stated band on fat,
   protein and cell count, and that band is better than the one I'd get anyway.
4. I'm told the best band whose limits my rolling averages all meet, and never one that they miss.
5. Each measure is averaged by the buyer's rule for it, over the latest collections.
6. An estimate that rests on an old sample, or on none, is always marked.
