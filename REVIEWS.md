# Reviews

## 2027-01-09, at 317e1ec

One bug was found, in README.md's example for the library. No volume, band or list was wrong.

### What was tried
- 16,000 drawn farms went through the built command, with and without plans and releases, and matched
  an exact model that was written for this review. They had ties, extreme values, crossing bands and
  times on the edge of each rule. Their 6,900 lists were compared with every other list, and
  recalculated with `--divert`. The model left out the warnings, which are proved.
- About 100 odd files and options: Dutch CSV, odd names, numbers and times, and files that were
  repeated, swapped, empty, cut short or linked. None made it panic.
- Herds of 60 to 5,000 varied cows, where no search for five cows was cut short. A million milkings
  with 5,000 releases took a second.
- The library, from another program.

### Bug: README.md's example for the library doesn't compile
- **Input:** make a program with `stet new caller tool empty`, and add the library with
  `stet add DIR farm/tankbands`. Put the example under "Use it as a library" in src/main.stet, with
  `fn main() {}`, and run `stet build`.
- **Right answer:** it builds, and `print_advice` prints each warning. It's README.md's only example
  of calling the library.
- **What it did:** the build fails with "not-printable: A `farm/tankbands.…` can't be interpolated",
  at `Console.print("Check the records: {warning}")`. Without that `{warning}`, the example runs.

### For the owner to decide
These follow the written rules, but could hurt a farmer. The worst come first. Unless it says
otherwise, each starts from README.md's plan on the demo, and the report gives no warning.

1. **One missed mark puts all of a treated cow's expected milk in the tank,** even if `--release` says
   that she's still withheld. Add the milking `Geertje,2027-01-07T04:00:00+01:00,9,no`, and
   `--release Geertje=2027-01-10T17:00:00+01:00`. Those 9 L and her expected 21.4 L count as in the
   tank, three days before her withholding ends. Should an unmarked milking between a mark and her
   release get a warning?
2. **An old release overrides newer marks.** With `--release Geertje=2026-12-01T00:00:00Z`, all her
   expected 20.9 L counts as in the tank, though both her milkings of 6 January are marked. This is
   the open question in NOTES.md. Should it be refused, or get a warning?
3. **A milkings file that's out of date leaves milk out, so a list can miss its band.** Milk from
   between the file's end and the forecast is neither milked nor expected. With
   `--at 2027-01-07T17:00:00+01:00` and Standard's `max_cells` at 245, Bertha is said to reach
   Standard, with 244. Add the same 18 milkings for 7 January, before 17:00, and diverting her gives
   248 and Reduced. A warning comes only after 24 hours, and goes again after 72: planned on 10
   January for the 11th, the demo expects 0 L and still gives a band. Should it warn when the whole
   file ends well before the forecast?
4. **A gap in a cow's records can hide the need to divert.** Add just
   `Bertha,2027-01-04T06:16:00+01:00,12.4,no`. Her expected milk falls from 25.7 L to 9.8 L, and the
   likely band goes from Reduced to Standard. Should a long gap get a warning?
5. **A slip in a file can give a better band.** With collections.csv cut off at `26` for `265`, it says
   Premium. Without that file's last line, it says Standard. With `max_cells` written per mL, as
   200000, 250000 and 400000, it says Premium. Should it ask for a final line break, or warn of
   unlikely values?
6. **The library ignores a misspelled release.** Released at 11:00 as `geertje`, the advice is Bertha
   alone, where Bertha and Geertje are needed. Should it fail, as the command does?
7. **Lists without a plan can't be followed, and only README.md says so.** Without
   `--next-collection`, the report says "To reach Premium, divert 2 cows", though their milk is
   already mixed in. The plan finds no list for Premium. Should the report say so?
8. **A list can pour away milk for little or nothing.** Without a plan, and with only 500 L from
   Bertha and 0.1 L from Anna, it diverts the 500 L. And a cow may be diverted for a measure that she
   was never sampled for. Take out Bertha's cell counts, and set Dirkje's to 72, the last tank's to 900
   and Standard's limit to 305: she's suggested, with "900 (no sample)". Should either be ruled out?
9. **A search among cows that are alike gives up,** and says so. Take 105 cows with equal milk, 60 at
   1150 cells and 45 at 1100, and a limit of 1127 on the tank alone. It's cut short in under a second,
   or in 32 s if fat and protein are geometric means of 600 collections. No real farm is likely to
   meet this.

## 2027-01-09, again, at aec1df3

One small bug was found, in the order of names. No volume, band or list broke the written rules.

### What was tried
This looked where the review above didn't.
- Long lists: on 500 farms of 14 cows, lists of 2 to 13 cows were the best of all possible lists.
- 3,240 plans for lifelike herds of 60 to 1,000, with limits close to their averages. No search for
  5 or 10 cows was cut short. For 20 cows, 13 of 480 were, and said so. None took half a second.
- About 100 more odd inputs: the limits of the numeric options, years 0 and 9999, thousands
  separators, repeated columns and keys, stray quotes, and control characters in names. Also input
  from pipes, and a full disk. None made it panic.
- The library, with records and terms built by hand, extreme times, and each of its four errors.
- A farmer's next day: following a list, and then planning again.

### Bug: a name with an accent is listed as if it were longer
- **Input:** README.md's plan on the demo, with Ida renamed `Zoë` and Els renamed `Elsa`. The ë is
  one character, U+00EB.
- **Right answer:** "Cows to sample" has Zoë before Elsa, since NOTES.md puts shorter names first.
- **What it did:** Elsa comes first, though spelled `Zoe` she comes before Elsa. Warnings about the
  two names are in the same wrong order.

### For the owner to decide
These are new, and follow the written rules. The worst come first. Each starts from README.md's plan
on the demo, and the report gives no warning.

1. **Following a list can make the next plan too hopeful.** The only way to record diverted milk is
   to mark it, and a plan takes that mark for a treatment that goes on. Repeat the 18 milkings for
   7 January, with Bertha's marked, and add the collection
   `2027-01-08T05:00:00+01:00,459,4.41,3.53,280`. A plan from then to the 9th says Standard, and never
   names Bertha. But it counts on her staying out: put her back with `--release`, and it's Reduced.
   Should the report name the cows that it expects to be kept out?
2. **A visit that almost fails counts as a whole milking.** Add
   `Bertha,2027-01-07T04:50:00+01:00,0.1,no`. Her expected milk falls from 25.7 L to 12.7 L, and the
   report says Standard with no list. With 0 L, it says Reduced and to divert her. A longer history
   would soften that, but not this: `Geertje,2027-01-06T18:15:00+01:00,0.1,no`, four minutes after a
   marked milking, puts all her expected milk in the tank. Should a tiny yield be a failed visit?
3. **Copies of a record count twice if their times differ at all,** as when two exports are joined.
   Repeat the milkings 20 seconds later: 508.2 L is milked, and 825.1 L is expected for 271.1 L.
   Repeat the last collection a minute later, and the list for Standard is lost. Should records that
   are so close get a warning?
4. **One wrong date can give a better band.** Type 2026 for 2027 in Bertha's latest sample, or in the
   last collection, and it says Standard with no list. Date that collection at 19:00 for 05:00, and
   Bertha and Dirkje are said to reach Premium, with 186, where they give 231. Results are never too
   old, either: with just `2020-01-06T05:00:00+01:00,251,4.40,3.51,65`, it says Premium. Should the
   report give the dates of the results that it averages?
5. **Two ditto marks swallow a record.** Give samples.csv a `note` column, and type a bare `"` in it
   on both of Bertha's lines. That's valid CSV for one cell of two lines, so her 1850 is lost, and it
   says Standard with no list. Should a line break in a cell get a warning?
