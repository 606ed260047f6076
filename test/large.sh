#!/bin/sh
# Runs the built program, $PROGRAM, on 5,000 cows with over a million milkings and two years of
# collections. It runs in an empty folder.
set -eu

# Every thousandth cow has a very high cell count, and cow 7's milk is marked. The others' fat and
# protein pull against each other, which makes a band that asks for more of both hard to search for.
awk 'BEGIN {
  print "cow,time,litres,withhold" > "milkings.csv"
  print "cow,time,fat,protein,cells" > "samples.csv"
  print "time,litres,fat,protein,cells" > "collections.csv"
  for (cow = 1; cow <= 5000; cow++) {
    lean = (cow * 37) % 201 - 100
    printf "%d,2026-12-20T00:00:00Z,%.2f,%.2f,%d\n",
      cow, (440 + lean) / 100, (350 - lean) / 100, (cow % 1000 ? 100 : 20100) > "samples.csv"
    for (month = 10; month <= 12; month++)
      for (day = 1; day <= 28; day++)
        for (hour = 4; hour < 24; hour += 8)
          printf "%d,2026-%d-%02dT%02d:00:00Z,10.001,%s\n",
            cow, month, day, hour, (cow == 7 ? "yes" : "no") > "milkings.csv"
  }
  for (year = 2025; year <= 2026; year++)
    for (month = 1; month <= 12; month++)
      for (day = 1; day <= 26; day++)
        printf "%d-%02d-%02dT00:00:00Z,450000,4.40,3.50,100\n", year, month, day > "collections.csv"
}'

cat > terms.json <<'END'
{
  "averaging": {
    "fat": {"average": "volume_weighted", "collections": 1},
    "protein": {"average": "geometric", "collections": 600},
    "cells": {"average": "arithmetic", "collections": 1}
  },
  "bands": [{"name": "Premium", "min_fat": 4.40, "min_protein": 3.50, "max_cells": 100}]
}
END

forecast() {
  "$PROGRAM" --milkings milkings.csv --samples samples.csv --collections collections.csv \
    --terms terms.json --at 2026-12-29T00:00:00Z "$@" > out
}

expect_text() {
  grep -qF -- "$1" out || { echo "expected '$1', but got: $(head -n 40 out)"; exit 1; }
}

forecast
expect_text 'Milked 450045 L: 449954.991 L in the tank and 90.009 L diverted'
expect_text 'Likely band: none'
expect_text 'To reach Premium, divert 5 cows (450.045 L):'

# Diverting the cows that were listed gives the band that was stated.
forecast $(awk '$3 == "L" { print "--divert", $1 }' out)
expect_text 'Likely band: Premium'

# A plan can't take out what the five have already given, so they only reach an easier limit.
cp terms.json strict.json
forecast --next-collection 2027-01-05T00:00:00Z
expect_text 'Expected 1050000 L: 1049790 L in the tank and 210 L diverted'
expect_text 'Expected to stay out, because marked: 7 (210 L)'
expect_text 'No list of up to 5 sampled cows reaches a better band.'

sed 's/"max_cells": 100/"max_cells": 106/' strict.json > terms.json
forecast --next-collection 2027-01-05T00:00:00Z
expect_text 'To reach Premium, divert 5 cows from now on (1050 L):'
forecast --next-collection 2027-01-05T00:00:00Z $(awk '$3 == "L" { print "--divert", $1 }' out)
expect_text 'Likely band: Premium'

# Every cow is released for the last day. Only cow 7's milk was marked, and the list still holds.
releases=$(awk 'BEGIN { for (cow = 1; cow <= 5000; cow++) print "--release", cow "=2027-01-04T00:00:00Z" }')
forecast --next-collection 2027-01-05T00:00:00Z $releases
expect_text 'Expected 1050000 L: 1049820 L in the tank and 180 L diverted, of which 180 L is marked'
expect_text 'Expected to stay out, because marked: 7 (180 L)'
[ "$(grep -c 'before her release' out)" = 4999 ] || { echo 'wrong count of releases'; exit 1; }
forecast --next-collection 2027-01-05T00:00:00Z $releases $(awk '$3 == "L" { print "--divert", $1 }' out)
expect_text 'Likely band: Premium'
mv strict.json terms.json

# No list can raise both fat and protein. The search can't tell, so it has to stop and say so.
sed 's/600/1/; s/4.40/4.41/; s/3.50/3.51/' terms.json > harder.json
mv harder.json terms.json
forecast --max-cows 5000
expect_text 'The search was cut short'

# One cow is milked every second since the last collection, and every other milking is marked. That
# would take minutes if each unmarked one were compared with all her marks.
awk 'BEGIN {
  print "cow,time,litres,withhold"
  for (second = 250001; second >= 1; second--)
    printf "1,2026-12-%02dT%02d:%02d:%02dZ,1,%s\n", 26 + int(second / 86400),
      int(second / 3600) % 24, int(second / 60) % 60, second % 60, (second % 2 ? "yes" : "no")
}' > milkings.csv
forecast
[ "$(grep -c 'between marked ones' out)" = 125000 ] || { echo 'wrong count of marks'; exit 1; }
[ "$(grep -c 'but no milking' out)" = 4999 ] || { echo 'wrong count of unknown cows'; exit 1; }

# Her rate comes from all of those milkings, and her latest is marked.
forecast --next-collection 2026-12-30T00:00:00Z
expect_text 'Expected 86400 L: 0 L in the tank and 86400 L diverted'
forecast --next-collection 2026-12-30T00:00:00Z --release 1=2026-12-29T18:00:00Z
expect_text 'Expected 86400 L: 21600 L in the tank and 64800 L diverted'

# A release in the middle of them gets one warning of each kind.
forecast --next-collection 2026-12-30T00:00:00Z --release 1=2026-12-27T00:00:01Z
expect_text '1 has an unmarked milking at 2026-12-27T00:00:00Z (1 L), before her release.'
expect_text '1 was still marked at 2026-12-28T21:26:41Z, after her release.'
[ "$(grep -c 'her release' out)" = 2 ] || { echo 'wrong count of releases'; exit 1; }
