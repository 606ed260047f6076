#!/bin/sh
# Runs README.md's plan as it's written, with the built program, $PROGRAM, as tmp/main. It runs in an
# empty folder.
set -eu

project=$(cd "$(dirname "$0")/.." && pwd)
cp -R "$project"/demo .
mkdir tmp
ln -s "$PROGRAM" tmp/main

# Prints README.md's block of this language.
block() {
  sed -n "/^\`\`\`$1\$/,/^\`\`\`\$/p" "$project"/README.md | grep -v '^```'
}

block sh | grep -vx 'stet build' > plan
block text > expected
sh plan > out
diff expected out
