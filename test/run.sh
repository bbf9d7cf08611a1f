#!/bin/sh
# Refreshes a real file with the built program, $PROGRAM. It runs in an empty folder.
set -eu
project=$(dirname "$0")/..

printf 'city,month,sales\nA,2026-11,1250\n' > results.csv
printf 'Sales were <fig total month=2026-11>$1,000</fig>.' > note.md
"$PROGRAM" note.md results.csv "$project/words/en.txt"
printf 'Sales were <fig total month=2026-11>$1,250</fig>.' | cmp - note.md
