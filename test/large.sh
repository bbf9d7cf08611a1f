#!/bin/sh
# Refreshes 300 tags from ten years of results for 500 cities, which is far beyond a real month's.
set -eu

awk 'BEGIN {
  print "city,month,revenue"
  for (city = 1; city <= 500; city++)
    for (month = 0; month < 120; month++)
      printf "City %d,%d-%02d,%d.25\n", city, 2017 + month / 12, 1 + month % 12, 1000 * city + month
}' > results.csv

{
  echo '<fig defaults month=2026-01..2026-12></fig>'
  for _ in $(seq 100); do
    echo '<fig total>$1</fig> <fig direction>fell</fig> <fig cities by=growth among=up></fig>'
  done
} > note.md

"$PROGRAM" note.md results.csv "$(dirname "$0")/../words/en.txt" > report
test "$(sed 's/<[^>]*>//g' note.md | grep -cxF '$1,503,682,500 rose City 1')" = 100

# Then 300 tags for ratios and shares. Every city makes the same profit, so the smallest has the best margin.
awk '{ print $0 "," (NR == 1 ? "profit" : 500) }' results.csv > profits.csv
cat "$(dirname "$0")/../words/en.txt" "$(dirname "$0")/../example/ratios.txt" > words.txt
{
  echo '<fig defaults month=2026-01..2026-12 measure=margin></fig>'
  for _ in $(seq 100); do
    echo '<fig total>1.0000%</fig> <fig cities></fig> <fig cities share measure=revenue by=change among=down></fig>'
  done
} > note.md

"$PROGRAM" note.md profits.csv words.txt > report
test "$(sed 's/<[^>]*>//g' note.md | grep -cxF '0.1995% City 1 City 500')" = 100

# Then 20,000 figures in markup, each after the wrong article, and megabytes of marks that never close.
awk 'BEGIN {
  print "<fig defaults month=2026-12></fig>"
  for (n = 0; n < 20000; n++) print "> An **<fig total city=\"City 1\">$1</fig>** [well-known](x) sum &amp; more"
  for (n = 0; n < 200000; n++) print "a<b ]( <!--"
  print "<fig total city=\"City 1\">$1</fig>"
}' > note.md

code=0
"$PROGRAM" note.md results.csv words.txt > report || code=$?
test "$code" = 1
test "$(tail -n 1 report)" = '20001 updated, 20000 flagged'
