#!/bin/sh
# Runs a kitchen far larger than a real station for two weeks, following each day's list: 150
# recipes nested five deep, 30 desserts of six components, and a year of reservations.
set -eu

awk 'BEGIN {
  print "pantry sugar\nrecipe soaked fruit\nbatch 1 kg\nrests 90 days\nkeeps 365 days"
  print "dessert fruit cake\n50 g soaked fruit"
  for (r = 0; r < 150; r++) {
    print "recipe r" r "\nbatch " 400 + r % 7 * 300 " g\n50 g sugar"
    if (r % 4 == 1) print "keeps 4 days\ninherits dates"
    else print "keeps " 2 + r % 5 " days\nrests " (r % 7 < 3) " nights"
    if (r % 4 == 0) print "freezes 30 days\nthaws overnight"
    if (r >= 30) print "90 g r" r - 30
    if (r >= 41) print "40 g r" r - 41
  }
  for (d = 0; d < 30; d++) {
    print "dessert d" d "\nsells " 3 + d % 5 "%"
    for (part = 0; part < 6; part++) print "30 g r" (d * 5 + part * 27) % 150
  }
  print "recipe dough\nbatch 1 kg\nrests 7 nights\nkeeps 9 days\nfreezes 30 days\nthaws overnight"
  print "recipe shells\nbatch 200 g\nkeeps 5 days\n200 g dough\ndessert tart\n20 g shells"
}' > recipes.txt

awk 'BEGIN {
  print "night 2026-12-31\nbooked 2027-04-15 30 fruit cake"
  print "found 300 g dough, made 2026-12-24\nfound 300 g dough, made 2026-12-19, frozen 2026-12-23"
  print "booked 2027-01-05 20 tart"
  for (r = 0; r < 150; r++) {
    print "found 300 g r" r ", made 2026-12-31, use by 2027-01-03"
    if (r % 4 == 0) for (n = 0; n < 10; n++) print "found 200 g r" r ", made 2026-12-29, frozen 2026-12-30"
  }
  for (month = 1; month <= 12; month++)
    for (day = 1; day <= 28; day++) printf "booked 2027-%02d-%02d %d covers\n", month, day, 100 + day * 5
}' > first

"$PROGRAM" night first > list
grep -q '^SHORT' list

# The tarts need the exact search, and get it though all the other shortages come before them.
if grep 'tart .* only' list; then exit 1; fi

for _ in $(seq 14); do
  "$PROGRAM" sheet > entry
  "$PROGRAM" night entry > list
done

# By now there has been time to make everything from scratch.
grep -q '^MORNING LIST for Fri 15 Jan 2027' list
grep -q '[0-9]\. soaked fruit, 2 batches' list
if grep -A 5 '^SHORT' list; then exit 1; fi

# The same kitchen then takes on a usual week, and shuts for twelve days.
cat >> recipes.txt <<END
usual monday 250 covers
usual wednesday 250 covers
usual friday 300 covers
usual sunday closed
END

awk 'BEGIN {
  print "night 2027-01-14"
  for (day = 17; day <= 28; day++) print "booked 2027-01-" day " 0 covers\nexpect 2027-01-" day " closed"
}' > holiday

"$PROGRAM" night --more holiday > list
grep -q 'Fri 29 Jan .* only 0 of .* (0 booked)' list
if grep -E '(1[7-9]|2[0-8]) Jan +(make|thaw)' list; then exit 1; fi

for _ in 1 2; do
  "$PROGRAM" sheet > entry
  "$PROGRAM" night entry > list
done

grep -q '^MORNING LIST for Fri 29 Jan 2027' list
"$PROGRAM" week > week
grep -q 'Tue 28 Dec  240 covers (240 booked)$' week
