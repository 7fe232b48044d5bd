#!/bin/sh
# Runs the example's kitchen with a vanilla extract that rests for months, and runs out before more
# is ready. A list takes a few seconds at most, and the limit leaves room for a slow, busy machine.
set -eu

example=$(dirname "$0")/../example
pastry() { timeout 40 "$PROGRAM" "$@" || { echo "pastry $* failed or took too long" >&2; exit 1; }; }

# Takes the nights that the extract rests, and the number of tarts that call for it.
write_recipes() {
  awk '{ print } /30 g starch/ { print "5 g vanilla extract" }' "$example/recipes.txt"
  printf 'usual %s\n' 'monday closed' 'tuesday 20 covers' 'wednesday 20 covers' \
    'thursday 30 covers' 'friday 50 covers' 'saturday 60 covers' 'sunday 40 covers'
  printf 'recipe vanilla extract\nbatch 500 g\nrests %s days\nkeeps 730 days\n' "$1"
  for tart in $(seq 0 $(($2 - 1))); do
    printf 'dessert tart %s\nsells 8%%\n45 g sweet dough\n60 g pastry cream\n' "$tart"
    echo '15 g chocolate sauce'
  done
}

# Takes the lines that put the extract on record.
write_friday() { awk -v found="$1" '/^tossed/ { print found } { print }' "$example/friday.txt"; }

# Checks the first and the last day that the extract is short.
expect_short() {
  days=$(grep 'no more vanilla extract' list | sed -n '1p;$p' | awk '{ printf "%s %s ", $2, $3 }')
  [ "$days" = "$1 $2 " ] || { echo "expected a shortage from $1 to $2, but got: $days"; exit 1; }
}

write_recipes 180 8 > recipes.txt
write_friday 'found 2000 g vanilla extract, made 2026-01-01' | pastry night > list
expect_short '7 May' '7 Jul'
pastry plan > list
expect_short '7 May' '7 Jul'
pastry sheet > sheet
diff sheet - <<END
night 2027-01-09
# This is what was planned. Change it to what happened, and add any new bookings.
thawed #2
made 3 batches sweet dough
made 1 batch vanilla extract
made 1 batch praline diplomat, from #9, from #5
made 2 batches lemon curd
served 6 millefeuille
served 9 lemon tart
served 1 tart 0
END

# However the kitchen comes to be out of extract, the list is quick, and warns of at least 30
# days, up to the day before more is ready.
expect_warnings() {
  rm kitchen.json
  pastry night > list
  awk -v last="$1" '/tart 7 .* no more vanilla extract/ { day = $2 " " $3; count++ }
    END { exit !(day == last && count >= 30) }' list || { echo "no warnings up to $1"; exit 1; }
}

# Books covers on every so many of the year's days, apart from its Mondays.
write_bookings() {
  awk -v step="$1" 'BEGIN {
    split("31 28 31 30 31 30 31 31 30 31 30 31", days)
    for (month = 1; month <= 12; month++) for (day = 1; day <= days[month]; day++)
      if (++n > 14 && n % 7 != 4 && n % step == 0) printf "booked 2027-%02d-%02d 10 covers\n", month, day
  }'
}

old_stock='vanilla extract, made 2026-01-01'

write_recipes 365 8 > recipes.txt
write_friday "found 4000 g $old_stock" | expect_warnings '8 Jan'

write_recipes 180 24 > recipes.txt
write_friday "found 5000 g $old_stock" | expect_warnings '7 Jul'

write_recipes 180 8 > recipes.txt
write_friday "found 100 g $old_stock" | expect_warnings '7 Jul'
write_friday 'found 5000 g vanilla extract, made 2025-05-01' | expect_warnings '7 Jul'
for step in 1 7; do
  { write_friday "found 2000 g $old_stock"; write_bookings $step; } | expect_warnings '7 Jul'
done

# The kitchen never closes.
write_recipes 180 8 | sed 's/monday closed/monday 20 covers/' > recipes.txt
write_friday "found 2000 g $old_stock" | expect_warnings '7 Jul'

# The extract goes in by way of a syrup, which could be made on any of many days.
write_recipes 180 8 | sed 's/^5 g vanilla extract/20 g syrup/' > recipes.txt
printf 'recipe syrup\nbatch 400 g\nkeeps 60 days\n100 g vanilla extract\n' >> recipes.txt
write_friday "found 2000 g $old_stock\nmade 1 batch syrup" | expect_warnings '7 Jul'
