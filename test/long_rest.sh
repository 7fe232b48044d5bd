#!/bin/sh
# Runs the example's kitchen with a vanilla extract that rests for months, and runs out before more
# is ready. A list takes about a second, and the limit leaves room for a slow, busy machine.
set -eu

example=$(dirname "$0")/../example
pastry() { timeout 20 "$PROGRAM" "$@" || { echo "pastry $* failed or took too long" >&2; exit 1; }; }

# Takes the nights that the extract rests, and the number of tarts that call for it.
write_recipes() {
  awk '{ print } /30 g starch/ { print "5 g vanilla extract" }' "$example/recipes.txt"
  printf 'usual %s\n' 'monday closed' 'tuesday 20 covers' 'wednesday 20 covers' \
    'thursday 30 covers' 'friday 50 covers' 'saturday 60 covers' 'sunday 40 covers'
  printf 'recipe vanilla extract\nbatch 500 g\nrests %s days\nkeeps 730 days\n' "$1"
  for tart in $(seq 0 $(($2 - 1))); do
    printf 'dessert tart %s\nsells 8%%\n45 g sweet dough\n60 g pastry cream\n' "$tart"
    echo '15 g chocolate sauce'
  done
}

# Takes the lines that put the extract on record.
write_friday() { awk -v found="$1" '/^tossed/ { print found } { print }' "$example/friday.txt"; }

# Checks the first and the last day that the extract is short.
expect_short() {
  days=$(grep 'no more vanilla extract' list | sed -n '1p;$p' | awk '{ printf "%s %s ", $2, $3 }')
  [ "$days" = "$1 $2 " ] || { echo "expected a shortage from $1 to $2, but got: $days"; exit 1; }
}

write_recipes 180 8 > recipes.txt
write_friday 'found 2000 g vanilla extract, made 2026-01-01' | pastry night > list
expect_short '7 May' '7 Jul'
pastry plan > list
expect_short '7 May' '7 Jul'
pastry sheet > sheet
diff sheet - <<END
night 2027-01-09
# This is what was planned. Change it to what happened, and add any new bookings.
thawed #2
made 3 batches sweet dough
made 1 batch vanilla extract
made 1 batch praline diplomat, from #9, from #5
made 2 batches lemon curd
served 6 millefeuille
served 9 lemon tart
served 1 tart 0
END
