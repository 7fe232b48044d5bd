#!/bin/sh
# Tests the output and exit codes of the built program, $PROGRAM. It runs in an empty folder.
set -eu

# Runs a command, saves what it prints in the files out and err, and checks its exit code.
expect_exit() {
  expected_code=$1
  shift
  code=0
  "$@" > out 2> err || code=$?
  if [ "$code" != "$expected_code" ]; then
    echo "$*: expected exit code $expected_code, but got $code: $(cat err)"
    exit 1
  fi
}

expect_text() {
  grep -qF -- "$2" "$1" || { echo "expected '$2' in $1, but got: $(cat "$1")"; exit 1; }
}

mkdir station
printf 'night 2027-01-08\nmade 2 batches curd\n' > friday
expect_exit 2 "$PROGRAM" -k station night friday
expect_text err 'no such file or folder'

printf 'recipe curd\nbatch 600 g\nkeeps 2 days\ndessert tart\n100 g curd\n' > station/recipes.txt
expect_exit 0 "$PROGRAM" -k station night friday
expect_exit 1 "$PROGRAM" -k station night < friday
expect_text err 'has been entered already'

cd station
expect_exit 0 "$PROGRAM" tubs
expect_text out '#1  curd  1,200 g  made Fri 8 Jan  use by Sat 9 Jan'

printf 'night 2027-01-08\nbooked 2027-01-09 13 tart\n' > late
expect_exit 0 "$PROGRAM" night --more late
expect_text out '1. curd, 1 batch (600 g)'

# Both ends of this pipe use the kitchen, and mustn't wait for each other.
"$PROGRAM" sheet | expect_exit 0 "$PROGRAM" night
expect_text out '#2  curd  500 g  use by today'

rm recipes.txt
expect_exit 0 "$PROGRAM" tubs
expect_text out '#2  curd  500 g'

expect_exit 0 "$PROGRAM" --help
expect_text out usage
