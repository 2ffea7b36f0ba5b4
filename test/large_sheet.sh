#!/bin/sh
# Draws a sheet of 20,000 rows and 8 plans, whole and in part, and compares each picture with that of
# the same list. It runs in an empty folder.
set -eu

awk 'BEGIN {
  printf "Feature" > "large.csv"
  for (plan = 0; plan < 8; plan++) printf ",Plan %d", plan > "large.csv"
  for (row = 0; row < 20000; row++) {
    printf "\r\n\"Feature\n%d\"", row > "large.csv"
    print ": Feature " row > "large.txt"
    for (plan = 0; plan < 8; plan++) {
      has = int(row / 2 ^ plan) % 2
      printf ",%d", has > "large.csv"
      if (has) print "Plan " plan ": Feature " row > "large.txt"
    }
  }
}'

compare() {
  count=$1
  shift
  "$PROGRAM" --sheet --yes 1 --no 0 large.csv --effort 0 "$@" > sheet.svg
  "$PROGRAM" large.txt --effort 0 "$@" > list.svg
  cmp sheet.svg list.svg
  test "$(grep -c "class='item'" sheet.svg)" = "$count"
}

compare 20000
compare 17500 --only 'Plan 4' --only 'Plan 0' --only 'Plan 2'
