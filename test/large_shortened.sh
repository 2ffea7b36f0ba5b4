#!/bin/sh
# Shortens 20,000 names, with and without values, of which half start alike and have to stay whole. It
# compares the picture with that of a list that was shortened by hand, and runs in an empty folder.
set -eu

awk 'BEGIN {
  for (item = 10000; item < 20000; item++) {
    plan = "Plan " item % 3 ": "
    value = item % 2 ? ": " item " per month" : ""
    print plan item " scheduled reminders" value ", Storage of " item " GB" value > "long.txt"
    print plan item " sch…" value ", Storage of " item " GB" value > "short.txt"
  }
}'

"$PROGRAM" long.txt --shorten 10 > long.svg
"$PROGRAM" short.txt > short.svg
cmp long.svg short.svg
test "$(grep -c "class='item'" long.svg)" = 20000
