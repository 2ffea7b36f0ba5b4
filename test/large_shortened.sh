#!/bin/sh
# Shortens 20,000 names, of which half start alike and have to stay whole, and compares the picture
# with that of a list that was shortened by hand. It runs in an empty folder.
set -eu

awk 'BEGIN {
  for (item = 10000; item < 20000; item++) {
    plan = "Plan " item % 3 ": "
    print plan item " scheduled reminders, Storage of " item " GB" > "long.txt"
    print plan item " sch…, Storage of " item " GB" > "short.txt"
  }
}'

"$PROGRAM" long.txt --shorten 10 > long.svg
"$PROGRAM" short.txt > short.svg
cmp long.svg short.svg
test "$(grep -c "class='item'" long.svg)" = 20000
