#!/bin/sh
# Draws 20,000 items that have every possible membership of 8 groups. It runs in an empty folder.
set -eu

awk 'BEGIN {
  for (item = 0; item < 20000; item++) {
    print ": Feature " item
    for (group = 0; group < 8; group++) {
      if (int(item / 2 ^ group) % 2) print "Plan " group ": Feature " item
    }
  }
}' > large.txt

"$PROGRAM" large.txt -o large.svg
test "$(grep -c "class='item'" large.svg)" = 20000
test "$(grep -o '>Feature [0-9]*<' large.svg | sort -u | wc -l)" -eq 20000
test "$(grep -o '>Plan [0-9]<' large.svg | sort -u | wc -l)" -eq 8
