#!/bin/sh
# Tests the built program, $PROGRAM. It runs in an empty folder.
set -eu

printf 'Free: Boards\nPro: Boards, Timeline\n' > plans.txt
"$PROGRAM" plans.txt -o saved.svg
"$PROGRAM" < plans.txt > printed.svg
cmp saved.svg printed.svg
grep -q '>Timeline<' saved.svg

code=0
echo 'no colon' | "$PROGRAM" > out 2> err || code=$?
test "$code" = 1
test ! -s out
grep -q 'line 1: expected' err

# Standard input may be a file or a pipe. overwrite.sh tries outputs that already exist.
"$PROGRAM" -o from-file.svg < plans.txt
cat plans.txt | "$PROGRAM" -o from-pipe.svg
cmp saved.svg from-file.svg
cmp saved.svg from-pipe.svg

"$PROGRAM" --help | grep -q usage
