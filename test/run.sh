#!/bin/sh
# Tests the built program, $PROGRAM. It runs in an empty folder.
set -eu

printf 'Free: Boards\nPro: Boards, Timeline\n' > plans.txt
"$PROGRAM" plans.txt -o saved.svg
"$PROGRAM" < plans.txt > printed.svg
cmp saved.svg printed.svg
grep -q '>Timeline<' saved.svg

code=0
echo 'no colon' | "$PROGRAM" > out 2> err || code=$?
test "$code" = 1
test ! -s out
grep -q 'line 1: expected' err

# Standard input may be a file or a pipe, but not the file that the picture would replace.
"$PROGRAM" -o from-file.svg < plans.txt
"$PROGRAM" -o from-file.svg < plans.txt
cat plans.txt | "$PROGRAM" -o from-pipe.svg
cmp saved.svg from-file.svg
cmp saved.svg from-pipe.svg

cp plans.txt before.txt
code=0
"$PROGRAM" -o plans.txt < plans.txt 2> err || code=$?
test "$code" = 2
grep -q 'would overwrite the input' err
cmp before.txt plans.txt

code=0
{ read -r _first_line; "$PROGRAM" -o plans.txt; } < plans.txt 2> err || code=$?
test "$code" = 2
cmp before.txt plans.txt

code=0
"$PROGRAM" plans.txt >> plans.txt 2> err || code=$?
test "$code" = 2
cmp before.txt plans.txt

"$PROGRAM" --help | grep -q usage
