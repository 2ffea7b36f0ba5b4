#!/bin/sh
# Tries every way to give the input with every way to take the picture. The run has to be refused
# exactly when they're one file. It runs in an empty folder.
set -eu

printf '# Plans\nFree: Boards\nPro: Boards, Timeline\n' > original
"$PROGRAM" original > expected
cp original in
ln -s in soft
ln in hard

fail() {
  echo "$1, with out=$out: $command" >&2
  exit 1
}

for reading in \
  '"$PROGRAM" in OUTPUT' \
  '"$PROGRAM" soft OUTPUT' \
  '"$PROGRAM" OUTPUT < in' \
  '"$PROGRAM" - OUTPUT < in' \
  '"$PROGRAM" /dev/stdin OUTPUT < in' \
  '"$PROGRAM" OUTPUT <> in' \
  '{ read -r _comment; "$PROGRAM" OUTPUT; } < in'
do
  for writing in '-o $out' '>> $out' '1<> $out' '-o /dev/stdout >> $out'; do
    command="${reading%OUTPUT*}$writing${reading#*OUTPUT}"
    for out in in soft hard; do
      code=0
      eval "$command" 2> err || code=$?
      cmp -s original in || fail "the input changed"
      test "$code" = 2 || fail "it exited with $code"
      grep -q 'would overwrite the input' err || fail "it gave another reason"
    done

    out=other
    : > other
    eval "$command" || fail "it was refused"
    cmp -s expected other || fail "the picture is wrong"
  done
done

# A device may be both the input and the output, as a terminal usually is.
"$PROGRAM" < /dev/null 2>&1 > /dev/null | grep -q 'there are no items'
