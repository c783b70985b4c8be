#!/bin/sh
# Runs large books through the built program, $PROGRAM. It runs in an empty folder.
set -eu

# Takes how many answers the file ans has to have, all of them right for the exercises in ex.
expect_right() {
  "$PROGRAM" --brief --exercises ex --answers ans > out || { tail -c 500 out; exit 1; }
  [ "$(tail -n 1 out)" = "  $1 right" ] || { echo "expected $1 right: $(tail -c 500 out)"; exit 1; }
}

# The exercises are all on one line, and the answers are in the opposite order.
seq 1 20000 | awk '{ printf "%d. x^2 - %d^2  ", $1, $1 }' > ex
seq 20000 -1 1 | awk '{ printf "%d. (x + %d)\n(x - %d).\n", $1, $1, $1 }' > ans
expect_right 20000

seq 1 20000 | awk '{ printf "Section %d\n1. (a) x + %d.\n", $1, $1 }' > ex
seq 20000 -1 1 | awk '{ printf "SECTION %d\n1.\n(a) %d + x\n", $1, $1 }' > ans
expect_right 20000

{ echo '1. x'; seq 2 100000 | sed 's/.*/+ x/'; } > ex
echo '1. 100000x' > ans
expect_right 1

# The answers are all on their heading's line. The odd ones are wrong, and the even ones are missing.
{ echo 'Section 1'; seq 1 20000 | awk '{ printf "%d. x^2 - %d^2\n", $1, $1 }'; } > ex
{ printf 'Section 1'; seq 1 2 20000 | awk '{ printf "  %d. (x - %d)^2", $1, $1 }'; } > ans
seq 1 20000 | awk '{
  printf "Section 1 #%d: the answer to x^2 - %d ", $1, $1 * $1
  printf "should read (x - %d)(x + %d)\n", $1, $1
}' > due
code=0
"$PROGRAM" --corrections --exercises ex --answers ans > out || code=$?
[ "$code" = 1 ] || { echo "expected exit code 1, but got $code"; exit 1; }
sed '/^$/,$d' out | cmp - due
grep -q '^  10000 wrong: ' out
