#!/bin/sh
# Runs large problems through the built program, $PROGRAM, with the default work limit.
set -eu

# Takes the exit code to expect, and a line that the output has to have. The key is standard input.
check() {
  code=0
  "$PROGRAM" --brief --key - > out || code=$?
  if [ "$code" != "$1" ] || ! grep -qxF -- "$2" out; then
    echo "expected exit code $1 and the line '$2', but got $code: $(tail -c 500 out)"
    exit 1
  fi
}

# A hundred roots, whose product has 158 digits.
roots=$(for n in $(seq 100 -1 1); do printf '(x - %s)' "$n"; done)
echo "$roots" | check 0 "Factored: $roots"

dense='(x^70 + 3x^31 - 17x^8 + 5x + 11)(2x^80 - 9x^55 + 4x^3 - x + 13)'
echo "$dense" | check 0 "Factored: $dense"

echo '(a - b)(a - c)(a - d)(a - e)(b - c)(b - d)(b - e)(c - d)(c - e)(d - e)' > differences
check 0 "Factored: $(cat differences)" < differences

echo 'x^360 - 1 = (x^180 - 1)(x^180 + 1)' | check 1 'Verdict:  unfinished'

for n in $(seq 1 5000); do echo "$n. x^3 - $n^2x = x(x + $n)(x - $n)"; done | check 0 '  5000 right'

{ seq -f '(%.0f)' 1 200000 | tr '\n' ' '; echo 'x^1000003 + 15x + 30 = prime'; } | check 0 '  1 right'

# Each of these would take hours or all the memory, so the work limit has to stop it.
for problem in 'x^100000000 + x + 1' 'x^10007 - 1' '(x + 1)^100000' '9^99999999' \
  '(a + b + c + d + e + f)^100' 'x^100000y^100000 + x^2 + y^2'; do
  echo "$problem" | check 3 '  1 undecided: line 1'
done
