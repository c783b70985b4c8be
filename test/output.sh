#!/bin/sh
# Runs the built program, $PROGRAM, with output that can't be written. It runs in an empty folder.
set -eu

lost="The program couldn't write its standard output."

# Takes a description of the run, and the exit code and the standard error that it has to have. What
# it had is in the files code and err.
expect_end() {
  [ "$(cat code)" = "$2" ] && [ "$(cat err)" = "$3" ] && return
  echo "$1: expected exit code $2 and '$3', but got $(cat code) and '$(cat err)'" >&2
  exit 1
}

run() {
  code=0
  "$PROGRAM" "$@" 2> err || code=$?
  echo "$code" > code
}

# Takes the exit code of a run whose output is written, and then its arguments.
check() {
  usual=$1
  shift
  run "$@" > out
  expect_end "$*" "$usual" ''
  run "$@" > /dev/full
  expect_end "$* > /dev/full" 101 "$lost"
  run "$@" >&-
  expect_end "$* >&-" 101 "$lost"
}

# Takes the usual exit code, and an answer to x^2 - 1.
check_files() {
  echo "1. x^2 - 1 = $2" > key
  echo '1. x^2 - 1' > ex
  echo "1. $2" > ans
  for form in --brief --corrections; do
    check "$1" "$form" --key key
    check "$1" "$form" --exercises ex --answers ans
  done
}

check_files 0 '(x - 1)(x + 1)'
check_files 1 '(x - 1)^2'
check_files 2 'x/2'
check_files 3 'x^99999999999'
check 0 'x = x'
check 1 'x = y'
check 3 'x = x^99999999999'
check 0 --help

seq 1 5000 | sed 's/.*/&. x^2 - 1 = (x - 1)^2/' > long
(ulimit -f 2; run --corrections --key long > out)
expect_end 'room for only part of the list' 101 "$lost"

# Writing to this pipe fails from the start, since its only reader has gone.
mkfifo pipe
exec 3<> pipe 4> pipe 3<&-

# A reader that stops early ends the run quietly, whether or not SIGPIPE is ignored.
for action in - ''; do
  trap "$action" PIPE
  run --key long | head -n 1 > out
  expect_end "head, after trap '$action'" 141 ''
  run 'x = y' >&4
  expect_end "a closed pipe, after trap '$action'" 141 ''
done
