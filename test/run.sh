#!/bin/sh
# Tests the output and exit codes of the built program, $PROGRAM. It runs in an empty folder.
set -eu

# Runs a command, saves what it prints in the files out and err, and checks its exit code.
expect_exit() {
  expected_code=$1
  shift
  code=0
  "$@" > out 2> err || code=$?
  if [ "$code" != "$expected_code" ]; then
    echo "$*: expected exit code $expected_code, but got $code: $(cat err)"
    exit 1
  fi
}

expect_text() {
  grep -qF -- "$2" "$1" || { echo "expected '$2' in $1, but got: $(cat "$1")"; exit 1; }
}

echo 'task a period 10: run 2' > one
expect_exit 0 "$PROGRAM" one
expect_text out safe

echo 'task a period 10 deadline 1: run 2' > late
expect_exit 1 "$PROGRAM" late
expect_text out late

printf 'spin_limit 1\nspin adc\ntask a period 10: run 1, wait 2 adc, run 1\n' > refused
expect_exit 4 sh -c '"$PROGRAM" refused 2>&1'
tail -n 1 out > last
expect_text last 'midway: task a, wait 1: adc sleeps'

if [ -w /dev/full ]; then
  expect_exit 3 sh -c '"$PROGRAM" one > /dev/full'
  expect_text err 'the output is incomplete'
  expect_exit 3 sh -c '"$PROGRAM" --order one > /dev/full'
  expect_exit 3 sh -c '"$PROGRAM" refused > /dev/full'
fi

expect_exit 2 "$PROGRAM" missing
expect_text err 'no such file or folder'

expect_exit 0 "$PROGRAM" --help
expect_text out usage
