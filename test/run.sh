#!/bin/sh
# Takes the built program, $PROGRAM, through a day's work. It runs in an empty folder.
set -eu

# Runs the program, saves what it prints in the file out, and checks its exit code.
expect_exit() {
  expected_code=$1
  shift
  code=0
  "$PROGRAM" "$@" > out 2>&1 || code=$?
  if [ "$code" != "$expected_code" ]; then
    echo "$*: expected exit code $expected_code, but got $code: $(cat out)"
    exit 1
  fi
}

expect_text() {
  grep -qF -- "$1" out || { echo "expected '$1', but got: $(cat out)"; exit 1; }
}

expect_exit 0 --help
expect_text usage

# These folders share a device, so they stand in for drives in a pool.
mkdir card red blue
expect_exit 0 label card --drive A --keeper Cam --pooled --card
expect_exit 0 label red --drive Red --keeper Ann --pooled
expect_exit 0 label blue --drive Blue --keeper Bo --pooled
