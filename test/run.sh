#!/bin/sh
# Tests the output and exit codes of the built program, $PROGRAM. It runs in an empty folder.
set -eu

# expect CODE OUTPUT INPUT ARGUMENT...
# Runs the driver, and leaves its standard error in the file err. OUTPUT and INPUT are printf formats.
expect() {
  expected_code=$1
  printf "$2" > expected
  printf "$3" > in
  shift 3
  code=0
  "$PROGRAM" "$@" < in > out 2> err || code=$?
  if [ "$code" != "$expected_code" ]; then
    echo "$*: expected exit code $expected_code, but got $code: $(cat err)"
    exit 1
  fi
  cmp expected out
}

expect 2 '' ''
grep -q usage err
expect 2 '' 'list\n' db other
test ! -e db
