#!/bin/sh
# Tests the output and exit codes of the built program, $PROGRAM. It runs in an empty folder.
set -eu

# expect CODE OUTPUT INPUT ARGUMENT...
# Runs the driver, and leaves its standard error in the file err. OUTPUT and INPUT are printf formats.
expect() {
  expected_code=$1
  printf "$2" > expected
  printf "$3" > in
  shift 3
  code=0
  "$PROGRAM" "$@" < in > out 2> err || code=$?
  if [ "$code" != "$expected_code" ]; then
    echo "$*: expected exit code $expected_code, but got $code: $(cat err)"
    exit 1
  fi
  cmp expected out
}

expect 2 '' ''
grep -q usage err
expect 2 '' 'list\n' db other
test ! -e db

# Bytes that aren't UTF-8 come back as they were, in this run and the next.
expect 0 'ok 1 1 2\n\377|\377|y\n' 'put|\200|\377|\377|y\nget|\200\n' db
expect 0 '1|2|\377\n2|1|y\nend\n' 'list' db

# Any argument is a folder, which is made along with those above it.
for folder in --help -x a/b/c "$PWD/d/e" f/ . g/.; do
  expect 0 'ok 1 2 3\n' 'put|a|x|y|z\n' "$folder"
  test -s "$folder/labels.log"
done

echo text > file
for folder in file file/db ''; do
  expect 1 '' 'list\n' "$folder"
  grep -q storage err
done

printf 'junk\ntorn' >> db/labels.log
cp db/labels.log before
expect 3 '' 'list\n' db
grep -qx 'damaged line 2' err
cmp before db/labels.log
