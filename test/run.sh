#!/bin/sh
# Tests the output and exit codes of the built program, $PROGRAM. It runs in an empty folder.
set -eu

# Runs a command, saves what it prints in the files out and err, and checks its exit code.
expect_exit() {
  expected_code=$1
  shift
  code=0
  "$@" > out 2> err || code=$?
  if [ "$code" != "$expected_code" ]; then
    echo "$*: expected exit code $expected_code, but got $code: $(cat err)"
    exit 1
  fi
}

expect_text() {
  grep -qF -- "$2" "$1" || { echo "expected '$2' in $1, but got: $(cat "$1")"; exit 1; }
}

# The examples print what README.md says that they do.
project=$(dirname "$0")/..
sed -n '/^```text$/,/^```$/p' "$project/README.md" | grep -v '^```' > expected
expect_exit 0 "$PROGRAM" "$project/example/sketch.log"
mv out first
expect_exit 0 "$PROGRAM" --breath 400ms "$project/example/breaths.log"
mv out second
expect_exit 0 "$PROGRAM" --take 1.2 "$project/example/pedal.log"
cat first second out | diff expected -

printf '1 on C4\n2 off H4\n' > in
expect_exit 1 "$PROGRAM" < in
expect_text err 'line 2: expected a key'

expect_exit 2 "$PROGRAM" missing
expect_text err 'no such file or folder'

expect_exit 0 "$PROGRAM" --help
expect_text out usage
