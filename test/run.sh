#!/bin/sh
# Tests the output and exit codes of the built program, $PROGRAM. It runs in an empty folder.
set -eu
examples=$(dirname "$0")/../examples

# Runs a command, saves what it prints in the files out and err, and checks its exit code.
expect_exit() {
  expected_code=$1
  shift
  code=0
  "$@" > out 2> err || code=$?
  if [ "$code" != "$expected_code" ]; then
    echo "$*: expected exit code $expected_code, but got $code: $(cat err)"
    exit 1
  fi
}

expect_text() {
  grep -qF -- "$2" "$1" || { echo "expected '$2' in $1, but got: $(cat "$1")"; exit 1; }
}

cp "$examples"/* .
expect_exit 0 "$PROGRAM" check import.policy sets.policy
expect_exit 0 "$PROGRAM" run import.policy sets.policy --routes routes.txt
diff explanation.txt out

expect_exit 1 "$PROGRAM" check import.policy
expect_text err 'no constant or parameter named `bogons`'

printf '\377' > binary
expect_exit 2 "$PROGRAM" check binary
expect_text err 'UTF-8'

expect_exit 4 sh -c '"$PROGRAM" run import.policy sets.policy --routes routes.txt > /dev/full'
expect_text err 'the output is incomplete'

expect_exit 0 "$PROGRAM" --help
expect_text out usage
