#!/bin/sh
# Tests the output and exit codes of the built program, $PROGRAM. It runs in an empty folder.
set -eu
examples=$(dirname "$0")/../examples

# Runs a command, saves what it prints in the files out and err, and checks its exit code.
expect_exit() {
  expected_code=$1
  shift
  code=0
  "$@" > out 2> err || code=$?
  if [ "$code" != "$expected_code" ]; then
    echo "$*: expected exit code $expected_code, but got $code: $(cat err)"
    exit 1
  fi
}

expect_text() {
  grep -qF -- "$2" "$1" || { echo "expected '$2' in $1, but got: $(cat "$1")"; exit 1; }
}

cp "$examples"/* .
expect_exit 0 "$PROGRAM" check import.policy sets.policy
expect_exit 0 "$PROGRAM" run import.policy sets.policy --routes routes.txt
diff explanation.txt out

# Prints the indented block of README.md that follows the line with this text.
shown_after() {
  block=$(awk -v text="$1" '
    is_found && /^[^ ]/ { exit }
    is_found { print substr($0, 5) }
    index($0, text) { is_found = 1; getline }' "$examples/../README.md")
  printf '%s\n' "$block"
}

# The first run in README.md goes as it's shown there.
shown_after 'examples/first.policy:' | diff first.policy -
shown_after 'examples/first-routes.txt:' | diff first-routes.txt -
expect_exit 0 "$PROGRAM" $(shown_after 'run this command:' | sed 's|^\.\./out/routepick ||')
shown_after 'It prints the winner' | diff - out

# So does its comparison.
arguments=$(shown_after 'one bogon fewer:' | sed 's|^\.\./out/routepick ||')
shown_after 'That prints this' > shown
expect_exit 5 "$PROGRAM" $arguments
diff shown out

# A pipe can only be read once, whether it has the routes or a file that the sides share.
sides='--before sets.policy --after new-sets.policy'
cat routes.txt | expect_exit 5 "$PROGRAM" compare import.policy $sides --routes /dev/stdin
sed 's|/dev/stdin|routes.txt|g' out | diff shown -
cat import.policy | expect_exit 5 "$PROGRAM" compare /dev/stdin $sides --routes routes.txt
sed 's|/dev/stdin|import.policy|g' out | diff shown -

# So if it's given twice, a policy uses it up, and that mustn't pass as no change.
cat new-sets.policy |
  expect_exit 2 "$PROGRAM" compare import.policy --before sets.policy --after /dev/stdin -r /dev/stdin
expect_text err '"/dev/stdin": there are no routes'
test ! -s out

expect_exit 4 sh -c '"$PROGRAM" "$@" > /dev/full' sh $arguments
expect_text err 'the output is incomplete'

expect_exit 1 "$PROGRAM" check import.policy
expect_text err 'no constant or parameter named `bogons`'

printf '\377' > binary
expect_exit 2 "$PROGRAM" check binary
expect_text err 'UTF-8'

expect_exit 4 sh -c '"$PROGRAM" run import.policy sets.policy --routes routes.txt > /dev/full'
expect_text err 'the output is incomplete'

expect_exit 0 "$PROGRAM" --help
expect_text out usage
