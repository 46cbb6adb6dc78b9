#!/bin/sh
# A route's work mustn't grow with the size of a set of ASes, prefixes or communities that's joined
# with a parameter, whether the set is named, written in place or passed on through a call. README.md's
# limits say what is still slow. Each run takes about a second, and would take from 10 s to an hour
# if the work did grow.
set -eu

# Only the first two routes are in the sets: one by a large set, and one by a parameter.
awk 'BEGIN {
  print "listed 11.0.0.0/24 preference 1 path 100000 communities 100:0"
  print "given 192.0.2.0/24 preference 1 path 7 communities 7:7"
  for (i = 0; i < 60000; i++) printf "r%d 10.0.0.0/8 preference 1 path 1 2 communities 1:1\n", i
}' > routes

members() {
  awk -v type="$1" 'BEGIN {
    for (i = 0; i < 200000; i++) {
      if (type == "asn") printf "AS%d,\n", 100000 + 2 * i
      if (type == "community") printf "%d:%d,\n", 100 + i / 50000, i % 50000
      if (type == "prefix") printf "%d.%d.%d.0/24,\n", 11 + i / 65536, i / 256 % 256, i % 256
    }
  }'
}

failures=0

# Tries a condition on SET, with a type of member and a value for the parameter.
try() {
  type=$1 argument=$2 condition=$3
  members "$type" > members
  for way in named in_place passed_on; do
    before=${condition%SET*} after=${condition#*SET}
    {
      echo "policy main { call f($argument) accept }"
      echo "policy g(s: ${type}_set, x: $type) { if $before {x, s} $after { reject } decline }"
      echo "policy f(x: $type) {"
      case $way in
        named) echo "if $before {big, x} $after { reject } decline } let big: ${type}_set = {" ;;
        in_place) echo "if $before {x," ;;
        passed_on) echo "call g({big, x}, x) decline } let big: ${type}_set = {" ;;
      esac
      cat members
      if [ $way = in_place ]; then echo "} $after { reject } decline }"; else echo "}"; fi
    } > policy

    if ! timeout 10 "$PROGRAM" run policy --routes routes --brief > out; then
      echo "too slow, or failed: $condition, $way"
      failures=$((failures + 1))
    elif [ "$(awk '/was rejected/ { printf "%s ", $1 }' out)" != "listed given " ]; then
      echo "wrong answer: $condition, $way"
      failures=$((failures + 1))
    fi
  done
}

try prefix 192.0.2.0/24 'destination in SET'
try asn AS7 'path overlaps SET'
try asn AS7 'path matches /.* SET/'
try asn AS7 'path - SET == []'
try community 7:7 'communities overlaps SET'
try community 7:7 'SET overlaps communities'
try community 7:7 'communities - SET == {}'
test "$failures" = 0
