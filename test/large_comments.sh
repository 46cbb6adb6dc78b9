#!/bin/sh
# A route's work mustn't grow with the policy's comments. Each run takes about a second.
set -eu

awk 'BEGIN {
  for (i = 0; i < 100000; i++) printf "r %d.%d.%d.0/24 preference 100\n", 11 + i / 65536, i / 256 % 256, i % 256
}' > routes

# Members of a condition's set are commented out.
{
  echo 'policy main { if destination in {'
  awk '{ print "  # " $2 "," }' routes
  echo '192.0.2.0/24 } { reject } accept }'
} > policy
timeout 15 "$PROGRAM" run policy --routes routes > out
test "$(grep -cF 'if destination in { 192.0.2.0/24 }: false' out)" = 100000
