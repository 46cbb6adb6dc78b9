#!/bin/sh
# Runs the built program on large and deep input.
set -eu

# 100,000 routes, against sets of 20,000 members that are written in place.
awk 'BEGIN {
  print "policy main { if destination in {"
  for (i = 0; i < 20000; i++) printf "11.%d.%d.0/24 orlonger,\n", i / 256, i % 256
  print "} or path overlaps {"
  for (i = 0; i < 20000; i++) printf "AS%d,\n", 100000 + 2 * i
  print "} { reject } call tempt if path matches /.* AS1 .*/ { preference += 1 } accept }"
  print "policy tempt { preference = 999 prepend AS7 decline }"
}' > policy
awk 'BEGIN {
  for (i = 0; i < 25000; i++) for (n = 0; n < 4; n++)
    printf "r%d 10.%d.%d.0/24 preference 100 path 5 %d 6 communities 1:1\n", n, i / 256, i % 256, n
}' > routes
"$PROGRAM" run policy --routes routes > out
test "$(grep -c ': r1 wins$' out)" = 25000

# The same routes, against a large set that a subpolicy adds its parameter to.
awk 'BEGIN {
  print "let bogons: prefix_set = {"
  for (i = 0; i < 20000; i++) printf "11.%d.%d.0/24 orlonger,\n", i / 256, i % 256
  print "} policy main { call filter(10.0.0.0/24) accept }"
  print "policy filter(own: prefix) { if destination in {bogons, own} { reject } decline }"
}' > policy
timeout 30 "$PROGRAM" run policy --routes routes > out
test "$(grep -c ' wins$' out)" = 49998

# 100,000 routes to one destination.
awk 'BEGIN { for (i = 0; i < 100000; i++) printf "r%d ::/0 preference %d\n", i, i }' > routes
"$PROGRAM" run policy --routes routes --brief > out
test "$(head -n 1 out)" = '::/0: r99999 wins'

# The same, all level, and two from each neighbor. Comparing every pair would take minutes.
awk 'BEGIN {
  for (i = 0; i < 100000; i++) printf "r%d ::/0 preference 1 med %d path %d\n", i, 100000 - i, i / 2
}' > routes
echo 'policy main { accept }' > policy
timeout 10 "$PROGRAM" run policy --routes routes --brief > out
test "$(head -n 1 out)" = '::/0: r1 wins'
test "$(grep -c 'loses by med' out)" = 50000

# The deepest calls that run, with a very deep condition at the bottom.
awk 'BEGIN {
  print "policy main { call p1 accept }"
  for (i = 1; i < 998; i++) printf "policy p%d { preference += 1 call p%d decline }\n", i, i + 1
  printf "policy p998 { if "
  for (i = 0; i < 197; i++) printf "not "
  print "preference == 0 { decline } decline }"
}' > policy
echo 'r ::/0 preference 1' > routes
"$PROGRAM" run policy --routes routes > out
test "$(grep -c discarded out)" = 997

# A circle of 50,000 policies.
awk 'BEGIN {
  for (i = 0; i < 50000; i++) printf "policy p%d { call p%d accept }\n", i, (i + 1) % 50000
}' > policy
code=0
"$PROGRAM" check policy 2> err || code=$?
test "$code" = 1
grep -q 'circular call: p0 -> p1 -> ' err
