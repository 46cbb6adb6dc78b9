#!/bin/sh
# Compares a full table of 900,000 routes. That takes a few seconds, as two brief runs do.
set -eu

# Every destination moves, and no two have the same pair of winners.
awk 'BEGIN {
  for (i = 0; i < 300000; i++) for (n = 0; n < 3; n++)
    printf "r%d-%d %d.%d.%d.0/24 preference 100 path %d 9 communities 1:1\n",
      n, i, 11 + i / 65536, i / 256 % 256, i % 256, n
}' > routes
echo 'policy main { accept }' > old
echo 'policy main { if AS2 in path { preference += 1 } accept }' > new

code=0
cat routes | timeout 60 "$PROGRAM" compare --before old --after new -r /dev/stdin > out || code=$?
test "$code" = 5
test "$(grep -c ': moved$' out)" = 300000
test "$(grep -c '^moved from r0-[0-9]* to r2-[0-9]*: 1$' out)" = 300000
grep -qx 'total 300000, unknown 0, lost 0, gained 0, moved 300000, altered 0, backups 0, unchanged 0' out

# 100,000 routes to one destination, of which one wins and the rest are now rejected.
awk 'BEGIN { for (i = 0; i < 100000; i++) printf "r%d ::/0 preference %d\n", i, i }' > routes
echo 'policy main { if preference < 99999 { reject } accept }' > new
code=0
timeout 30 "$PROGRAM" compare --before old --after new -r routes > out || code=$?
test "$code" = 5
test "$(head -n 1 out)" = '::/0: backups'
test "$(grep -c ' verdict: accepted (old:1), now rejected (new:1)$' out)" = 99999
