#!/bin/sh
# A route's time and output mustn't grow with the size of a set of communities that has had a few
# members added or removed. Each run takes under a second, and would take minutes if they did.
set -eu

declare_set() {
  awk -v name="$1" -v high="$2" 'BEGIN {
    print "let " name ": community_set = {"
    for (i = 0; i < 65536; i++) print high ":" i ","
    print "}"
  }'
}

declare_set ours 64500 > large
awk 'BEGIN {
  for (i = 0; i < 30000; i++)
    printf "r 11.%d.%d.0/24 preference 100 communities 64500:%d 64500:666\n", i / 256, i % 256, i % 2
}' > routes

cat > policy <<'END'
policy main { call scrub(64500:666) accept }
policy scrub(keep: community) { communities -= ours - keep accept }
END
timeout 10 "$PROGRAM" run large policy --routes routes > out
test "$(grep -c ' ends .* communities {64500:666}$' out)" = 30000

# Each way of making a set is put to each use, which includes meeting another large set. The members
# that nothing names make no difference, so the output has to be what it is with just 200 of them.
declare_set same 64500 >> large
declare_set theirs 64501 >> large
awk -F '[:,]' '!/^6/ || $2 < 200 || $2 == 666' large > small
head -n 10000 routes > few

failures=0
for set in 'ours - keep' 'ours + new' '{ours, keep}' 'ours - communities' 'communities + ours' \
  'ours - keep + new - {new, 64500:1}' '{ours - keep, theirs - new}' 'given - new' 'ours - given'
do
  cat > policy <<END
policy main { call f(64500:666) accept }
policy f(keep: community) { call g(keep, 7:7, ours - keep) decline }
policy g(keep: community, new: community, given: community_set) {
  if keep in $set {}
  if communities overlaps $set {}
  if $set overlaps communities {}
  if $set overlaps theirs {}
  if communities == $set {}
  if $set != {} {}
  if $set == ours {}
  if $set == same - keep {}
  if $set - same == {} {}
  communities -= $set
  communities += $set - same - theirs
  accept
}
END
  for brief in '' --brief; do
    if ! timeout 10 "$PROGRAM" run large policy --routes few $brief > out; then
      echo "too slow, or failed: $set $brief"
      failures=$((failures + 1))
    elif ! "$PROGRAM" run small policy --routes few $brief | cmp -s - out; then
      echo "wrong output: $set $brief"
      failures=$((failures + 1))
    fi
  done
done
test "$failures" = 0

# The owner's example, where each route is stripped 1,024 times.
awk 'BEGIN {
  print "let ours: community_set = {"
  for (i = 0; i < 4000; i++) print "1:" i ","
  print "} policy main { call p0(1:666) accept }"
  for (i = 1; i <= 10; i++)
    printf "policy p%d(keep: community) { call p%d(keep) { on accept { } } call p%d(keep) accept }\n",
      i - 1, i, i
}' > sets
echo 'policy p10(keep: community) { communities -= ours - 1:666 accept }' > old
echo 'policy p10(keep: community) { communities -= ours - keep accept }' > new
awk 'BEGIN {
  for (i = 0; i < 250; i++) print "r 10.0." i ".0/24 preference 100 communities 1:1 1:666 2:2"
}' > routes
timeout 10 "$PROGRAM" compare sets --before old --after new --routes routes > out
test "$(cat out)" = 'total 250, unknown 0, lost 0, gained 0, moved 0, altered 0, backups 0, unchanged 250'
