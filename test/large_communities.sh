#!/bin/sh
# A route's time and output mustn't grow with the size of a set of communities that has had a few
# members added or removed. Each run takes under a second, and would take minutes if they did.
set -eu

declare_set() {
  awk -v name="$1" -v high="$2" 'BEGIN {
    print "let " name ": community_set = {"
    for (i = 0; i < 65536; i++) print high ":" i ","
    print "}"
  }'
}

declare_set ours 64500 > large
awk 'BEGIN {
  for (i = 0; i < 30000; i++)
    printf "r 11.%d.%d.0/24 preference 100 communities 64500:%d 64500:666\n", i / 256, i % 256, i % 2
}' > routes

cat > policy <<'END'
policy main { call scrub(64500:666) accept }
policy scrub(keep: community) { communities -= ours - keep accept }
END
timeout 10 "$PROGRAM" run large policy --routes routes > out
test "$(grep -c ' ends .* communities {64500:666}$' out)" = 30000
