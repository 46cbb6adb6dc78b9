#!/bin/sh
# A route's work mustn't grow with the policy's comments. Each run takes about a second.
set -eu

awk 'BEGIN {
  for (i = 0; i < 100000; i++) printf "r %d.%d.%d.0/24 preference 100\n", 11 + i / 65536, i / 256 % 256, i % 256
}' > routes

# Members of a condition's set are commented out.
{
  echo 'policy main { if destination in {'
  awk '{ print "  # " $2 "," }' routes
  echo '192.0.2.0/24 } { reject } accept }'
} > policy
timeout 15 "$PROGRAM" run policy --routes routes > out
test "$(grep -cF 'if destination in { 192.0.2.0/24 }: false' out)" = 100000

# Each kind of filler goes between all the words of everything that's quoted. Only the line numbers
# may differ for it, and the width of their column.
cat > plain <<'END'
policy main { call f ( 1 , AS1 ) { on accept { preference += 1 } } accept }
policy f ( n : number , a : asn ) {
  if preference - n < 0 { reject }
  else if path . length < n + 1 and not a in path { prepend a , a }
  accept
}
END
head -n 20000 routes > few

explain() {
  timeout 15 "$PROGRAM" run policy --routes few > out || { echo "too slow, or failed: $1"; exit 1; }
  head -n 1000 out | sed -E 's/policy:[0-9]+/policy/; s/^( +(arrives|policy|ends)) +/\1 /' > "$1.out"
}

cp plain policy
explain plain
for filler in '# note\n' '#######' '\r\n\n\n' ' \t    '; do
  awk -v unit="$filler" '
    BEGIN { for (i = 0; i < 16; i++) unit = unit unit }
    { for (i = 1; i <= NF; i++) print $i unit }' plain > policy
  explain "filled with $filler"
  diff plain.out "filled with $filler.out"
done
