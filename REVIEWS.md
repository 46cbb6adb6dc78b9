# Reviews

## 2027-01-06, at f8bd549

Two bugs, both of speed with a large community set. I found no wrong winner, rollback or citation,
and no panic.

### What I tried

- Against models of my own: 30,000 destinations with meds, ties, rewritten and empty paths and
  shuffled lines, in `run` and `compare`; 1,500 random patterns; and 1,500 prefix sets, with `/0`,
  host routes and IPv4-mapped addresses. All agreed.
- By hand: nested declines and handlers, conditions over several lines, names that look like
  addresses or keywords, 16 malformed route lines, a byte-order mark and CR LF.
- Files: empty, cut short, given twice, linked, oddly named, the tool's own output, and pipes that
  stall for two minutes on either side.
- Size: 900,000 IPv6 routes, 900,000 wrong lines, nesting at and past its limit, 100,000 branches,
  a path of 200,000 ASes, and sets of up to 200,000 members.

### Bugs

Both use these files. Communities have no ranges, so "all of ours" has to be a list.

    awk 'BEGIN { print "let ours: community_set = {"
      for (i = 0; i < 65536; i++) print "64500:" i ","
      print "}" }' > ours
    awk 'BEGIN { for (i = 0; i < 300000; i++)
      printf "r %d.%d.%d.0/24 preference 100 communities 64500:1 64500:666\n",
        11 + i / 65536, i / 256 % 256, i % 256 }' > routes

**1. Taking a parameter out of a large set turns a second into seven minutes.**

Input: `routepick run ours scrub --routes routes --brief`, where `scrub` strips all of our
communities but one:

    policy main { call scrub(64500:666) accept }
    policy scrub(keep: community) { communities -= ours - keep  accept }

Right: about a second. With `64500:666` in place of `keep`, the same output takes 0.9 s. README.md
says that looking a route up in a large set is quick, "even if the set includes a parameter", and
test/large_sets.sh that this holds "however they're put together and used".

Seen: the right output, after 6 min 58 s. `communities overlaps ours - keep` and
`communities == {ours, keep}` are slow too: 5 s and 7 s for just 20,000 routes and a set of 20,000.

**2. A condition on a large set plus or minus a parameter prints the whole set for every route.**

Input: `routepick run ours tagged --routes few`, where `few` is the first 1,000 routes and `tagged` is:

    policy main { call scrub(64500:666) accept }
    policy scrub(keep: community) { if communities overlaps ours + keep { reject } accept }

Right: an explanation that a person can read. The same set, written as `{ours, keep}`, gives 405 KB
in 0.3 s, and a constant in place of `keep` is as short.

Seen: 841 MB in 9 s. Each route's `if` line lists all 65,536 members, so all of `routes` would come
to about 250 GB and 45 minutes. `ours - keep` does the same. `--brief` doesn't print these lines.

### For the owner to decide

1. **Should a second `--routes` be refused, or read too?** Only the last is read, with no warning.
   That's usual for an option, but `--before` and `--after` add up, and here it can hide a change.
   With `--routes v4 --routes v6`, where the edit rejects the only route in `v4`, `compare` prints
   `total 1, … unchanged 1` and exits with 0. With the two swapped, it says `lost` and exits with 5.
2. **Should `compare` succeed on no routes?** If the command that feeds `--routes /dev/stdin` fails
   and prints nothing, it says `total 0` and exits with 0, which a script takes for a safe change.
   A file that's cut off in its last line also passes, if what's left is a route. A path that lost
   two ASes that way won.
3. **Should one route's work have a limit?** README.md says that it has none. 21 policies that each
   call the next twice took 0.9 GB here, four times what 19 did, so about 26 would use up 24 GB.
4. **Is it all right that each set which includes a large constant set costs that set's size?** 300
   policies that each test `destination in {bogons, PREFIX}`, with 150,000 bogons, take 10 s and
   5.8 GB just to check. Written with `or`, they take 0.2 s and 0.1 GB.
5. **Should the runner-up be the route that would take over?** This is the first question in
   NOTES.md, and I saw it happen: `a` wins over `c` by name, but with `a` withdrawn it's `b` that
   wins. Someone who plans for a failed link by the runner-up would pick the wrong one.

## 2027-01-06, at 484d0d4

Two more bugs, both of speed. I found no wrong verdict, value, rollback or citation, and no panic.
The code is the same as in the review above, whose bugs and questions still stand.

### What I tried

- Against my own model of the language: 4,000 pairs of random policy files on six routes each, with
  constants and parameters of every type, nested calls and handlers. It checked each verdict, condition
  and final route, each kept, discarded or unsettled change, the lines cited, and `compare`'s line for
  each route. All agreed. 40,000 damaged copies of those files gave no panic.
- By hand: odd command lines, a file name that isn't UTF-8, `<(…)` for every file, output that's full,
  closed or non-blocking, 15 odd spellings of a prefix, an overflow behind `false and`, and a shared
  file with different mistakes on each side.
- Size: 1,500,000 shuffled prefixes in a set, a chain of 200,000 constants, 100,000 circles,
  100,000 mistakes on one line, 2,000 `or`s, and 1,000 calls for each route.

### Bugs

Both use these files. The times are from a release build.

    awk 'BEGIN { for (i = 0; i < 900000; i++)
      printf "%d.%d.%d.0/24\n", 11 + i / 65536, i / 256 % 256, i % 256 }' > prefixes
    sed 's/.*/r & preference 100/' prefixes > routes

**1. A large set that subpolicies add to and pass on can take seconds for each route.**

Input: `routepick run bogons seven --routes few --brief`, with:

    { echo 'let bogons: prefix_set = {'; head -n 100000 prefixes | sed 's/$/,/'; echo '}'; } > bogons
    chain() {
      echo 'policy main { call p0(bogons, {10.0.0.0/8}) accept }'
      for i in $(seq $1); do
        echo "policy p$((i - 1))(s: prefix_set, t: prefix_set) { call p$i($2) decline }"
      done
      echo "policy p$1(s: prefix_set, t: prefix_set) { if destination in s { reject } decline }"
    }
    chain 7 '{s, t}, {t, s}' > seven
    head -n 100 routes > few

Right: under a second. `chain 6` makes the same set, and takes 0.2 s. README.md says that looking a
route up in a large set is quick, "even if the set includes a parameter". Its warning about unlimited
work names other cases: here each policy runs once, and the set never has over 100,001 members.

Seen: 4 min 24 s for the 100 routes. A chain that only adds a small set at each call does it too, if
it's longer. On 10,000 routes, `chain 64 '{s, t}, t'` takes 5 minutes, and `chain 63` takes 1.1 s.

**2. Commenting out members of a set in a condition turns six seconds into five minutes.**

Input: `routepick run commented --routes routes`, with:

    { echo 'policy main { if destination in {'
      head -n 20000 prefixes | sed 's/.*/  # &,/'
      echo '192.0.2.0/24 } { reject } accept }'; } > commented

Right: about 6 s, since a comment shouldn't cost anything for each route. That's what it takes with
the comments deleted, or with the same commented set in a `let`.

Seen: 4 min 48 s, though each route's line quotes just `if destination in { 192.0.2.0/24 }`.
`--brief` isn't slowed.

### For the owner to decide

1. **Should one pipe be refused for two files?** With `--after /dev/stdin --routes /dev/stdin`, the
   policy uses up the pipe, and the routes are empty. `compare` said `total 0` and exited with 0 for an
   edit that rejects everything. A "no" to question 2 above would settle this too.
2. **Is it all right that `--brief` needs memory for steps that it never prints?** 1,000 routes to one
   destination, with 100 communities each, through 1,000 lines like `if 0:7 in communities { reject }`,
   take 3.7 GB in `run --brief` and 7.4 GB in `compare --brief`. The files come to under 1 MB.
3. **Should a lone CR at the start or end of a line be a mistake?** NOTES.md says that one "within a
   line" is. `policy main {\n\r\r\r  accept\n}\n` passes, and the `accept` is cited as line 2, where an
   editor that breaks at CR shows line 5. The verdict is right.
4. **Should the routes be readable from a socket?** Some callers give a child a socket in place of a
   pipe. `--routes /dev/stdin` then exits with 2 and a clear message, and `--routes -` is refused too.
