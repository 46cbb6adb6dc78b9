// The owner's examples of comparisons.
import ./example { Example }

pub const all: List<Example> = [
  // A file that both sides share, and a winner that moves.
  Example {
    command: "compare sets --before old --after new --routes routes",
    files: [
      ("sets", `let customers: asn_set = { AS64501 }`),
      (
        "old",
        `
          policy main {
            accept
          }
          `,
      ),
      (
        "new",
        `
          policy main {
            if path matches /customers .*/ { preference = 150 }
            if AS64999 in path { reject }
            if 64500:1 in communities {
              preference += 50
            }
            accept
          }
          `,
      ),
      (
        "routes",
        `
          c 203.0.113.0/24 preference 90 path 64999
          a 198.51.100.0/24 preference 100 path 64496
          a 203.0.113.0/24 preference 100 path 64496
          b 203.0.113.0/24 preference 100 path 64501 64511 communities 64500:1
          `,
      ),
    ],
    exit_code: 5,
    stdout: `
      203.0.113.0/24: moved
        before: a wins over b by path length: 1 is shorter than 2
        after: b wins over a by preference: 200 is higher than 100
        c verdict: accepted (old:2), now rejected (new:3)
        b preference: 100 (routes:4), now 200 (new:2, new:5)

      total 2, unknown 0, lost 0, gained 0, moved 1, altered 0, backups 0, unchanged 1
      moved from a to b: 1
      `,
  },
  // Policies that are written differently, but do the same.
  Example {
    command: "compare --before old --after new --routes routes",
    files: [
      (
        "old",
        `
          let level: number = 200
          policy main {
            if destination in {10.0.0.0/8 orlonger} { reject }
            if AS1 in path { preference = level }
            accept
          }
          `,
      ),
      (
        "new",
        `
          let level: number = 100
          policy main {
            if destination in {10.0.0.0/8 orlonger} { decline }
            call trial
            if AS1 in path { preference += level } else { preference -= 10 }
            accept
          }
          policy trial {
            communities += 1:1
            prepend AS9
            decline
          }
          `,
      ),
      (
        "routes",
        `
          a 192.0.2.0/24 preference 100 path 1
          b 192.0.2.0/24 preference 100 path 2
          a 10.1.0.0/16 preference 100 path 1
          `,
      ),
    ],
    exit_code: 0,
    stdout: `
      total 2, unknown 0, lost 0, gained 0, moved 0, altered 0, backups 0, unchanged 2
      `,
  },
  // Destinations that are lost, gained or altered, or have other backups.
  Example {
    command: "compare --before old --after new --routes routes",
    files: [
      (
        "old",
        `
          policy main {
            if AS7 in path { decline }
            if AS9 in path { reject }
            accept
          }
          `,
      ),
      (
        "new",
        `
          policy main {
            if AS8 in path or AS7 in path { reject }
            if AS3 in path {
              communities += 64500:3
              prepend AS64500
              preference += 1
            }
            accept
          }
          `,
      ),
      (
        "routes",
        `
          a 192.0.2.0/24 preference 100 path 8
          b 192.0.2.0/24 preference 100 path 7
          a 2001:db8::/32 preference 100 path 9
          a 198.51.100.0/24 preference 100 path 3 communities 1:1
          b 198.51.100.0/24 preference 50 path 8
          a 203.0.113.0/24 preference 100 path 1
          b 203.0.113.0/24 preference 100 path 9
          `,
      ),
    ],
    exit_code: 5,
    stdout: `
      192.0.2.0/24: lost
        before: a wins alone
        after: no route was accepted
        a verdict: accepted (old:4), now rejected (new:2)
        b verdict: declined (old:2), now rejected (new:2)

      2001:db8::/32: gained
        before: no route was accepted
        after: a wins alone
        a verdict: rejected (old:3), now accepted (new:8)

      198.51.100.0/24: altered
        before: a wins over b by preference: 100 is higher than 50
        after: a wins alone
        a preference: 100 (routes:4), now 101 (new:6)
        a path: [AS3] (routes:4), now [AS64500, AS3] (new:5)
        a communities: {1:1} (routes:4), now {1:1, 64500:3} (new:4)
        b verdict: accepted (old:4), now rejected (new:2)

      203.0.113.0/24: backups
        before: a wins alone
        after: a wins over b by name: a sorts before b
        b verdict: rejected (old:3), now accepted (new:8)

      total 4, unknown 0, lost 1, gained 1, moved 0, altered 1, backups 1, unchanged 0
      `,
  },
  // A change that a decline rolls back isn't cited.
  Example {
    command: "compare --before old --after new --routes routes",
    files: [
      (
        "old",
        `
          policy main {
            preference = 100
            call neighbor
            accept
          }
          policy neighbor {
            if not AS1 in path { decline }
            call mark { on accept {  } }
            accept
          }
          policy mark {
            preference = 200
            communities += 64500:100
            accept
          }
          `,
      ),
      (
        "new",
        `
          policy main {
            preference = 100
            call neighbor
            accept
          }
          policy neighbor {
            if not AS1 in path { decline }
            call mark { on accept { if 65535:0 in communities { decline } } }
            accept
          }
          policy mark {
            preference = 200
            communities += 64500:100
            accept
          }
          `,
      ),
      (
        "routes",
        `
          customer 203.0.113.0/24 preference 100 path 1 4 5 communities 65535:0
          far 203.0.113.0/24 preference 100 path 2 4 5 6
          near 203.0.113.0/24 preference 70 path 3 5
          `,
      ),
    ],
    exit_code: 5,
    stdout: `
      203.0.113.0/24: moved
        before: customer wins over near by preference: 200 is higher than 100
        after: near wins over customer by path length: 2 is shorter than 3
        customer preference: 200 (old:2, old:12), now 100 (new:2)
        customer communities: {64500:100, 65535:0} (old:13), now {65535:0} (routes:1)

      total 1, unknown 0, lost 0, gained 0, moved 1, altered 0, backups 0, unchanged 0
      moved from customer to near: 1
      `,
  },
  // A route that fails on either side makes its destination unknown.
  Example {
    command: "compare --before old --after new --routes routes",
    files: [
      (
        "old",
        `
          policy main {
            preference -= 10
            accept
          }
          `,
      ),
      (
        "new",
        `
          policy main {
            call penalty
            preference -= 10
            if AS8 in path { reject }
            accept
          }
          policy penalty {
            preference -= 50
            decline
          }
          `,
      ),
      (
        "routes",
        `
          a 192.0.2.0/24 preference 100 path 1
          b 192.0.2.0/24 preference 20 path 2
          a 198.51.100.0/24 preference 5 path 1
          a 203.0.113.0/24 preference 100 path 8
          `,
      ),
    ],
    exit_code: 3,
    stdout: `
      192.0.2.0/24: unknown
        before: a wins over b by preference: 90 is higher than 10
        after: no winner can be named
        b verdict: accepted (old:3), now failed (new:8)

      198.51.100.0/24: unknown
        before: no winner can be named
        after: no winner can be named
        a verdict: failed (old:2), now failed (new:8)

      203.0.113.0/24: lost
        before: a wins alone
        after: no route was accepted
        a verdict: accepted (old:3), now rejected (new:4)

      total 3, unknown 2, lost 1, gained 0, moved 0, altered 0, backups 0, unchanged 0
      `,
    stderr: "routepick: evaluation failed for 2 destinations",
  },
  // Several files to a side, another outermost policy, and just the totals.
  Example {
    command: "compare --before edge --before old --after edge --after new --routes routes --policy edge --brief",
    files: [
      (
        "edge",
        `
          policy edge {
            if path overlaps favored { preference = 200 }
            accept
          }
          `,
      ),
      ("old", `let favored: asn_set = { AS1 }`),
      ("new", `let favored: asn_set = { AS2 }`),
      (
        "routes",
        `
          a 10.0.0.0/16 preference 100 path 1
          c 10.0.0.0/16 preference 100 path 2
          b 10.1.0.0/16 preference 100 path 1
          a 10.1.0.0/16 preference 100 path 2
          a 10.2.0.0/16 preference 100 path 1
          b 10.2.0.0/16 preference 100 path 2
          b 10.3.0.0/16 preference 100 path 1
          a 10.3.0.0/16 preference 100 path 2
          Z 10.4.0.0/16 preference 100 path 1
          a 10.4.0.0/16 preference 100 path 2
          a 10.9.0.0/16 preference 100 path 1
          `,
      ),
    ],
    exit_code: 5,
    stdout: `
      total 6, unknown 0, lost 0, gained 0, moved 5, altered 1, backups 0, unchanged 0
      moved from b to a: 2
      moved from Z to a: 1
      moved from a to b: 1
      moved from a to c: 1
      `,
  },
  // Each side has a mistake, in a branch that never runs.
  Example {
    command: "compare --before old --after new --routes routes",
    files: [
      (
        "old",
        `
          policy main {
            if false { preference = AS1 }
            accept
          }
          `,
      ),
      (
        "new",
        `
          policy main {
            if false { call main }
            accept
          }
          `,
      ),
      ("routes", `a 192.0.2.0/24 preference 100`),
    ],
    exit_code: 1,
    stderr: """
      before:
      old:2:27: `preference` has to be a number, but this is an asn
          if false \{ preference = AS1 }
                                  ^^^
      after:
      new:2:19: circular call: main -> main
          if false \{ call main }
                          ^^^^
      routepick: 2 mistakes, so no route was evaluated
      """,
  },
  // With no routes, there's nothing to compare.
  Example {
    command: "compare --before old --after new --routes routes",
    files: [
      ("old", `policy main { accept }`),
      ("new", `policy main { reject }`),
      ("routes", `# none yet`),
    ],
    exit_code: 2,
    stderr: `routepick: "routes": there are no routes to compare`,
  },
]
