// The owner's examples of ties that are broken by med.
import ./example { Example }

pub const all: List<Example> = [
  // Two links to one neighbor.
  Example {
    command: "run policy --routes routes",
    files: [
      (
        "policy",
        `
          policy main {
            accept
          }
          `,
      ),
      (
        "routes",
        `
          east 203.0.113.0/24 preference 100 med 20 path 64496 64511
          west 203.0.113.0/24 preference 100 med 10 path 64496 64511
          `,
      ),
    ],
    exit_code: 0,
    stdout: `
      203.0.113.0/24: west wins
        Decided against the runner-up, east, by med: 10 is lower than 20. Both have preference 100 and path length 2.
          preference of west: 100 (routes:2)
          preference of east: 100 (routes:1)
          path length of west: 2 (routes:2)
          path length of east: 2 (routes:1)
          med of west: 10 (routes:2)
          med of east: 20 (routes:1)

        east (routes:1) was accepted at policy:2, but loses by med: 10 is lower than 20
          arrives   preference 100, path [AS64496, AS64511], communities {}
          policy:2  main accepts
          ends      preference 100, path [AS64496, AS64511], communities {}

        west (routes:2) was accepted at policy:2, and wins
          arrives   preference 100, path [AS64496, AS64511], communities {}
          policy:2  main accepts
          ends      preference 100, path [AS64496, AS64511], communities {}
      `,
  },
  // Meds from different neighbors, equal meds, and a route that gives none.
  Example {
    command: "run policy --routes routes --brief",
    files: [
      (
        "policy",
        `
          policy main {
            accept
          }
          `,
      ),
      (
        "routes",
        `
          a 192.0.2.0/24 preference 100 med 50 path 1 9
          b 192.0.2.0/24 preference 100 med 5 path 2 9
          a 198.51.100.0/24 preference 100 med 7 path 1 9
          b 198.51.100.0/24 preference 100 med 7 path 1 8
          a 2001:db8::/32 preference 100 med 4294967295 path 1 9
          b 2001:db8::/32 preference 100 path 1 8
          `,
      ),
    ],
    exit_code: 0,
    stdout: `
      192.0.2.0/24: a wins
        Decided against the runner-up, b, by name: a sorts before b. Both have preference 100 and path length 2.
          preference of a: 100 (routes:1)
          preference of b: 100 (routes:2)
          path length of a: 2 (routes:1)
          path length of b: 2 (routes:2)
        a (routes:1) was accepted at policy:2, and wins
        b (routes:2) was accepted at policy:2, but loses by name: a sorts before b

      198.51.100.0/24: a wins
        Decided against the runner-up, b, by name: a sorts before b. Both have preference 100 and path length 2.
          preference of a: 100 (routes:3)
          preference of b: 100 (routes:4)
          path length of a: 2 (routes:3)
          path length of b: 2 (routes:4)
        a (routes:3) was accepted at policy:2, and wins
        b (routes:4) was accepted at policy:2, but loses by name: a sorts before b

      2001:db8::/32: b wins
        Decided against the runner-up, a, by med: 0 is lower than 4294967295. Both have preference 100 and path length 2.
          preference of b: 100 (routes:6)
          preference of a: 100 (routes:5)
          path length of b: 2 (routes:6)
          path length of a: 2 (routes:5)
          med of b: 0 (routes:6)
          med of a: 4294967295 (routes:5)
        a (routes:5) was accepted at policy:2, but loses by med: 0 is lower than 4294967295
        b (routes:6) was accepted at policy:2, and wins
      `,
  },
  // A lower med doesn't count from a route that's outranked or rejected.
  Example {
    command: "run policy --routes routes --brief",
    files: [
      (
        "policy",
        `
          policy main {
            if 1:1 in communities { reject }
            accept
          }
          `,
      ),
      (
        "routes",
        `
          a 192.0.2.0/24 preference 90 med 1 path 1 9
          b 192.0.2.0/24 preference 100 med 2 path 1 8 9
          c 192.0.2.0/24 preference 100 med 3 path 1 9 communities 1:1
          d 192.0.2.0/24 preference 100 med 4 path 1 9
          `,
      ),
    ],
    exit_code: 0,
    stdout: `
      192.0.2.0/24: d wins
        Decided against the runner-up, b, by path length: 2 is shorter than 3. Both have preference 100.
          preference of d: 100 (routes:4)
          preference of b: 100 (routes:2)
          path length of d: 2 (routes:4)
          path length of b: 3 (routes:2)
        a (routes:1) was accepted at policy:3, but loses by preference: 100 is higher than 90
        b (routes:2) was accepted at policy:3, but loses by path length: 2 is shorter than 3
        c (routes:3) was rejected at policy:2
        d (routes:4) was accepted at policy:3, and wins
      `,
  },
  // The neighbor is the one that a route arrived with, and empty paths share one.
  Example {
    command: "run policy --routes routes --brief",
    files: [
      (
        "policy",
        `
          policy main {
            if 1:1 in communities { prepend AS7 }
            if 1:2 in communities { prepend AS8 }
            accept
          }
          `,
      ),
      (
        "routes",
        `
          a 192.0.2.0/24 preference 100 med 20 path 1 communities 1:1
          b 192.0.2.0/24 preference 100 med 10 path 2 communities 1:1
          a 198.51.100.0/24 preference 100 med 20 path 1 communities 1:1
          b 198.51.100.0/24 preference 100 med 10 path 1 communities 1:2
          a 203.0.113.0/24 preference 100 med 20
          b 203.0.113.0/24 preference 100 med 10
          `,
      ),
    ],
    exit_code: 0,
    stdout: `
      192.0.2.0/24: a wins
        Decided against the runner-up, b, by name: a sorts before b. Both have preference 100 and path length 2.
          preference of a: 100 (routes:1)
          preference of b: 100 (routes:2)
          path length of a: 1 (routes:1) -> 2 (policy:2)
          path length of b: 1 (routes:2) -> 2 (policy:2)
        a (routes:1) was accepted at policy:4, and wins
        b (routes:2) was accepted at policy:4, but loses by name: a sorts before b

      198.51.100.0/24: b wins
        Decided against the runner-up, a, by med: 10 is lower than 20. Both have preference 100 and path length 2.
          preference of b: 100 (routes:4)
          preference of a: 100 (routes:3)
          path length of b: 1 (routes:4) -> 2 (policy:3)
          path length of a: 1 (routes:3) -> 2 (policy:2)
          med of b: 10 (routes:4)
          med of a: 20 (routes:3)
        a (routes:3) was accepted at policy:4, but loses by med: 10 is lower than 20
        b (routes:4) was accepted at policy:4, and wins

      203.0.113.0/24: b wins
        Decided against the runner-up, a, by med: 10 is lower than 20. Both have preference 100 and path length 0.
          preference of b: 100 (routes:6)
          preference of a: 100 (routes:5)
          path length of b: 0 (routes:6)
          path length of a: 0 (routes:5)
          med of b: 10 (routes:6)
          med of a: 20 (routes:5)
        a (routes:5) was accepted at policy:4, but loses by med: 10 is lower than 20
        b (routes:6) was accepted at policy:4, and wins
      `,
  },
  // `med` is free as a name in policies, and routes are level as the policy left them.
  Example {
    command: "run policy --routes routes --brief",
    files: [
      (
        "policy",
        `
          let med: number = 100
          policy main {
            preference = med
            accept
          }
          `,
      ),
      (
        "routes",
        `
          a 192.0.2.0/24 preference 70 med 30 path 1
          b 192.0.2.0/24 preference 60 med 20 path 1
          c 192.0.2.0/24 preference 50 med 10 path AS1
          `,
      ),
    ],
    exit_code: 0,
    stdout: `
      192.0.2.0/24: c wins
        Decided against the runner-up, b, by med: 10 is lower than 20. Both have preference 100 and path length 1.
          preference of c: 50 (routes:3) -> 100 (policy:3)
          preference of b: 60 (routes:2) -> 100 (policy:3)
          path length of c: 1 (routes:3)
          path length of b: 1 (routes:2)
          med of c: 10 (routes:3)
          med of b: 20 (routes:2)
        a (routes:1) was accepted at policy:4, but loses by med: 10 is lower than 30
        b (routes:2) was accepted at policy:4, but loses by med: 10 is lower than 20
        c (routes:3) was accepted at policy:4, and wins
      `,
  },
  // A comparison names the med too.
  Example {
    command: "compare --before old --after new --routes routes",
    files: [
      (
        "old",
        `
          policy main {
            if 1:1 in communities { preference = 200 }
            accept
          }
          `,
      ),
      (
        "new",
        `
          policy main {
            accept
          }
          `,
      ),
      (
        "routes",
        `
          east 203.0.113.0/24 preference 100 med 20 path 64496 communities 1:1
          west 203.0.113.0/24 preference 100 med 10 path 64496
          east 192.0.2.0/24 preference 100 med 20 path 64496
          west 192.0.2.0/24 preference 100 med 10 path 64496
          `,
      ),
    ],
    exit_code: 5,
    stdout: `
      203.0.113.0/24: moved
        before: east wins over west by preference: 200 is higher than 100
        after: west wins over east by med: 10 is lower than 20
        east preference: 200 (old:2), now 100 (routes:1)

      total 2, unknown 0, lost 0, gained 0, moved 1, altered 0, backups 0, unchanged 1
      moved from east to west: 1
      `,
  },
  // A med that's out of range.
  Example {
    command: "run policy --routes routes --brief",
    files: [
      (
        "policy",
        `
          policy main {
            accept
          }
          `,
      ),
      (
        "routes",
        `
          a 192.0.2.0/24 preference 100 med 1 path 1
          b 192.0.2.0/24 preference 100 med 4294967296 path 1
          `,
      ),
    ],
    exit_code: 1,
    stderr: `
      routes:2:35: expected a med from 0 to 4294967295
          b 192.0.2.0/24 preference 100 med 4294967296 path 1
                                            ^^^^^^^^^^
      routepick: 1 mistake, so no route was evaluated
      `,
  },
]
