// The owner's examples of the language, and of what's refused.
import ./example { Example }

pub const all: List<Example> = [
  // `check` needs no outermost policy, and a constant may come after its use, or in another file.
  Example {
    command: "check policy sets",
    files: [
      (
        "policy",
        `
          policy edge(n: number) {
            if path overlaps peers { preference = n }
            accept
          }
          `,
      ),
      (
        "sets",
        `
          let peers: asn_set = { AS1, more }
          let more: asn_set = { AS5..AS9 }
          `,
      ),
    ],
    exit_code: 0,
    stdout: "No mistakes were found.",
  },
  // Two constants that are defined by each other.
  Example {
    command: "check policy",
    files: [
      (
        "policy",
        `
          let a: asn_set = { AS1, b }
          let b: asn_set = { a }
          policy main { accept }
          `,
      ),
    ],
    exit_code: 1,
    stderr: `
      policy:1:25: circular definition: a -> b -> a
          let a: asn_set = { AS1, b }
                                  ^
      routepick: 1 mistake, so no route was evaluated
      `,
  },
  // A decline in a handler undoes the changes of the policy that accepted.
  Example {
    command: "run policy --routes routes",
    files: [
      (
        "policy",
        `
          policy main {
            preference = 110
            call outer
            if preference == 110 { accept }
            reject
          }
          policy outer {
            call inner(500) { on accept { decline } }
            reject
          }
          policy inner(n: number) {
            preference = n
            prepend AS9
            accept
          }
          `,
      ),
      ("routes", "a 192.0.2.0/24 preference 100 path 1"),
    ],
    exit_code: 0,
    stdout: `
      192.0.2.0/24: a wins
        It's the only route that was accepted.

        a (routes:1) was accepted at policy:4, and wins
          arrives    preference 100, path [AS1], communities {}
          policy:2   [kept] preference = 110: 100 -> 110
          policy:3   call outer
          policy:8     call inner(500)
          policy:12      [discarded] preference = n: 110 -> 500, undone by the decline at policy:8
          policy:13      [discarded] prepend AS9: [AS1] -> [AS9, AS1], undone by the decline at policy:8
          policy:14      inner accepts
          policy:8     on accept
          policy:8     outer declines
          policy:4   if preference == 110: true (preference is 110)
          policy:4   main accepts
          ends       preference 110, path [AS1], communities {}
      `,
  },
  // A reject undoes nothing, but the outermost policy's decline does.
  Example {
    command: "run policy --routes routes",
    files: [
      (
        "policy",
        `
          policy main {
            call filter { on reject { } }
            if 1:1 in communities and AS2 in path { decline }
            accept
          }
          policy filter { communities += 1:1 reject }
          `,
      ),
      (
        "routes",
        `
          a 192.0.2.0/24 preference 100 path 1
          b 192.0.2.0/24 preference 200 path 2
          `,
      ),
    ],
    exit_code: 0,
    stdout: `
      192.0.2.0/24: a wins
        It's the only route that was accepted.

        a (routes:1) was accepted at policy:4, and wins
          arrives   preference 100, path [AS1], communities {}
          policy:2  call filter
          policy:6    [kept] communities += 1:1: {} -> {1:1}
          policy:6    filter rejects
          policy:2  on reject
          policy:3  if 1:1 in communities and AS2 in path: false
          policy:3    because AS2 in path is false (path is [AS1])
          policy:4  main accepts
          ends      preference 100, path [AS1], communities {1:1}

        b (routes:2) was declined at policy:3, and so isn't accepted
          arrives   preference 200, path [AS2], communities {}
          policy:2  call filter
          policy:6    [discarded] communities += 1:1: {} -> {1:1}, undone by the decline at policy:3
          policy:6    filter rejects
          policy:2  on reject
          policy:3  if 1:1 in communities and AS2 in path: true
          policy:3    because 1:1 in communities is true (communities is {1:1})
          policy:3    because AS2 in path is true (path is [AS2])
          policy:3  main declines
          ends      preference 200, path [AS2], communities {}
      `,
  },
  // A route that fails leaves its changes unsettled, and the next destination is still decided.
  Example {
    command: "run policy --routes routes",
    files: [
      (
        "policy",
        `
          policy main {
            prepend AS9
            preference -= 50
            accept
          }
          `,
      ),
      (
        "routes",
        `
          a 192.0.2.0/24 preference 49 path 1
          a 2001:db8::/32 preference 50
          `,
      ),
    ],
    exit_code: 3,
    stdout: `
      192.0.2.0/24: no winner can be named, because a route's evaluation failed

        a (routes:1) failed at policy:3: the preference would be -1, which isn't from 0 to 4294967295
          arrives   preference 49, path [AS1], communities {}
          policy:2  [unsettled] prepend AS9: [AS1] -> [AS9, AS1]

      2001:db8::/32: a wins
        It's the only route that was accepted.

        a (routes:2) was accepted at policy:4, and wins
          arrives   preference 50, path [], communities {}
          policy:2  [kept] prepend AS9: [] -> [AS9]
          policy:3  [kept] preference -= 50: 50 -> 0
          policy:4  main accepts
          ends      preference 0, path [AS9], communities {}
      `,
    stderr: "routepick: evaluation failed for 1 destination",
  },
  // A plain prefix stands for just itself, and a pattern has to match the whole path.
  Example {
    command: "run policy --routes routes --brief",
    files: [
      (
        "policy",
        `
          let private: asn_set = { AS64512..AS65534 }
          policy main {
            if destination in { 10.0.0.0/8, 0.0.0.0/0 length 25..32 } { reject }
            if path matches /(AS1 | AS2)+ !private?/ { accept }
            reject
          }
          `,
      ),
      (
        "routes",
        `
          a 10.0.0.0/8 preference 100 path 1
          a 192.0.2.0/25 preference 100 path 1
          a 10.0.0.0/24 preference 100 path 1 2 64511
          b 10.0.0.0/24 preference 100 path 1 64512
          c 10.0.0.0/24 preference 100 path 1 3 4
          d 10.0.0.0/24 preference 100
          `,
      ),
    ],
    exit_code: 0,
    stdout: `
      10.0.0.0/8: no route was accepted
        a (routes:1) was rejected at policy:3

      192.0.2.0/25: no route was accepted
        a (routes:2) was rejected at policy:3

      10.0.0.0/24: a wins
        It's the only route that was accepted.
        a (routes:3) was accepted at policy:4, and wins
        b (routes:4) was rejected at policy:5
        c (routes:5) was rejected at policy:5
        d (routes:6) was rejected at policy:5
      `,
  },
  // One destination that's spelled in two ways.
  Example {
    command: "run policy --routes routes",
    files: [
      ("policy", `policy main { accept }`),
      (
        "routes",
        `
          a 2001:db8::/32 preference 100
          a 2001:DB8:0::/32 preference 200
          `,
      ),
    ],
    exit_code: 1,
    stderr: `
      routes:2:1: line 1 already has a route named a to 2001:db8::/32
          a 2001:DB8:0::/32 preference 200
          ^
      routepick: 1 mistake, so no route was evaluated
      `,
  },
  // One side's outermost policy has a parameter.
  Example {
    command: "compare --before old --after new --routes routes",
    files: [
      ("old", `policy main { accept }`),
      ("new", `policy main(n: number) { accept }`),
      ("routes", "a 192.0.2.0/24 preference 100"),
    ],
    exit_code: 2,
    stderr: "routepick: after: `main` has parameters, so it can't be the outermost policy",
  },
]
