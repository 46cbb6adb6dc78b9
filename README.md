# routepick

routepick lets a network engineer try routing policies on candidate routes before changing a router.
It says which route wins to each destination and why, citing source lines, and it shows which changes
were kept and which were rolled back. It can also compare the policies before and after an edit.

## A first run

This policy prefers a customer's routes, unless the customer has tagged them with the community
65535:0. It's in examples/first.policy:

    policy main {
      call prefer_customer(200)
      accept
    }

    policy prefer_customer(level: number) {
      if not path matches /AS64501 .*/ { decline }
      preference = level
      if 65535:0 in communities { decline }  # The link is being drained.
      accept
    }

There are two routes to one destination in examples/first-routes.txt:

    customer  203.0.113.0/24  preference 100  path 64501 64503 64511  communities 65535:0
    transit   203.0.113.0/24  preference 100  path 64496 64511

Build the program with `stet release -o out/routepick`. Then go to examples/, and run this command:

    ../out/routepick run first.policy --routes first-routes.txt

It prints the winner, and then the steps that each route went through:

    203.0.113.0/24: transit wins
      Decided against the runner-up, customer, by path length: 2 is shorter than 3. Both have preference 100.
        preference of transit: 100 (first-routes.txt:2)
        preference of customer: 100 (first-routes.txt:1)
        path length of transit: 2 (first-routes.txt:2)
        path length of customer: 3 (first-routes.txt:1)

      customer (first-routes.txt:1) was accepted at first.policy:3, but loses by path length: 2 is shorter than 3
        arrives         preference 100, path [AS64501, AS64503, AS64511], communities {65535:0}
        first.policy:2  call prefer_customer(200)
        first.policy:7    if not path matches /AS64501 .*/: false
        first.policy:7      because path matches /AS64501 .*/ is true (path is [AS64501, AS64503, AS64511])
        first.policy:8    [discarded] preference = level: 100 -> 200, undone by the decline at first.policy:9
        first.policy:9    if 65535:0 in communities: true (communities is {65535:0})
        first.policy:9    prefer_customer declines
        first.policy:3  main accepts
        ends            preference 100, path [AS64501, AS64503, AS64511], communities {65535:0}

      transit (first-routes.txt:2) was accepted at first.policy:3, and wins
        arrives         preference 100, path [AS64496, AS64511], communities {}
        first.policy:2  call prefer_customer(200)
        first.policy:7    if not path matches /AS64501 .*/: true
        first.policy:7      because path matches /AS64501 .*/ is false (path is [AS64496, AS64511])
        first.policy:7    prefer_customer declines
        first.policy:3  main accepts
        ends            preference 100, path [AS64496, AS64511], communities {}

Line 8 raised the customer's preference to 200, but the subpolicy then declined, and that rolled the
change back. So both routes end with preference 100, and the shorter path wins.

For a larger example, [examples/explanation.txt](examples/explanation.txt) has the output of this command:

    ../out/routepick run import.policy sets.policy --routes routes.txt

## Routes

A routes file has one route to a line, and `#` begins a comment.

    transit-a  203.0.113.0/24  preference 100  path 64496 64511  communities 64496:1 64496:2
    east       203.0.113.0/24  preference 100  med 20  path 64496 64511

A name can be used once for each destination, which is an IPv4 or IPv6 prefix. A preference is from
0 to 4294967295. The path starts with the nearest network, and its numbers may begin with `AS`. The
path and the communities may be left out.

A med (multi-exit discriminator) may come straight after the preference. It's from 0 to 4294967295,
and is 0 if it's left out. Policies can't read or change it, and may use `med` as a name.

The accepted routes to the same prefix are narrowed down in this order, until one is left:

1. The highest preference.
2. The shortest path.
3. The lowest med from each neighbor. A route drops out if another that's still left has the same
   neighbor and a lower med. Meds from different neighbors mean nothing.
4. The name that's first in ASCII order.

A route's neighbor is the first AS of its path as it arrived, before any policy ran. Routes that
arrived with an empty path count as having one neighbor. The order of the lines never changes the
winner.

The runner-up is the best of the routes that were the last to go. So the med is only said to decide
when it leaves a single route. A route can lose by med to one that then loses by name.

## The language

A policy file declares constants and policies. All the files share their names, in any order. `#`
begins a comment, and line breaks mean nothing.

    let customers: asn_set = { AS64501, AS64502 }

    policy main {
      call prefer(customers, 50)
      reject
    }

    policy prefer(neighbors: asn_set, bonus: number) {
      preference += bonus
      if path matches /neighbors .*/ { accept }
      decline  # This undoes the bonus.
    }

### Statements

| Statement | What it does |
|-|-|
| `preference = N`, `+= N`, `-= N` | Rewrites the preference. |
| `communities = SET`, `+= X`, `-= X` | Rewrites the communities. X is one, or a set of them. |
| `prepend AS1, AS1`, `path = PATH`, `path -= X` | Rewrites the path. `-=` removes every copy of an AS, or of those in a set. |
| `if C { } else if C { } else { }` | Chooses a block. |
| `accept`, `reject`, `decline` | Ends the policy. Every way through a policy needs one. |
| `call NAME(ARGUMENTS)` | Runs a subpolicy. If that accepts or rejects, so does the caller. If it declines, the caller goes on. |
| `call NAME(ARGUMENTS) { on accept { } on reject { } on decline { } }` | The same, but for a verdict that has a handler, the caller runs the handler and goes on. |

**A decline rolls back** every change since its policy was called, including those of deeper policies
that accepted. If the outermost policy declines, the route isn't accepted.

### Types

| Type | Values |
|-|-|
| `number` | `100`, `-5` |
| `bool` | `true`, `false` |
| `asn` | `AS64500` |
| `community` | `64500:100`, with each half up to 65535 |
| `prefix` | `192.0.2.0/24`, `2001:db8::/32` |
| `path` | `[]`, `[AS1, AS2]`, `[AS1, path]` |
| `pattern` | `/AS1 .*/` |
| `asn_set` | `{AS1, AS64512..AS65534}` |
| `community_set` | `{1:1, 1:2}` |
| `prefix_set` | `{192.0.2.0/24, 10.0.0.0/8 orlonger, 0.0.0.0/0 length 25..32, ::/0 length 48}` |

A set can include others of its type, as in `{customers, peers, AS7}`, and `{}` is empty. A plain
prefix in a set stands for just that prefix, and not those inside it.

### Expressions

An expression can read constants, parameters, and the route's `destination`, `preference`, `path` and
`communities` as they are at that moment. A constant can't read the route. From loosest to tightest:

| Operators | What they take |
|-|-|
| `or`, then `and`, then `not` | Bools. `and` and `or` stop once the answer is known. |
| `==` `!=` | Two values of one type, apart from patterns, AS sets and prefix sets. |
| `<` `<=` `>` `>=` | Numbers. |
| `in`, `not in` | A member and a set, or an AS and a path. |
| `overlaps` | Two community sets, or a path and an AS set. |
| `matches` | A path and a pattern. |
| `+` `-` | Numbers, or whatever `+=` and `-=` take. |
| `.length` | A path or a prefix. |

The five rows of comparisons share one level.

### Path patterns

A pattern has to match the **whole** path, and works on whole AS numbers.

| Pattern | Matches |
|-|-|
| `AS1`, `AS1..AS9`, `{AS1, AS5}` | One AS that's among these. |
| `NAME` | A constant or a parameter that's an AS, an AS set or another pattern. |
| `.`, `!X` | Any one AS, and any one that isn't X or in X. |
| `X*`, `X+`, `X?` | X any number of times, at least once, and at most once. |
| `X Y`, `X \| Y`, `(X)` | X and then Y, either of them, and a group. |

So `/AS1 .*/` was learned from AS1, `/.* AS1/` began there, and `//` is the empty path. `..` always
makes a range, even with spaces around it, so any two ASes are written `. .`. A long list of ASes is
much quicker as a set than with `|`.

## Checking and running

`routepick check FILE...` looks for mistakes in policy files, such as type errors and circular calls,
even in branches that never run. It needs no routes.

`routepick run FILE... --routes FILE` makes the same checks, and then explains each destination.
`--brief` leaves out each route's steps. `--policy NAME` chooses the outermost policy, which is
otherwise `main`, and can't have parameters. A second `--routes` or `--policy` is refused.

A condition's line gives the values that it compared, but not a policy's own sets, or a sum or difference
of communities that has more than 100 members. The route's own communities are always shown whole.

## Comparing before and after a change

`compare` shows just what an edit would change, and why. In examples/, new-sets.policy has another
`drain` community, and one bogon fewer:

    ../out/routepick compare import.policy --before sets.policy --after new-sets.policy --routes routes.txt

That prints this, and exits with 5:

    203.0.113.0/24: moved
      before: transit-a wins over customer by path length: 3 is shorter than 4
      after: customer wins over transit-a by preference: 200 is higher than 100
      customer preference: 100 (routes.txt:2), now 200 (import.policy:22)
      customer communities: {65535:0} (routes.txt:2), now {64500:100, 65535:0} (import.policy:21)

    10.1.0.0/16: gained
      before: no route was accepted
      after: transit-a wins alone
      transit-a verdict: rejected (import.policy:3), now accepted (import.policy:6)

    total 3, unknown 0, lost 0, gained 1, moved 1, altered 0, backups 0, unchanged 1
    moved from transit-a to customer: 1

`--before` and `--after` are both needed. The other policy files belong to both sides.

**Each `--before` and `--after` takes one file.** So `--before old/*.policy` doesn't do what it seems
to: only the first of those files is kept to that side, and the rest go to both. Repeat the option
instead, as in `--before old/a.policy --before old/b.policy`.

Each side has its own names, and `--policy` applies to both. As in `run`, a second `--routes` or
`--policy` is refused. The routes may come from a pipe, as with `--routes /dev/stdin`.

Each destination gets the first kind that fits, and all but the unchanged are printed.

| Kind | Meaning |
|-|-|
| `unknown` | A route fails on either side, or both. The exit code is 3. |
| `lost` | It has a winner only before. |
| `gained` | It has a winner only after. |
| `moved` | A different route wins. |
| `altered` | The winner ends with a different preference, path or communities. |
| `backups` | Another route is accepted on just one side. |
| `unchanged` | Anything else, even if a losing route ends differently, or one that was declined is now rejected. |

The `before` and `after` lines name the winner, the runner-up and the comparison that decided. The
routes follow, in the order of their file:

- One whose verdicts differ, or that fails on either side, gets a `verdict` line.
- One that both sides accept gets a line for each attribute that ends differently. Each side cites
  every kept change to it, in the order made, even one that left it the same, or else the route's
  own line.

The totals count destinations. A `moved` line follows for each pair of winners, with the largest count
first, and then by the old name and the new one in ASCII order. `--brief` prints only the totals.

## Exit codes

| Exit code | Meaning |
|-|-|
| 0 | All went well, even if no route was accepted. For `compare`, every destination is unchanged. |
| 1 | The policies or the routes have mistakes, so no route was evaluated. |
| 2 | The command line is wrong, a file can't be read, or `compare` has no routes. |
| 3 | A route's evaluation failed, as when its preference went below 0. Its destination has no winner. |
| 4 | The output couldn't be written. |
| 5 | `compare` found a change, and no route failed. |
| 141 | What was reading the output stopped early, as `head` does. |

## Limits

- **A file that's cut short can pass,** if what's left is valid. `compare` refuses a file with no
  routes, but can't tell that some are missing, so check that the command which fed it succeeded.
- **The work for one route has no limit,** so take care with policies that you didn't write. 22 policies
  that each call the next twice take 1.8 GB, and each further one doubles that. Patterns that each use
  the last twice, and a repeated `prepend path`, double in the same way.
- **Each set that includes a large constant set costs its size,** in time and memory, once, when the
  policies are checked. So if many policies test `destination in {bogons, 192.0.2.0/24}`, use `or`.
- **A large set of prefixes or ASes that's joined again through many calls gets slow.** Once it's made
  of more than 64 parts, it's rebuilt for every route. That takes 64 calls that each pass on `{s, t}`,
  or just seven if each joins two sets that were both joined by the last. Sets of communities don't
  have this limit.
- **`--brief` holds all of one destination's steps in memory,** though it prints none of them. 1,000
  routes to one destination, with 100 communities each, through 1,000 conditions take about 4 GB, and
  twice that in `compare`.

## What's proved and what's tested

### Proved, for every input

The proofs start from the policies and routes as they were read, and stop before anything is put into
words. Those on rolling back are about the steps that the evaluator records.

**Rolling back**
- After a policy declines, the route is exactly the one that was passed to it, and later conditions
  are tested on that route. The caller's earlier changes are left alone.
- A change is marked as discarded exactly when a policy that was running at the time, at any depth,
  goes on to decline. So an accept or a reject discards nothing. The decline that a change names is
  the first such one.
- Each change appears once in the route's steps, in order. The final route is the original with just
  the changes that weren't discarded.
- Unless a route fails, its verdict and that verdict's line come from the last `accept`, `reject` or
  `decline` in its steps.

**Choosing the winner**
- Each destination is decided among all of its routes and no others, each as the policy left it. No
  two of them have the same name.
- There's a winner exactly when a route was accepted and none failed.
- The winner was accepted. No accepted route has a higher preference, or the same preference and a
  shorter path.
- No accepted route with the winner's preference and path length has the same neighbor and a lower
  med. If such a tied route has an earlier name than the winner, it dropped out by med.
- A winner has a runner-up exactly when another route was accepted. It's the best of the others, by
  preference, path length, not having dropped out by med, the same neighbor's meds, and then name.
  So it isn't always the route that would win if the winner were withdrawn.
- The comparison that's said to decide is the one by which the winner beats the runner-up. No other
  route is still tied with the winner after it.
- If each neighbor's routes to a destination all have the same med, the med never decides, and the
  winner and the runner-up go by preference, path length and name alone. A med that's left out is 0,
  so it differs from `med 20`.

**Checking**
- No route is evaluated until the policies have passed the checker.
- Policies that pass have no type error in any constant, assignment, condition or argument, in any
  branch or handler, whether or not it can run. Each call names a policy that exists, with the
  arguments that it takes. [src/validity.stet](src/validity.stet) has the rules.
- Among policies that pass, no two have the same name, and no chain of calls leads back to where it
  began, even through branches that never run.
- An operator that's given the types that it allows returns the type that the checker expects, unless
  a number overflows.

**Comparing**
- A destination is unchanged exactly when no route to it fails, both sides accept the same routes, and
  any winner is the same and ends the same. Each other kind is given exactly when its row in the table
  is the first that fits.
- Each destination is counted once, under its own kind. Without `--brief`, those that changed are
  explained and no others, unless the output can't be written.
- Each side is checked with just its own files. Its results for a destination come from running its
  own outermost policy on all of the routes to it, in the same way as `run` does.
- No route is parsed or evaluated until both sides have passed the checker.
- A comparison never succeeds unless it had at least one route.

### Only tested

- **Reading.** Tests cover the command line, which files go to which side of a comparison, and the
  reading of policies, routes and meds, with each kind of line ending.
- **Checking.** Tests show that valid policies pass, that each operator allows the types that are
  listed above, and that a mistake is reported at its own line. They show that a constant can't be
  defined by itself, that constants and parameters can't share a name, and that every way through a
  policy needs a verdict. They also show that a policy means the same once the checker has worked out
  its constant parts, and that one which passes doesn't crash.
- **Evaluating.** Tests show that the evaluator runs the right statements and gets the right values,
  including the answers of operators, sets and patterns.
- **Reporting.** Tests cover all that's printed, every line that's cited, and the exit code. That
  includes the comparison that each route behind the runner-up is said to lose by, the counts in the
  `moved from` lines, and when a condition leaves out a set.
- **Speed.** Scripts show that looking a route up in a large set is quick, even if the set includes a
  parameter. They show that a large set of communities is as quick to test, compare or strip after a
  few are added or removed, and that comments don't slow a run. One compares 900,000 routes. That this
  costs about two brief runs was measured by hand.

The broadest tests compare the whole output and the exit code of `run` and `compare` with a plain
model's, on random policies and routes. Those have constants and parameters of every type, sets,
patterns, handlers, routes that fail and routes that tie. Others put a mistake into any block of a
random policy. The first run and the comparison on this page are run as they're shown.

### Checked at run time

The program checks as it runs that a preference stays in its range, that a number doesn't overflow,
and that nesting stays within its limits. It also checks that a message describes the circle whenever
policies are refused for having one.
