# routepick

Tries routing policies on candidate routes before they reach a router. It says which route wins to
each destination and why, citing source lines, and shows which changes were kept and which were
rolled back.

Build it with `stet release -o out/routepick`. Then, in examples/:

    ../out/routepick check import.policy sets.policy
    ../out/routepick run import.policy sets.policy --routes routes.txt

The second prints [examples/explanation.txt](examples/explanation.txt), which has lines like these:

    203.0.113.0/24: transit-a wins
      Decided against the runner-up, customer, by path length: 3 is shorter than 4. Both have preference 100.
        import.policy:22      [discarded] preference = level: 100 -> 200, undone by the decline at import.policy:14
        import.policy:23      mark accepts
        import.policy:14    neighbor declines

`--brief` leaves out each route's steps. `--policy NAME` chooses the outermost policy, which is
otherwise `main`, and can't have parameters.

| Exit code | Meaning |
|-|-|
| 0 | All went well, even if no route was accepted. |
| 1 | The policies or the routes have mistakes, so no route was evaluated. |
| 2 | The command line is wrong, or a file can't be read. |
| 3 | A route's evaluation failed, as when its preference went below 0. Its destination has no winner. |
| 4 | The output couldn't be written. |

## Routes

A routes file has one route to a line, and `#` begins a comment.

    transit-a  203.0.113.0/24  preference 100  path 64496 64511  communities 64496:1 64496:2

A name can be used once for each destination, which is an IPv4 or IPv6 prefix. A preference is from
0 to 4294967295. The path starts with the nearest network, and its numbers may begin with `AS`. The
path and the communities may be left out.

Among the accepted routes to the same prefix, the highest preference wins, then the shortest path,
and then the name that's first in ASCII order. The order of the lines never changes the winner.

## The language

A policy file declares constants and policies. All the files share their names, in any order. `#`
begins a comment, and line breaks mean nothing.

    let customers: asn_set = { AS64501, AS64502 }

    policy main {
      call prefer(customers, 50)
      reject
    }

    policy prefer(neighbors: asn_set, bonus: number) {
      preference += bonus
      if path matches /neighbors .*/ { accept }
      decline  # This undoes the bonus.
    }

### Statements

| Statement | What it does |
|-|-|
| `preference = N`, `+= N`, `-= N` | Rewrites the preference. |
| `communities = SET`, `+= X`, `-= X` | Rewrites the communities. X is one, or a set of them. |
| `prepend AS1, AS1`, `path = PATH`, `path -= X` | Rewrites the path. `-=` removes every copy of an AS, or of those in a set. |
| `if C { } else if C { } else { }` | Chooses a block. |
| `accept`, `reject`, `decline` | Ends the policy. Every way through a policy needs one. |
| `call NAME(ARGUMENTS)` | Runs a subpolicy. If that accepts or rejects, so does the caller. If it declines, the caller goes on. |
| `call NAME(ARGUMENTS) { on accept { } on reject { } on decline { } }` | The same, but for a verdict that has a handler, the caller runs the handler and goes on. |

**A decline rolls back** every change since its policy was called, including those of deeper policies
that accepted. If the outermost policy declines, the route isn't accepted.

### Types

| Type | Values |
|-|-|
| `number` | `100`, `-5` |
| `bool` | `true`, `false` |
| `asn` | `AS64500` |
| `community` | `64500:100`, with each half up to 65535 |
| `prefix` | `192.0.2.0/24`, `2001:db8::/32` |
| `path` | `[]`, `[AS1, AS2]`, `[AS1, path]` |
| `pattern` | `/AS1 .*/` |
| `asn_set` | `{AS1, AS64512..AS65534}` |
| `community_set` | `{1:1, 1:2}` |
| `prefix_set` | `{192.0.2.0/24, 10.0.0.0/8 orlonger, 0.0.0.0/0 length 25..32, ::/0 length 48}` |

A set can include others of its type, as in `{customers, peers, AS7}`, and `{}` is empty. A plain
prefix in a set stands for just that prefix, and not those inside it.

### Expressions

An expression can read constants, parameters, and the route's `destination`, `preference`, `path` and
`communities` as they are at that moment. A constant can't read the route. From loosest to tightest:

| Operators | What they take |
|-|-|
| `or`, then `and`, then `not` | Bools. `and` and `or` stop once the answer is known. |
| `==` `!=` | Two values of one type, apart from patterns, AS sets and prefix sets. |
| `<` `<=` `>` `>=` | Numbers. |
| `in`, `not in` | A member and a set, or an AS and a path. |
| `overlaps` | Two community sets, or a path and an AS set. |
| `matches` | A path and a pattern. |
| `+` `-` | Numbers, or whatever `+=` and `-=` take. |
| `.length` | A path or a prefix. |

The five rows of comparisons share one level.

### Path patterns

A pattern has to match the **whole** path, and works on whole AS numbers.

| Pattern | Matches |
|-|-|
| `AS1`, `AS1..AS9`, `{AS1, AS5}` | One AS that's among these. |
| `NAME` | A constant or a parameter that's an AS, an AS set or another pattern. |
| `.`, `!X` | Any one AS, and any one that isn't X or in X. |
| `X*`, `X+`, `X?` | X any number of times, at least once, and at most once. |
| `X Y`, `X \| Y`, `(X)` | X and then Y, either of them, and a group. |

So `/AS1 .*/` was learned from AS1, `/.* AS1/` began there, and `//` is the empty path.

## What's proved and what's tested

Proved, for every input:
- After a policy declines, the route is exactly the one that was passed to it, and every change made
  since, at any depth, is marked as discarded. The caller's earlier changes are left alone.
- The final route is the original with just the changes that are marked as kept.
- A winner was accepted, and no accepted route has a higher preference, or the same one and a shorter
  path. There's a winner whenever a route was accepted and no evaluation failed.
- The ranking's runner-up is the best of the other accepted routes, and the comparison that it names
  is the first after which the winner stands alone.
- An operator that's given values of types that it's allowed returns the type that the checker
  expects, unless a number overflows.

Only tested:
- That a policy which doesn't decline keeps its changes, that conditions read the restored route, and
  that the printed explanation and its line numbers say what happened. These are compared with a
  plain model on random policies.
- That the checker finds every type error and circular call, and that what it passes can't crash.
- Parsing, grouping routes by destination, the operators' answers, sets and patterns.

Checked at run time: that a preference stays in its range, and that a number doesn't overflow.
